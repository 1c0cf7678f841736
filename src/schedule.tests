import ./fixtures { monthly }

// A prompt office that registers these counts in its months.
fn sending(counts: [Int]) -> Triangle {
  (registered, covered) = monthly(counts.size, month => [counts[month]])
  Triangle.of(registered, :death, covered)
}

test "each schedule has its own least size of a return" {
  // An average month has 20.
  triangle = sending([0, 1, 9, 10, 19, 81])
  expect Schedule.every_month(triangle).sent == [0, 1, 2, 3, 4, 5]
  expect Schedule.of_any(triangle).sent == [1, 2, 3, 4, 5]
  expect Schedule.of_batches(triangle).sent == [3, 4, 5]
  expect Schedule.of_batches(triangle, fewest: 19).sent == [4, 5]
  expect Schedule.of_main_returns(triangle, at => if at == 1 { 1 } else { 20 }).sent == [1, 4, 5]
}

test "a quarterly office pauses for two months, though one of its batches is lost" {
  schedule = Schedule.of_any(sending([0, 0, 9, 0, 0, 9, 0, 0, 0, 0, 0, 9, 0, 0, 9, 0]))
  expect schedule.usual_pause() == 2 and schedule.next_due() == 17
  expect schedule.since_last() == 1
  expect [1, 2, 14, 15].map(at => schedule.spans(at)) == [false, true, true, false]
}

test "an only return's neighbors are taken to be just outside the period" {
  expect Schedule.of_any(sending([0, 9, 0, 0, 0, 0])).next_due() == 6
  expect Schedule.of_any(sending([0, 0, 0, 0, 9, 0])).next_due() == 9
}

test "an office that has sent nothing has no batch and no pause" {
  schedule = Schedule.of_batches(sending([0, 0, 0]))
  expect schedule.since_last() is none and schedule.usual_pause() == 0 and not schedule.spans(1)
}
