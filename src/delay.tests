import ./fixtures { events, monthly, only_district, period }

fn learn(months: Int, by_lag: fn(Int) -> List<Int>) -> Delay {
  (counts, covered) = monthly(months, by_lag)
  Delay.learn(Triangle.of(counts, :death, covered))
}

fn Delay.typical_percents(self) -> List<Int> {
  List.filled_by(4, lag => (@typical_share(lag) + 50) / 100)
}

fn Delay.slowest_percents(self) -> List<Int> {
  List.filled_by(4, lag => (@slowest_share(lag) + 50) / 100)
}

test "recent months don't make a district look faster than it is" {
  delay = learn(each(4, 36), _ => [10, 40, 30, 20])
  expect delay.typical_percents() == [10, 50, 80, 100]
  expect delay.slowest_percents() == [10, 50, 80, 100]
}

test "a delay of more than a year is learned" {
  delay = learn(48, _ => [50] + List.filled(17, 0) + [50])
  expect delay.typical_share(17) == 5_000 and delay.typical_share(18) == whole
  expect not delay.is_settled(17)
}

test "an office that reports each quarter may have nothing in for two months" {
  delay = learn(36, month => List.filled(2 - month % 3, 0) + [100])
  expect delay.slowest_percents() == [0, 0, 100, 100]
}

test "an office may always take three months" {
  expect learn(12, _ => [0, 0, 0, 50]).typical_percents() == [0, 0, 0, 100]
}

test "a new district isn't slow just because it registers its predecessor's late events" {
  delay = learn(36, month => {
    if month >= 24 { [90, 10] } else if month == 20 { [0, 0, 0, 0, 0, 0, 2] } else { [] }
  })

  expect delay.slowest_percents() == [90, 100, 100, 100]
}

test "an office's first batch is learned from" {
  expect learn(7, month => List.filled(5 - month % 6, 0) + [100]).slowest_percents() == [0, 0, 0, 0]
}

test "a holiday every August is usual, and one bad month in five years isn't" {
  expect learn(60, month => if month % 12 == 7 { [0, 100] } else { [90, 10] }).slowest_share(0) == 0
  expect learn(60, month => if month == 7 { [0, 100] } else { [90, 10] }).slowest_percents()[0]
    == 88
}

test "slow months are usual once they hold more than 3% of events" {
  slow = each(3, 4)
  delay = learn(101, month => if month < slow { [10, 90] } else { [90, 10] })
  expect delay.slowest_percents()[0] == if slow == 3 { 88 } else { 10 }
}

test "an office's habits are still usual just after it has taken over a far larger district" {
  delay = learn(47, month => List.filled(9 - month % 10, 0) + [if month < 36 { 100 } else { 9100 }])
  expect delay.slowest_share(8) == 0
}

test "a month is settled once 90% of it is typically in" {
  expect learn(12, _ => [91, 9]).is_settled(0) and not learn(12, _ => [89, 11]).is_settled(0)
}

test "a month that isn't settled can't make its own lateness usual" {
  delay = learn(12, month => if month == 10 { [0, 50] } else { [25, 25, 50] })
  expect delay.slowest_percents()[0] == 23
}

test "a settled month's share allows for what's still to come of it" {
  // The last month but one has 10 of the 95 so far, which is 10 of the 100 that it will have.
  delay = learn(12, month => if month == 10 { [10, 85] } else { [50, 45, 5] })
  expect delay.slowest_percents()[0] == 10
}

test "faulty dates and a stray old one teach nothing" {
  counts = only_district(events([
    "death,A,80,2021-01,2021-01,10",
    "death,A,80,2020-01,2021-02,10",
    "death,A,80,2021-01,2031-02,10",
    "death,A,80,2021-02,2021-01,10",
    "death,A,80,2021-00,2021-03,10",
  ]))

  triangle = Triangle.of(counts, :death, period("2021-01", "2021-06"))
  expect triangle.total() == 10
  expect Delay.learn(triangle).slowest_share(0) == whole
}

type Position = Int where 0 <= it <= 59
type Stragglers = List<(Position, Position)> where it.size <= 2

test "a district of prompt events is settled at once, wherever one or two stragglers fall" (
  stragglers: Stragglers,
  has_event: [Bool; 30],
) {
  var triangle = Triangle.new(period("2018-01", "2022-12"))
  for month in 0..60 {
    if has_event.get(month) else true { triangle.add(month, 0, 1) }
  }

  for (one, other) in stragglers { triangle.add(min(one, other), (one - other).abs(), 1) }
  expect Delay.learn(triangle).is_settled(0)
}

test "shares never fall, and the slowest is never above the typical" (rows: List<[u8; 4]>) {
  delay = learn(rows.size + 1, month => {
    lags = rows.get(month) else return []
    lags.map(count => Int(count))
  })

  for lag in 0..5 {
    expect delay.slowest_share(lag) <= delay.typical_share(lag) <= delay.typical_share(lag + 1)
    expect delay.slowest_share(lag) <= delay.slowest_share(lag + 1)
  }
}
