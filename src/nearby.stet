// A typical value for one month, from the months around it. A median isn't moved by a few faulty
// months, and taking only the nearest lets it follow a trend.

const window_months = 24

pub data Sample { month: Int, value: F64 }

// `samples` are in order of month, and one for `month` itself is ignored. Returns none if there are
// no others.
pub fn median(samples: [Sample], month: Int) -> F64? {
  at = samples.partition_point(sample => sample.month < month)
  var around =
    samples[..at].last_items(window_months) + samples[at..].first_items(window_months + 1)
  around.retain(sample => sample.month != month)
  if around.is_empty() { return none }
  around.sort_by_int(sample => (sample.month - month).abs())
  around.truncate(window_months)
  around.sort_by(sample => sample.value)
  (around[(around.size - 1) / 2].value + around[around.size / 2].value) / 2.0
}

test "the nearest two years count, and the month itself doesn't" {
  samples = List.filled_by(100, month => Sample { month, value: F64(month) })
  expect median(samples, 50) == 50.0
  expect median(samples, 0) == 12.5
  expect median(samples, 120) == 87.5
  expect median(samples[..6], 0) == 3.0
  expect median(samples[..1], 0) is none
}
