// How far a count can stray from its mean by luck. A count of independent events has a standard
// deviation of the square root of its mean, and four of those are allowed. Luck passes either limit
// less than once in 10,000 tries, which matters as a review makes many thousands of tests.
import ./counts { Mean }

// Four standard deviations, rounded down.
fn spread(mean: Mean) -> Size {
  claim result * result <= 16 * mean < (result + 1) * (result + 1)

  if Size.of(16 * mean) is some(small) { return small.isqrt() }
  var low: i128 = 0, high: i128 = 1 << 43
  while high - low > 1 {
    invariant 0 <= low < high <= 1 << 43 and low * low <= 16 * mean < high * high

    middle = (low + high) / 2
    if middle * middle <= 16 * mean { low = middle } else { high = middle }
  }

  Size(low)
}

pub spec fn is_below_luck(count: Int, mean: Int) -> Bool {
  count < mean and (mean - count) * (mean - count) > 16 * mean
}

pub fn lowest(mean: Mean) -> i128 {
  claim 0 <= result <= mean
  claim every count: Size { (count < result) == is_below_luck(count, mean) }

  max(mean - spread(mean), 0)
}

// The 3 is for small means, whose counts have a long upper tail.
pub spec fn is_beyond_luck(count: Int, mean: Int) -> Bool {
  count > mean + 3 and (count - mean - 3) * (count - mean - 3) > 16 * mean
}

pub fn highest(mean: Mean) -> i128 {
  claim result >= mean
  claim every count: Int { (count > result) == is_beyond_luck(count, mean) }

  mean + spread(mean) + 3
}

// Like `highest`, but tighter for a mean that's only a fraction of one event.
pub fn most_of_rare(mean: F64) -> Int {
  if mean < 0.0001 { return 0 }
  (mean + 4.0 * mean.sqrt() + 2.0).floor().to_int() else panic("a mean is finite")
}

fn poisson(mean: F64, count: Int) -> F64 {
  (F64(count) * mean.ln() - mean - F64(count + 1).ln_gamma()).exp()
}

expect lowest(100) == 60 and highest(100) == 143

test "a spread is exact, however large the mean is" {
  root: i128 = each(1 << 26, 1 << 31, 1_000_000_000_000)
  expect spread(root * root) == 4 * root and spread(root * root - 1) == 4 * root - 1
}

test "luck passes either limit less than once in 10,000 tries" {
  for mean in 1..=500 {
    var below = 0.0, above = 0.0
    for count in 0..Int(lowest(mean)) { below += poisson(F64(mean), count) }
    for count in Int(highest(mean)) + 1..1000 { above += poisson(F64(mean), count) }
    expect below < 0.0001 and above < 0.0001
  }
}

test "nor does it pass the limit for a rare event" {
  for step in 1..=2000 {
    mean = F64(step * step) / 100000.0
    var above = 0.0
    for count in most_of_rare(mean) + 1..200 { above += poisson(mean, count) }
    expect above < 0.0001
  }
}
