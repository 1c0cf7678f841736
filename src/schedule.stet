// When an office sends its returns. Each rule that needs to know has a Schedule, and those only
// differ in how much a month has to hold to count as sent:
//
// - `of_any` counts a single event. It tells when an office opened, and when it was last heard
//   from.
// - `of_batches` leaves out the few events between batches. Delays are learned with it, as it needs
//   no usual sizes.
// - `of_main_returns` goes by each return's own usual size. Thin returns are judged with it.
//
// These are all months of registration. For how long an event waits, see `Delay.wait_for`.
import ./triangle { Triangle }

// `sent` is in order, and has positions in a period of this many `months`.
pub type Schedule { pub readonly sent: List<Size>, months: Size }

// `is_sent` is given a month's position, and its events whose dates are sound.
fn Schedule.of(triangle: Triangle, is_sent: fn(Size, Size) -> Bool) -> Schedule {
  var sent = List<Size>()
  for at in 0..triangle.months.size {
    if is_sent(at, triangle.dated(at)) { sent.push(at) }
  }

  Schedule { sent, months: triangle.months.size }
}

pub fn Schedule.every_month(triangle: Triangle) -> Schedule {
  Schedule.of(triangle, (_, _) => true)
}

pub fn Schedule.of_any(triangle: Triangle) -> Schedule {
  Schedule.of(triangle, (_, events) => events > 0)
}

// A batch holds half of an average month at least, and no fewer events than `fewest`.
pub fn Schedule.of_batches(triangle: Triangle, fewest: Size = 1) -> Schedule {
  least = max(triangle.total() / triangle.months.size / 2, fewest)
  Schedule.of(triangle, (_, events) => events >= least)
}

// A main return holds more than half of what's usual for it.
pub fn Schedule.of_main_returns(triangle: Triangle, usual: fn(Size) -> Size) -> Schedule {
  Schedule.of(triangle, (at, events) => events * 2 > usual(at))
}

// The months from the last return to the cut-off.
pub fn Schedule.since_last(self) -> Size? { @sent.last().map(last => @months - 1 - last) }

// Whether a month is in the time from the first return to the last.
pub fn Schedule.spans(self, at: Int) -> Bool {
  not @sent.is_empty() and @sent[0] <= at <= @sent[@sent.size - 1]
}

fn median(take months: List<Size>) -> Size? {
  months.sort()
  months.get(months.size / 2)
}

// How many months usually pass with nothing sent. Those before the first return are a pause too.
pub fn Schedule.usual_pause(self) -> Size {
  pauses =
    List<Size>.filled_by(@sent.size, at => @sent[at] - if at == 0 { 0 } else { @sent[at - 1] + 1 })
  median(pauses) else 0
}

// When the return after the last is to be expected. If there's only one, the ones before and after
// it are taken to be just outside the period.
pub fn Schedule.next_due(self) -> Size {
  require not @sent.is_empty()

  last = @sent[@sent.size - 1]
  steps = List<Size>.filled_by(@sent.size - 1, at => @sent[at + 1] - @sent[at])
  last + (median(steps) else max(last + 1, @months - last))
}
