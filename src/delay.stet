// Learns a district's usual reporting delay, as the share of a month's events that are registered
// by each lag.
import ./chance
import ./old_waits { OldWaits }
import ./schedule { Schedule }
import ./triangle { Triangle }

// A share is counted in hundredths of a percent, so that rules about it can be proved.
pub const whole = 10_000

pub type Share = Int where 0 <= it <= whole

// A month is settled, and can be learned from, once this share of it is typically in.
pub const settled_share = 9_000

// The slowest months are put down to accident until they hold this part of all events. It has to be
// well under a twelfth, so that a delay that comes back every year is usual.
const accident_percent = 3

// Only the oldest months have had time for the longest lags, and they may hold next to nothing. So
// a late event is taken to be one of at least this many, if the district has had them.
const fewest_compared = 30

// Fewer events than this may all be in one or two returns by luck.
const fewest_in_batch = 20

// The lists are indexed by lag, and every later lag has the whole.
pub type Delay {
  typical: List<Share>,
  slowest: List<Share>,
  registered: List<Share>,
  old_waits: OldWaits = OldWaits {},
  // The months since the last batch, if another is still to come. Unlike a Schedule, it allows for
  // each district of a combined area.
  pub readonly batch_awaited: Size = 0,
}
  // A month that's as far along as the typical one is never behind the slowest.
  claim every lag: Size { share_at(@slowest, lag) <= share_at(@typical, lag) }

fn share_at(shares: [Share], lag: Size) -> Share { shares.get(lag) else whole }

fn to_share(fraction: F64) -> Share {
  (fraction * F64(whole)).floor().to_int(0, whole) else panic("a part is no more than its whole")
}

pub fn Delay.typical_share(self, lag: Size) -> Share { share_at(@typical, lag) }

// The least that's usually in. For an office that reports in batches, it's far below the typical.
pub fn Delay.slowest_share(self, lag: Size) -> Share { share_at(@slowest, lag) }

// The share of the period's registrations that had waited no longer. It's rougher than the typical
// share, but has events from before the period, so it shows waits that are longer than that.
pub fn Delay.registered_share(self, lag: Size) -> Share { share_at(@registered, lag) }

// How many months the slowest usual month takes to have this share in.
fn Delay.wait_for(self, least: Share) -> Size {
  @slowest.find_where(share => share >= least) else @slowest.size
}

// Until then, an office may usually have sent nothing of a month.
pub fn Delay.wait_for_any(self) -> Size { @wait_for(1) }

// This is the wait for a batch, even in an office that sends a few events at once.
pub fn Delay.wait_for_half(self) -> Size { @wait_for(whole / 2) }

// The share that's typically registered at these lags. Nothing is registered at a negative one.
pub fn Delay.share_during(self, first: Int, last: Size) -> Share {
  @typical_share(last) - if first <= 0 { 0 } else { @typical_share(first - 1) }
}

// How large a month may yet become, if its events wait as those from before the period did.
pub fn Delay.may_reach(self, found: Size, elapsed: Size) -> Size {
  @old_waits.may_reach(found, elapsed)
}

pub fn Delay.longest_lag(self) -> Size { @typical.size }

pub fn Delay.is_settled(self, lag: Size) -> Bool { @typical_share(lag) >= settled_share }

pub fn percent_text(share: Share) -> Text { "{(share + 50) / 100}%" }

// One month's events so far, as a running total by lag.
type Arrivals { by_lag: List<Int>, elapsed: Size }

fn Arrivals.by(self, lag: Size) -> Int { @by_lag[min(lag, @by_lag.size - 1)] }

// Leaves out thin months from before a district first registered anything. A new district has only
// inherited the last few events of those, and would look endlessly slow. Full ones are an office's
// first batch.
fn arrivals(triangle: Triangle) -> List<Arrivals> {
  opened = Schedule.of_any(triangle).sent.first() else return []
  var months = List<Arrivals>()
  for month, size in triangle.telling_sizes() {
    is_inherited = month < opened and size * 2 < triangle.months[opened].sum()
    if is_inherited or size == 0 { continue }
    var by_lag = List<Int>()
    for count in triangle.months[month] { by_lag.push(count + (by_lag.last() else 0)) }
    months.push(Arrivals { by_lag, elapsed: triangle.elapsed(month) })
  }

  months
}

// This is the chain-ladder method. Each lag is compared with the next only in months that have had
// time for both, so recent months, whose late events are still to come, don't make it look fast.
fn typical_fractions(months: [Arrivals]) -> List<F64> {
  longest_lag = months.map(month => month.by_lag.size - 1).max() else 0
  fewest = min(months.sum(month => month.by(month.elapsed)), fewest_compared)
  var fractions = List.filled(longest_lag, 0.0), fraction = 1.0
  for lag in reverse 0..longest_lag {
    now = months.sum(month => if month.elapsed > lag { month.by(lag) } else { 0 })
    next = months.sum(month => if month.elapsed > lag { month.by(lag + 1) } else { 0 })
    padding = max(fewest - next, 0)
    fraction *= F64(now + padding) / F64(next + padding)
    fractions[lag] = fraction
  }

  fractions
}

fn registered_shares(waits: [Size]) -> List<Share> {
  total = waits.sum()
  var so_far = 0, shares = List<Share>()
  for count in waits {
    so_far += count
    shares.push(so_far * whole / total)
  }

  shares
}

fn median_month(months: [Arrivals]) -> Int {
  sizes = months.map(month => month.by(month.elapsed)).sorted()
  sizes.get(sizes.size / 2) else 0
}

// The most events that one month counts for, which is twice the median. Or else a few months after
// taking over a larger district, an office's old habits would pass for accidents.
fn heaviest_month(months: [Arrivals]) -> Int { 2 * median_month(months) }

// Returns none if no settled month is old enough to tell.
fn Delay.slowest_seen(self, months: [Arrivals], heaviest: Int, lag: Size) -> Share? {
  var seen = months.filter_map(month => {
    if month.elapsed <= lag or not @is_settled(month.elapsed) { return none }
    so_far = month.by(month.elapsed)
    (month.by(lag) * @typical_share(month.elapsed) / so_far, min(so_far, heaviest))
  })

  seen.sort_by_int(((share, _)) => share)
  var accidents = seen.sum(((_, events)) => events) * accident_percent / 100
  for (share, events) in seen {
    if events > accidents { return share }
    accidents -= events
  }

  none
}

// How much longer an office that has sent only one or two batches may take than has been seen,
// while the next isn't due yet. After one, the next may be a year away. After two, what's unseen is
// the months of the first that are before the period.
fn unseen_wait(triangle: Triangle, batches: Schedule, months: [Arrivals]) -> Size {
  if months.size < 2 or triangle.total() < fewest_in_batch { return 0 }
  match batches.sent {
    [only] if 0 < triangle.elapsed(only) < 12 => 12
    [first, second] if 0 < triangle.elapsed(second) < second - first =>
      max((second - first) - (first + 1), 0)
    else => 0
  }
}

fn Delay.postponed(self, wait: Size) -> Delay {
  slowest = List<Share>.filled_by(max(@slowest.size, @typical.size) + wait, lag => {
    if lag < wait { 0 } else { min(@slowest_share(lag - wait), @typical_share(lag)) }
  })

  Delay { ..self, slowest }
}

// The waits of events from before the period, if they're longer than this delay's by more than
// luck. The slowest old month is always an accident, as it may be a stray date.
fn Delay.longer_waits(self, triangle: Triangle, months: [Arrivals]) -> OldWaits {
  accidents = max(triangle.months.size * accident_percent / 100, 1)
  waits = OldWaits.of(triangle, accidents, median_month(months))
  for lag, late in waits.late {
    still_out = waits.month_size * (whole - @slowest_share(lag)) / whole
    if late > chance.highest(still_out) { return waits }
  }

  OldWaits { ..waits, late: [] }
}

// An old month's own size isn't known. So if an average one could be as small as its late events by
// luck, they're taken to be all of it.
fn Delay.stretched(self, take waits: OldWaits) -> Delay {
  slowest = List<Share>.filled_by(max(@slowest.size, waits.late.size), lag => {
    late = waits.late.get(lag) else return @slowest_share(lag)
    if late >= chance.lowest(waits.month_size) { return 0 }
    min(@slowest_share(lag), (waits.month_size - late) * whole / waits.month_size)
  })

  Delay { ..self, slowest, old_waits: waits }
}

// An office that has sent no batch for twice its wait has stopped, and has no batch coming.
fn Delay.awaiting_batch(self, batches: Schedule) -> Delay {
  since = batches.since_last() else return self
  Delay { ..self, batch_awaited: if since <= 2 * @wait_for_half() + 1 { since } else { 0 } }
}

pub fn Delay.learn(triangle: Triangle) -> Delay {
  months = arrivals(triangle)
  typical = typical_fractions(months).map(fraction => to_share(fraction))
  heaviest = heaviest_month(months)
  registered = registered_shares(triangle.waits)
  var delay = Delay { typical, slowest: typical, registered }, least: Share = whole
  for lag in reverse 0..typical.size {
    least = min(least, typical[lag])
    if delay.slowest_seen(months, heaviest, lag) is some(seen) { least = min(least, seen) }
    delay.slowest[lag] = least
  }

  batches = Schedule.of_batches(triangle)
  delay.postponed(unseen_wait(triangle, batches, months))
    .stretched(delay.longer_waits(triangle, months))
    .awaiting_batch(batches)
}

// The same delay, if no month were slower than the typical one.
pub fn Delay.steady(self) -> Delay { Delay { ..self, slowest: @typical, batch_awaited: 0 } }

// The other shares leave out the events that every month still lacks, as a usual month does. These
// count them, for the lags that fit in a period of this many months.
pub fn Delay.of_all_events(self, months: Size) -> Delay {
  (size, beyond) = (@old_waits.month_size, @old_waits.beyond)
  if beyond == 0 { return self }
  slowest = List<Share>.filled_by(max(@slowest.size, months), lag => {
    @slowest_share(lag) * size / (size + beyond)
  })

  Delay { ..self, slowest }
}

// Makes it usual for a month to be as slow as another delay's slowest, and to await its batch.
pub fn Delay.allow_for(edit self, other: Delay) {
  claim every lag: Size {
    @slowest_share(lag) == min((old self).slowest_share(lag), other.slowest_share(lag))
  }

  size = max(@slowest.size, other.slowest.size)
  @slowest = List.filled_by(size, lag => min(@slowest_share(lag), other.slowest_share(lag)))
  @batch_awaited = max(@batch_awaited, other.batch_awaited)
}
