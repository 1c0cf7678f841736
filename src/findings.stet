// What the checks report.
import ./ages { Ages }
import ./subjects { Subject }

pub table Check    | title: Str                   | is_statistical: Bool {
  placeholder_date | "placeholder date"           | false
  impossible_date  | "impossible date"            | false
  stated_total     | "wrong total"                | false
  population_total | "population doesn't add up"  | false
  age_group        | "age group doesn't add up"   | false
  rounded_ages     | "rounded ages"               | true
  short_month      | "missing events"             | true
  missing_return   | "missing return"             | true
  bunched_month    | "likely placeholder month"   | true
  too_few          | "too few for the population" | true
}

// Why something went unchecked. The report counts these, so that silence isn't taken for approval.
pub table Skip         | text: Str {
  uncovered_total      | "stated totals for years that the tables don't cover"
  uncovered_population | "years whose population follows from events outside the period"
  no_population        | "areas with no population to balance"
  small_age_group      | "years with too few single ages to test for rounding"
  small_month          | "months of births or deaths below the minimum size"
  no_history           | "months of births or deaths with too little history to compare"
  lacked_extra_year    | "extra years of population that an area lacks"
}

pub type Skipped = Map<Skip, Int>

// Both ends are included.
pub data Range { low: i128, high: i128 }

pub fn Range.exactly(count: Int) -> Range { Range { low: count, high: count } }

pub fn Range.has(self, count: Int) -> Bool { @low <= count <= @high }

pub fn Range.plus(self, other: Range) -> Range {
  Range { low: @low + other.low, high: @high + other.high }
}

// A cell of the tables, or the sum of those that match the coordinates that are given.
pub data Figure {
  what: Text,
  ages: Ages? = none,
  occurred: Text? = none,
  registered: Text? = none,
  count: Int,
}

// How many of a district's own ages were tested for rounding, and how many of those end in 0 or 5.
pub data Rounding { district: Text, round: Size, tested: Size }

// A count beside the range that it should be in.
pub data Comparison {
  check: Check,
  subject: Subject,
  cells: List<Figure>,
  observed: Int,
  expected: Range,
  group_size: i128 = 0,  // how many people a statistical check rests on
  reason: Text,
  worst: Rounding? = none,  // the district with the highest share of a combined area's round ages
}

pub type Finding { pub readonly comparison: Comparison }
  claim @comparison.cells.size > 0
  claim @comparison.observed < @comparison.expected.low
    or @comparison.observed > @comparison.expected.high

pub fn Finding.new(take comparison: Comparison) -> Finding {
  proved require comparison.cells.size > 0 and not comparison.expected.has(comparison.observed)

  Finding { comparison }
}

// Neither the group that's tested, nor a district that's singled out in it, is below the minimum.
pub spec fn Finding.spares_small_group(self, min_size: Int) -> Bool {
  if not @comparison.check.is_statistical { return true }
  @comparison.group_size >= min_size
    and if @comparison.worst is some(worst) { worst.tested >= min_size } else { true }
}

pub spec fn spares_small_groups(findings: [Finding], min_size: Int) -> Bool {
  every finding in findings { finding.spares_small_group(min_size) }
}

// How far the count is from the nearest expected one. It's negative for a shortfall.
pub fn Finding.discrepancy(self) -> i128 {
  claim result != 0
    and @comparison.observed - result
      == if result < 0 { @comparison.expected.low } else { @comparison.expected.high }

  observed = @comparison.observed
  expected = @comparison.expected
  observed - if observed < expected.low { expected.low } else { expected.high }
}
