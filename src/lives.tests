// Writes down whole lives as a registry would, and reviews the tables from end to end. Every figure
// is true, though its age or its date may be as vague as the formats allow.
import ./criteria { Criteria }
import ./findings { Comparison }
import ./fixtures { Detail, Tables, age_text, period }
import ./review

type Year = Int where 2019 <= it <= 2022
type Age = Int where 0 <= it <= 7
type Wait = Int where 0 <= it <= 2
type AncientYear = Int where 1 <= it <= 1890

// A and B have swapped territory, so people pass between them with no record. C stands alone.
type Home = stays_in_a | a_to_b | stays_in_c

type Dating =
  | exact
  | no_month
  | no_date
  | no_dates_at_all
  | swapped
  | typo
  | eights
  | late_year
  | ancient(AncientYear)

type Origin = resident(Age) | born(Year, Dating) | arrives(Year, Age, had_birthday: Bool)
type Fate = stays | dies(Wait, Dating) | leaves(Wait)

data Life { home: Home, origin: Origin, fate: Fate, ends_after_birthday: Bool, detail: Detail }

// The years that have a population.
table Censuses | years: List<Int> {
  yearly       | [2019, 2020, 2021, 2022, 2023]
  uneven       | [2019, 2020, 2023]
  ends_only    | [2019, 2023]
}

// The months of occurrence and registration, for an event in March that's registered at once.
fn dates_text(year: Int, dating: Dating) -> Text {
  match dating {
    :exact => "{year}-03,{year}-03"
    :no_month => "{year}-00,{year}-03"
    :no_date => "9999-99,{year}-03"
    :no_dates_at_all => ","
    :swapped => "{year + 1}-03,{year}-03"
    :typo => "{year + 900}-03,{year}-03"
    :eights => "8888-88,{year}-03"
    :late_year => "{year + 1}-00,{year}-00"
    :ancient(written) => "{written.zero_pad(4)}-01,{year}-03"
  }
}

fn Life.district(self, year: Int) -> Str {
  match @home {
    :stays_in_a => "A"
    :a_to_b => if year < 2021 { "A" } else { "B" }
    :stays_in_c => "C"
  }
}

fn Tables.write(edit self, life: Life, censuses: [Int]) {
  (born, came) = match life.origin {
    :resident(age) => (2018 - age, 2018)
    :born(year, dating) => {
      @events.add("birth,{life.district(year)},30,{dates_text(year, dating)},1\n")
      (year, year)
    }
    :arrives(year, age, had_birthday) => {
      @migration.add("{life.district(year)},{year},{age_text(age, life.detail)},1,0\n")
      (year - age - if had_birthday { 0 } else { 1 }, year)
    }
  }

  went = match life.fate {
    :stays => 2023
    :dies(wait, _) | :leaves(wait) => min(max(came + wait, 2019), 2022)
  }

  last_age =
    age_text(max(went - born - if life.ends_after_birthday { 0 } else { 1 }, 0), life.detail)
  match life.fate {
    :stays => {}
    :dies(_, dating) =>
      @events.add("death,{life.district(went)},{last_age},{dates_text(went, dating)},1\n")
    :leaves(_) => @migration.add("{life.district(went)},{went},{last_age},0,1\n")
  }

  for year in censuses {
    if came < year <= went {
      @population.add("{life.district(year)},{year},{age_text(year - 1 - born, life.detail)},1\n")
    }
  }
}

fn Tables.of(lives: [Life], censuses: [Int]) -> Tables {
  var written = Tables { boundaries: "2021-01,A,B" }
  for year in censuses { written.population.add("A,{year},0,0\nC,{year},0,0\n") }
  for life in lives { written.write(life, censuses) }
  written
}

fn Tables.unbalanced(self) -> List<Comparison> {
  review.review(@registry(), period("2019-01", "2023-12"), Criteria {}).areas
    .flat_map(area => area.findings.map(finding => finding.comparison))
    .filter(found => found.check is :population_total | :age_group)
}

fn Life.events_in_doubt(self) -> Int {
  birth = @origin is :born(_, dating) and dating is not :exact | :no_month
  death = @fate is :dies(_, dating) and dating is not :exact | :no_month
  [birth, death].count(is_in_doubt => is_in_doubt)
}

test "true lives always balance, and invented people never do" (
  lives: List<Life>,
  censuses: Censuses,
) {
  var written = Tables.of(lives, censuses.years)
  expect written.unbalanced() == []

  // Each event whose year is in doubt could explain one person.
  written.population.add("C,2023,50,{lives.sum(life => life.events_in_doubt()) + 1}\n")
  expect written.unbalanced().any(found => found.check == :population_total)
}
