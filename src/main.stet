// stray: checks a registry's district counts before they're published.
import cli
import io
import system
import time { YearMonth }
import ./calendar { Period }
import ./counts { Registry }
import ./criteria {
  Criteria, MinSize, Percent, default_lowest_rate, default_min_size, default_variation,
}
import ./report
import ./review
import ./tables

// Checks district birth and death counts.
data Options {
  events: cli.File,  // event,district,age,occurred,registered,count
  from: YearMonth,  // the first month that the tables cover in full
  as_of: YearMonth,  // the cut-off: the last month of registration in the tables
  boundaries: cli.File?,  // month,from,to
  population: cli.File?,  // district,year,age,count, on 1 January
  migration: cli.File?,  // district,year,age,arrivals,departures
  totals: cli.File?,  // district,year,measure,total
  min_size: MinSize = default_min_size,  // smaller groups get arithmetic checks only
  variation: Percent = default_variation,  // the percent by which seasons may move a month
  unrecorded_moves: Percent = 0,  // the percent of people who may move in a year, unrecorded
  lowest_rate: Percent = default_lowest_rate,  // the least percent of the other areas' rate
  delays: Bool,  // also print the reporting delays that were learned
} where from <= as_of, "--from is after --as-of"

Options is cli.Cli {
  events as "EVENTS", from as "--from YYYY-MM", as_of as "--as-of YYYY-MM"
}

// The ways that a run can fail. Each one holds the message for the user.
type Failure = bad_input(Text) | write_failed(Text)

fn read_table(given: cli.File?, read: fn(Str) fails tables.BadTable) {
  file = given else return
  text = io.read_text(file.path()) catch e { fail Failure.bad_input("{e}") }
  read(text) catch e {
    fail Failure.bad_input("{file.text()}, line {e.line}: {e.problem}")
  }
}

fn read_registry(options: Options) -> Registry {
  var registry = Registry {}
  read_table(options.events, text => tables.read_events(edit registry, text))
  read_table(options.boundaries, text => tables.read_boundaries(edit registry, text))
  read_table(options.population, text => tables.read_population(edit registry, text))
  read_table(options.migration, text => tables.read_migration(edit registry, text))
  read_table(options.totals, text => tables.read_totals(edit registry, text))
  registry
}

// Returns 0 if there are no findings, and 1 if there are any.
fn run(options: Options) -> u8 {
  claim if succeeds {
    any review.review(_, _, _) returned reviewed {
      (result == 0) == (reviewed.finding_count() == 0)
    }
  }

  registry = read_registry(options)
  period = Period { first: options.from, last: options.as_of }
  criteria = Criteria {
    min_size: options.min_size,
    variation: options.variation,
    unrecorded_moves: options.unrecorded_moves,
    lowest_rate: options.lowest_rate,
  }

  reviewed = review.review(registry, period, criteria)
  io.with_stdout(print => print(report.text(reviewed, options.delays))) catch e {
    fail Failure.write_failed("the output is incomplete: {e.text()}")
  }

  if reviewed.finding_count() == 0 { 0 } else { 1 }
}

fn report_error(exit_code: u8, message: Str) -> u8 {
  io.report(exit_code, "stray: {system.unquoted_line(message)}")
}

fn main() -> u8 {
  options = cli.read<Options>("stray") catch e { return cli.report(e) }
  run(options) catch failure {
    match failure {
      :bad_input(message) => report_error(2, message)
      :write_failed(message) => report_error(3, message)
    }
  }
}
