// stray: checks a registry's district counts before they're published.
import cli
import io
import system
import ./counts { Event, Registry }
import ./tables

// Checks district birth and death counts.
data Options {
  events: cli.File,  // event,district,age,occurred,registered,count
}

Options is cli.Cli { events as "EVENTS" }

// The ways that a run can fail. Each one holds the message for the user.
type Failure = bad_input(Text) | write_failed(Text)

fn read_table(file: cli.File, read: fn(Str) fails tables.BadTable) {
  text = io.read_text(file.path()) catch e { fail Failure.bad_input("{e}") }
  read(text) catch e {
    fail Failure.bad_input("{file.text()}, line {e.line}: {e.problem}")
  }
}

fn run(options: Options) {
  var registry = Registry {}, output = ""
  read_table(options.events, text => tables.read_events(edit registry, text))
  for event in Event.all {
    total = registry.districts.values().sum(counts => counts.registrations(event).sum(row => row.1))
    output.add("{event.plural}: {total}\n")
  }

  io.with_stdout(print => print(output)) catch e {
    fail Failure.write_failed("the output is incomplete: {e.text()}")
  }
}

fn report_error(exit_code: u8, message: Str) -> u8 {
  io.report(exit_code, "stray: {system.unquoted_line(message)}")
}

fn main() -> u8 {
  options = cli.read<Options>("stray") catch e { return cli.report(e) }
  run(options) catch failure {
    return match failure {
      :bad_input(message) => report_error(2, message)
      :write_failed(message) => report_error(3, message)
    }
  }

  0
}
