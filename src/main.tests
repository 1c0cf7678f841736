// These tests run the real main on a simulated machine.
import server/scenarios { CommandResult, run_command, write_file }

const events_header = "event,district,age,occurred,registered,count\n"

fn with_events(rows: Str, scene: fn()) {
  scenarios.run(main, autostart: false, () => {
    write_file("events.csv", "{events_header}{rows}\n")
    scene()
  })
}

test "the events are added up" with scenarios {
  with_events("birth,Ash,30,2021-01,2021-02,4", () => {
    expect run_command("events.csv") == CommandResult { stdout: "births: 4\ndeaths: 0\n" }
  })
}

test "input that can't be read stops the run" with scenarios {
  with_events("birth,Ash,30,2021-01,2021-02,four", () => {
    expect run_command("x")
      == CommandResult { exit_code: 2, stderr: "stray: \"x\": no such file or folder\n" }
    expect run_command("events.csv") == CommandResult {
      exit_code: 2,
      stderr: "stray: events.csv, line 2: count is \"four\", but must be a whole number from 0 to ten billion\n",
    }
  })
}
