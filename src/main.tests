// Runs the real main on a simulated machine. Each command's tests are in commands/, and those here
// are about how any of them ends.
import server/scenarios { CommandResult, run_command, start_command, write_file }

const example = embed "../example/"
pub const expected_report: Str = embed "../test/expected/report.txt"
pub const expected_explain: Str = embed "../test/expected/explain.txt"
pub const expected_what_if: Str = embed "../test/expected/what-if.txt"
pub const expected_verdict: Str = embed "../test/expected/verdict.txt"

pub fn with_machine(scene: fn()) { scenarios.run(main, autostart: false, scene) }

pub fn with_example(scene: fn()) {
  with_machine(() => {
    for (name, bytes) in example { write_file("example/{name}", bytes) }
    scene()
  })
}

pub fn printed(lines: Str) -> CommandResult { CommandResult { stdout: "{lines}\n" } }

pub fn refused(message: Str) -> CommandResult {
  CommandResult { exit_code: 2, stderr: "quakecard: {message}\n" }
}

test "bad input is named, and nothing is graded" with scenarios {
  with_example(() => {
    expect run_command("report nowhere") == refused("nowhere/criteria.json: no such file or folder")

    write_file("example/shaking.csv", "earthquake,city,intensity,onset\ncopala,Lima,3,")
    expect run_command("report example")
      == refused("shaking.csv: this city isn't listed, on line 2")

    write_file("example/criteria.json", `{"min_lead_seconds": -1}`)
    expect run_command("report example")
      == refused(`criteria.json: "min_lead_seconds": can't be negative`)
  })
}

test "a reader that goes away ends the tool with 141" with scenarios {
  with_example(() => {
    process = start_command("report example")
    process.close_output()
    expect process.wait_for_exit(1m) == 141
  })
}
