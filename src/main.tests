// These tests run the real main on a simulated machine that has the example folder.
import server/scenarios { CommandResult, read_file, run_command, start_command, write_file }

const example = embed "../example/"
const expected_report: Str = embed "../test/expected/report.txt"
const expected_explain: Str = embed "../test/expected/explain.txt"
const expected_what_if: Str = embed "../test/expected/what-if.txt"

fn with_example(scene: fn()) {
  scenarios.run(main, autostart: false, () => {
    for (name, bytes) in example { write_file("example/{name}", bytes) }
    scene()
  })
}

fn refused(message: Str) -> CommandResult {
  CommandResult { exit_code: 2, stderr: "quakecard: {message}\n" }
}

test "report" with scenarios {
  with_example(() => {
    expect run_command("report example") == CommandResult { stdout: expected_report }
  })
}

test "explain" with scenarios {
  with_example(() => {
    expect run_command("explain example chilpancingo") == CommandResult { stdout: expected_explain }
    expect run_command("explain example Toluca").stdout
      .contains("Outcome: unverified. There is no shaking data.")
    expect run_command("explain example Lima") == refused("Lima isn't in cities.csv")
  })
}

test "what-if" with scenarios {
  with_example(() => {
    expect run_command("what-if example 4 5") == CommandResult { stdout: expected_what_if }
    expect run_command("what-if example 4.5").stdout.contains("No outcome changes.")
    expect run_command("what-if example {each("", "-1", "high")}").exit_code == 2
  })
}

test "bad input is named, and nothing is graded" with scenarios {
  with_example(() => {
    expect run_command("report nowhere") == refused("nowhere/criteria.json: no such file or folder")

    write_file("example/shaking.csv", "earthquake,city,intensity,onset\ncopala,Lima,3,")
    expect run_command("report example")
      == refused("shaking.csv: this city isn't listed, on line 2")

    write_file("example/criteria.json", `{"min_lead_seconds": -1}`)
    expect run_command("report example")
      == refused(`criteria.json: "min_lead_seconds": can't be negative`)
  })
}

test "a misspelled criterion is refused, and not ignored" with scenarios {
  with_example(() => {
    criteria = read_file("example/criteria.json") else panic("the example has criteria")
    write_file("example/criteria.json", criteria.replace("}", `, "max_underestimat": 1}`))
    expect run_command("report example") == refused(
      "criteria.json: line 8: max_underestimat isn't allowed here. Did you mean max_underestimate?"
    )
  })
}

test "a file that isn't UTF-8 is refused" with scenarios {
  with_example(() => {
    write_file("example/cities.csv", concat(["city,population\nLe", [0xf3], "n,1"]))
    expect run_command("report example") == refused("example/cities.csv: it isn't UTF-8 text")
  })
}

test "a reader that goes away ends the tool with 141" with scenarios {
  with_example(() => {
    process = start_command("report example")
    process.close_output()
    expect process.wait_for_exit(1m) == 141
  })
}
