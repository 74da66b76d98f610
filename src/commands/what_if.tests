// Tests `what-if` through the real main.
import server/scenarios { CommandResult, run_command }
import ../main { expected_what_if, with_example }

test "what-if" with scenarios {
  with_example(() => {
    expect run_command("what-if example 4 5") == CommandResult { stdout: expected_what_if }
    expect run_command("what-if example 4.5").stdout.contains("No outcome changes.")
    expect run_command("what-if example {each("", "-1", "high")}").exit_code == 2
  })
}
