// Tests `what-if` through the real main.
import server/scenarios { CommandResult, run_command }
import ../main { expected_what_if, printed, with_example }
import ./archives { Archive }

test "what-if" with scenarios {
  with_example(() => {
    expect run_command("what-if example 4 5") == CommandResult { stdout: expected_what_if }
    expect run_command("what-if example 4.5").stdout.contains("No outcome changes.")
    expect run_command("what-if example {each("", "-1", "high")}").exit_code == 2
  })
}

test "an unmatched alert counts a city once, and is marked if a delivery is assumed"
    with scenarios {
  archive = Archive {
    cities: """
      Puebla,1692000
      Toluca,911000
      """,
    revisions: """
      B,1,2026-03-01T13:00:06Z,2026-03-01T13:00:00Z,16.8,-99.6
      B,2,2026-03-01T13:00:08Z,2026-03-01T13:00:00Z,16.8,-99.6
      """,
    forecasts: """
      B,1,Puebla,5
      B,2,Puebla,5
      B,1,Toluca,4
      """,
    deliveries: """
      B,1,Puebla,2026-03-01T13:00:08Z
      B,2,Puebla,2026-03-01T13:00:10Z
      """,
    shaking: """
      san-marcos,Puebla,2,
      san-marcos,Toluca,2,
      """,
  }

  expect archive.run("what-if records 4.5 4") == printed("""
    Threshold 4.5 in place of 4.5

    No outcome changes.

    All earthquakes   Cities  Would be     People   Would be
    timely                 0         0          0          0
    late                   0         0          0          0
    missed                 0         0          0          0
    unnecessary            0         0          0          0
    quiet                  2         2  2,603,000  2,603,000
    unverified             0         0          0          0
    unmatched alerts       1         1  1,692,000  1,692,000

    Threshold 4 in place of 4.5

    No outcome changes.

    All earthquakes   Cities  Would be     People   Would be
    timely                 0         0          0          0
    late                   0         0          0          0
    missed                 0         0          0          0
    unnecessary            0         0          0          0
    quiet                  2         2  2,603,000  2,603,000
    unverified             0         0          0          0
    unmatched alerts       1         2  1,692,000  2,603,000  (estimated)
    """)
}
