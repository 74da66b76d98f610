// Tests what the commands need of criteria.json, through the real main.
import server/scenarios { CommandResult, read_file, run_command, write_file }
import ../main {
  expected_explain, expected_report, expected_what_if, printed, refused, with_example,
}
import ./archives { Archive, OptionalCriteria, every_command }

test "only verdict needs the targets, and it names what's missing" with scenarios {
  (min_timely_percent, max_false_alarm_percent, missing) = each<(Text?, Text?, Text)>(
    ("90", none, "max_false_alarm_percent"),
    (none, "20", "min_timely_percent"),
    (none, none, "min_timely_percent and max_false_alarm_percent"),
  )
  with_example(() => {
    given = OptionalCriteria { min_timely_percent, max_false_alarm_percent }
    write_file("example/criteria.json", given.file())
    expect run_command("verdict example") == refused("criteria.json: verdict needs {missing}")
    expect run_command("report example") == CommandResult { stdout: expected_report }
    expect run_command("explain example Chilpancingo") == CommandResult { stdout: expected_explain }
    expect run_command("what-if example 4 5") == CommandResult { stdout: expected_what_if }
  })
}

test "a report is the same with both targets, and a verdict needs them" with scenarios {
  archive = Archive {
    criteria: OptionalCriteria { min_timely_percent: "90", max_false_alarm_percent: "20" },
    cities: "Puebla,1692000",
    forecasts: "A,1,Puebla,5",
    deliveries: "A,1,Puebla,2026-03-01T12:00:08Z",
    shaking: "san-marcos,Puebla,5.5,2026-03-01T12:01:10Z",
  }

  expect archive.run("report records") == printed("""
    Earthquake san-marcos, 2026-03-01T12:00:00Z

    City       People  Shaking  Outcome  Warning  Lead  Detection  Delivery  Cause
    Puebla  1,692,000      5.5  timely   A/1      62 s        6 s       2 s  -

    Outcome      Cities     People
    timely            1  1,692,000
    late              0          0
    missed            0          0
    unnecessary       0          0
    quiet             0          0
    unverified        0          0
    """)

  one_target = OptionalCriteria { ..archive.criteria, max_false_alarm_percent: none }
  expect Archive { ..archive, criteria: one_target }.run("verdict records")
    == refused("criteria.json: verdict needs max_false_alarm_percent")
}

test "every command refuses a bad target" with scenarios {
  (criteria, reason) = each(
    (
      OptionalCriteria { min_timely_percent: "100.1", max_false_alarm_percent: none },
      `"min_timely_percent": must be 0 to 100`,
    ),
    (
      OptionalCriteria { min_timely_percent: none, max_false_alarm_percent: "9.05" },
      `"max_false_alarm_percent": must have at most 1 digits after the point`,
    ),
  )
  expect Archive { criteria }.run(each(every_command)) == refused("criteria.json: {reason}")
}

test "every command refuses a negative blind zone" with scenarios {
  archive = Archive { criteria: OptionalCriteria { blind_zone_seconds: "-1" } }
  expect archive.run(each(every_command))
    == refused(`criteria.json: "blind_zone_seconds": can't be negative`)
}

test "a misspelled criterion is refused, and not ignored" with scenarios {
  with_example(() => {
    criteria = read_file("example/criteria.json") else panic("the example has criteria")
    write_file("example/criteria.json", criteria.replace("}", `, "max_underestimat": 1}`))
    expect run_command("report example") == refused(
      "criteria.json: line 10: max_underestimat isn't allowed here. Did you mean max_underestimate?"
    )
  })
}
