// These tests run the real main on a simulated machine that has the example folder.
import server/scenarios { CommandResult, read_file, run_command, start_command, write_file }

const example = embed "../example/"
pub const expected_report: Str = embed "../test/expected/report.txt"
pub const expected_explain: Str = embed "../test/expected/explain.txt"
pub const expected_what_if: Str = embed "../test/expected/what-if.txt"
pub const expected_verdict: Str = embed "../test/expected/verdict.txt"

const every_command = [
  "report example",
  "explain example Puebla",
  "what-if example 4",
  "verdict example",
]

pub fn with_machine(scene: fn()) { scenarios.run(main, autostart: false, scene) }

pub fn with_example(scene: fn()) {
  with_machine(() => {
    for (name, bytes) in example { write_file("example/{name}", bytes) }
    scene()
  })
}

// Gives one of the example's sheets other rows, under the same header.
fn replace_rows(sheet: Sheet, rows: Str) {
  path = "example/{sheet.name}.csv"
  text = read_file(path) else panic("the example has every sheet")
  write_file(path, "{text.lines()[0]}\n{rows}")
}

pub fn printed(lines: Str) -> CommandResult { CommandResult { stdout: "{lines}\n" } }

pub fn refused(message: Str) -> CommandResult {
  CommandResult { exit_code: 2, stderr: "quakecard: {message}\n" }
}

test "bad input is named, and nothing is graded" with scenarios {
  with_example(() => {
    expect run_command("report nowhere") == refused("nowhere/criteria.json: no such file or folder")

    write_file("example/shaking.csv", "earthquake,city,intensity,onset\ncopala,Lima,3,")
    expect run_command("report example")
      == refused("shaking.csv: this city isn't listed, on line 2")

    write_file("example/criteria.json", `{"min_lead_seconds": -1}`)
    expect run_command("report example")
      == refused(`criteria.json: "min_lead_seconds": can't be negative`)
  })
}

test "a file that isn't UTF-8 is refused" with scenarios {
  with_example(() => {
    write_file("example/cities.csv", concat(["city,population\nLe", [0xf3], "n,1"]))
    expect run_command("report example") == refused("example/cities.csv: it isn't UTF-8 text")
  })
}

test "a reader that goes away ends the tool with 141" with scenarios {
  with_example(() => {
    process = start_command("report example")
    process.close_output()
    expect process.wait_for_exit(1m) == 141
  })
}

test "a full delivery log is accepted, and only its times need a forecast" with scenarios {
  with_example(() => {
    replace_rows(:cities, """
      Chilpancingo,283000
      Oaxaca,271000
      """)
    replace_rows(:earthquakes, "san-marcos,2026-03-01T12:00:00Z,16.8,-99.6")
    replace_rows(:revisions, "A,1,2026-03-01T12:00:06Z,2026-03-01T12:00:00Z,16.8,-99.6")
    replace_rows(:forecasts, "A,1,Chilpancingo,6")
    replace_rows(:deliveries, """
      A,1,Chilpancingo,2026-03-01T12:00:08Z
      A,1,Oaxaca,
      """)
    replace_rows(:shaking, """
      san-marcos,Chilpancingo,6,2026-03-01T12:00:24Z
      san-marcos,Oaxaca,5,2026-03-01T12:01:10Z
      """)

    expect run_command("report example") == printed("""
      Earthquake san-marcos, 2026-03-01T12:00:00Z

      City           People  Shaking  Outcome  Warning  Lead  Detection  Delivery  Cause
      Chilpancingo  283,000        6  timely   A/1      16 s        6 s       2 s  -
      Oaxaca        271,000        5  missed   -           -          -         -  no forecast

      Outcome      Cities   People
      timely            1  283,000
      late              0        0
      missed            1  271,000
      unnecessary       0        0
      quiet             0        0
      unverified        0        0
      """)

    replace_rows(:deliveries, "A,1,Oaxaca,\nA,1,Oaxaca,2026-03-01T12:00:08Z")
    expect run_command("report example")
      == refused("deliveries.csv: this revision has no forecast for this city, on line 3")
  })
}

test "ditto marks are refused, and don't swallow a row" with scenarios {
  with_example(() => {
    replace_rows(:cities, """
      Acapulco,780000
      Puebla,1692000
      """)
    replace_rows(:earthquakes, "san-marcos,2026-03-01T12:00:00Z,16.8,-99.6")
    replace_rows(:revisions, "A,1,2026-03-01T12:00:06Z,2026-03-01T12:00:00Z,16.8,-99.6")
    replace_rows(:forecasts, """
      A,1,Acapulco,6
      A,1,Puebla,6
      """)
    replace_rows(:shaking, """
      san-marcos,Acapulco,6,2026-03-01T12:00:30Z
      san-marcos,Puebla,6,2026-03-01T12:01:10Z
      """)
    write_file(
      "example/deliveries.csv",
      """
        alert,revision,city,delivered,notes
        A,1,Acapulco,2026-03-01T12:00:08Z,"
        A,1,Puebla,2026-03-01T12:00:08Z,"

        """,
    )

    for command in every_command {
      expect run_command(command) == refused(
        "deliveries.csv: a cell holds a line break, on line 2 (a stray quote may be the reason)"
      )
    }
  })
}

test "quoted cells within one line are read" with scenarios {
  with_example(() => {
    replace_rows(:cities, """
      Acapulco,780000
      Puebla,1692000
      """)
    replace_rows(:earthquakes, "san-marcos,2026-03-01T12:00:00Z,16.8,-99.6")
    replace_rows(:revisions, "A,1,2026-03-01T12:00:06Z,2026-03-01T12:00:00Z,16.8,-99.6")
    replace_rows(:forecasts, """
      A,1,Acapulco,6
      A,1,Puebla,6
      """)
    replace_rows(:shaking, """
      san-marcos,Acapulco,6,2026-03-01T12:00:30Z
      san-marcos,Puebla,6,2026-03-01T12:01:10Z
      """)
    lines = [
      "alert,revision,city,delivered,notes",
      `A,1,Acapulco,2026-03-01T12:00:08Z,"radio, and the 5"" horn"`,
      `A,1,Puebla,2026-03-01T12:00:08Z,""""`,
    ]
    write_file("example/deliveries.csv", lines.join("\r\n") + "\r\n")

    expect run_command("report example") == printed("""
      Earthquake san-marcos, 2026-03-01T12:00:00Z

      City         People  Shaking  Outcome  Warning  Lead  Detection  Delivery  Cause
      Acapulco    780,000        6  timely   A/1      22 s        6 s       2 s  -
      Puebla    1,692,000        6  timely   A/1      62 s        6 s       2 s  -

      Outcome      Cities     People
      timely            2  2,472,000
      late              0          0
      missed            0          0
      unnecessary       0          0
      quiet             0          0
      unverified        0          0
      """)
  })
}

test "a city that's listed again with a no-break space is a repeat" with scenarios {
  with_example(() => {
    replace_rows(:cities, """
      Acapulco,780000
      Ciudad de México,9210000
      Ciudad\u{a0}de México,9210000
      """)
    replace_rows(:earthquakes, "san-marcos,2026-03-01T12:00:00Z,16.8,-99.6")
    replace_rows(:revisions, "A,1,2026-03-01T12:00:06Z,2026-03-01T12:00:00Z,16.8,-99.6")
    replace_rows(:forecasts, """
      A,1,Acapulco,6
      A,1,Ciudad de México,6
      """)
    replace_rows(:deliveries, """
      A,1,Acapulco,2026-03-01T12:00:08Z
      A,1,Ciudad de México,2026-03-01T12:00:08Z
      """)
    replace_rows(:shaking, """
      san-marcos,Acapulco,6,2026-03-01T12:00:30Z
      san-marcos,Ciudad\u{a0}de México,6,2026-03-01T12:01:10Z
      """)

    expect run_command("report example")
      == refused("cities.csv: this city is already listed, on line 4")
  })
}

test "a city is found whatever its spacing and invisible characters" with scenarios {
  with_example(() => {
    replace_rows(:cities, """
      Acapulco,780000
      Ciudad de México,9210000
      """)
    replace_rows(:earthquakes, "san-marcos,2026-03-01T12:00:00Z,16.8,-99.6")
    replace_rows(:revisions, "A,1,2026-03-01T12:00:06Z,2026-03-01T12:00:00Z,16.8,-99.6")
    replace_rows(:forecasts, """
      A,1,Acapulco,6
      A,1,Ciudad  de México,6
      """)
    replace_rows(:deliveries, """
      A,1,Acapulco,2026-03-01T12:00:08Z
      A,1,Ciudad\u{a0}de Mé\u{ad}xico,2026-03-01T12:00:08Z
      """)
    replace_rows(:shaking, """
      san-marcos,Acapulco,6,2026-03-01T12:00:30Z
      san-marcos,Ciudad \u{200b} de México\u{200b},6,2026-03-01T12:01:10Z
      """)

    expect run_command("explain example 'ciudad   de méxico'") == printed("""
      Ciudad de México, with times counted from each earthquake's origin

      Earthquake san-marcos, 2026-03-01T12:00:00Z
      Outcome: timely. Shaking reached 6, with its onset at 70 s.

      Revision  Forecast  Error  Issued  Arrived  Lead  Taken alone  Cause
      A/1              6      0     6 s      8 s  62 s  timely       -
      """)
  })
}
