// Tests how the commands read the CSV files, through the real main.
import server/scenarios { run_command, write_file }
import ../main { printed, refused, with_example }
import ./archives { Archive, every_command, with_archive }

test "a file that isn't UTF-8 is refused" with scenarios {
  with_example(() => {
    write_file("example/cities.csv", concat(["city,population\nLe", [0xf3], "n,1"]))
    expect run_command("report example") == refused("example/cities.csv: it isn't UTF-8 text")
  })
}

test "a full delivery log is accepted, and only its times need a forecast" with scenarios {
  archive = Archive {
    cities: """
      Chilpancingo,283000
      Oaxaca,271000
      """,
    forecasts: "A,1,Chilpancingo,6",
    deliveries: """
      A,1,Chilpancingo,2026-03-01T12:00:08Z
      A,1,Oaxaca,
      """,
    shaking: """
      san-marcos,Chilpancingo,6,2026-03-01T12:00:24Z
      san-marcos,Oaxaca,5,2026-03-01T12:01:10Z
      """,
  }

  expect archive.run("report records") == printed("""
    Earthquake san-marcos, 2026-03-01T12:00:00Z

    City           People  Shaking  Outcome  Warning  Lead  Detection  Delivery  Cause
    Chilpancingo  283,000        6  timely   A/1      16 s        6 s       2 s  -
    Oaxaca        271,000        5  missed   -           -          -         -  no forecast

    Outcome      Cities   People
    timely            1  283,000
    late              0        0
    missed            1  271,000
    unnecessary       0        0
    quiet             0        0
    unverified        0        0
    """)

  timed = Archive { ..archive, deliveries: "A,1,Oaxaca,\nA,1,Oaxaca,2026-03-01T12:00:08Z" }
  expect timed.run("report records")
    == refused("deliveries.csv: this revision has no forecast for this city, on line 3")
}

test "ditto marks are refused, and don't swallow a row" with scenarios {
  with_archive(Archive {}, () => {
    write_file(
      "records/deliveries.csv",
      """
        alert,revision,city,delivered,notes
        A,1,Acapulco,2026-03-01T12:00:08Z,"
        A,1,Puebla,2026-03-01T12:00:08Z,"

        """,
    )

    for command in every_command {
      expect run_command(command) == refused(
        "deliveries.csv: a cell holds a line break, on line 2 (a stray quote may be the reason)"
      )
    }
  })
}

test "quoted cells within one line are read" with scenarios {
  with_archive(Archive {}, () => {
    lines = [
      "alert,revision,city,delivered,notes",
      `A,1,Acapulco,2026-03-01T12:00:08Z,"radio, and the 5"" horn"`,
      `A,1,Puebla,2026-03-01T12:00:08Z,""""`,
    ]
    write_file("records/deliveries.csv", lines.join("\r\n") + "\r\n")

    expect run_command("report records") == printed("""
      Earthquake san-marcos, 2026-03-01T12:00:00Z

      City         People  Shaking  Outcome  Warning  Lead  Detection  Delivery  Cause
      Acapulco    780,000        6  timely   A/1      22 s        6 s       2 s  -
      Puebla    1,692,000        6  timely   A/1      62 s        6 s       2 s  -

      Outcome      Cities     People
      timely            2  2,472,000
      late              0          0
      missed            0          0
      unnecessary       0          0
      quiet             0          0
      unverified        0          0
      """)
  })
}

test "a city that's listed again with a no-break space is a repeat" with scenarios {
  archive = Archive {
    cities: """
      Acapulco,780000
      Ciudad de México,9210000
      Ciudad\u{a0}de México,9210000
      """,
    forecasts: """
      A,1,Acapulco,6
      A,1,Ciudad de México,6
      """,
    deliveries: """
      A,1,Acapulco,2026-03-01T12:00:08Z
      A,1,Ciudad de México,2026-03-01T12:00:08Z
      """,
    shaking: """
      san-marcos,Acapulco,6,2026-03-01T12:00:30Z
      san-marcos,Ciudad\u{a0}de México,6,2026-03-01T12:01:10Z
      """,
  }

  expect archive.run("report records")
    == refused("cities.csv: this city is already listed, on line 4")
}

test "a city is found whatever its spacing and invisible characters" with scenarios {
  archive = Archive {
    cities: """
      Acapulco,780000
      Ciudad de México,9210000
      """,
    forecasts: """
      A,1,Acapulco,6
      A,1,Ciudad  de México,6
      """,
    deliveries: """
      A,1,Acapulco,2026-03-01T12:00:08Z
      A,1,Ciudad\u{a0}de Mé\u{ad}xico,2026-03-01T12:00:08Z
      """,
    shaking: """
      san-marcos,Acapulco,6,2026-03-01T12:00:30Z
      san-marcos,Ciudad \u{200b} de México\u{200b},6,2026-03-01T12:01:10Z
      """,
  }

  expect archive.run("explain records 'ciudad   de méxico'") == printed("""
    Ciudad de México, with times counted from each earthquake's origin

    Earthquake san-marcos, 2026-03-01T12:00:00Z
    Outcome: timely. Shaking reached 6, with its onset at 70 s.

    Revision  Forecast  Error  Issued  Arrived  Lead  Taken alone  Cause
    A/1              6      0     6 s      8 s  62 s  timely       -
    """)
}

test "even a weak station's onset is refused if it's before the origin" with scenarios {
  archive = Archive {
    cities: "Puebla,1692000",
    revisions: "",
    forecasts: "",
    deliveries: "",
    shaking: """
      san-marcos,Puebla,6,2026-03-01T12:01:10Z
      san-marcos,Puebla,3,2026-03-01T11:59:59Z
      """,
  }

  expect archive.run("report records")
    == refused("shaking.csv: strong shaking began before the earthquake did, on line 3")
}
