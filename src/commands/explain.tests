// Tests `explain` through the real main.
import server/scenarios { CommandResult, run_command }
import ../main { expected_explain, printed, refused, with_example }
import ./archives { Archive }

test "explain" with scenarios {
  with_example(() => {
    expect run_command("explain example chilpancingo") == CommandResult { stdout: expected_explain }
    expect run_command("explain example Toluca").stdout
      .contains("Outcome: unverified. There is no shaking data.")
    expect run_command("explain example Lima") == refused("Lima isn't in cities.csv")
  })
}

test "explain points out the revisions that only follow their alerts" with scenarios {
  archive = Archive {
    cities: "Puebla,1692000",
    earthquakes: """
      san-marcos,2026-03-01T12:00:00Z,16.8,-99.6
      pinotepa,2026-03-01T12:00:40Z,16.3,-98.0
      """,
    revisions: """
      A,1,2026-03-01T12:00:10Z,2026-03-01T12:00:00Z,16.8,-99.6
      A,2,2026-03-01T12:00:39Z,2026-03-01T12:00:30Z,19.0,-104.0
      A,3,2026-03-01T12:00:41Z,2026-03-01T12:00:30Z,19.0,-104.0
      A,4,2026-03-01T12:00:50Z,2026-03-01T12:00:40Z,16.3,-98.0
      B,1,2026-03-01T12:00:36Z,2026-03-01T12:00:00Z,16.8,-99.6
      B,2,2026-03-01T12:00:44Z,2026-03-01T12:00:30Z,19.0,-104.0
      B,3,2026-03-01T12:00:52Z,2026-03-01T12:00:40Z,16.3,-98.0
      """,
    forecasts: """
      A,2,Puebla,5
      A,3,Puebla,4
      B,2,Puebla,6
      """,
    deliveries: """
      A,2,Puebla,2026-03-01T12:00:41Z
      B,2,Puebla,2026-03-01T12:00:46Z
      """,
    shaking: """
      san-marcos,Puebla,5,2026-03-01T12:01:15Z
      pinotepa,Puebla,3,
      """,
  }

  expect archive.run("explain records Puebla") == printed("""
    Puebla, with times counted from each earthquake's origin

    Earthquake san-marcos, 2026-03-01T12:00:00Z
    Outcome: timely. Shaking reached 5, with its onset at 75 s.

    Revision  Forecast  Error  Issued  Arrived  Lead  Taken alone  Cause
    A/2              5      0    39 s     41 s  34 s  timely       -
    B/2              6      1    44 s     46 s  29 s  timely       -

    Check A/2: its own estimate fits no earthquake, so it follows its alert.
    Check B/2: its own estimate fits no earthquake, so it follows its alert.

    Earthquake pinotepa, 2026-03-01T12:00:40Z
    Outcome: quiet. Shaking reached 3.

    Revision  Forecast  Error  Issued  Arrived  Lead  Taken alone  Cause
    A/3              4      1     1 s        -     -  quiet        -

    Check A/3: its own estimate fits no earthquake, so it follows its alert.
    """)
}

test "explain gives the city's doubts, and its unmatched revisions" with scenarios {
  archive = Archive {
    cities: """
      Puebla,1692000
      Toluca,911000
      """,
    earthquakes: """
      san-marcos,2026-03-01T12:00:00Z,16.8,-99.6
      copala,2026-03-01T12:00:12Z,16.55,-98.75
      """,
    revisions: """
      A,1,2026-03-01T12:00:06Z,2026-03-01T12:00:00Z,16.8,-99.6
      B,1,2026-03-01T12:00:19Z,2026-03-01T12:00:11Z,16.6,-98.9
      B,2,2026-03-01T12:00:21Z,2026-03-01T12:00:11Z,16.6,-98.9
      C,1,2026-03-08T12:00:07Z,2026-03-08T12:00:00Z,19.0,-104.0
      C,2,2026-03-08T12:00:09Z,2026-03-08T12:00:00Z,19.0,-104.0
      C,3,2026-03-08T12:00:12Z,2026-03-08T12:00:00Z,19.0,-104.0
      """,
    forecasts: """
      A,1,Toluca,3
      B,1,Toluca,5
      B,2,Puebla,4
      C,1,Toluca,4.6
      C,2,Puebla,5
      C,3,Toluca,4
      """,
    deliveries: """
      B,1,Toluca,2026-03-01T12:00:22Z
      C,1,Toluca,2026-03-08T12:00:10.500000Z
      """,
    shaking: """
      san-marcos,Toluca,3,
      copala,Toluca,5,2026-03-01T12:01:30Z
      copala,Toluca,6,
      """,
  }

  expect archive.run("explain records Toluca") == printed("""
    Toluca, with times counted from each earthquake's origin

    Earthquake san-marcos, 2026-03-01T12:00:00Z
    Outcome: quiet. Shaking reached 3.

    Revision  Forecast  Error  Issued  Arrived  Lead  Taken alone  Cause
    A/1              3      0     6 s        -     -  quiet        -

    Earthquake copala, 2026-03-01T12:00:12Z
    Outcome: timely. Shaking reached 6, with its onset at 78 s.

    Revision  Forecast  Error  Issued  Arrived  Lead  Taken alone  Cause
    B/1              5     -1     7 s     10 s  68 s  timely       -

    Check B/1: its estimate fits san-marcos and copala.
    Check Toluca: a station that shook strongly has no onset.

    Revisions that match no earthquake

    Revision  Forecast  Issued                Arrived
    C/1            4.6  2026-03-08T12:00:07Z  2026-03-08T12:00:10.5Z
    C/3              4  2026-03-08T12:00:12Z  -
    """)
}

test "explain judges each revision as far as it can without an onset, or any data" with scenarios {
  archive = Archive {
    cities: "Oaxaca,271000",
    earthquakes: """
      san-marcos,2026-03-01T12:00:00Z,16.8,-99.6
      pinotepa,2026-03-01T13:00:00Z,16.3,-98.0
      """,
    revisions: """
      A,1,2026-03-01T12:00:06Z,2026-03-01T12:00:00Z,16.8,-99.6
      A,2,2026-03-01T12:00:09Z,2026-03-01T12:00:00Z,16.8,-99.6
      A,3,2026-03-01T12:00:12Z,2026-03-01T12:00:00Z,16.8,-99.6
      B,1,2026-03-01T13:00:07Z,2026-03-01T13:00:00Z,16.3,-98.0
      """,
    forecasts: """
      A,1,Oaxaca,4
      A,2,Oaxaca,5
      A,3,Oaxaca,6.5
      B,1,Oaxaca,5
      """,
    deliveries: """
      A,3,Oaxaca,2026-03-01T12:00:14Z
      B,1,Oaxaca,2026-03-01T13:00:09Z
      """,
    shaking: """
      san-marcos,Oaxaca,6,
      pinotepa,Oaxaca,,
      """,
  }

  expect archive.run("explain records Oaxaca") == printed("""
    Oaxaca, with times counted from each earthquake's origin

    Earthquake san-marcos, 2026-03-01T12:00:00Z
    Outcome: unverified. Shaking reached 6.

    Revision  Forecast  Error  Issued  Arrived  Lead  Taken alone  Cause
    A/1              4     -2     6 s        -     -  missed       underestimated
    A/2              5     -1     9 s        -     -  missed       not delivered
    A/3            6.5    0.5    12 s     14 s     -  unverified   -

    Earthquake pinotepa, 2026-03-01T13:00:00Z
    Outcome: unverified. There is no shaking data.

    Revision  Forecast  Error  Issued  Arrived  Lead  Taken alone  Cause
    B/1              5      -     7 s      9 s     -  unverified   -
    """)
}
