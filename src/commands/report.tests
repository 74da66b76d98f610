// Tests `report` through the real main.
import server/scenarios { CommandResult, run_command }
import ../main { expected_report, printed, with_example }
import ./archives { Archive }

test "report" with scenarios {
  with_example(() => {
    expect run_command("report example") == CommandResult { stdout: expected_report }
  })
}

test "a rough first revision still counts when its alert moves on" with scenarios {
  archive = Archive {
    cities: "Chilpancingo,283000",
    earthquakes: """
      san-marcos,2026-03-01T12:00:00Z,16.8,-99.6
      pinotepa,2026-03-01T12:00:40Z,16.3,-98.0
      """,
    revisions: """
      A,1,2026-03-01T12:00:05Z,2026-03-01T12:00:01Z,17.9,-100.4
      A,2,2026-03-01T12:00:16Z,2026-03-01T12:00:00Z,16.8,-99.6
      A,3,2026-03-01T12:00:48Z,2026-03-01T12:00:40Z,16.3,-98.0
      """,
    forecasts: """
      A,1,Chilpancingo,6
      A,2,Chilpancingo,4
      A,3,Chilpancingo,3
      """,
    deliveries: "A,1,Chilpancingo,2026-03-01T12:00:07Z",
    shaking: """
      san-marcos,Chilpancingo,6,2026-03-01T12:00:24Z
      pinotepa,Chilpancingo,3,
      """,
  }

  expect archive.run("report records") == printed("""
    Earthquake san-marcos, 2026-03-01T12:00:00Z

    City           People  Shaking  Outcome  Warning  Lead  Detection  Delivery  Cause
    Chilpancingo  283,000        6  timely   A/1      17 s        5 s       2 s  -

    Outcome      Cities   People
    timely            1  283,000
    late              0        0
    missed            0        0
    unnecessary       0        0
    quiet             0        0
    unverified        0        0

    Check A/1: its own estimate fits no earthquake, so it follows its alert.

    Earthquake pinotepa, 2026-03-01T12:00:40Z

    City           People  Shaking  Outcome  Warning  Lead  Detection  Delivery  Cause
    Chilpancingo  283,000        3  quiet    -           -          -         -  -

    Outcome      Cities   People
    timely            0        0
    late              0        0
    missed            0        0
    unnecessary       0        0
    quiet             1  283,000
    unverified        0        0
    """)
}

test "a revision that fits nothing follows its alert for just 120 seconds" with scenarios {
  archive = Archive {
    cities: """
      Oaxaca,271000
      Puebla,1692000
      Toluca,911000
      """,
    revisions: """
      A,1,2026-03-01T12:00:06Z,2026-03-01T12:00:00Z,16.8,-99.6
      A,2,2026-03-01T12:02:06Z,2026-03-01T12:02:00Z,19.0,-104.0
      A,3,2026-03-01T12:02:06.500000Z,2026-03-01T12:02:00Z,19.0,-104.0
      A,4,2026-03-08T12:00:06Z,2026-03-08T12:00:00Z,19.0,-104.0
      """,
    forecasts: """
      A,1,Oaxaca,3
      A,2,Puebla,5
      A,3,Toluca,5
      A,4,Oaxaca,5
      """,
    deliveries: """
      A,2,Puebla,2026-03-01T12:02:08Z
      A,3,Toluca,2026-03-01T12:02:09Z
      A,4,Oaxaca,2026-03-08T12:00:08Z
      """,
    shaking: """
      san-marcos,Oaxaca,3,
      san-marcos,Puebla,3,
      san-marcos,Toluca,3,
      """,
  }

  expect archive.run("report records") == printed("""
    Earthquake san-marcos, 2026-03-01T12:00:00Z

    City       People  Shaking  Outcome      Warning  Lead  Detection  Delivery  Cause
    Oaxaca    271,000        3  quiet        -           -          -         -  -
    Puebla  1,692,000        3  unnecessary  A/2         -      126 s       2 s  -
    Toluca    911,000        3  quiet        -           -          -         -  -

    Outcome      Cities     People
    timely            0          0
    late              0          0
    missed            0          0
    unnecessary       1  1,692,000
    quiet             2  1,182,000
    unverified        0          0

    Check A/2: its own estimate fits no earthquake, so it follows its alert.

    Revisions that match no earthquake

    Revision  Issued                  Cities warned (unverified)
    A/3       2026-03-01T12:02:06.5Z  Toluca
    A/4       2026-03-08T12:00:06Z    Oaxaca
    """)
}

test "a lost warning that was already too late has both causes" with scenarios {
  archive = Archive {
    cities: """
      Acapulco,780000
      Chilpancingo,283000
      Puebla,1692000
      Toluca,911000
      """,
    revisions: "A,1,2026-03-01T12:00:11Z,2026-03-01T12:00:00Z,16.8,-99.6",
    forecasts: """
      A,1,Acapulco,6
      A,1,Chilpancingo,6
      A,1,Puebla,6
      A,1,Toluca,6
      """,
    deliveries: "",
    shaking: """
      san-marcos,Acapulco,7,2026-03-01T12:00:10Z
      san-marcos,Chilpancingo,6,2026-03-01T12:00:15.900000Z
      san-marcos,Puebla,6,2026-03-01T12:00:16Z
      san-marcos,Toluca,6,
      """,
  }

  expect archive.run("report records") == printed("""
    Earthquake san-marcos, 2026-03-01T12:00:00Z

    City             People  Shaking  Outcome  Warning  Lead  Detection  Delivery  Cause
    Acapulco        780,000        7  missed   -           -       11 s         -  slow detection and not delivered
    Chilpancingo    283,000        6  missed   -           -       11 s         -  slow detection and not delivered
    Puebla        1,692,000        6  missed   -           -       11 s         -  not delivered
    Toluca          911,000        6  missed   -           -       11 s         -  not delivered

    Outcome      Cities     People
    timely            0          0
    late              0          0
    missed            4  3,666,000
    unnecessary       0          0
    quiet             0          0
    unverified        0          0
    """)
}

test "a timely city is pointed out if a strong station has no onset" with scenarios {
  archive = Archive {
    cities: """
      Toluca,911000
      Acapulco,780000
      Chilpancingo,283000
      Puebla,1692000
      """,
    revisions: """
      A,1,2026-03-01T12:00:06Z,2026-03-01T12:00:01Z,17.9,-100.4
      A,2,2026-03-01T12:00:11Z,2026-03-01T12:00:00Z,16.8,-99.6
      """,
    forecasts: """
      A,1,Acapulco,6
      A,2,Chilpancingo,6
      A,2,Puebla,6
      A,2,Toluca,6
      """,
    deliveries: """
      A,1,Acapulco,2026-03-01T12:00:08Z
      A,2,Chilpancingo,2026-03-01T12:00:13Z
      A,2,Puebla,2026-03-01T12:00:13Z
      A,2,Toluca,2026-03-01T12:00:14Z
      """,
    shaking: """
      san-marcos,Acapulco,7,2026-03-01T12:00:10Z
      san-marcos,Acapulco,6,
      san-marcos,Chilpancingo,6,2026-03-01T12:00:24Z
      san-marcos,Chilpancingo,4.9,
      san-marcos,Chilpancingo,,
      san-marcos,Puebla,6,2026-03-01T12:01:14Z
      san-marcos,Puebla,5,
      san-marcos,Toluca,5,2026-03-01T12:01:20Z
      san-marcos,Toluca,6,
      san-marcos,Toluca,7,
      """,
  }

  expect archive.run("report records") == printed("""
    Earthquake san-marcos, 2026-03-01T12:00:00Z

    City             People  Shaking  Outcome  Warning  Lead  Detection  Delivery  Cause
    Toluca          911,000        7  timely   A/2      66 s       11 s       3 s  -
    Acapulco        780,000        7  late     A/1       2 s        6 s       2 s  slow detection
    Chilpancingo    283,000        6  timely   A/2      11 s       11 s       2 s  -
    Puebla        1,692,000        6  timely   A/2      61 s       11 s       2 s  -

    Outcome      Cities     People
    timely            3  2,886,000
    late              1    780,000
    missed            0          0
    unnecessary       0          0
    quiet             0          0
    unverified        0          0

    Check A/1: its own estimate fits no earthquake, so it follows its alert.
    Check Toluca: a station that shook strongly has no onset.
    Check Puebla: a station that shook strongly has no onset.
    """)
}
