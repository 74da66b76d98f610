// Tests who `verdict` excuses, through the real main.
import server/scenarios { CommandResult, run_command, write_file }
import ../main {
  expected_explain, expected_report, expected_what_if, printed, refused, with_example,
}
import ./archives { Archive, OptionalCriteria }

test "only verdict heeds the blind zone" with scenarios {
  with_example(() => {
    write_file("example/criteria.json", OptionalCriteria { blind_zone_seconds: "11" }.file())
    verdict = run_command("verdict example").stdout
    expect verdict.contains("in time       at least 80.0%     91.6%   71.7%    92.8%  undecided\n")
    expect verdict.contains("\n\nExcused     Cities   People\nblind zone       1  780,000\n\n")

    expect run_command("report example") == CommandResult { stdout: expected_report }
    expect run_command("explain example Chilpancingo") == CommandResult { stdout: expected_explain }
    expect run_command("what-if example 4 5") == CommandResult { stdout: expected_what_if }
  })
}

test "a city in the blind zone is excused in the verdict, and still late in the report"
    with scenarios {
  archive = Archive {
    criteria: OptionalCriteria { blind_zone_seconds: "11" },
    cities: """
      Acapulco,300
      Chilpancingo,100
      Puebla,600
      """,
    forecasts: """
      A,1,Acapulco,7
      A,1,Chilpancingo,6
      A,1,Puebla,5
      """,
    deliveries: """
      A,1,Acapulco,2026-03-01T12:00:07Z
      A,1,Chilpancingo,2026-03-01T12:00:21Z
      A,1,Puebla,2026-03-01T12:00:08Z
      """,
    shaking: """
      san-marcos,Acapulco,7,2026-03-01T12:00:10Z
      san-marcos,Chilpancingo,6,2026-03-01T12:00:24Z
      san-marcos,Puebla,5,2026-03-01T12:01:10Z
      """,
  }

  expect archive.run("verdict records") == printed("""
    Verdict: met

    Measure               Target  Recorded  Lowest  Highest  Verdict
    in time       at least 80.0%     85.7%   85.7%    85.7%  met
    false alarms   at most 10.0%      0.0%    0.0%     0.0%  met

    All earthquakes   Cities  People
    timely                 1     600
    late                   2     400
    missed                 0       0
    unnecessary            0       0
    quiet                  0       0
    unverified             0       0
    unmatched alerts       0       0

    Cause                             Cities  People
    no forecast                            0       0
    underestimated                         0       0
    slow detection                         1     300
    slow delivery                          1     100
    not delivered                          0       0
    slow detection and not delivered       0       0

    Excused     Cities  People
    blind zone       1     300

    City          Timely  Late  Missed  Unnecessary  Quiet  Unverified  Unmatched  In time  False alarms  Verdict
    Acapulco           0     1       0            0      0           0          0        -          0.0%  met
    Chilpancingo       0     1       0            0      0           0          0     0.0%          0.0%  failed
    Puebla             1     0       0            0      0           0          0   100.0%          0.0%  met
    """)

  expect archive.run("report records") == printed("""
    Earthquake san-marcos, 2026-03-01T12:00:00Z

    City          People  Shaking  Outcome  Warning  Lead  Detection  Delivery  Cause
    Acapulco         300        7  late     A/1       3 s        6 s       1 s  slow detection
    Chilpancingo     100        6  late     A/1       3 s        6 s      15 s  slow delivery
    Puebla           600        5  timely   A/1      62 s        6 s       2 s  -

    Outcome      Cities  People
    timely            1     600
    late              2     400
    missed            0       0
    unnecessary       0       0
    quiet             0       0
    unverified        0       0
    """)

  negative = Archive { ..archive, criteria: OptionalCriteria { blind_zone_seconds: "-1" } }
  expect negative.run("report records")
    == refused(`criteria.json: "blind_zone_seconds": can't be negative`)
}

test "a blind zone of 0 excuses nobody, and still has its table" with scenarios {
  archive = Archive {
    criteria: OptionalCriteria { blind_zone_seconds: "0" },
    cities: """
      Acapulco,300
      Puebla,700
      """,
    forecasts: """
      A,1,Acapulco,7
      A,1,Puebla,5
      """,
    deliveries: """
      A,1,Acapulco,2026-03-01T12:00:07Z
      A,1,Puebla,2026-03-01T12:00:08Z
      """,
    shaking: """
      san-marcos,Acapulco,7,2026-03-01T12:00:00Z
      san-marcos,Puebla,5,2026-03-01T12:01:10Z
      """,
  }

  expect archive.run("verdict records") == printed("""
    Verdict: failed

    Measure               Target  Recorded  Lowest  Highest  Verdict
    in time       at least 80.0%     70.0%   70.0%    70.0%  failed
    false alarms   at most 10.0%      0.0%    0.0%     0.0%  met

    All earthquakes   Cities  People
    timely                 1     700
    late                   1     300
    missed                 0       0
    unnecessary            0       0
    quiet                  0       0
    unverified             0       0
    unmatched alerts       0       0

    Cause                             Cities  People
    no forecast                            0       0
    underestimated                         0       0
    slow detection                         1     300
    slow delivery                          0       0
    not delivered                          0       0
    slow detection and not delivered       0       0

    Excused     Cities  People
    blind zone       0       0

    City      Timely  Late  Missed  Unnecessary  Quiet  Unverified  Unmatched  In time  False alarms  Verdict
    Acapulco       0     1       0            0      0           0          0     0.0%          0.0%  failed
    Puebla         1     0       0            0      0           0          0   100.0%          0.0%  met
    """)
}

test "the earliest strong onset decides who is excused, whatever the cause" with scenarios {
  archive = Archive {
    criteria: OptionalCriteria { blind_zone_seconds: "10.5" },
    cities: """
      Acapulco,1
      Ayutla,2
      Copala,4
      Ometepec,8
      San Marcos,16
      Tecoanapa,32
      Tixtla,64
      """,
    revisions: "A,1,2026-03-01T12:00:03Z,2026-03-01T12:00:00Z,16.8,-99.6",
    forecasts: """
      A,1,Acapulco,6
      A,1,Ayutla,6
      A,1,Ometepec,6
      A,1,San Marcos,6
      A,1,Tecoanapa,6
      A,1,Tixtla,5
      """,
    deliveries: """
      A,1,Acapulco,2026-03-01T12:00:08Z
      A,1,Ayutla,2026-03-01T12:00:08Z
      A,1,Ometepec,2026-03-01T12:00:04Z
      A,1,San Marcos,2026-03-01T12:00:18Z
      A,1,Tixtla,2026-03-01T12:00:04Z
      """,
    shaking: """
      san-marcos,Acapulco,6,2026-03-01T12:00:10.500000Z
      san-marcos,Ayutla,6,2026-03-01T12:00:10.499000Z
      san-marcos,Copala,6,2026-03-01T12:00:00Z
      san-marcos,Ometepec,6,2026-03-01T12:00:09Z
      san-marcos,San Marcos,4,2026-03-01T12:00:05Z
      san-marcos,San Marcos,6,2026-03-01T12:00:20Z
      san-marcos,Tecoanapa,7,2026-03-01T12:00:14Z
      san-marcos,Tecoanapa,5,2026-03-01T12:00:09Z
      san-marcos,Tixtla,4,2026-03-01T12:00:06Z
      """,
  }

  expect archive.run("verdict records") == printed("""
    Verdict: failed

    Measure               Target  Recorded  Lowest  Highest  Verdict
    in time       at least 80.0%     32.0%   32.0%    32.0%  failed
    false alarms   at most 10.0%     70.4%   70.4%    70.4%  failed

    All earthquakes   Cities  People
    timely                 1       8
    late                   3      19
    missed                 2      36
    unnecessary            1      64
    quiet                  0       0
    unverified             0       0
    unmatched alerts       0       0

    Cause                             Cities  People
    no forecast                            1       4
    underestimated                         0       0
    slow detection                         0       0
    slow delivery                          3      19
    not delivered                          1      32
    slow detection and not delivered       0       0

    Excused     Cities  People
    blind zone       3      38

    City        Timely  Late  Missed  Unnecessary  Quiet  Unverified  Unmatched  In time  False alarms  Verdict
    Acapulco         0     1       0            0      0           0          0     0.0%          0.0%  failed
    Ayutla           0     1       0            0      0           0          0        -          0.0%  met
    Copala           0     0       1            0      0           0          0        -             -  met
    Ometepec         1     0       0            0      0           0          0   100.0%          0.0%  met
    San Marcos       0     1       0            0      0           0          0     0.0%          0.0%  failed
    Tecoanapa        0     0       1            0      0           0          0        -             -  met
    Tixtla           0     0       0            1      0           0          0        -        100.0%  failed
    """)
}

test "each earthquake's blind zone runs from its own origin" with scenarios {
  archive = Archive {
    criteria: OptionalCriteria { blind_zone_seconds: "11" },
    cities: """
      Acapulco,200
      Oaxaca,500
      Pinotepa,100
      Toluca,50
      """,
    earthquakes: """
      first,2026-03-01T12:00:00Z,16.8,-99.6
      second,2026-03-01T12:00:12Z,16.0,-97.0
      """,
    revisions: """
      A,1,2026-03-01T12:00:06Z,2026-03-01T12:00:00Z,16.8,-99.6
      B,1,2026-03-01T12:00:18Z,2026-03-01T12:00:12Z,16.0,-97.0
      C,1,2026-03-02T13:00:07Z,2026-03-02T13:00:00Z,18.1,-102.5
      """,
    forecasts: """
      A,1,Acapulco,7
      A,1,Oaxaca,5
      A,1,Toluca,5
      B,1,Pinotepa,7
      B,1,Oaxaca,6
      C,1,Toluca,5
      """,
    deliveries: """
      A,1,Acapulco,2026-03-01T12:00:12Z
      A,1,Oaxaca,2026-03-01T12:00:08Z
      A,1,Toluca,2026-03-01T12:00:08Z
      B,1,Pinotepa,2026-03-01T12:00:19Z
      B,1,Oaxaca,2026-03-01T12:00:20Z
      C,1,Toluca,2026-03-02T13:00:10Z
      """,
    shaking: """
      first,Acapulco,7,2026-03-01T12:00:15Z
      first,Oaxaca,5,2026-03-01T12:01:20Z
      first,Pinotepa,3,
      second,Pinotepa,7,2026-03-01T12:00:20Z
      second,Oaxaca,6,2026-03-01T12:00:50Z
      second,Acapulco,3,
      """,
  }

  expect archive.run("verdict records") == printed("""
    Verdict: undecided

    Measure               Target  Recorded  Lowest  Highest  Verdict
    in time       at least 80.0%     83.3%   74.0%    84.6%  undecided
    false alarms   at most 10.0%      0.0%    0.0%     7.2%  met

    All earthquakes   Cities  People
    timely                 2   1,000
    late                   2     300
    missed                 0       0
    unnecessary            0       0
    quiet                  2     300
    unverified             2     100
    unmatched alerts       1      50

    Cause                             Cities  People
    no forecast                            0       0
    underestimated                         0       0
    slow detection                         1     100
    slow delivery                          1     200
    not delivered                          0       0
    slow detection and not delivered       0       0

    Excused     Cities  People
    blind zone       1     100

    City      Timely  Late  Missed  Unnecessary  Quiet  Unverified  Unmatched  In time  False alarms  Verdict
    Acapulco       0     1       0            0      1           0          0     0.0%          0.0%  failed
    Oaxaca         2     0       0            0      0           0          0   100.0%          0.0%  met
    Pinotepa       0     1       0            0      1           0          0        -          0.0%  met
    Toluca         0     0       0            0      0           2          1        -             -  undecided
    """)
}

test "under another threshold, a city is excused by the outcome that it would have had"
    with scenarios {
  archive = Archive {
    criteria: OptionalCriteria { blind_zone_seconds: "11" },
    cities: """
      Acapulco,300
      Copala,100
      Puebla,400
      Toluca,200
      """,
    revisions: "A,1,2026-03-01T12:00:01Z,2026-03-01T12:00:00Z,16.8,-99.6",
    forecasts: """
      A,1,Acapulco,5
      A,1,Copala,4
      A,1,Puebla,7
      A,1,Toluca,4
      """,
    deliveries: """
      A,1,Acapulco,2026-03-01T12:00:02Z
      A,1,Puebla,2026-03-01T12:00:03Z
      """,
    shaking: """
      san-marcos,Acapulco,6,2026-03-01T12:00:10Z
      san-marcos,Copala,6,2026-03-01T12:00:10Z
      san-marcos,Puebla,6,2026-03-01T12:01:00Z
      san-marcos,Toluca,5,2026-03-01T12:01:00Z
      """,
  }

  expect archive.run("verdict records 4 4.5 6") == printed("""
    Verdict: failed

    Measure               Target  Recorded  Lowest  Highest  Verdict
    in time       at least 80.0%     77.7%   77.7%    77.7%  failed
    false alarms   at most 10.0%      0.0%    0.0%     0.0%  met

    All earthquakes   Cities  People
    timely                 2     700
    late                   0       0
    missed                 2     300
    unnecessary            0       0
    quiet                  0       0
    unverified             0       0
    unmatched alerts       0       0

    Cause                             Cities  People
    no forecast                            0       0
    underestimated                         2     300
    slow detection                         0       0
    slow delivery                          0       0
    not delivered                          0       0
    slow detection and not delivered       0       0

    Excused     Cities  People
    blind zone       1     100

    City      Timely  Late  Missed  Unnecessary  Quiet  Unverified  Unmatched  In time  False alarms  Verdict
    Acapulco       1     0       0            0      0           0          0   100.0%          0.0%  met
    Copala         0     0       1            0      0           0          0        -             -  met
    Puebla         1     0       0            0      0           0          0   100.0%          0.0%  met
    Toluca         0     0       1            0      0           0          0     0.0%             -  failed

    Threshold  In time  False alarms  Verdict
            4   100.0%          0.0%  met (estimated)
          4.5    77.7%          0.0%  failed
            6    66.6%          0.0%  failed
    """)
}
