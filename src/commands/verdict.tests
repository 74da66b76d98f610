// Tests `verdict` through the real main.
import server/scenarios { CommandResult, run_command }
import ../main { expected_verdict, printed, refused, with_example }
import ./archives { Archive, OptionalCriteria }

test "verdict" with scenarios {
  with_example(() => {
    expect run_command("verdict example 4 4.5 5") == CommandResult { stdout: expected_verdict }
  })
}

test "a network can meet its targets while a city fails them" with scenarios {
  archive = Archive {
    criteria: OptionalCriteria { min_timely_percent: "90", max_false_alarm_percent: "9.1" },
    cities: """
      Acapulco,200000
      Puebla,900000
      Oaxaca,200000
      """,
    earthquakes: """
      san-marcos,2026-03-01T12:00:00Z,16.8,-99.6
      pinotepa,2026-03-02T12:00:00Z,16.3,-98.1
      """,
    revisions: """
      A,1,2026-03-01T12:00:06Z,2026-03-01T12:00:00Z,16.8,-99.6
      B,1,2026-03-02T12:00:07Z,2026-03-02T12:00:00Z,16.3,-98.1
      """,
    forecasts: """
      A,1,Acapulco,7
      A,1,Puebla,5
      A,1,Oaxaca,3
      B,1,Acapulco,4
      B,1,Puebla,5.5
      B,1,Oaxaca,5
      """,
    deliveries: """
      A,1,Acapulco,2026-03-01T12:00:08Z
      A,1,Puebla,2026-03-01T12:00:09Z
      B,1,Puebla,2026-03-02T12:00:09Z
      B,1,Oaxaca,2026-03-02T12:00:09Z
      """,
    shaking: """
      san-marcos,Acapulco,7.4,2026-03-01T12:00:10Z
      san-marcos,Puebla,5.2,2026-03-01T12:01:10Z
      san-marcos,Oaxaca,3,
      pinotepa,Acapulco,3.5,
      pinotepa,Puebla,5.6,2026-03-02T12:01:15Z
      pinotepa,Oaxaca,4.4,
      """,
  }

  expect archive.run("verdict records") == printed("""
    Verdict: met

    Measure               Target  Recorded  Lowest  Highest  Verdict
    in time       at least 90.0%     90.0%   90.0%    90.0%  met
    false alarms    at most 9.1%      9.1%    9.1%     9.1%  met

    All earthquakes   Cities     People
    timely                 2  1,800,000
    late                   1    200,000
    missed                 0          0
    unnecessary            1    200,000
    quiet                  2    400,000
    unverified             0          0
    unmatched alerts       0          0

    Cause                             Cities   People
    no forecast                            0        0
    underestimated                         0        0
    slow detection                         1  200,000
    slow delivery                          0        0
    not delivered                          0        0
    slow detection and not delivered       0        0

    City      Timely  Late  Missed  Unnecessary  Quiet  Unverified  Unmatched  In time  False alarms  Verdict
    Acapulco       0     1       0            0      1           0          0     0.0%          0.0%  failed
    Puebla         2     0       0            0      0           0          0   100.0%          0.0%  met
    Oaxaca         0     0       0            1      1           0          0        -        100.0%  failed
    """)
}

test "a city with no shaking data can't be judged, though nothing was sent" with scenarios {
  archive = Archive {
    criteria: OptionalCriteria { min_timely_percent: "100", max_false_alarm_percent: "0" },
    cities: """
      Oaxaca,271000
      Toluca,911000
      """,
    revisions: "",
    forecasts: "",
    deliveries: "",
    shaking: "san-marcos,Oaxaca,3,",
  }

  expect archive.run("verdict records") == printed("""
    Verdict: undecided

    Measure                Target  Recorded  Lowest  Highest  Verdict
    in time       at least 100.0%         -    0.0%        -  undecided
    false alarms     at most 0.0%         -       -        -  met

    All earthquakes   Cities   People
    timely                 0        0
    late                   0        0
    missed                 0        0
    unnecessary            0        0
    quiet                  1  271,000
    unverified             1  911,000
    unmatched alerts       0        0

    Cause                             Cities  People
    no forecast                            0       0
    underestimated                         0       0
    slow detection                         0       0
    slow delivery                          0       0
    not delivered                          0       0
    slow detection and not delivered       0       0

    City    Timely  Late  Missed  Unnecessary  Quiet  Unverified  Unmatched  In time  False alarms  Verdict
    Oaxaca       0     0       0            0      1           0          0        -             -  met
    Toluca       0     0       0            0      0           1          0        -             -  undecided
    """)
}

test "missing data leaves a verdict undecided, until it's supplied" with scenarios {
  archive = Archive {
    cities: """
      Puebla,600000
      Acapulco,100000
      Chilpancingo,80000
      Toluca,70000
      Morelia,50000
      Oaxaca,60000
      Cuernavaca,40000
      """,
    forecasts: """
      A,1,Puebla,5.5
      A,1,Acapulco,7
      A,1,Chilpancingo,6
      A,1,Toluca,5
      A,1,Morelia,3
      A,1,Oaxaca,4.5
      A,1,Cuernavaca,5
      """,
    deliveries: """
      A,1,Puebla,2026-03-01T12:00:08Z
      A,1,Acapulco,2026-03-01T12:00:08Z
      A,1,Chilpancingo,2026-03-01T12:00:08Z
      A,1,Toluca,2026-03-01T12:00:08Z
      A,1,Oaxaca,2026-03-01T12:00:08Z
      """,
    shaking: """
      san-marcos,Puebla,5.5,2026-03-01T12:01:10Z
      san-marcos,Acapulco,7,2026-03-01T12:00:20Z
      san-marcos,Acapulco,6.5,
      san-marcos,Chilpancingo,6,
      san-marcos,Toluca,,
      san-marcos,Oaxaca,4,
      san-marcos,Cuernavaca,5.1,2026-03-01T12:01:00Z
      """,
  }

  expect archive.run("verdict records") == printed("""
    Verdict: undecided

    Measure               Target  Recorded  Lowest  Highest  Verdict
    in time       at least 80.0%     94.5%   63.8%    95.5%  undecided
    false alarms   at most 10.0%      7.2%    6.6%    14.3%  undecided

    All earthquakes   Cities   People
    timely                 2  700,000
    late                   0        0
    missed                 1   40,000
    unnecessary            1   60,000
    quiet                  0        0
    unverified             3  200,000
    unmatched alerts       0        0

    Cause                             Cities  People
    no forecast                            0       0
    underestimated                         0       0
    slow detection                         0       0
    slow delivery                          0       0
    not delivered                          1  40,000
    slow detection and not delivered       0       0

    City          Timely  Late  Missed  Unnecessary  Quiet  Unverified  Unmatched  In time  False alarms  Verdict
    Puebla             1     0       0            0      0           0          0   100.0%          0.0%  met
    Acapulco           1     0       0            0      0           0          0   100.0%          0.0%  undecided
    Chilpancingo       0     0       0            0      0           1          0        -          0.0%  undecided
    Toluca             0     0       0            0      0           1          0        -             -  undecided
    Morelia            0     0       0            0      0           1          0        -             -  undecided
    Oaxaca             0     0       0            1      0           0          0        -        100.0%  failed
    Cuernavaca         0     0       1            0      0           0          0     0.0%             -  failed
    """)

  supplied = Archive {
    ..archive,
    shaking: """
      san-marcos,Puebla,5.5,2026-03-01T12:01:10Z
      san-marcos,Acapulco,7,2026-03-01T12:00:20Z
      san-marcos,Acapulco,6.5,2026-03-01T12:00:11Z
      san-marcos,Chilpancingo,6,2026-03-01T12:00:25Z
      san-marcos,Toluca,4.2,
      san-marcos,Morelia,3,
      san-marcos,Oaxaca,4,
      san-marcos,Cuernavaca,5.1,2026-03-01T12:01:00Z
      """,
  }

  expect supplied.run("verdict records") == printed("""
    Verdict: failed

    Measure               Target  Recorded  Lowest  Highest  Verdict
    in time       at least 80.0%     82.9%   82.9%    82.9%  met
    false alarms   at most 10.0%     14.3%   14.3%    14.3%  failed

    All earthquakes   Cities   People
    timely                 2  680,000
    late                   1  100,000
    missed                 1   40,000
    unnecessary            2  130,000
    quiet                  1   50,000
    unverified             0        0
    unmatched alerts       0        0

    Cause                             Cities   People
    no forecast                            0        0
    underestimated                         0        0
    slow detection                         0        0
    slow delivery                          1  100,000
    not delivered                          1   40,000
    slow detection and not delivered       0        0

    City          Timely  Late  Missed  Unnecessary  Quiet  Unverified  Unmatched  In time  False alarms  Verdict
    Puebla             1     0       0            0      0           0          0   100.0%          0.0%  met
    Acapulco           0     1       0            0      0           0          0     0.0%          0.0%  failed
    Chilpancingo       1     0       0            0      0           0          0   100.0%          0.0%  met
    Toluca             0     0       0            1      0           0          0        -        100.0%  failed
    Morelia            0     0       0            0      1           0          0        -             -  met
    Oaxaca             0     0       0            1      0           0          0        -        100.0%  failed
    Cuernavaca         0     0       1            0      0           0          0     0.0%             -  failed
    """)
}

test "a verdict counts an unmatched alert, an inadequate warning and a city of no people"
    with scenarios {
  archive = Archive {
    criteria: OptionalCriteria {
      min_timely_percent: "66.7",
      max_false_alarm_percent: "25",
      max_underestimate: "1",
    },
    cities: """
      Puebla,200000
      Acapulco,100000
      Oaxaca,100000
      Paricutín,0
      """,
    revisions: """
      A,1,2026-03-01T12:00:06Z,2026-03-01T12:00:00Z,16.8,-99.6
      C,1,2026-03-02T12:00:05Z,2026-03-02T12:00:00Z,25,-110
      C,2,2026-03-02T12:00:08Z,2026-03-02T12:00:00Z,25,-110
      """,
    forecasts: """
      A,1,Puebla,5.5
      A,1,Acapulco,5
      A,1,Oaxaca,5
      C,1,Puebla,5
      C,2,Puebla,6
      C,2,Oaxaca,4
      C,2,Acapulco,5
      """,
    deliveries: """
      A,1,Puebla,2026-03-01T12:00:08Z
      A,1,Acapulco,2026-03-01T12:00:08Z
      A,1,Oaxaca,2026-03-01T12:00:08Z
      C,1,Puebla,2026-03-02T12:00:07Z
      C,2,Puebla,2026-03-02T12:00:10Z
      C,2,Oaxaca,2026-03-02T12:00:10Z
      """,
    shaking: """
      san-marcos,Puebla,5.5,2026-03-01T12:01:10Z
      san-marcos,Acapulco,7,2026-03-01T12:00:20Z
      san-marcos,Oaxaca,4,
      san-marcos,Paricutín,5,2026-03-01T12:01:30Z
      """,
  }

  expect archive.run("verdict records") == printed("""
    Verdict: undecided

    Measure               Target  Recorded  Lowest  Highest  Verdict
    in time       at least 66.7%     66.6%   40.0%    80.0%  undecided
    false alarms   at most 25.0%     25.0%   16.7%    50.0%  undecided

    All earthquakes   Cities   People
    timely                 1  200,000
    late                   0        0
    missed                 2  100,000
    unnecessary            1  100,000
    quiet                  0        0
    unverified             0        0
    unmatched alerts       1  200,000

    Cause                             Cities   People
    no forecast                            1        0
    underestimated                         1  100,000
    slow detection                         0        0
    slow delivery                          0        0
    not delivered                          0        0
    slow detection and not delivered       0        0

    City       Timely  Late  Missed  Unnecessary  Quiet  Unverified  Unmatched  In time  False alarms  Verdict
    Puebla          1     0       0            0      0           0          1   100.0%          0.0%  undecided
    Acapulco        0     0       1            0      0           0          0     0.0%          0.0%  failed
    Oaxaca          0     0       0            1      0           0          0        -        100.0%  failed
    Paricutín       0     0       1            0      0           0          0     0.0%             -  failed
    """)
}

test "an archive in which every city is quiet is met" with scenarios {
  archive = Archive {
    revisions: "",
    forecasts: "",
    deliveries: "",
    shaking: """
      san-marcos,Acapulco,3,
      san-marcos,Puebla,2,
      """,
  }

  expect archive.run("verdict records") == printed("""
    Verdict: met

    Measure               Target  Recorded  Lowest  Highest  Verdict
    in time       at least 80.0%         -       -        -  met
    false alarms   at most 10.0%         -       -        -  met

    All earthquakes   Cities     People
    timely                 0          0
    late                   0          0
    missed                 0          0
    unnecessary            0          0
    quiet                  2  2,472,000
    unverified             0          0
    unmatched alerts       0          0

    Cause                             Cities  People
    no forecast                            0       0
    underestimated                         0       0
    slow detection                         0       0
    slow delivery                          0       0
    not delivered                          0       0
    slow detection and not delivered       0       0

    City      Timely  Late  Missed  Unnecessary  Quiet  Unverified  Unmatched  In time  False alarms  Verdict
    Acapulco       0     0       0            0      1           0          0        -             -  met
    Puebla         0     0       0            0      1           0          0        -             -  met
    """)
}

test "a verdict ends with a row for each threshold, in the order given" with scenarios {
  archive = Archive {
    criteria: OptionalCriteria { min_timely_percent: "90", max_false_alarm_percent: "20" },
    cities: """
      Puebla,600000
      Acapulco,200000
      Toluca,100000
      Oaxaca,400000
      """,
    forecasts: """
      A,1,Puebla,5
      A,1,Acapulco,7
      A,1,Toluca,4
      A,1,Oaxaca,3.5
      """,
    deliveries: """
      A,1,Puebla,2026-03-01T12:00:08Z
      A,1,Acapulco,2026-03-01T12:00:08Z
      """,
    shaking: """
      san-marcos,Puebla,5.5,2026-03-01T12:01:10Z
      san-marcos,Acapulco,7,2026-03-01T12:00:20Z
      san-marcos,Toluca,5.2,2026-03-01T12:01:15Z
      san-marcos,Oaxaca,3,
      """,
  }

  expect archive.run("verdict records 4 3.5 4.5 6") == printed("""
    Verdict: failed

    Measure               Target  Recorded  Lowest  Highest  Verdict
    in time       at least 90.0%     88.8%   88.8%    88.8%  failed
    false alarms   at most 20.0%      0.0%    0.0%     0.0%  met

    All earthquakes   Cities   People
    timely                 2  800,000
    late                   0        0
    missed                 1  100,000
    unnecessary            0        0
    quiet                  1  400,000
    unverified             0        0
    unmatched alerts       0        0

    Cause                             Cities   People
    no forecast                            0        0
    underestimated                         1  100,000
    slow detection                         0        0
    slow delivery                          0        0
    not delivered                          0        0
    slow detection and not delivered       0        0

    City      Timely  Late  Missed  Unnecessary  Quiet  Unverified  Unmatched  In time  False alarms  Verdict
    Puebla         1     0       0            0      0           0          0   100.0%          0.0%  met
    Acapulco       1     0       0            0      0           0          0   100.0%          0.0%  met
    Toluca         0     0       1            0      0           0          0     0.0%             -  failed
    Oaxaca         0     0       0            0      1           0          0        -             -  met

    Threshold  In time  False alarms  Verdict
            4   100.0%          0.0%  met (estimated)
          3.5   100.0%         30.8%  failed (estimated)
          4.5    88.8%          0.0%  failed
            6    22.2%          0.0%  failed
    """)
}

test "verdict refuses a bad threshold as what-if does" with scenarios {
  thresholds = each("-1", "high", "4 0.0000000001")
  with_example(() => {
    refusal = run_command("verdict example {thresholds}")
    expect refusal.exit_code == 2 and refusal == run_command("what-if example {thresholds}")
  })
}

test "an empty export has nothing to judge, and the other commands still print" with scenarios {
  archive = Archive { earthquakes: "", revisions: "", forecasts: "", deliveries: "", shaking: "" }

  for command in ["verdict records", "verdict records 4 5"] {
    expect archive.run(command)
      == refused("nothing to judge: no city has an earthquake or an unmatched warning")
  }

  expect archive.run("report records") == printed("No earthquakes are listed.")
  expect archive.run("explain records Puebla")
    == printed("Puebla, with times counted from each earthquake's origin")
  expect archive.run("what-if records 4").stdout.contains("No outcome changes.")
}

test "with no earthquakes, an unmatched warning leaves the verdict undecided" with scenarios {
  archive = Archive {
    cities: """
      Puebla,1692000
      Toluca,911000
      """,
    earthquakes: "",
    forecasts: """
      A,1,Puebla,6
      A,1,Toluca,4
      """,
    deliveries: "A,1,Puebla,2026-03-01T12:00:08Z",
    shaking: "",
  }

  expect archive.run("verdict records") == printed("""
    Verdict: undecided

    Measure               Target  Recorded  Lowest  Highest  Verdict
    in time       at least 80.0%         -    0.0%   100.0%  undecided
    false alarms   at most 10.0%         -    0.0%   100.0%  undecided

    All earthquakes   Cities     People
    timely                 0          0
    late                   0          0
    missed                 0          0
    unnecessary            0          0
    quiet                  0          0
    unverified             0          0
    unmatched alerts       1  1,692,000

    Cause                             Cities  People
    no forecast                            0       0
    underestimated                         0       0
    slow detection                         0       0
    slow delivery                          0       0
    not delivered                          0       0
    slow detection and not delivered       0       0

    City    Timely  Late  Missed  Unnecessary  Quiet  Unverified  Unmatched  In time  False alarms  Verdict
    Puebla       0     0       0            0      0           0          1        -             -  undecided
    Toluca       0     0       0            0      0           0          0        -             -  met
    """)
}
