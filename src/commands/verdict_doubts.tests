// Tests the line under a verdict that counts the doubtful revisions, through the real main.
import server/scenarios
import ../main { printed }
import ./archives { Archive }

test "a verdict says how many revisions may be under the wrong earthquake" with scenarios {
  archive = Archive {
    cities: "Acapulco,780000",
    earthquakes: """
      foreshock,2026-03-01T12:00:00Z,16.8,-99.6
      main-shock,2026-03-01T12:00:10Z,17.0,-99.6
      """,
    revisions: """
      A,1,2026-03-01T12:00:11Z,2026-03-01T12:00:00Z,16.8,-99.6
      A,2,2026-03-01T12:00:24Z,2026-03-01T12:00:10Z,17.0,-99.6
      """,
    forecasts: """
      A,1,Acapulco,5
      A,2,Acapulco,7
      """,
    deliveries: """
      A,1,Acapulco,2026-03-01T12:00:12Z
      A,2,Acapulco,2026-03-01T12:00:25Z
      """,
    shaking: """
      foreshock,Acapulco,3,
      main-shock,Acapulco,7,2026-03-01T12:00:22Z
      """,
  }

  expect archive.run("verdict records") == printed("""
    Verdict: met
    Check the report: 2 revisions may be filed under the wrong earthquake.

    Measure               Target  Recorded  Lowest  Highest  Verdict
    in time       at least 80.0%    100.0%  100.0%   100.0%  met
    false alarms   at most 10.0%      0.0%    0.0%     0.0%  met

    All earthquakes   Cities   People
    timely                 1  780,000
    late                   0        0
    missed                 0        0
    unnecessary            0        0
    quiet                  1  780,000
    unverified             0        0
    unmatched alerts       0        0

    Cause                             Cities  People
    no forecast                            0       0
    underestimated                         0       0
    slow detection                         0       0
    slow delivery                          0       0
    not delivered                          0       0
    slow detection and not delivered       0       0

    City      Timely  Late  Missed  Unnecessary  Quiet  Unverified  Unmatched  In time  False alarms  Verdict
    Acapulco       1     0       0            0      1           0          0   100.0%          0.0%  met
    """)
}

test "a verdict's doubts leave out unmatched revisions and cities" with scenarios {
  archive = Archive {
    revisions: """
      A,1,2026-03-01T12:00:04Z,2026-03-01T12:00:00Z,19.0,-104.0
      A,2,2026-03-01T12:00:06Z,2026-03-01T12:00:00Z,16.8,-99.6
      B,1,2026-03-01T14:30:06Z,2026-03-01T14:30:00Z,16.8,-99.6
      """,
    forecasts: """
      A,2,Acapulco,6
      A,2,Puebla,5
      B,1,Acapulco,5
      """,
    deliveries: """
      A,2,Acapulco,2026-03-01T12:00:08Z
      A,2,Puebla,2026-03-01T12:00:08Z
      B,1,Acapulco,2026-03-01T14:30:08Z
      """,
    shaking: """
      san-marcos,Acapulco,6,2026-03-01T12:00:30Z
      san-marcos,Puebla,5,2026-03-01T12:01:10Z
      san-marcos,Puebla,6,
      """,
  }

  expect archive.run("verdict records 5.5") == printed("""
    Verdict: undecided
    Check the report: 1 revision may be filed under the wrong earthquake.

    Measure               Target  Recorded  Lowest  Highest  Verdict
    in time       at least 80.0%    100.0%   23.9%   100.0%  undecided
    false alarms   at most 10.0%      0.0%    0.0%    24.0%  undecided

    All earthquakes   Cities     People
    timely                 2  2,472,000
    late                   0          0
    missed                 0          0
    unnecessary            0          0
    quiet                  0          0
    unverified             0          0
    unmatched alerts       1    780,000

    Cause                             Cities  People
    no forecast                            0       0
    underestimated                         0       0
    slow detection                         0       0
    slow delivery                          0       0
    not delivered                          0       0
    slow detection and not delivered       0       0

    City      Timely  Late  Missed  Unnecessary  Quiet  Unverified  Unmatched  In time  False alarms  Verdict
    Acapulco       1     0       0            0      0           0          1   100.0%          0.0%  undecided
    Puebla         1     0       0            0      0           0          0   100.0%          0.0%  undecided

    Threshold  In time  False alarms  Verdict
          5.5    31.5%          0.0%  failed
    """)
}
