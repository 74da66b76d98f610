Chilpancingo, with times counted from each earthquake's origin

Earthquake san-marcos, 2026-03-01T12:00:00Z
Outcome: late. Shaking reached 6.2, with its onset at 24 s.

Revision  Forecast  Error  Issued  Arrived   Lead  Taken alone  Cause
A/1            4.2     -2     6 s        -      -  missed       underestimated
A/2              6   -0.2    11 s   21.5 s  2.5 s  late         slow delivery

Earthquake copala, 2026-03-01T12:00:12Z
Outcome: timely. Shaking reached 5.1, with its onset at 39 s.

Revision  Forecast  Error  Issued  Arrived  Lead  Taken alone  Cause
B/1            4.8   -0.3     7 s      9 s  30 s  timely       -

Check B/1: its estimate fits san-marcos and copala.
