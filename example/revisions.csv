alert,revision,issued,origin,latitude,longitude
A,1,2026-03-01T12:00:06Z,2026-03-01T12:00:01Z,16.90,-99.70
A,2,2026-03-01T12:00:11Z,2026-03-01T12:00:00Z,16.82,-99.62
B,1,2026-03-01T12:00:19Z,2026-03-01T12:00:11Z,16.60,-98.90
C,1,2026-03-09T03:15:07Z,2026-03-09T03:15:00Z,18.10,-102.50
