Threshold 4 in place of 4.5

Earthquake  City           People  Was     Would be
san-marcos  Chilpancingo  283,000  late    timely (estimated)
san-marcos  Oaxaca        271,000  quiet   unnecessary (estimated)
copala      Oaxaca        271,000  missed  timely (estimated)

All earthquakes   Cities  Would be      People    Would be
timely                 3         5  10,273,000  10,827,000
late                   2         1   1,063,000     780,000
missed                 2         1     649,000     378,000
unnecessary            1         2   1,692,000   1,963,000
quiet                  3         2  11,173,000  10,902,000
unverified             3         3   2,200,000   2,200,000
unmatched alerts       1         1     911,000     911,000

Threshold 5 in place of 4.5

Earthquake  City             People  Was          Would be
san-marcos  Puebla        1,692,000  unnecessary  quiet
copala      Chilpancingo    283,000  timely       missed

All earthquakes   Cities  Would be      People    Would be
timely                 3         2  10,273,000   9,990,000
late                   2         2   1,063,000   1,063,000
missed                 2         3     649,000     932,000
unnecessary            1         0   1,692,000           0
quiet                  3         4  11,173,000  12,865,000
unverified             3         3   2,200,000   2,200,000
unmatched alerts       1         0     911,000           0
