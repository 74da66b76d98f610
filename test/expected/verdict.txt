Verdict: failed
Check the report: 1 revision may be filed under the wrong earthquake.

Measure               Target  Recorded  Lowest  Highest  Verdict
in time       at least 80.0%     85.7%   68.0%    87.6%  undecided
false alarms   at most 10.0%     13.0%   11.4%    23.7%  failed

All earthquakes   Cities      People
timely                 3  10,273,000
late                   2   1,063,000
missed                 2     649,000
unnecessary            1   1,692,000
quiet                  3  11,173,000
unverified             3   2,200,000
unmatched alerts       1     911,000

Cause                             Cities   People
no forecast                            0        0
underestimated                         1  271,000
slow detection                         1  780,000
slow delivery                          1  283,000
not delivered                          1  378,000
slow detection and not delivered       0        0

City              Timely  Late  Missed  Unnecessary  Quiet  Unverified  Unmatched  In time  False alarms  Verdict
Acapulco               1     1       0            0      0           0          0    50.0%          0.0%  failed
Chilpancingo           1     1       0            0      0           0          0    50.0%          0.0%  failed
Ciudad de México       1     0       0            0      1           0          0   100.0%          0.0%  met
Cuernavaca             0     0       1            0      0           1          0     0.0%             -  failed
Oaxaca                 0     0       1            0      1           0          0     0.0%             -  failed
Puebla                 0     0       0            1      1           0          0        -        100.0%  failed
Toluca                 0     0       0            0      0           2          1        -             -  undecided

Threshold  In time  False alarms  Verdict
        4    90.3%         14.5%  failed (estimated)
      4.5    85.7%         13.0%  failed
        5    83.3%          0.0%  undecided
