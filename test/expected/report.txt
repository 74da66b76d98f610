Earthquake san-marcos, 2026-03-01T12:00:00Z

City                 People  Shaking  Outcome      Warning   Lead  Detection  Delivery  Cause
Acapulco            780,000      7.4  late         A/1      2.8 s        6 s     1.2 s  slow detection
Chilpancingo        283,000      6.2  late         A/2      2.5 s       11 s    10.5 s  slow delivery
Ciudad de México  9,210,000      5.5  timely       A/2       69 s       11 s       2 s  -
Cuernavaca          378,000      5.2  missed       -            -       11 s         -  not delivered
Oaxaca              271,000      3.4  quiet        -            -          -         -  -
Puebla            1,692,000      4.1  unnecessary  A/2          -       11 s     2.4 s  -
Toluca              911,000        -  unverified   A/2          -       11 s       3 s  -

Outcome      Cities     People
timely            1  9,210,000
late              2  1,063,000
missed            1    378,000
unnecessary       1  1,692,000
quiet             1    271,000
unverified        1    911,000

Earthquake copala, 2026-03-01T12:00:12Z

City                 People  Shaking  Outcome     Warning    Lead  Detection  Delivery  Cause
Acapulco            780,000      5.4  timely      B/1      26.7 s        7 s     1.3 s  -
Chilpancingo        283,000      5.1  timely      B/1        30 s        7 s       2 s  -
Ciudad de México  9,210,000      3.8  quiet       -             -          -         -  -
Cuernavaca          378,000        -  unverified  -             -          -         -  -
Oaxaca              271,000        5  missed      -             -          -         -  underestimated
Puebla            1,692,000      3.5  quiet       -             -          -         -  -
Toluca              911,000        -  unverified  -             -          -         -  -

Outcome      Cities      People
timely            2   1,063,000
late              0           0
missed            1     271,000
unnecessary       0           0
quiet             2  10,902,000
unverified        2   1,289,000

Check B/1: its estimate fits san-marcos and copala.

Revisions that match no earthquake

Revision  Issued                Cities warned (unverified)
C/1       2026-03-09T03:15:07Z  Toluca
