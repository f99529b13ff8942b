Plan for 4 shots

shot  times  across  depth  spin    arc    top  bottom   pan   tilt  roll  change  wait
                 mm     mm                 rpm     rpm   deg    deg   deg       s     s
   1      1       0    300  top:30  high  2546     146  0.00  47.32     0   0.613     -
   2      3       0     50  none    -
   3      3       0    700  top:30  low   3861    1461  0.00   6.56     0   0.476     -
   4      3     100    300  top:30  high  2547     147  3.43  47.26     0   0.475     -

No setting for shot 2: none of the three arcs over the net comes down there.
Shot 3 lands less than 0.2 s after shot 1.
Shot 3 lands less than 0.2 s after shot 4.

Drill

shot  round   time  speed  across  depth  off by  note
                 s    m/s      mm     mm      mm
   1  -      2.000   4.23       0    300       0
   2  1          -      -       -      -       -  skipped, as it has no setting
   3  1      2.500   8.36       0    700       0
   4  1      3.500   4.23     100    300       0
   2  2          -      -       -      -       -  skipped, as it has no setting
   3  2      4.000   8.36       0    700       0
   4  2      5.000   4.23     100    300       0
   2  3          -      -       -      -       -  skipped, as it has no setting
   3  3      5.500   8.36       0    700       0
   4  3      6.500   4.23     100    300       0

############### net ###############
 |               :               |
 |               :               |
 |               :               |
 |               o 3             |
 |               :               |
 |               :               |
 |               :               |
 |               3               |
 |               :               |
 |               :               |
 |               :               |
 |               :               |
 |               :               |
 |               :               |
 +-------------------------------+

Threw 7 of 10 shots in 6.500 s. None had to wait.
