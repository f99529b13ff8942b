Plan for 8 shots

shot  across  depth  spin          arc      top  bottom     pan   tilt  roll  change   wait
          mm     mm                         rpm     rpm     deg    deg   deg       s      s
   1    -450   1100  top:40        medium  4586    1386  -10.32   9.41     0   1.021      -
   2     450   1100  top:40        high    3980     780   10.32  16.53     0   0.400      -
   3       0    350  back:35       low      -47    2753    0.00  20.45     0   0.869      -
   4     500   1200  top:60        high    5026     226   11.01  15.43     0   1.137  0.237
   5    -300    700  back-left:30  low      855    3255   -4.95   6.07    45   0.882      -
   6       0   1300  top:110       -
   7     250    600  right:45      low     3846     246    2.05   8.38    90   0.735      -
   8    -600    900  none          low     2849    2849  -14.81   3.33     0   0.886      -

No setting for shot 6: the wheels can't run fast enough for this much spin on any of the three arcs.

Drill

shot   time  speed  across  depth  off by  note
          s    m/s      mm     mm      mm
   1  1.500   9.38    -450   1100       0
   2  2.400   7.48     450   1100       0
   3  3.300   4.25       0    351       1
   4  4.437   8.25     500   1199       1  waited 0.237 s for the wheels
   5  5.637   6.45    -299    699       1
   6      -      -       -      -       -  skipped, as it has no setting
   7  7.537   6.43     250    600       0
   8  8.737   8.95    -600    900       0

############### net ###############
 |               :               |
 |               :               |
 |               :               |
 |               o               |
 |               :               |
 |               :               |
 |               :    o          |
 |         o     :               |
 |               :               |
 |   o           :               |
 |               :               |
 |      o        :        o      |
 |               :         o     |
 |               :               |
 +-------------------------------+

Threw 7 of 8 shots in 8.737 s. 1 had to wait, for 0.237 s in all.
