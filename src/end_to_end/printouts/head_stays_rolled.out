Plan for 5 shots

shot  across  depth  spin          arc   top  bottom     pan   tilt  roll  change  wait
          mm     mm                      rpm     rpm     deg    deg   deg       s     s
   1    -300    500  right:15      low  2405    1205  -12.25  11.83    90   0.866     -
   2    -300    500  none          low  1807    1807   -9.11  11.72    90   0.400     -
   3     300    500  left:15       low  1205    2405   12.25  11.83    90   0.400     -
   4     300    500  none          low  1807    1807    9.11  11.72    90   0.400     -
   5       0    500  back-left:15  low  1088    2288    2.28  11.89    45   0.511     -

Drill

shot   time  speed  across  depth  off by  note
          s    m/s      mm     mm      mm
   1  2.000   5.67    -300    501       1
   2  2.450   5.68    -300    500       0
   3  2.950   5.67     300    501       1
   4  3.400   5.68     300    500       0
   5  4.100   5.30       0    500       0

############### net ###############
 |               :               |
 |               :               |
 |               :               |
 |               :               |
 |               :               |
 |         2     o     2         |
 |               :               |
 |               :               |
 |               :               |
 |               :               |
 |               :               |
 |               :               |
 |               :               |
 |               :               |
 +-------------------------------+

Threw 5 of 5 shots in 4.100 s. None had to wait.
