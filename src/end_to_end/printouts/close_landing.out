Plan for 2 shots

shot  across  depth  spin    arc    top  bottom   pan   tilt  roll  change  wait
          mm     mm                 rpm     rpm   deg    deg   deg       s     s
   1       0    300  top:30  high  2546     146  0.00  47.32     0   0.613     -
   2       0    700  top:30  low   3861    1461  0.00   6.56     0   0.476     -

Shot 2 lands less than 0.2 s after shot 1.

Drill

shot   time  speed  across  depth  off by  note
          s    m/s      mm     mm      mm
   1  2.000   4.23       0    300       0
   2  2.500   8.36       0    700       0

############### net ###############
 |               :               |
 |               :               |
 |               :               |
 |               o               |
 |               :               |
 |               :               |
 |               :               |
 |               o               |
 |               :               |
 |               :               |
 |               :               |
 |               :               |
 |               :               |
 |               :               |
 +-------------------------------+

Threw 2 of 2 shots in 2.500 s. None had to wait.
