Plan for 2 shots

shot  across  depth  spin    arc      top  bottom     pan  tilt  roll  change  wait
          mm     mm                   rpm     rpm     deg   deg   deg       s     s
   1    -500   1150  top:30  medium  4235    1835  -11.22  8.83     0   0.951     -
   2       0    900  none    low     2740    2740    0.00  3.49     0   0.400     -

Drill

shot   time  speed  across  depth  off by  note
          s    m/s      mm     mm      mm
   1  2.000   9.53    -500   1150       0
   2  4.000   8.61       0    900       0

############### net ###############
 |               :               |
 |               :               |
 |               :               |
 |               :               |
 |               :               |
 |               :               |
 |               :               |
 |               :               |
 |               :               |
 |               o               |
 |               :               |
 |     o         :               |
 |               :               |
 |               :               |
 +-------------------------------+

Threw 2 of 2 shots in 4.000 s. None had to wait.
