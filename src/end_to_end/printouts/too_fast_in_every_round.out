Plan for 3 shots

shot  times  across  depth  spin    arc      top  bottom     pan   tilt  roll  change  wait
                 mm     mm                   rpm     rpm     deg    deg   deg       s     s
   1      2    -500   1150  top:30  high    3627    1227  -11.22  15.78     0   0.829     -
   2      2     500   1200  top:60  -
   3      2       0    900  none    medium  2082    2082    0.00  11.79     0   0.400     -

No setting for shot 2: the ball would be faster than the speed limit.

Drill

shot  round    time  speed  across  depth  off by  note
                  s    m/s      mm     mm      mm
   1  1       4.200   7.62    -500   1150       0
   2  1           -      -       -      -       -  skipped, as it has no setting
   3  1       6.600   6.54       0    900       0
   1  2       7.800   7.62    -500   1150       0
   2  2           -      -       -      -       -  skipped, as it has no setting
   3  2      10.200   6.54       0    900       0

############### net ###############
 |               :               |
 |               :               |
 |               :               |
 |               :               |
 |               :               |
 |               :               |
 |               :               |
 |               :               |
 |               :               |
 |               2               |
 |               :               |
 |     2         :               |
 |               :               |
 |               :               |
 +-------------------------------+

Threw 4 of 6 shots in 10.200 s. None had to wait.
