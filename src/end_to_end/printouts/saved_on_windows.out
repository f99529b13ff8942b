Plan for 3 shots

shot  across  depth  spin           arc   top  bottom     pan   tilt  roll  change  wait
          mm     mm                       rpm     rpm     deg    deg   deg       s     s
   1    -300    400  back-right:25  low   497    2497  -12.56  16.70   -45   0.603     -
   2     300   1000  none           low  3023    3023    7.21   2.49     0   0.636     -
   3       0    700  top-right:20   low  3270    1670   -2.42   6.47    45   0.511     -

Drill

shot   time  speed  across  depth  off by  note
          s    m/s      mm     mm      mm
   1  1.500   4.70    -300    401       1
   2  2.750   9.50     300   1000       0
   3  4.750   7.76       0    700       0

############### net ###############
 |               :               |
 |               :               |
 |               :               |
 |               :               |
 |         o     :               |
 |               :               |
 |               :               |
 |               o               |
 |               :               |
 |               :               |
 |               :     o         |
 |               :               |
 |               :               |
 |               :               |
 +-------------------------------+

Threw 3 of 3 shots in 4.750 s. None had to wait.
