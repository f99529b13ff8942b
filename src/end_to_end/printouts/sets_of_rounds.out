Plan for 3 shots

shot  times  across  depth  spin    arc      top  bottom     pan  tilt  roll  change  wait
                 mm     mm                   rpm     rpm     deg   deg   deg       s     s
   1      4    -500   1150  top:30  low     5936    3536  -11.22  1.63     0   1.291     -
   2      4    -500   1150  top:30  low     5936    3536  -11.22  1.63     0   0.400     -
   3      4     550   1150  top:30  medium  4252    1852   12.30  8.79     0   0.407     -

Drill

shot  round    time  speed  across  depth  off by  note
                  s    m/s      mm     mm      mm
   1  1.1     3.850  14.88    -500   1151       1
   2  1.1     4.700  14.88    -500   1151       1
   3  1.1     5.550   9.59     550   1151       1
   1  1.2     6.400  14.88    -500   1151       1
   2  1.2     7.250  14.88    -500   1151       1
   3  1.2     8.100   9.59     550   1151       1
   1  2.1    38.950  14.88    -500   1151       1
   2  2.1    39.800  14.88    -500   1151       1
   3  2.1    40.650   9.59     550   1151       1
   1  2.2    41.500  14.88    -500   1151       1
   2  2.2    42.350  14.88    -500   1151       1
   3  2.2    43.200   9.59     550   1151       1

############### net ###############
 |               :               |
 |               :               |
 |               :               |
 |               :               |
 |               :               |
 |               :               |
 |               :               |
 |               :               |
 |               :               |
 |               :               |
 |               :               |
 |     8         :          4    |
 |               :               |
 |               :               |
 +-------------------------------+

Threw 12 of 12 shots in 43.200 s. None had to wait.
