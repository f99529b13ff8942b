Plan for 2 shots

shot  times  across  depth  spin     arc    top  bottom     pan   tilt  roll  change  wait
                 mm     mm                  rpm     rpm     deg    deg   deg       s     s
   1      4    -400    800  back:20  low   1407    3007  -10.45   4.46     0   0.705     -
   2      2     400    800  back:20  high   809    2409   10.44  21.18     0   0.400     -

Drill

shot  round      time  speed  across  depth  off by  note
                    s    m/s      mm     mm      mm
   1  1.1.1.1   1.500   6.93    -400    800       0
   1  1.1.2.1   3.000   6.93    -400    800       0
   2  1.1       4.000   5.05     400    801       1
   1  2.1.1.1  10.500   6.93    -400    800       0
   1  2.1.2.1  12.000   6.93    -400    800       0
   2  2.1      13.000   5.05     400    801       1

############### net ###############
 |               :               |
 |               :               |
 |               :               |
 |               :               |
 |               :               |
 |               :               |
 |               :               |
 |               :               |
 |       4       :       2       |
 |               :               |
 |               :               |
 |               :               |
 |               :               |
 |               :               |
 +-------------------------------+

Threw 6 of 6 shots in 13.000 s. None had to wait.
