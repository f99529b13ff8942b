Plan for 3 shots

shot  times  across  depth  spin     arc    top  bottom     pan   tilt  roll  change   wait
                 mm     mm                  rpm     rpm     deg    deg   deg       s      s
   1      3       0    400  back:30  low    238    2638    0.00  16.91     0   0.829  0.129
   2      3     500   1150  top:40   high  4072     872   11.22  15.88     0   0.894      -
   3      3    -500   1150  top:40   high  4072     872  -11.22  15.88     0   0.400      -

Drill

shot  round   time  speed  across  depth  off by  note
                 s    m/s      mm     mm      mm
   1  1      0.700   4.52       0    400       0
   2  1      1.600   7.76     500   1149       1
   3  1      2.500   7.77    -500   1150       0
   1  2      3.329   4.52       0    402       2  waited 0.129 s for the wheels
   2  2      4.229   7.76     500   1149       1
   3  2      5.129   7.77    -500   1150       0
   1  3      5.958   4.52       0    402       2  waited 0.129 s for the wheels
   2  3      6.858   7.76     500   1149       1
   3  3      7.758   7.77    -500   1150       0

############### net ###############
 |               :               |
 |               :               |
 |               :               |
 |               :               |
 |               3               |
 |               :               |
 |               :               |
 |               :               |
 |               :               |
 |               :               |
 |               :               |
 |     3         :         3     |
 |               :               |
 |               :               |
 +-------------------------------+

Threw 9 of 9 shots in 7.758 s. 2 had to wait, for 0.258 s in all.
