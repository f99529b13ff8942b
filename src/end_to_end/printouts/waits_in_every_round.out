Plan for 2 shots

shot  times  across  depth  spin    arc   top  bottom   pan  tilt  roll  change   wait
                 mm     mm                rpm     rpm   deg   deg   deg       s      s
   1      1       0    900  top:20  low  4060    2460  0.00  3.64     0   0.916      -
   2     11     300    600  top:20  low  3091    1491  8.66  8.60     0   0.400  0.100

Drill

shot  round   time  speed  across  depth  off by  note
                 s    m/s      mm     mm      mm
   1  -      2.000  10.24       0    900       0
   2  1      2.400   7.20     300    599       1  waited 0.100 s for the feeder
   2  2      2.800   7.20     300    599       1  waited 0.100 s for the feeder
   2  3      3.200   7.20     300    599       1  waited 0.100 s for the feeder
   2  4      3.600   7.20     300    599       1  waited 0.100 s for the feeder
   2  5      4.000   7.20     300    599       1  waited 0.100 s for the feeder
   2  6      4.400   7.20     300    599       1  waited 0.100 s for the feeder
   2  7      4.800   7.20     300    599       1  waited 0.100 s for the feeder
   2  8      5.200   7.20     300    599       1  waited 0.100 s for the feeder
   2  9      5.600   7.20     300    599       1  waited 0.100 s for the feeder
   2  10     6.000   7.20     300    599       1  waited 0.100 s for the feeder
   2  11     6.400   7.20     300    599       1  waited 0.100 s for the feeder

############### net ###############
 |               :               |
 |               :               |
 |               :               |
 |               :               |
 |               :               |
 |               :               |
 |               :     *         |
 |               :               |
 |               :               |
 |               o               |
 |               :               |
 |               :               |
 |               :               |
 |               :               |
 +-------------------------------+

Threw 12 of 12 shots in 6.400 s. 11 had to wait, for 1.100 s in all.
