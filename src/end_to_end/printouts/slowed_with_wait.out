Plan for 2 shots

shot  across  depth  spin          arc      top  bottom     pan   tilt  roll  change   wait
          mm     mm                         rpm     rpm     deg    deg   deg       s      s
   1    -300    700  top-right:30  medium  3148     748  -11.61  15.92    45   0.733      -
   2     300   1000  left:30       high     735    3135   12.73  17.70    90   0.612  0.012

Drill

shot   time  speed  across  depth  off by  note
          s    m/s      mm     mm      mm
   1  2.000   6.12    -299    700       1
   2  2.612   6.08     300    998       2  waited 0.012 s for the wheels

############### net ###############
 |               :               |
 |               :               |
 |               :               |
 |               :               |
 |               :               |
 |               :               |
 |               :               |
 |         o     :               |
 |               :               |
 |               :               |
 |               :     o         |
 |               :               |
 |               :               |
 |               :               |
 +-------------------------------+

Threw 2 of 2 shots in 2.612 s. 1 had to wait, for 0.012 s in all.
