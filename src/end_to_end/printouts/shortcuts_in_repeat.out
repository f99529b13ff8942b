Plan for 5 shots

shot  times  across  depth  spin      arc      top  bottom     pan   tilt  roll  change   wait
                 mm     mm                     rpm     rpm     deg    deg   deg       s      s
   1      1     400   1100  top:40    medium  4571    1371    9.20   9.44     0   1.018      -
   2     50     400   1100  none      medium  2421    2421    9.20   9.08   -90   0.886  0.186
   3     50     400   1100  left:40   medium  4025     825   15.13   9.15   -90   0.481      -
   4     50    -400    500  right:20  low     1021    2621  -15.78  11.77   -90   0.664      -
   5      1     400   1100  left:40   medium  4025     825   15.13   9.15   -90   0.740      -
