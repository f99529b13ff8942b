Plan for 1 shot

shot   times  across  depth  spin    arc    top  bottom   pan   tilt  roll  change   wait
                  mm     mm                 rpm     rpm   deg    deg   deg       s      s
   1  100000       0    900  top:30  high  3197     797  0.00  19.93     0   0.743  0.243
