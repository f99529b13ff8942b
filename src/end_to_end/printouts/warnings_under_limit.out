Plan for 6 shots

shot  across  depth  spin         arc      top  bottom    pan   tilt  roll  change   wait
          mm     mm                        rpm     rpm    deg    deg   deg       s      s
   1    -200   1000  top-left:25  high    3069    1069  -1.34  17.92   -45   0.717      -
   2    -200   1000  left:25      medium  3252    1252  -0.12  10.24   -90   0.511      -
   3     200   1000  right:25     medium  1252    3252   0.12  10.24   -90   0.542      -
   4       0   1000  top:25       -
   5       0    300  top:30       high    2546     146   0.00  47.32     0   0.886      -
   6       0    550  top:30       low     3358     958   0.00  10.23     0   0.445  0.045

No setting for shot 4: the ball would be faster than the speed limit. Try high.
Shot 6 lands less than 0.2 s after shot 5.
