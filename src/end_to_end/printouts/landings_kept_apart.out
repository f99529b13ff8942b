Plan for 8 shots

shot  across  depth  spin    arc    top  bottom   pan   tilt  roll  change   wait
          mm     mm                 rpm     rpm   deg    deg   deg       s      s
   1       0    300  top:30  high  2546     146  0.00  47.32     0   0.613      -
   2       0    700  top:30  low   3861    1461  0.00   6.56     0   0.476      -
   3       0    300  top:30  high  2546     146  0.00  47.32     0   0.476      -
   4       0    700  top:30  low   3861    1461  0.00   6.56     0   0.476      -
   5       0    300  top:30  high  2546     146  0.00  47.32     0   0.476      -
   6       0    700  top:30  low   3861    1461  0.00   6.56     0   0.476      -
   7       0    300  top:30  high  2546     146  0.00  47.32     0   0.476      -
   8       0   1150  top:30  low   5789    3389  0.00   1.67     0   0.811  0.411

Shot 2 lands less than 0.2 s after shot 1.
