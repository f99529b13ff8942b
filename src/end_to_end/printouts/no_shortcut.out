Plan for 4 shots

shot  across  depth  spin      arc   top  bottom    pan  tilt  roll  change  wait
          mm     mm                  rpm     rpm    deg   deg   deg       s     s
   1       0    900  left:20   low  3544    1944   3.54  3.47   -90   0.866     -
   2       0    900  right:20  low  3544    1944  -3.54  3.47    90   1.636     -
   3       0    900  none      low  2740    2740   0.00  3.49     0   0.886     -
   4       0    900  left:20   low  3544    1944   3.54  3.47   -90   0.886     -
