Plan for 5 shots

shot  across  depth  spin         arc      top  bottom    pan   tilt  roll  change   wait
          mm     mm                        rpm     rpm    deg    deg   deg       s      s
   1       0    900  left:20      low     3544    1944   3.54   3.47   -90   0.866      -
   2       0     50  none         -
   3       0    900  right:20     medium  1288    2888  -4.14  11.75   -90   0.521      -
   4       0    900  left:20      high    2609    1009   4.49  19.54   -90   0.456  0.056
   5       0    900  top-left:20  low     3894    2294   2.33   3.60   -45   0.511      -

No setting for shot 2: none of the three arcs over the net comes down there.
