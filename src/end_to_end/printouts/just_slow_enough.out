Plan for 1 shot

shot  across  depth  spin    arc    top  bottom     pan   tilt  roll  change  wait
          mm     mm                 rpm     rpm     deg    deg   deg       s     s
   1    -500   1150  top:30  high  3627    1227  -11.22  15.78     0   0.829     -
