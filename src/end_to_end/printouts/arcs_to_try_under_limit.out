Plan for 5 shots

shot  across  depth  spin    arc  top  bottom  pan  tilt  roll  change  wait
          mm     mm               rpm     rpm  deg   deg   deg       s     s
   1    -500   1150  top:30  -
   2    -400   1100  top:40  -
   3     500   1200  top:60  -
   4       0    900  none    -
   5     500   1200  top:60  -

No setting for shot 1: the ball would be faster than the speed limit. Try high.
No setting for shot 2: the wheels can't run fast enough for this much spin on the low arc. Try high.
No setting for shot 3: the wheels can't run fast enough for this much spin on the low arc.
No setting for shot 4: the ball would be faster than the speed limit. Try medium or high.
No setting for shot 5: the ball would be faster than the speed limit.
