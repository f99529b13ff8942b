Plan for 1 shot

shot  across  depth  spin    arc  top  bottom  pan  tilt  roll  change  wait
          mm     mm               rpm     rpm  deg   deg   deg       s     s
   1    -500   1150  top:30  -

No setting for shot 1: the ball would be faster than the speed limit.

Drill

shot  time  speed  across  depth  off by  note
         s    m/s      mm     mm      mm
   1     -      -       -      -       -  skipped, as it has no setting

############### net ###############
 |               :               |
 |               :               |
 |               :               |
 |               :               |
 |               :               |
 |               :               |
 |               :               |
 |               :               |
 |               :               |
 |               :               |
 |               :               |
 |               :               |
 |               :               |
 |               :               |
 +-------------------------------+

Threw 0 of 1 shot in 0.000 s. None had to wait.
