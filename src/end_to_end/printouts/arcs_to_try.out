Plan for 5 shots

shot  across  depth  spin    arc   top  bottom   pan  tilt  roll  change  wait
          mm     mm                rpm     rpm   deg   deg   deg       s     s
   1    -400   1100  top:40  -
   2       0    200  none    -
   3       0    140  none    -
   4       0     50  none    -
   5       0    900  none    low  2740    2740  0.00  3.49     0   0.652     -

No setting for shot 1: the wheels can't run fast enough for this much spin on the low arc. Try medium or high.
No setting for shot 2: the high arc doesn't come down there. Try low or medium.
No setting for shot 3: the high arc doesn't come down there. Try low.
No setting for shot 4: the low arc doesn't come down there.

Drill

shot   time  speed  across  depth  off by  note
          s    m/s      mm     mm      mm
   1      -      -       -      -       -  skipped, as it has no setting
   2      -      -       -      -       -  skipped, as it has no setting
   3      -      -       -      -       -  skipped, as it has no setting
   4      -      -       -      -       -  skipped, as it has no setting
   5  5.200   8.61       0    900       0

############### net ###############
 |               :               |
 |               :               |
 |               :               |
 |               :               |
 |               :               |
 |               :               |
 |               :               |
 |               :               |
 |               :               |
 |               o               |
 |               :               |
 |               :               |
 |               :               |
 |               :               |
 +-------------------------------+

Threw 1 of 5 shots in 5.200 s. None had to wait.
