Plan for 4 shots

shot  across  depth  spin     arc      top  bottom   pan   tilt  roll  change  wait
          mm     mm                    rpm     rpm   deg    deg   deg       s     s
   1       0    350  back:35  medium  -136    2664  0.00  33.39     0   0.636     -
   2       0   1300  top:110  -
   3       0     20  none     -
   4       0    900  none     -

No setting for shot 2: the wheels can't run fast enough for this much spin on any of the three arcs.
No setting for shot 3: none of the three arcs over the net comes down there.
No setting for shot 4: the ball would be faster than the speed limit.

Drill

shot   time  speed  across  depth  off by  note
          s    m/s      mm     mm      mm
   1  2.000   3.97       0    350       0
   2      -      -       -      -       -  skipped, as it has no setting
   3      -      -       -      -       -  skipped, as it has no setting
   4      -      -       -      -       -  skipped, as it has no setting

############### net ###############
 |               :               |
 |               :               |
 |               :               |
 |               o               |
 |               :               |
 |               :               |
 |               :               |
 |               :               |
 |               :               |
 |               :               |
 |               :               |
 |               :               |
 |               :               |
 |               :               |
 +-------------------------------+

Threw 1 of 4 shots in 2.000 s. None had to wait.
