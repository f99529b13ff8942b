Plan for 3 shots

shot  across  depth  spin      arc   top  bottom    pan  tilt  roll  change  wait
          mm     mm                  rpm     rpm    deg   deg   deg       s     s
   1       0    900  top:100   -
   2       0    100  none      -
   3       0    900  right:20  low  3544    1944  -3.54  3.47    90   0.866     -

No setting for shot 1: the wheels can't run fast enough for this much spin on any of the three arcs.
No setting for shot 2: none of the three arcs over the net comes down there.

Drill

shot         time  speed  across  depth  off by  note
                s    m/s      mm     mm      mm
   1            -      -       -      -       -  skipped, as it has no setting
   2            -      -       -      -       -  skipped, as it has no setting
   3  8589934.590   8.62       0    900       0

############### net ###############
 |               :               |
 |               :               |
 |               :               |
 |               :               |
 |               :               |
 |               :               |
 |               :               |
 |               :               |
 |               :               |
 |               o               |
 |               :               |
 |               :               |
 |               :               |
 |               :               |
 +-------------------------------+

Threw 1 of 3 shots in 8589934.590 s. None had to wait.
