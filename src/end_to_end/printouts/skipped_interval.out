Plan for 3 shots

shot  across  depth  spin     arc   top  bottom   pan  tilt  roll  change  wait
          mm     mm                 rpm     rpm   deg   deg   deg       s     s
   1       0    900  top:30   low  4631    2231  0.00  3.70     0   1.030     -
   2       0   1300  top:110  -
   3       0    900  top:30   low  4631    2231  0.00  3.70     0   0.400     -

No setting for shot 2: the wheels can't run fast enough for this much spin on any of the three arcs.

Drill

shot    time  speed  across  depth  off by  note
           s    m/s      mm     mm      mm
   1   2.000  10.78       0    900       0
   2       -      -       -      -       -  skipped, as it has no setting
   3  63.000  10.78       0    900       0

############### net ###############
 |               :               |
 |               :               |
 |               :               |
 |               :               |
 |               :               |
 |               :               |
 |               :               |
 |               :               |
 |               :               |
 |               2               |
 |               :               |
 |               :               |
 |               :               |
 |               :               |
 +-------------------------------+

Threw 2 of 3 shots in 63.000 s. None had to wait.
