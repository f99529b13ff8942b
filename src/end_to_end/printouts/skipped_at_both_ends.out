Plan for 6 shots

shot  across  depth  spin     arc    top  bottom   pan   tilt  roll  change   wait
          mm     mm                  rpm     rpm   deg    deg   deg       s      s
   1       0     50  none     -
   2       0    900  top:30   high  3197     797  0.00  19.93     0   0.743      -
   3       0   1300  top:110  -
   4     762    900  none     -
   5       0    350  back:35  low    -47    2753  0.00  20.45     0   0.724  0.124
   6       0     50  none     -

No setting for shot 1: none of the three arcs over the net comes down there.
No setting for shot 3: the wheels can't run fast enough for this much spin on any of the three arcs.
No setting for shot 4: the spot is so near an edge that the ball might miss the table.
No setting for shot 6: none of the three arcs over the net comes down there.

Drill

shot   time  speed  across  depth  off by  note
          s    m/s      mm     mm      mm
   1      -      -       -      -       -  skipped, as it has no setting
   2  1.100   6.27       0    900       0
   3      -      -       -      -       -  skipped, as it has no setting
   4      -      -       -      -       -  skipped, as it has no setting
   5  1.824   4.25       0    352       2  waited 0.124 s for the wheels
   6      -      -       -      -       -  skipped, as it has no setting

############### net ###############
 |               :               |
 |               :               |
 |               :               |
 |               o               |
 |               :               |
 |               :               |
 |               :               |
 |               :               |
 |               :               |
 |               o               |
 |               :               |
 |               :               |
 |               :               |
 |               :               |
 +-------------------------------+

Threw 2 of 6 shots in 1.824 s. 1 had to wait, for 0.124 s in all.
