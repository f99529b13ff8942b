Plan for 7 shots

shot  across  depth  spin     arc    top  bottom   pan   tilt  roll  change   wait
          mm     mm                  rpm     rpm   deg    deg   deg       s      s
   1       0    900  top:30   high  3197     797  0.00  19.93     0   0.743      -
   2       0    900  back:30  low   1075    3475  0.00   3.23     0   0.671  0.171
   3       0   1300  top:70   -
   4       0   1300  top:70   high  5564     -36  0.00  14.79     0   1.038      -
   5       0    130  none     -
   6       0    130  none     low   1257    1257  0.00  51.87     0   0.901      -
   7     762    900  none     -

No setting for shot 3: the wheels can't run fast enough for this much spin on the low arc. Try high.
No setting for shot 5: the high arc doesn't come down there. Try low.
No setting for shot 7: the spot is so near an edge that the ball might miss the table.

Drill

shot   time  speed  across  depth  off by  note
          s    m/s      mm     mm      mm
   1  2.000   6.27       0    900       0
   2  2.671   7.14       0    898       2  waited 0.171 s for the wheels
   3      -      -       -      -       -  skipped, as it has no setting
   4  4.921   8.68       0   1300       0
   5      -      -       -      -       -  skipped, as it has no setting
   6  6.921   3.95       0    130       0
   7      -      -       -      -       -  skipped, as it has no setting

############### net ###############
 |               :               |
 |               o               |
 |               :               |
 |               :               |
 |               :               |
 |               :               |
 |               :               |
 |               :               |
 |               :               |
 |               2               |
 |               :               |
 |               :               |
 |               :               |
 |               o               |
 +-------------------------------+

Threw 4 of 7 shots in 6.921 s. 1 had to wait, for 0.171 s in all.
