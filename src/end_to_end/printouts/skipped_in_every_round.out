Plan for 5 shots

shot  times  across  depth  spin         arc      top  bottom    pan   tilt  roll  change   wait
                 mm     mm                        rpm     rpm    deg    deg   deg       s      s
   1      1       0    900  top-left:20  low     3894    2294   2.33   3.60   -45   0.882      -
   2      2    -300    900  left:20      medium  2912    1312  -3.39  11.56   -90   0.516  0.011
   3      2     300    900  right:20     high    1028    2628   3.03  19.28   -90   0.457      -
   4      2       0   1300  top:110      -
   5      1       0    400  back:30      low      238    2638   0.00  16.91     0   0.886  0.286

No setting for shot 4: the wheels can't run fast enough for this much spin on any of the three arcs.

Drill

shot  round   time  speed  across  depth  off by  note
                 s    m/s      mm     mm      mm
   1  -      1.500   9.72       0    900       0
   2  1      2.011   6.64    -300    900       0  waited 0.011 s for the head
   3  1      2.611   5.74     300    900       0
   4  1          -      -       -      -       -  skipped, as it has no setting
   2  2      3.411   6.64    -300    900       0
   3  2      4.011   5.74     300    900       0
   4  2          -      -       -      -       -  skipped, as it has no setting
   5  -      4.897   4.52       0    400       0  waited 0.286 s for the head

############### net ###############
 |               :               |
 |               :               |
 |               :               |
 |               :               |
 |               o               |
 |               :               |
 |               :               |
 |               :               |
 |               :               |
 |         2     o     2         |
 |               :               |
 |               :               |
 |               :               |
 |               :               |
 +-------------------------------+

Threw 6 of 8 shots in 4.897 s. 2 had to wait, for 0.297 s in all.
