Plan for 3 shots

shot  across  depth  spin      arc   top  bottom    pan  tilt  roll  change  wait
          mm     mm                  rpm     rpm    deg   deg   deg       s     s
   1       0    900  left:20   low  3544    1944   3.54  3.47   -90   0.866     -
   2       0    900  right:20  low  1944    3544  -3.54  3.47   -90   0.473     -
   3       0    900  left:20   low  3544    1944   3.54  3.47   -90   0.473     -

Drill

shot   time  speed  across  depth  off by  note
          s    m/s      mm     mm      mm
   1  2.000   8.62       0    900       0
   2  3.000   8.62       0    900       0
   3  4.000   8.62       0    900       0

############### net ###############
 |               :               |
 |               :               |
 |               :               |
 |               :               |
 |               :               |
 |               :               |
 |               :               |
 |               :               |
 |               :               |
 |               3               |
 |               :               |
 |               :               |
 |               :               |
 |               :               |
 +-------------------------------+

Threw 3 of 3 shots in 4.000 s. None had to wait.
