# across  depth  spin          interval
  -450    1100   top:40        1.5     # deep to the backhand
   450    1100   top:40        0.9     # and to the forehand
     0     350   back:35       0.9     # a short push
   500    1200   top:60        0.9     # too soon for the wheels to change back
  -300     700   back-left:30  1.2
     0    1300   top:110       1.2     # more spin than the wheels can give
   250     600   right:45      0.7     # curves to the forehand
  -600     900   none          1.2
