# across  depth  spin     interval
  -450    1100   top:40   1.5      # deep to the backhand
   450    1100   top:40   1        # deep to the forehand
     0     350   back:35  0.6      # a short push, soon after
