# A riveted water tank, whose top left corner is under a roof.
panel 1100 800 detail 1.1 seed 12

shelter 150 60 400 260
seam 0 250 1100 250
seam 0 560 1100 560
seam 720 252 720 560
rivets 20 20 row 30 222 1070 222
rivets 20 20 row 30 532 1070 532
rivets 5 20 row 748 285 748 485

plate 360 385 330 130 "WATER" "5000 GAL"
bolts 2 14 row 215 385 505 385
flange 930 385 170
bolts 6 18 ring 930 385 116

paint primer #8a8d8f
paint cream #ddd3b8
paint red #8e2a22 on plates
paint white #e8e4d8 on letters
years 22 wet
paint touch-up #c9c9bd on patch 850 670 300 130
years 20 mild
years 8 stormy
