distance_m,elevation_m
0,120
1500,70
3000,20
3800,45
4600,60
6000,-10
7200,-60
7700,-20
8500,110
9600,125
11000,60
12400,10
13200,55
14000,150
16000,165
