# An L-shaped bracket, in millimetres
0 0
60 0
60 20
20 20
20 60
0 60
