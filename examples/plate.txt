0 0
80 0
80 20
0 20
