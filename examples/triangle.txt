# Its sides are too steep for the pads to hold
0 0
20 0
10 17
