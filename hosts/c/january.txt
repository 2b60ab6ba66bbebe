# Two made-up weeks, with a snowstorm and then a cold snap.
# low C, high C, wind m/s, noon sun W/m2, precipitation mm, bottom water C
 -6  -3  2   40   0  3.2
 -9  -5  3   60   0  3.2
 -7  -4  2   30   2  3.2
 -4  -1  5   10  12  3.1
 -3  -1  7   10  15  3.1
 -8  -4  4   20   3  3.1
-15 -10  2   90   0  3.1
-22 -16  1  110   0  3.0
-27 -20  1  120   0  3.0
-24 -15  2  120   0  3.0
-14  -8  4   40   4  3.0
 -6  -2  5   20   6  2.9
 -2   2  4   20   1  2.9
 -8  -3  2   80   0  2.9
