# A made-up week, with three nights of cheap power.
# low C, high C, wind m/s, noon sun W/m2, precipitation mm, bottom water C, and then the price in
# hundredths of a cent per kWh: one for the whole day, or 24 starting from 07:00.
 -6  -3  2   40   0  3.2  1000
 -9  -5  3   60   0  3.2  3000 3000 3000 3000 3000 3000 3000 3000 3000 3000 3000 3000 3000 3000 3000 300 300 300 300 300 300 300 3000 3000
 -2   2  4   20   1  2.9  1000
 -7  -4  2   30   2  3.0  1200
 -5  -2  5   10   0  3.0  900 900 900 900 900 900 900 900 900 900 -50 -50 -50 -50 -50 -50 -50 900 900 900 900 900 900 900
-15 -10  2   90   0  3.0  2500 2500 2500 2500 2500 2500 2500 2500 2500 2500 2500 2500 2500 2500 2500 800 800 800 800 800 800 800 800 800
 -8  -3  2   80   0  2.9  1500
