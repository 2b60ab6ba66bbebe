day  open m2  thinned m2  chop kg  minutes   pump    euros        undisturbed lake, from the bottom up, in cm
  1      3.6         484      587       43    all     1.80  over  black ice 15.9
  2      0.0         488      165       25  00-05     0.12        black ice 17.4
  3      0.0         488       65       20    off     0.00        black ice 17.0, snow 0.2
  4      0.0         488      179       25  04-06     0.18        black ice 17.9, snow 0.8
  5      0.0         488      166       25  20-00    -0.01        black ice 18.5, snow 0.8
  6      3.3         485      198       23  23-07     0.48        black ice 20.4, snow 0.8
  7      2.1         486      122       21  04-07     0.34        black ice 21.1, snow 0.8

Totals: 46 hours, 34.50 kWh, 2.91 euros and 182 minutes.

After the last morning's chopping. North is up, and a row is one metre.
........................................................................
........................................................................
........................................................................
........................................................................
............................!!!!!!!!!!!!!!!!............................
........................!!!!!!!!!!!!!!!!!!!!!!!!........................
......................!!!!!!!!!!!!!!!!!!!!!!!!!!!!......................
....................!!!!!!!!!!!!!!!!!!!!!!!!!!!!!!!!....................
..................!!!!!!!!!!!!!!!!!!!!!!!!!!!!!!!!!!!!..................
.................!!!!!!!!!!!!!!!!!!!!!!!!!!!!!!!!!!!!!!.................
...............!!!!!!!!!!!!!!!!!!!!!!!!!!!!!!!!!!!!!!!!!!...............
..............!!!!!!!!!!!!!!!!!!!!!!!!!!!!!!!!!!!!!!!!!!!!..............
..............!!!!!!!!!!!!!!!!!!!!!!!!!!!!!!!!!!!!!!!!!!!!..............
.............!!!!!!!!!!!!!!!!!!!!!!!!!!!!!!!!!!!!!!!!!!!!!!.............
.............!!!!!!!!!!!!!!!!!!!!!!!!!!!!!!!!!!!!!!!!!!!!!!.............
............!!!!!!!!!!!!!!!!!!!!!!!!!!!!!!!!!!!!!!!!!!!!!!!!............
............!!!!!!!!!!!!!!!!!!!!!!!!!!!!!!!!!!!!!!!!!!!!!!!!............
............!!!!!!!!!!!!!!!!!!!!!!!!!!!!!!!!!!!!!!!!!!!!!!!!............
............!!!!!!!!!!!!!!!!!!!!!!!!!!!!!!!!!!!!!!!!!!!!!!!!............
............!!!!!!!!!!!!!!!!!!!!!!!!!!!!!!!!!!!!!!!!!!!!!!!!............
.............!!!!!!!!!!!!!!!!!!!!!!!!!!!!!!!!!!!!!!!!!!!!!!.............
.............!!!!!!!!!!!!!!!!!!!~~~~~~~~!!!!!!!!!!!!!!!###..............
..............!!!!!!!!!!!!!!!!!!~~~~~~~~!!!!!!!!!!!!#######.............
..............!!!!!!!!!!!!!!!!!!~~~~~~~~!!!!!!!!!!!#########............
...............!!!!!!!!!!!!!!!!!~~~~~~~~!!!!!!!!!!!##########...........
................!!!!!!!!!!!!!!!!!!====!!!!!!!!!!!!!###########..........
..................!!!!!!!!!!!!!!!!====!!!!!!!!!!!!#############......###
...................!!!!!!!!!!!!!!!====!!!!!!!!!!!!######################
.....................!!!!!!!!!!!!!====!!!!!!!!!!!#######################
####################....!!!!!!!!!!====!!!!!!!!!#########################
##########################.!!!!!!!====!!!!!!!###########################
########################################################################
########################################################################
# Land.  = Dock.
~ Danger: open water.
! Danger: the pump or chopping has thinned this ice. Keep off.
. Danger: this ice is only an estimate, and may not hold you.
