day  open m2  thinned m2  chop kg  minutes  undisturbed lake, from the bottom up, in cm
  1      0.8         487     1260       79  black ice 15.9
  2     15.9         472        1        2  black ice 17.4
  3     16.0         472        0        0  black ice 18.3, snow 0.7
  4     16.0         472        0        0  black ice 18.6, snow 4.7
  5     16.5         471        0        0  black ice 18.5, slush 3.1, snow ice 0.3, snow 6.3
  6     17.8         470        1        2  black ice 18.5, slush 3.1, snow ice 1.1, slush <0.1, snow 6.5
  7      9.8         478       37        9  black ice 18.4, slush 1.6, snow ice 2.6, slush <0.1, snow 6.5
  8      6.2         482      118       16  black ice 18.7, snow ice 4.2, snow 6.5
  9      3.9         484      248       26  black ice 20.1, snow ice 4.2, snow 6.5
 10      3.4         484      275       27  black ice 21.2, snow ice 4.2, snow 6.5
 11      7.6         480       58       12  black ice 21.7, snow ice 4.5, slush <0.1, snow 7.5
 12     16.0         472        0        0  black ice 21.6, snow ice 4.5, slush 1.1, snow ice 0.5, snow 8.0
 13     22.9         465        0        0  black ice 21.6, snow ice 4.5, slush 1.0, snow ice 0.5, snow 6.7
 14     29.6         458        0        0  black ice 21.5, snow ice 4.5, slush 0.4, snow ice 1.2, snow 6.7

After the last morning's chopping. North is up, and a row is one metre.
........................................................................
........................................................................
........................................................................
........................................................................
............................!!!!!!!!!!!!!!!!............................
........................!!!!!!!!!!!!!!!!!!!!!!!!........................
......................!!!!!!!!!!!!!!!!!!!!!!!!!!!!......................
....................!!!!!!!!!!!!!!!!!!!!!!!!!!!!!!!!....................
..................!!!!!!!!!!!!!!!!!!!!!!!!!!!!!!!!!!!!..................
.................!!!!!!!!!!!!!!!!!!!!!!!!!!!!!!!!!!!!!!.................
...............!!!!!!!!!!!!!!!!!!!!!!!!!!!!!!!!!!!!!!!!!!...............
..............!!!!!!!!!!!!!!!!!!!!!!!!!!!!!!!!!!!!!!!!!!!!..............
..............!!!!!!!!!!!!!!!!!!!!!!!!!!!!!!!!!!!!!!!!!!!!..............
.............!!!!!!!!!!!!!!!!!!!!!!!!!!!!!!!!!!!!!!!!!!!!!!.............
.............!!!!!!!!!!!!!!!!!!!!!!!!!!!!!!!!!!!!!!!!!!!!!!.............
............!!!!!!!!!!!!!!!!!!!!!!!!!!!!!!!!!!!!!!!!!!!!!!!!............
............!!!!!!!!!!!!!!!!!!!!!!!!!!!!!!!!!!!!!!!!!!!!!!!!............
............!!!!!!!!!!!!!!!!!!!!!!!!!!!!!!!!!!!!!!!!!!!!!!!!............
............!!!!!!!!!!!!!!!!!!!!!!!!!!!!!!!!!!!!!!!!!!!!!!!!............
............!!!!!!!!!!!!!!!!!!!!!!~~~!!!!!!!!!!!!!!!!!!!!!!!............
.............!!!!!!!!!!!!!!!!!!!~~~~~~~~!!!!!!!!!!!!!!!!!!!.............
.............!!!!!!!!!!!!!!!!!!~~~~~~~~~~!!!!!!!!!!!!!!###..............
..............!!!!!!!!!!!!!!!!~~~~~~~~~~~~!!!!!!!!!!#######.............
..............!!!!!!!!!!!!!!!!~~~~~~~~~~~~!!!!!!!!!#########............
...............!!!!!!!!!!!!!!!!~~~~~~~~~~!!!!!!!!!!##########...........
................!!!!!!!!!!!!!!!!~~====~~!!!!!!!!!!!###########..........
..................!!!!!!!!!!!!!!!!====!!!!!!!!!!!!#############......###
...................!!!!!!!!!!!!!!!====!!!!!!!!!!!!######################
.....................!!!!!!!!!!!!!====!!!!!!!!!!!#######################
####################....!!!!!!!!!!====!!!!!!!!!#########################
##########################.!!!!!!!====!!!!!!!###########################
########################################################################
########################################################################
# Land.  = Dock.
~ Danger: open water.
! Danger: the pump or chopping has thinned this ice. Keep off.
. Danger: this ice is only an estimate, and may not hold you.
