     |
15.5 |                                 +
     |
12.0 |
     |            vvvvvvvv
 8.6 |---------------o--------\
     |................o........\\\
 5.1 |................oo..........\\\
     |..................o............\\\\                         ------------
 1.7 |~~~~~~~~~~:::::::::oo::::::::::::::\\\                      |:::::::::::
     |::::::::::~~~~~~~~~~~oo~~~::::::::::::\\----oo--------------::::::::::::
-1.7 |:::::::::::::::::::::::ooo~~~~~~~~~~~~~~~ooo~~~~~~~~~~~~~~~~~~~~~~~~~~~~
     |::::::::::::::::::::::::::ooooooooooooooo:::::::::::::::::::::::::::::::
-5.2 |########################################################################
     |########################################################################
-8.6 |########################################################################
     |########################################################################
     +-----------+-----------+-----------+-----------+-----------+-----------+
     0.0         12.0        24.0        36.0        48.0        60.0        72.0
o slip   + centre   ~ water table   v load   # firm base
. sand   : clay
Heights are drawn at 1.16 times the scale of widths.
