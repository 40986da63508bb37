Lowest factor of safety: 1.712
Circle: centre (43.703, 43.142), radius 43.300 m
Slip: from (15.836, 10.000) to (40.000, 0.000), sliding right
Circles tried: 7965 = 2998 solved + 2582 invalid + 2385 unconverged
Invalid: 1902 leave the ground, 33 cut the firm base, 310 are too thin, 337 have nothing to drive them
Warning: some circles didn't converge, and one may be weaker. Raise iterations.

slice      x  width  height  alpha   weight  load  pore  m-alpha  resist   drive  soil
           m      m       m    deg     kN/m  kN/m   kPa             kN/m    kN/m
    1  16.85  2.035    0.83   38.3    33.78  0.00  0.00    0.953   37.87   20.95  clay
    2  18.94  2.128    2.38   34.9   101.13  0.00  0.00    0.976   70.13   57.87  clay
    3  21.01  2.022    3.23   31.6   130.67  0.00  0.00    0.994   81.62   68.50  clay
    4  23.07  2.087    3.39   28.5   141.59  0.00  0.00    1.009   86.13   67.51  clay
    5  25.18  2.146    3.41   25.3   146.24  0.00  0.00    1.020   87.86   62.57  clay
    6  27.36  2.199    3.28   22.2   144.08  0.00  0.00    1.029   86.68   54.42  clay
    7  29.58  2.245    3.00   19.0   134.73  0.00  0.00    1.034   82.46   43.97  clay
    8  31.84  2.284    2.58   15.9   117.92  0.00  0.00    1.036   75.09   32.31  clay
    9  34.14  2.316    2.02   12.8    93.53  0.00  0.00    1.035   64.49   20.66  clay
   10  36.47  2.341    1.32    9.6    61.59  0.00  0.00    1.031   50.54   10.29  clay
   11  38.82  2.360    0.47    6.5    22.29  0.00  0.00    1.024   33.18    2.51  clay
total                               1127.54  0.00                 756.06  441.58

     |
43.1 |                                                    +
     |
40.3 |
     |
37.4 |
     |
34.6 |
     |
31.7 |
     |
28.9 |
     |
26.0 |
     |
23.1 |
     |
20.3 |
     |
17.4 |
     |
14.6 |
     |
11.7 |
     |-------------------o----\
 8.9 |....................oo...\\\
     |......................oo....\\\\
 6.0 |........................ooo.....\\\
     |...........................oooo....\\\\
 3.1 |...............................oooo....\\\
     |...................................oooooo.\\\\
 0.3 |.........................................oooooooo-----------------------
     |........................................................................
-2.6 |........................................................................
     |........................................................................
-5.4 |........................................................................
     +-----------+-----------+-----------+-----------+-----------+-----------+
     0.0         10.0        20.0        30.0        40.0        50.0        60.0
o slip   + centre   ~ water table   v load   # firm base
. clay
Heights are drawn at 1.17 times the scale of widths.
