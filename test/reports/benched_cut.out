Lowest factor of safety: 1.467
Circle: centre (31.386, 21.213), radius 21.897 m
Slip: from (11.521, 12.000) to (41.889, 2.000), sliding right
Circles tried: 34142 = 27452 solved + 6690 invalid + 0 unconverged
Invalid: 2235 leave the ground, 569 cut the firm base, 2679 are too thin, 1207 have nothing to drive them

slice      x  width  height  alpha   weight   load   pore  m-alpha   resist   drive  soil
           m      m       m    deg     kN/m   kN/m    kPa              kN/m    kN/m
    1  11.95  0.852    0.87   62.7    13.32  12.79   0.00    0.823    24.25   23.19  fill
    2  12.87  0.989    2.47   57.8    44.04  14.84   0.00    0.879    45.87   49.84  fill
    3  14.24  1.765    4.41   51.7   142.24  26.47   0.00    0.825   112.67  132.34  clay
    4  15.56  0.873    5.92   46.3    95.39  13.09   4.20    0.880    61.59   78.42  clay
    5  17.00  2.000    7.30   41.2   270.65   0.00  16.29    0.925   133.39  178.14  clay
    6  19.24  2.481    8.23   33.8   381.67   0.00  30.97    0.977   160.46  212.19  clay
    7  21.82  2.683    8.10   26.0   410.14   0.00  43.03    1.014   153.95  179.54  clay
    8  24.58  2.836    7.49   18.1   403.38   0.00  51.37    1.032   139.86  125.63  clay
    9  26.75  1.491    7.19   12.2   203.52   0.00  53.35    1.033    69.19   43.16  clay
   10  28.25  1.509    7.46    8.3   213.87   0.00  51.10    1.027    74.61   30.69  clay
   11  30.14  2.273    7.02    3.3   302.99   0.00  46.79    1.013   110.38   17.31  clay
   12  32.41  2.274    5.77   -2.7   249.09   0.00  39.47    0.987    98.87  -11.66  clay
   13  34.67  2.251    4.28   -8.6   183.21   0.00  29.87    0.949    84.83  -27.53  clay
   14  36.90  2.203    2.59  -14.6   108.41   0.00  18.10    0.902    68.26  -27.33  clay
   15  38.74  1.480    1.41  -19.6    39.69   0.00   8.94    0.854    39.62  -13.34  clay
   16  40.20  1.438    0.83  -23.7    22.73   0.00   3.25    0.810    36.96   -9.15  clay
   17  41.40  0.971    0.26  -27.2     4.76   0.00   0.00    0.769    22.57   -2.18  clay
total                               3089.12  67.18                  1437.36  979.24

     |
21.2 |                                     +
     |
17.9 |
     |
14.5 |
     |         vvvvvvvvvvv
11.2 |-------------oo-------\\\
     |...............o.........\\\
 7.9 |~~~~~~~~~~~~::::oo::::::::::\\\
     |::::::::::::~~~~~~oo~~~~~~~~~~~----\\\
 4.5 |::::::::::::::::::::oo::::::::::~~~~~~\\\\
     |::::::::::::::::::::::ooo:::::::::::::~~~~\\\
 1.2 |:::::::::::::::::::::::::ooooo::::::::::::::~\ooooo---------------------
     |::::::::::::::::::::::::::::::oooooooooooooooo::::::::::::::::::::::::::
-2.1 |::::::::::::::::::::::::::::::::::::::::::::::::::::::::::::::::::::::::
     |::::::::::::::::::::::::::::::::::::::::::::::::::::::::::::::::::::::::
-5.5 |::::::::::::::::::::::::::::::::::::::::::::::::::::::::::::::::::::::::
     |########################################################################
     +-----------+-----------+-----------+-----------+-----------+-----------+
     0.0         10.0        20.0        30.0        40.0        50.0        60.0
o slip   + centre   ~ water table   v load   # firm base
. fill   : clay
