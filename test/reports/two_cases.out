flood-and-quake: 1.26, required 1.10, passes
drawn-down: 1.38, required 1.50, FAILS, 1 warning
Governing case: drawn-down

Case flood-and-quake
Lowest factor of safety: 1.264
Circle: centre (29.478, 13.657), radius 13.888 m
Slip: from (16.794, 8.000) to (32.000, 0.000), sliding right
Circles tried: 21785 = 19138 solved + 2647 invalid + 0 unconverged
Invalid: 1206 leave the ground, 571 cut the firm base, 870 are too thin

slice      x  width  height  alpha  weight  load   pore  m-alpha   pond  p-drive  thrust   t-arm  t-drive   quake   q-arm  q-drive  resist   drive  soil
           m      m       m    deg    kN/m  kN/m    kPa            kN/m     kN/m    kN/m       m     kN/m    kN/m       m     kN/m    kN/m    kN/m
    1  17.23  0.865    0.88   62.1   14.53  0.00   0.00    0.779   0.00     0.00    0.00       -     0.00    1.74   6.099     0.77   23.86   13.61  clay
    2  18.20  1.075    2.44   54.5   49.90  0.00   0.00    0.867   0.00     0.00    0.00       -     0.00    5.99   6.879     2.97   42.96   43.59  clay
    3  19.37  1.266    3.86   46.9   92.93  0.00   0.00    0.941   0.00     0.00    0.00       -     0.00   11.15   7.589     6.09   62.81   73.90  clay
    4  20.29  0.573    4.56   41.5   49.65  0.00   0.00    0.983   0.00     0.00    0.00       -     0.00    5.96   8.130     3.49   30.66   36.36  clay
    5  21.27  1.404    4.70   36.3  126.17  0.00   5.39    1.015   0.00     0.00    0.00       -     0.00   15.14   8.870     9.67   71.43   84.34  clay
    6  22.74  1.522    4.66   29.1  137.07  0.00  14.58    1.045   0.00     0.00    0.00       -     0.00   16.45   9.839    11.65   69.33   78.30  clay
    7  24.31  1.616    4.36   21.9  137.54  0.00  21.90    1.059   0.00     0.00    0.00       -     0.00   16.51  10.737    12.76   64.30   64.07  clay
    8  25.96  1.685    3.81   14.7  126.51  0.00  27.25    1.057   0.00     0.00    0.00       -     0.00   15.18  11.551    12.63   56.29   44.75  clay
    9  27.66  1.727    3.00    7.5  103.71  0.00  30.53    1.037   3.46     0.32   -2.31  11.114    -1.85   12.45  12.268    10.99   46.67   23.04  clay
   10  29.40  1.742    1.96    0.3   68.45  0.00  31.69    1.002  21.64     0.12  -14.43  12.013   -12.48    8.21  12.906     7.63   39.84   -4.34  clay
   11  31.14  1.730    0.71   -6.9   24.50  0.00  30.72    0.951  41.12    -4.85  -27.41  13.127   -25.91    2.94  13.435     2.84   31.32  -30.84  clay
total                               930.96  0.00                  66.22    -4.41  -44.14           -40.23  111.71            81.49  539.45  426.77

drive = (weight + load) * sin(alpha) + p-drive + t-drive + q-drive
pond is standing water's downward force, which resist counts as it does a load.
  p-drive is close to pond * (centre's x - x) / radius.
thrust is its horizontal force. t-drive = thrust * t-arm / radius.
quake is the earthquake's horizontal force. q-drive = quake * q-arm / radius.
A horizontal force is positive with the slide, and its arm is its depth below the centre.

     |
13.7 |                                      +
     |
11.3 |
     |
 9.0 |
     |---------------------oo---\\
 6.6 |......................o.....\\
     |.......................oo.....\\
 4.3 |.........................o......\\\
     |~~~~~~~~~~~~~~~~~~~~~~~~~~oo~~~~~~~\~~~~~~~~~~~~~~~~~~~~~~~~~~~~~~~~~~~~
 1.9 |............................oo.......\\~~~~~~~~~~~~~~~~~~~~~~~~~~~~~~~~~
     |..............................oooo.....\\\~~~~~~~~~~~~~~~~~~~~~~~~~~~~~~
-0.5 |..................................oooooooo------------------------------
     |........................................................................
-2.8 |........................................................................
     |........................................................................
     +-----------+-----------+-----------+-----------+-----------+-----------+
     0.0         9.2         18.3        27.5        36.7        45.8        55.0
o slip   + centre   ~ water table and standing water   v load   # firm base
. clay
Heights are drawn at 1.30 times the scale of widths.

Case drawn-down
Lowest factor of safety: 1.389
Circle: centre (29.349, 11.472), radius 11.774 m
Slip: from (18.099, 8.000) to (32.000, 0.000), sliding right
Circles tried: 19729 = 15136 solved + 4593 invalid + 0 unconverged
Invalid: 1314 leave the ground, 547 cut the firm base, 820 are too thin, 1912 have nothing to drive them
Warning: the water table is above the ground in places. It's taken to drain away there.

slice      x  width  height  alpha  weight  load   pore  m-alpha  resist   drive  soil
           m      m       m    deg    kN/m  kN/m    kPa             kN/m    kN/m
    1  18.34  0.487    0.71   69.5    6.55  0.00   0.00    0.651   14.96    6.14  clay
    2  18.90  0.637    1.96   62.7   23.73  0.00   0.00    0.743   26.20   21.09  clay
    3  19.61  0.777    3.15   55.9   46.47  0.00   0.00    0.825   38.25   38.50  clay
    4  20.59  1.173    4.00   48.3   89.16  0.00   0.00    0.905   62.03   66.55  clay
    5  21.81  1.282    4.37   39.9  107.09  0.00   5.64    0.973   64.17   68.71  clay
    6  23.17  1.421    4.44   31.8  122.02  0.00  15.18    1.019   63.42   64.24  clay
    7  24.64  1.532    4.23   23.6  126.51  0.00  22.76    1.045   59.59   50.71  clay
    8  26.21  1.611    3.73   15.5  118.95  0.00  28.22    1.049   52.67   31.76  clay
    9  27.85  1.658    2.97    7.3   98.62  0.00  29.18    1.033   44.14   12.61  clay
   10  29.51  1.672    1.96   -0.8   65.50  0.00  19.22    0.995   38.43   -0.91  clay
   11  31.17  1.651    0.71   -8.9   23.46  0.00   6.97    0.938   30.32   -3.65  clay
total                               828.07  0.00                  494.17  355.75

     |
11.5 |                                      +
     |
 9.1 |
     |-----------------------o--\\
 6.7 |........................o...\\
     |.........................o....\\
 4.4 |..........................o.....\\\
     |~~~~~~~~~~~~~~~~~~~~~~~~~~~o~~~~~~~\\
 2.0 |............................oo.......\\
     |..............................oooo.....\\
-0.4 |..................................oooooooo------------------------------
     |........................................................................
-2.8 |........................................................................
     |........................................................................
     +-----------+-----------+-----------+-----------+-----------+-----------+
     0.0         9.2         18.3        27.5        36.7        45.8        55.0
o slip   + centre   ~ water table   v load   # firm base
. clay
Heights are drawn at 1.29 times the scale of widths.
