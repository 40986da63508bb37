Lowest factor of safety: 1.728
Circle: centre (42.188, 12.781), radius 6.781 m
Slip: from (39.706, 6.471) to (48.372, 10.000), sliding left
Area: 18.00 m2
Circles tried: 23533 = 12424 solved + 11109 invalid + 0 unconverged
Invalid: 1751 leave the ground, 896 cut the firm base, 867 are too thin, 1591 have nothing to drive them, 6004 are too small
Warning: the circle is at the search's edge:
  it's as small as min-area allows. A smaller slip may be weaker.

slice      x  width  height  alpha  weight  load  pore  m-alpha  resist   drive  soil
           m      m       m    deg    kN/m  kN/m   kPa             kN/m    kN/m
    1  40.14  0.864    0.44  -17.6    6.86  0.00  0.00    0.916    3.48   -2.08  seam
    2  41.02  0.892    1.24  -10.0   20.56  0.00  0.00    0.964    6.39   -3.56  seam
    3  41.91  0.905    1.94   -2.3   33.28  0.00  0.00    0.994    8.94   -1.34  seam
    4  42.82  0.902    2.52    5.3   43.65  0.00  0.00    1.007   11.00    4.07  seam
    5  43.71  0.883    2.97   13.0   50.93  0.00  0.00    1.002   12.57   11.47  seam
    6  44.58  0.848    3.28   20.7   54.70  0.00  0.00    0.979   13.61   19.31  seam
    7  45.37  0.732    3.21   28.0   46.67  0.00  0.00    0.941   12.10   21.92  seam
    8  46.14  0.822    2.73   35.8   44.82  0.00  0.00    0.991   44.78   26.22  till
    9  46.92  0.724    2.08   44.4   30.13  0.00  0.00    0.930   36.69   21.07  till
   10  47.58  0.611    1.33   52.9   16.20  0.00  0.00    0.848   28.15   12.92  till
   11  48.13  0.483    0.48   61.5    4.69  0.00  0.00    0.747   19.50    4.12  till
total                               352.49  0.00                 197.21  114.10

     |
12.8 |                                +
     |
10.7 |
     |                                    //------o---------------------------
 8.7 |                                 ///......oo............................
     |                              ///.......oo..............................
 6.7 |                           ooo:::::ooooo::::::::::::::::::::::::::::::::
     |                        ///,,,ooooo,,,,,,,,,,,,,,,,,,,,,,,,,,,,,,,,,,,,,
 4.6 |                     ///,,,,,,,,,,,,,,,,,,,,,,,,,,,,,,,,,,,,,,,,,,,,,,,,
     |                  ///,,,,,,,,,,,,,,,,,,,,,,,,,,,,,,,,,,,,,,,,,,,,,,,,,,,
 2.6 |               ///,,,,,,,,,,,,,,,,,,,,,,,,,,,,,,,,,,,,,,,,,,,,,,,,,,,,,,
     |            ///,,,,,,,,,,,,,,,,,,,,,,,,,,,,,,,,,,,,,,,,,,,,,,,,,,,,,,,,,
 0.5 |         ///,,,,,,,,,,,,,,,,,,,,,,,,,,,,,,,,,,,,,,,,,,,,,,,,,,,,,,,,,,,,
     |--------/,,,,,,,,,,,,,,,,,,,,,,,,,,,,,,,,,,,,,,,,,,,,,,,,,,,,,,,,,,,,,,,
-1.5 |,,,,,,,,,,,,,,,,,,,,,,,,,,,,,,,,,,,,,,,,,,,,,,,,,,,,,,,,,,,,,,,,,,,,,,,,
     |,,,,,,,,,,,,,,,,,,,,,,,,,,,,,,,,,,,,,,,,,,,,,,,,,,,,,,,,,,,,,,,,,,,,,,,,
-3.5 |,,,,,,,,,,,,,,,,,,,,,,,,,,,,,,,,,,,,,,,,,,,,,,,,,,,,,,,,,,,,,,,,,,,,,,,,
     +-----------+-----------+-----------+-----------+-----------+-----------+
     25.7        31.8        37.9        44.0        50.2        56.3        62.4
o slip   + centre   ~ water table   v load   # firm base
. till   : seam   , rock
