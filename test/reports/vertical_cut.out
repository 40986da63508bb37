Lowest factor of safety: 1.477
Circle: centre (23.292, 14.734), radius 19.843 m
Slip: from (6.000, 5.000) to (10.000, 0.000), sliding right
Circles tried: 18179 = 11235 solved + 6944 invalid + 0 unconverged
Invalid: 4136 leave the ground, 13 cut the firm base, 2045 are too thin, 750 have nothing to drive them
Warning: the circle is at the search's edge:
  its left end is at a limit of left-end. Widen that range.

slice     x  width  height  alpha  weight   load  pore  m-alpha  resist   drive  soil
          m      m       m    deg    kN/m   kN/m   kPa             kN/m    kN/m
    1  6.16  0.324    0.28   59.7    1.74   6.49  0.00    0.717   22.27    7.11  clay
    2  6.50  0.342    0.83   57.8    5.41   6.85  0.00    0.741   24.51   10.38  clay
    3  6.85  0.360    1.37   56.0    9.37   7.20  0.00    0.764   26.74   13.73  clay
    4  7.22  0.377    1.90   54.1   13.59   7.54  0.00    0.786   28.98   17.12  clay
    5  7.60  0.394    2.41   52.3   18.04   7.87  0.00    0.807   31.20   20.49  clay
    6  8.00  0.410    2.91   50.4   22.69   8.20  0.00    0.827   33.41   23.80  clay
    7  8.42  0.426    3.40   48.6   27.52   8.51  0.00    0.847   35.61   27.01  clay
    8  8.85  0.441    3.88   46.7   32.50   8.82  0.00    0.865   37.78   30.07  clay
    9  9.30  0.456    4.34   44.8   37.59   9.12  0.00    0.883   39.92   32.94  clay
   10  9.76  0.470    4.78   43.0   42.77   9.41  0.00    0.899   42.03   35.57  clay
total                              211.22  80.00                 322.45  218.22

     |                      vvvvvvvvvvvvvvv
 5.0 |----------------------o--------------
     |.......................o............|
 3.9 |........................o...........|
     |.........................oo.........|
 2.8 |...........................o........|
     |............................oo......|
 1.7 |..............................o.....|
     |...............................oo...|
 0.6 |.................................oo.|              v
     |...................................oo-----------------------------------
-0.4 |........................................................................
     |........................................................................
-1.5 |........................................................................
     |........................................................................
     +-----------+-----------+-----------+-----------+-----------+-----------+
     0.0         3.3         6.5         9.8         13.1        16.3        19.6
o slip   + centre   ~ water table   v load   # firm base
. clay
