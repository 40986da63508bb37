# A 10 m road cut with a bench. Lengths are in m, weights in kN/m3 and pressures in kPa.
ground 0,20 20,20 30,15 33,15 43,10 60,10

layer sand weight 18 saturated 20 cohesion 3 friction 33
base 0,17 60,15.5

layer clay weight 18.5 cohesion 14 friction 21
base 0,9 30,7.5 60,7.5

layer till weight 21 cohesion 20 friction 32
base 0,2 60,2

water 0,15.5 25,14 43,9.5 60,9.5
load 20 from 10 to 18    # traffic
