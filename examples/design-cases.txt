# A 10 m road cut, in each case that it has to hold in.
ground 0,20 20,20 30,15 33,15 43,10 70,10

layer sand weight 18 saturated 20 cohesion 3 friction 33
base 0,17 70,15.25

layer clay weight 18.5 cohesion 14 friction 21 undrained 45
base 0,9 30,7.5 70,7.5

layer till weight 21 cohesion 20 friction 32
base 0,2 70,2

water 0,15.5 25,14 43,9.5 70,9.5
load 20 from 10 to 18    # traffic

case digging required 1.3
undrained
load 24 from 14 to 19    # an excavator

case long-term required 1.5

case flood required 1.3
water 0,15.5 25,15 70,15
ponded

case earthquake required 1
quake 0.13
