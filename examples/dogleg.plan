# A two-seater, up a staircase that turns back on itself at a half landing.
sofa 1600 650

room    -2000..1000  -3500..0           # the hall
flight      0..1000      0..2500  north
landing     0..2100   2500..3600
flight   1100..2100      0..2500  south
room     1100..4500  -3500..0           # the bedroom

start -500 -1750
goal  2800 -1750
