# A three-seater that has to go up on its back, and round the landing on end.
sofa 2000 900 750

room    -2000..850   -3500..0           # the hall
flight      0..850       0..2500  north
landing     0..1800   2500..3450
flight    950..1800      0..2500  south
room      950..4500  -3500..0           # the bedroom

ceiling -2000..4500  -3500..3450  2400
ceiling     0..850       0..0     1981  # a lintel at each end
ceiling   950..1800      0..0     1981

start -500 -1750
goal  2800 -1750
