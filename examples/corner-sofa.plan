# A corner sofa that has to be hooked round a newel post.
sofa 1700 550
chaise left 500 900

room    -2000..2000  -5500..-2000
flight      0..1100  -2000..0     north
landing     0..1100      0..1100
flight   1100..3100      0..1100  east
room     3100..6600  -1500..2500
obstacle 1050..1150    -50..50          # the newel post

start 0 -3750
goal  4850 500
