# Will the Sofa Fit

This command tells a furniture mover whether a sofa will go up a staircase, before anyone lifts it. You
describe the sofa and the floors as seen from above. It finds a route that never touches a wall, or proves
that there's none. If you give the sofa's height, it also tries it on its back and on end.

## Try it
This plan is examples/dogleg.plan. Its lengths are in millimetres. The sofa is 1600 long and 650 deep, and
each floor is a range from west to east (x) and a range from south to north (y).

    # A two-seater, up a staircase that turns back on itself at a half landing.
    sofa 1600 650

    room    -2000..1000  -3500..0           # the hall
    flight      0..1000      0..2500  north
    landing     0..2100   2500..3600
    flight   1100..2100      0..2500  south
    room     1100..4500  -3500..0           # the bedroom

    start -500 -1750
    goal  2800 -1750

Build the program, and solve the plan:

    stet build -o tmp/sofa
    tmp/sofa solve examples/dogleg.plan

It prints:

    The sofa fits.
             x          y    angle
       -500.00   -1750.00  258.750  start
        437.50   -2168.75  267.890  slide 1026.8 mm south-east as you turn 9.1 degrees anticlockwise
        564.45    2490.62  264.375  slide 4661.1 mm north as you turn 3.5 degrees clockwise
        777.08    2757.55  230.625  slide 341.3 mm north-east as you turn 33.8 degrees clockwise
        859.61    2813.02  213.750  slide 99.4 mm north-east as you turn 16.9 degrees clockwise
       1211.90    2906.63  168.750  slide 364.5 mm east as you turn 45.0 degrees clockwise
       1256.34    2816.49  140.625  slide 100.5 mm south-east as you turn 28.1 degrees clockwise
       1529.29    2601.56  101.250  slide 347.4 mm south-east as you turn 39.4 degrees clockwise
       1656.25    -393.75   91.406  slide 2998.0 mm south as you turn 9.8 degrees clockwise
       1859.37   -1281.25   92.812  slide 910.4 mm south as you turn 1.4 degrees anticlockwise
       2800.00   -1750.00   95.625  slide 1051.0 mm south-east as you turn 2.8 degrees anticlockwise
    Searched 14,068 boxes in 36 generations.

Each line says where the middle of the sofa is, and how to get it there. The angle is in degrees
anticlockwise, and at 0 the sofa lies east-west with its back to the north. Add `--picture tmp/route.svg`
to see the route drawn.

A larger sofa is stopped on the same stairs, and `tmp/sofa solve examples/three-seater.plan` prints:

    The sofa won't fit.
    A barrier of 848 blocked boxes cuts the start off from the goal.
    Its middle can't get onto the floor at 1100..4500 -3500..0.
    Searched 4,516 boxes in 15 generations.

The third possible answer is "Undecided", if the fit is too tight to call or the memory runs out.

## Before you lift anything
**Flights are taken as flat, so on a real stair a sofa that "fits" may jam under the ceiling.** `solve` warns
of this whenever it finds a route on a plan with both a flight and a ceiling.

To allow for the slope, measure the headroom above the treads, and take off what the stair rises under
the sofa. That's its footprint's length along the flight, times a step's rise, divided by the step's
depth. A 40 degree stair rises some 750 mm under a sofa that takes 900 mm on end, so give 2010 mm of
headroom as 1260. If the new route is longer along the flight, in another stance or at another angle,
work it out again for that length.

**A route may all but graze a wall.** Add `--margin 20` to keep 20 mm all round for hands and a blanket. If it
then says "No route keeps a margin of 20 mm", the sofa may still fit with less.

**A mover may manage what this says won't fit.** It never carries the sofa at a tilt, or lifts it over a
banister, and a sofa with a chaise is only tried upright.

## Writing a plan
Lengths are whole millimetres, within 100 m of 0, and `#` begins a comment. This has every kind of line:

    sofa 1700 550 800                       # length, depth, and optionally height
    chaise left 500 900                     # optional: side as you face it, width, depth from the back
    room    -2000..2000  -5500..-2000       # a range of x, and a range of y
    flight      0..1100  -2000..0     north # and the way that it climbs
    landing     0..1100      0..1100
    flight   1100..3100      0..1100  east
    room     3100..6600  -1500..2500
    obstacle 1050..1150    -50..50          # a post, a radiator, or with no thickness a partition
    ceiling     0..1100  -2000..-2000 1981  # optional: headroom, here under a lintel
    start 0 -3750                           # where the middle of the sofa's body starts and ends,
    goal  4850 500                          # at any angle

Floors can't overlap. They're walled all round, except where two share an edge, and a flight's sides are
always walled.

Ceilings may overlap, and need the sofa's height. Heights are from 1 to 100000. A ceiling stops whatever
is at least as tall as its headroom, and where there's none, the headroom is unlimited.

A sofa with a height and no chaise has three *stances*: upright, on its back and on end. It starts in any
of them, may change on the way, and finishes upright. If it fits upright all the way, it's kept upright.
Otherwise its changes are few, but may not be the fewest. To see some, solve examples/on-end.plan.

## Options
| Option | What it does |
|-|-|
| `--margin MM` | Keeps this much room all round the sofa, in whole millimetres from 0 to 1000. The default is 0. |
| `--picture FILE` | Draws the answer as SVG. |
| `--evidence FILE` | Saves the route, or the proof that there's none. |
| `--resolution MM` | Sets how finely a gap is measured before the fit is too tight to call. The default is 0.1. |
| `--memory MIB` | Caps the search's memory. The default is 1024. |
| `--threads N` | Uses at most N threads, which never changes the answer. The default is one for each core, up to one for each 64 MiB of `--memory`, or four if that's more. |

`solve` exits with 0 if the sofa fits, 1 if it won't or no route keeps the margin, and 3 if it's undecided.
It exits with 2 for a bad plan or option, or a file that couldn't be read or written.

`check` tests saved evidence against a plan, and exits with 0 if it holds and 1 if not. If you solved with
a margin, give it the same one.

    tmp/sofa solve examples/on-end.plan --margin 20 --evidence tmp/route.txt
    tmp/sofa check examples/on-end.plan tmp/route.txt --margin 20

## What's proved, and what's only tested
The search splits the sofa's positions and angles into boxes. A chain of clear boxes gives a route, and a
*barrier* of blocked ones shows that there's none. Either is checked on every run before it's printed, and
it's proved that the search can't skip that check. So a bug in the search can make it panic, leave a plan
undecided or give a clumsy route, but can't give an unsafe route or a false barrier.

**These things are proved,** for both `solve` and `check`:
- A route that passes goes from the start to the goal, changes stance only on the spot, and ends upright.
  The sofa never touches a wall, or a ceiling that's too low for it. That's if you turn the shorter way,
  and clockwise for an exact half turn.
- With a margin, the sofa on that route is always more than the margin from every wall. Each ceiling is
  more than the margin above it or to one side.
- If a barrier passes, no mix of the allowed stances and changes gets the sofa through. With a margin,
  that's only proved of the enlarged sofa. Its corners are square, so it may be stopped where the real
  one could keep that far from every wall.
- All three stances are allowed just when the sofa has a height and no chaise. A change takes at least
  the room of both its stances, and a margin adds just that much to each side and to the height.
- The walls are the obstacles, the flights' sides and the floors' unshared edges, and nothing else.

**The proofs have limits.** They're about this model, whose flights are flat. They don't say that a check
accepts anything, that the search finds an answer, or that it never panics. They use fractions in place of
real numbers, and take from mathematics how much a sine can bend, and that a moving sofa passes from box
to box through their faces. They assume that each sine in the program's table is within 2^-30 of the true one.

**These things are only tested:**
- Plans, options and evidence are read correctly, and answers are printed and drawn correctly. That
  includes `--margin` reaching the search, and the report's account of where the sofa is stopped or tight.
- The sofa has the sizes in the table below, and each of the 90,001 sines is as accurate as the proofs assume.
- Good evidence is accepted, answers at a corner agree with the textbook formula, and exact fits and
  searches that run out are undecided.
- A sofa that fits upright is kept upright, and changes are few.
- A barrier that needs its margin is never reported as "won't fit", and a margin of 0 changes nothing.
- The fast search gives exactly a plain one's answers, except that a route with changes is only compared
  by how many it has. The proofs' geometry and walls agree with separate models.
- The answer is the same, byte for byte, on 1 to 4, 7 and 16 threads. The compiler also checks that the
  search can't see the clock or the number of threads.
- Real memory stays under the cap, as measured for caps from 20 to 1024 MiB.
- An output never overwrites a valid plan or the other output, and standard output gets just what a file
  would. It's proved that no file is saved without first looking for a plan in it, but recognizing one is
  only tested.

## Rarer details
### The room that each stance takes
These sizes are for a sofa of L by D by H, and diag(A, B) is the diagonal of A by B, rounded up to a whole
millimetre. Each footprint is centred on the sofa's middle, and given east-west by north-south at an angle of 0.

| Stance, or change either way | Footprint | How tall |
|-|-|-|
| `upright` | L by D | H |
| `back` | L by H | D |
| `end` | H by D | L |
| upright and back | L by diag(D, H) | diag(D, H) |
| upright and end | diag(L, H) by D | diag(L, H) |
| back and end | diag(L, D) by H | diag(L, D) |

A change happens on the spot, wherever its footprint is clear, even on a flight. It keeps the angle, except
between back and end: the angle on end is 90 degrees more, and the change's footprint lies at the back's angle.

A margin is added after any diagonal is worked out, to the headroom and to every side of each footprint,
including a chaise's. The sofa is kept upright if it can go all the way with that room, and a route is
printed, saved and drawn at its true size. `check` names any move that doesn't keep the margin that it's given.

### Pipes and existing files
A plan named `-` is read from standard input. If an output goes to the same file or pipe as standard output,
by any name, the report is printed on standard error instead. `/dev/null` doesn't count.

    tmp/sofa solve examples/dogleg.plan --evidence /dev/stdout | tmp/sofa check examples/dogleg.plan /dev/stdin

If an output is an ordinary file that holds a valid plan, `solve` says that it "would overwrite" it, exits
with 2 and writes nothing. A plan with a mistake in it isn't recognized, and is only safe if it's the one
that's being solved.

### Evidence files
A route's file is the line `route`, and then `X Y ANGLE` for each pose. Between poses, the sofa slides
straight while it turns steadily the shorter way, or clockwise for an exact half turn. Given a height, a
line is `X Y ANGLE STANCE`, where a missing stance is upright, and a change is one move between two lines.

A proof's file is the line `barrier`, and then a letter for each box. It starts from four boxes, which
cover the floors for a quarter turn each. `x`, `y` or `a` halves a box along that axis, and is followed
by its lower half and then its upper one. An uncut box is `B` for blocked, or else `S` or `G` for the
start's or the goal's side. The proof holds if every B is blocked, no G is over the start, no S is over
the goal, and no S shares a face with a G.

If the sofa can change stance, there are six such layers of boxes, one after another, in the order of
the table above. An S may then be over the goal in any layer but the upright one. No S in a change's
layer may overlap a G in either of its stances' layers, nor a G an S.

### How long it takes
A house takes some 6 ms, or 10 to 200 ms if the sofa has to be tipped. On four cores, a stairwell of 80
flights with a millimetre to spare takes up to 0.7 s and 105 MiB, or 2 s and 170 MiB with heights.

A close fit through a slanting gap costs far more than one through a square door. An exact fit there can
take a minute or two to use up the default memory, and is then undecided. Reading 40,000 floors takes 6 s,
and drawing 40,000 ceilings that all lie over one another takes up to 12 s.

## For programmers
Start with src/plain.tests, which is the search with nothing done for speed, and then read src/search.stet.
Everything that decides an answer is in integers, with sines whose errors are known (src/trig.stet).

- src/scene.stet judges a box, and src/scenes.stet has a scene for each stance and change.
- Each generation finds the chains from start to goal that have the fewest uncertain boxes (src/survey.stet),
  and threads split just those boxes (src/chart.stet). If there's no upright route, a second search charts
  every stance, and goes on for a while where that could save a change (src/changes.stet).
- src/block.stet, src/splitter.stet, src/vicinity.stet and src/islands.stet make that fast.
- src/exact.stet, `route.is_safe` and `barrier.may_have_way_through` say what the answers mean. You needn't
  read the lemmas in src/proofs/ to follow the code.

`stet prove` proves the claims, and `stet prove --list-claims` lists them. `stet test --scripts` runs the tests,
and tries the built program with the scripts in test/. Those use strace to make it see 64 CPUs, and
test/threads.py is skipped if that can't be done. NOTES.md has the rules that a change has to keep.
