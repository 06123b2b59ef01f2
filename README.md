# Will the Sofa Fit

Finds a sofa's route up a staircase in plan view, or proves that there's none. Given its height, it also
tries it on its back and on end. It splits boxes of positions and angles on several cores, and gives the
same answer, byte for byte, on any number of them.

    stet build -o tmp/sofa
    tmp/sofa solve examples/dogleg.plan --picture tmp/route.svg
    tmp/sofa solve examples/three-seater.plan --evidence tmp/proof.txt
    tmp/sofa check examples/three-seater.plan tmp/proof.txt

| `solve` exits with | Meaning |
|-|-|
| 0 | It fits, and here's a route that never touches a wall or a ceiling. |
| 1 | It won't fit in this model: a barrier of blocked boxes cuts the start off from the goal. With a margin, it only means that no route keeps that margin. |
| 3 | Undecided: the resolution or the memory ran out. |
| 2 | A bad plan or option, or a file that couldn't be read or written. |

| Option | What it does |
|-|-|
| `--margin MM` | Keeps this much room all round the sofa, in whole millimetres from 0 to 1000. The default is 0. `check` takes it too. |
| `--resolution MM` | Stops splitting a box once its gaps are known this well. The default is 0.1. |
| `--memory MIB` | Caps the search's memory. The default is 1024. |
| `--threads N` | Uses at most N threads. The default is one for each core, up to one for each 64 MiB of `--memory`, or four if that's more. |
| `--evidence FILE` | Saves the route or the proof. `check` exits with 0 if it holds for a plan, and 1 if not. |
| `--picture FILE` | Draws the answer as SVG. |

If an output is an ordinary file that holds a valid plan, `solve` says that it "would overwrite" it, exits
with 2 and writes nothing. A plan with a mistake in it isn't recognized. It's only safe if it's the plan
that's being solved, since `solve` then stops at the mistake.

If an output goes to the same file or pipe as standard output, by any name, the report is printed on
standard error instead. `/dev/null` doesn't count.

    tmp/sofa solve examples/dogleg.plan --evidence /dev/stdout | tmp/sofa check examples/dogleg.plan /dev/stdin

A house's staircase takes some 15,000 boxes and 6 ms. On four cores, a stairwell of 80 flights with a
sofa that's within a millimetre of the longest takes up to 9 million boxes, 0.7 s and 105 MiB
(test/stairwell.py). Half of the boxes that are counted for a sofa with no chaise cost nothing, since
they repeat after a half turn.

With heights, a house that it can't cross upright takes 25,000 to 300,000 boxes, and 10 to 200 ms. The
stairwell takes up to 23 million boxes, 2 s and 170 MiB (test/stances.py).

A close fit through a slanting gap costs far more than one through a square door. A millimetre to spare
can take 13 million boxes and 2 s. An exact fit, or hundreds of such gaps, can take a minute or two to
use up the default memory, and is then undecided. Reading a plan compares each floor with every other,
which takes 0.3 s for 10,000 floors and 6 s for 40,000. Finding room in a picture for the headrooms of
40,000 ceilings can take 2 to 12 s, if they all lie over one another.

## Plans
Lengths are whole millimetres, within 100 m of 0. x runs east and y north, and `#` begins a comment.
A plan named `-` is read from standard input.

    sofa 1700 550 800                       # length, depth, and optionally height
    chaise left 500 900                     # optional: side as you face it, width, depth from the back
    room    -2000..2000  -5500..-2000       # a range of x, and a range of y
    flight      0..1100  -2000..0     north # and the way that it climbs
    landing     0..1100      0..1100
    flight   1100..3100      0..1100  east
    room     3100..6600  -1500..2500
    obstacle 1050..1150    -50..50          # a post, a radiator, or with no thickness a partition
    ceiling     0..1100  -2000..-2000 1981  # optional: headroom, here under a lintel
    start 0 -3750                           # where the middle of the sofa's body starts and ends,
    goal  4850 500                          # at any angle

Floors are walled all round, except where two share an edge. A flight's sides are always walled.
Floors can't overlap. Ceilings may, and need the sofa's height. Where there's none, headroom is
unlimited. Heights are from 1 to 100000.

## Stances
A sofa with a height and no chaise starts in any stance, may change on the way, and finishes upright.

    tmp/sofa solve examples/on-end.plan

             x          y    angle stance
       -500.00   -1750.00   78.750 back     start
        ...
        450.19    1142.37   90.175 back     slide 2036.1 mm north as you turn 0.7 degrees anticlockwise
        450.19    1142.37  180.175 end      stand it on end
        450.19    2961.32  180.175 end      slide 1819.0 mm north
        ...
       2468.75   -1545.32  101.250 upright  set it upright
       2800.00   -1750.00  101.250 upright  slide 389.4 mm south-east

For a sofa of L by D by H, each footprint is centred on the pose, and given east-west by north-south at
an angle of 0. diag(A, B) is the diagonal of A by B, rounded up to a whole millimetre.

| Stance, or change either way | Footprint | How tall |
|-|-|-|
| `upright` | L by D | H |
| `back` | L by H | D |
| `end` | H by D | L |
| upright and back | L by diag(D, H) | diag(D, H) |
| upright and end | diag(L, H) by D | diag(L, H) |
| back and end | diag(L, D) by H | diag(L, D) |

A ceiling is an obstacle to whatever is at least as tall as its headroom. A change happens on the spot,
wherever its footprint is clear, even on a flight. It keeps the angle, except between back and end: the
angle on end is 90 degrees more, and the change's footprint lies at the back's angle.

If it fits upright all the way, it's kept upright. Otherwise changes are few, but may not be the fewest.
A sofa with a chaise stays upright, though ceilings still count.

**Limits.** Flights are taken as flat, so on a real stair a sofa that "fits" may jam under the ceiling.
`solve` warns of this whenever it finds a route on a plan with both a flight and a ceiling.

To allow for the slope, measure the headroom above the treads, and take off what the stair rises under
the sofa. That's its footprint's length along the flight, times a step's rise, divided by the step's
depth. A 40 degree stair rises some 750 mm under a sofa that takes 900 mm on end, so give 2010 mm of
headroom as 1260. If the new route is longer along the flight, in another stance or at another angle,
work it out again for that length.

The sofa is never carried at a tilt, or lifted over a banister. A mover may manage what this says won't
fit.

## Room for fingers
With no margin, a route may all but graze a wall. To leave room for hands and a blanket:

    tmp/sofa solve examples/on-end.plan --margin 20 --evidence tmp/route.txt
    tmp/sofa check examples/on-end.plan tmp/route.txt --margin 20

Every footprint, including a chaise's and each change's, then needs 20 mm more on every side, with square
corners, and 20 mm more headroom. A diagonal is worked out from the sofa's own size, before that's added.
An exact fit still isn't clear, and the sofa is kept upright if it can go all the way with that room.

The route is printed, saved and drawn with the sofa at its true size. `check` accepts it only if it keeps
the margin that `check` is given, and otherwise says which move "may come too near a wall".

If there's a barrier, `solve` says "No route keeps a margin of 20 mm". The sofa may still fit with less.
Give `check` the same margin for that proof.

## Routes and proofs
A route is a list of poses: x and y of the body's middle, and degrees anticlockwise from lying
east-west with its back to the north. Between poses, the sofa slides straight while it turns steadily
the shorter way, or clockwise for an exact half turn. Its evidence file is the line `route`, and then
`X Y ANGLE` for each pose.
Given a height, that's `X Y ANGLE STANCE`, where a missing stance is upright, and a change is one move
between two lines.

A proof's file is the line `barrier`, and then a letter for each box. It starts from four boxes, which
cover the floors for a quarter turn each. `x`, `y` or `a` halves a box along that axis, and is followed
by its lower half and then its upper one. An uncut box is `B` for blocked, or else `S` or `G` for the
start's or the goal's side. The proof holds if every B is blocked, no G is over the start, no S is over
the goal, and no S shares a face with a G.

If the sofa can change stance, there are six such layers of boxes, one after another, in the order of
the table above. An S may then be over the goal in any layer but the upright one. No S in a change's
layer may overlap a G in either of its stances' layers, nor a G an S.

## How it works
Everything that decides an answer is in integers: hundredths of a millimetre, thousandths of a degree,
and fixed-point sines with known errors (src/trig.stet). src/scene.stet bounds the gaps between the
sofa and each wall over a whole box. Each generation finds the chains from start to goal that have the
fewest uncertain boxes (src/survey.stet), and threads split just those boxes (src/chart.stet).

If there's no upright route, a second search charts all six layers (src/stance.stet, src/scenes.stet),
with each change's boxes linked to those that they overlap in its two stances. Once it has a route, it
goes on for a while where that could save a change (src/changes.stet).

For speed, the eight pieces of a split box are kept as bits (src/block.stet) and judged side by side
(src/splitter.stet), against just the walls that can matter there (src/vicinity.stet). Clear boxes that
are joined up are crossed in one step (src/islands.stet). src/plain.tests has the same search with none
of that, and is the place to start reading.

src/exact.stet, `route.is_safe` and `barrier.may_have_way_through` say what the answers mean. The lemmas
are in src/proofs/, and you needn't read them to follow the code.

## What's proved, checked and tested
**Checked on every run.** Before it's printed, a route is checked move by move, and a barrier box by box.
It's proved that the search returns neither without passing its check. So a bug in the search can make it
panic, leave a plan undecided or give a clumsy route, but can't give an unsafe route or a false barrier.

**Proved about the answers,** in both `solve` and `check`:
- A route that passes goes from the start to the goal, changes stance only on the spot, and ends upright.
  At no moment does the footprint touch a wall, or a ceiling that's too low for it. That's if you turn
  the shorter way, and clockwise for an exact half turn.
- With a margin, the sofa on that route is always more than the margin from every wall, in a straight
  line. Each ceiling is more than the margin above it or to one side.
- If a barrier passes, no mix of the allowed stances and changes gets the sofa from the start to the goal,
  ending upright. With a margin, that's only proved of the enlarged sofa. Its corners are square, so it
  may be stopped where the real one could keep that far from every wall.
- A margin adds just that much to each side of every footprint, and to every height.
- All three stances and their changes are allowed just when the sofa has a height and no chaise. Each
  meets all the plan's walls, and just the ceilings that are too low for it.
- A diagonal is rounded up to a whole millimetre, and a change takes at least the room of both its
  stances.
- The walls are the obstacles, the flights' sides and the floors' unshared edges, and nothing else.

**Proved about the code behind them:**
- No pose of a box that src/scene.stet calls clear touches a wall, and none of one that it calls blocked
  is legal. Touching means having a point in common (src/exact.stet). That's for every wall, and not
  just those that the tree of walls finds nearby.
- The bounds on sines and cosines hold at every angle of an arc of any width, given the table's error.
- The search's vector code halves boxes, finds shared faces over a full turn, works out a gap and bounds
  it on a given arc just as the plain code does.
- A half turn changes neither what a symmetric sofa touches, nor the parts and the arc that its box is
  judged by.
- The search's list of what's near a box (src/vicinity.stet) keeps at most 256 floors and 256 walls,
  however large the plan is.

**Where the proofs stop:**
- They're about this model, whose flights are flat. On a real slope, a sofa can need more headroom than
  a route allows for.
- They take the sofa's size in each stance and change as the code works it out. That those are the sizes
  in the table above is only tested.
- They begin once the plan has been read and the margin handed to the search or the check, and end before
  the answer is printed. That `--margin` gets there is only tested, as is the report's account of where
  the sofa is stopped.
- They don't say that a check accepts anything, that the search finds an answer, or that it never panics.
- They use fractions, however fine, in place of real numbers. They take from mathematics how much a sine
  can bend (`trig.may_be_sine`), and that a moving sofa passes from box to box through their faces.
- They assume that each of the table's sines is within 2^-30 of the true one. The build checks that
  against the series that it sums, and the series is only tested.

**Only tested:**
- Each of the 90,001 sines in the table, against floats, and against exact bounds from turning in small
  steps. What the proofs assume of a sine's bend is tried on floats.
- That the search gives exactly the plain one's route, proof and counts. That covers which walls and
  gaps a vicinity leaves out, the arcs and verdicts in lanes, the links, the survey and the chart of
  half a turn. Where a route changes stance, it's only compared by its number of changes.
- That a sofa which fits upright is kept upright, and that changes are few.
- That a barrier which needs its margin is never reported as "won't fit", that the sofa is drawn at its
  true size, and that a margin of 0 changes nothing.
- That good evidence is accepted, that answers at a corner agree with the textbook formula, and that
  exact fits and searches that run out are undecided.
- That the proofs' geometry agrees with a separate model that clips polygons, and their walls with a
  model on a grid.
- That 1 to 4, 7 and 16 threads write the same bytes, on millions of boxes (test/large.py,
  test/threads.py and test/stances.py). The compiler also checks that the search can't see the clock or the number of threads.
- The memory cap. Its counts are compared with the sizes of the search's lists. Real memory is measured
  under caps from 20 to 448 MiB, with and without a chaise or heights, among 40,000 pins, while drawing a huge
  picture, and at the lowest cap that gives a route, a barrier or a tight spot (test/memory.py, and the
  other scripts). They use strace to make the program see 64 CPUs, and test/threads.py is skipped if
  that can't be done.
- That the place that's named as tight is in doubt, and on a way from the start to the goal.
- That an output never overwrites a valid plan or the other output (test/outputs.py). It's proved that no
  file is saved without first looking for a plan in it, but recognizing one is only tested.
- That an output on standard output is just what a file would get (test/streams.py).
- Reading plans and evidence, and printing and drawing answers.
