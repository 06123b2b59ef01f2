# Will the Sofa Fit

Finds a sofa's route up a staircase in plan view, or proves that there's none. It splits boxes of
positions and angles on several cores, and gives the same answer, byte for byte, on any number of them.

    stet build -o tmp/sofa
    tmp/sofa solve examples/dogleg.plan --picture tmp/route.svg
    tmp/sofa solve examples/three-seater.plan --evidence tmp/proof.txt
    tmp/sofa check examples/three-seater.plan tmp/proof.txt

| `solve` exits with | Meaning |
|-|-|
| 0 | It fits, and here's a route that never touches a wall. |
| 1 | It won't fit in this model: a barrier of blocked boxes cuts the start off from the goal. |
| 3 | Undecided: the resolution or the memory ran out. |
| 2 | A bad plan or option, or a file that couldn't be read or written. |

| Option | What it does |
|-|-|
| `--resolution MM` | Stops splitting a box once its gaps are known this well. The default is 0.1. |
| `--memory MIB` | Caps the search's memory. The default is 1024. |
| `--threads N` | Uses at most N threads. The default is one for each core, up to one for each 64 MiB of `--memory`, or four if that's more. |
| `--evidence FILE` | Saves the route or the proof. `check` exits with 0 if it holds for a plan, and 1 if not. |
| `--picture FILE` | Draws the answer as SVG. |

A house's staircase takes some 15,000 boxes and 6 ms. On four cores, a stairwell of 80 flights with a
sofa that's within a millimetre of the longest takes up to 9 million boxes, 0.7 s and 105 MiB
(test/stairwell.py). Half of the boxes that are counted for a sofa with no chaise cost nothing, since
they repeat after a half turn.

A close fit through a slanting gap costs far more than one through a square door. A millimetre to spare
can take 13 million boxes and 2 s. An exact fit, or hundreds of such gaps, can take a minute or two to
use up the default memory, and is then undecided. Reading a plan compares each floor with every other,
which takes 0.3 s for 10,000 floors and 6 s for 40,000.

## Plans
Lengths are whole millimetres, within 100 m of 0. x runs east and y north, and `#` begins a comment.
A plan named `-` is read from standard input.

    sofa 1700 550                           # length and depth
    chaise left 500 900                     # optional: side as you face it, width, depth from the back
    room    -2000..2000  -5500..-2000       # a range of x, and a range of y
    flight      0..1100  -2000..0     north # and the way that it climbs
    landing     0..1100      0..1100
    flight   1100..3100      0..1100  east
    room     3100..6600  -1500..2500
    obstacle 1050..1150    -50..50          # a post, a radiator, or with no thickness a partition
    start 0 -3750                           # where the middle of the sofa's body starts and ends,
    goal  4850 500                          # at any angle

Floors are walled all round, except where two share an edge. A flight's sides are always walled.
Floors can't overlap. The model is flat, so it can't tilt the sofa or lift it over a banister.

## Routes and proofs
A route is a list of poses: x and y of the body's middle, and degrees anticlockwise from lying
east-west with its back to the north. Between poses, the sofa slides straight while it turns steadily
the shorter way. Its evidence file is the line `route`, and then `X Y ANGLE` for each pose.

A proof's file is the line `barrier`, and then a letter for each box. It starts from four boxes, which
cover the floors for a quarter turn each. `x`, `y` or `a` halves a box along that axis, and is followed
by its lower half and then its upper one. An uncut box is `B` for blocked, or else `S` or `G` for the
start's or the goal's side. The proof holds if every B is blocked, no G is over the start, no S is over
the goal, and no S shares a face with a G.

## How it works
Everything that decides an answer is in integers: hundredths of a millimetre, thousandths of a degree,
and fixed-point sines with known errors (src/trig.stet). src/scene.stet bounds the gaps between the
sofa and each wall over a whole box. Each generation finds the chains from start to goal that have the
fewest uncertain boxes (src/survey.stet), and threads split just those boxes (src/chart.stet).

For speed, the eight pieces of a split box are kept as bits (src/block.stet) and judged side by side
(src/splitter.stet), against just the walls that can matter there (src/vicinity.stet). Clear boxes that
are joined up are crossed in one step (src/islands.stet). src/plain.tests has the same search with none
of that, and is the place to start reading.

src/exact.stet, `route.is_safe` and `barrier.may_have_way_through` say what the answers mean. The lemmas
are in src/proofs/, and you needn't read them to follow the code.

## What's proved, checked and tested
**Checked on every run.** Before it's printed, a route is checked move by move, and a proof letter by
letter. It's proved that the search returns neither without passing its check, so a bug in the search
can make it panic or leave a plan undecided, but can't give a wrong answer. The build checks that the
series pins down each sine closely enough.

**Proved,** for calls that return:
- A route that passes the check, in `solve` or `check`, joins the marks, and at no moment of any move
  does the sofa touch a wall.
- If a barrier passes, there's no way through: no chain of smallest boxes, each with a legal pose and
  each sharing a face with the next, leads from the start to the goal.
- No pose of a box that src/scene.stet calls clear touches a wall, and none of one that it calls blocked
  is legal. Touching means having a point in common (src/exact.stet). That's for every wall, and not
  just those that the tree of walls finds nearby.
- The bounds on sines and cosines hold at every angle of an arc of any width, given the table's error.
- The walls are the obstacles, the flights' sides and the floors' unshared edges, and nothing else.
- The search's vector code halves boxes, finds shared faces over a full turn, works out a gap and bounds
  it on a given arc just as the plain code does.
- A half turn changes neither what a symmetric sofa touches, nor the parts and the arc that its box is
  judged by.
- A vicinity keeps at most 256 floors and 256 walls, however large the plan is.

**Where the proofs stop:**
- They have no real numbers, so they cover the poses whose position, angle, sine and cosine are
  fractions, however fine. They take from mathematics how much a sine can bend (`trig.may_be_sine`),
  and that a continuous motion passes through a chain of boxes.
- They assume that each of the table's sines is within 2^-30 of the true one, which is only tested.
- They begin with the plan as it was parsed, and end before the answer is printed.
- They don't say that a check accepts anything, or that the search ever finds an answer.

**Only tested:**
- Each of the 90,001 sines in the table, against floats, and against exact bounds from turning in small
  steps. What the proofs assume of a sine's bend is tried on floats.
- That the search gives exactly the plain one's route, proof and counts. That covers which walls and
  gaps a vicinity leaves out, the arcs and verdicts in lanes, the links, the survey and the chart of
  half a turn.
- That good evidence is accepted, that answers at a corner agree with the textbook formula, and that
  exact fits and searches that run out are undecided.
- That the proofs' geometry agrees with a separate model that clips polygons, and their walls with a
  model on a grid.
- That 1 to 4, 7 and 16 threads write the same bytes, on millions of boxes (test/large.py and
  test/threads.py). The compiler also checks that the search can't see the clock or the number of threads.
- The memory cap. Its counts are compared with the sizes of the search's lists. Real memory is measured
  under caps from 20 to 448 MiB, with and without a chaise, among 40,000 pins, while drawing a huge
  picture, and at the lowest cap that gives a route, a barrier or a tight spot (test/memory.py, and the
  other scripts). They use strace to make the program see 64 CPUs, and test/threads.py is skipped if
  that can't be done.
- That the place that's named as tight is the one that's in doubt.
- That an output never overwrites a plan that's named or given as `- < FILE`, or the other output
  (test/outputs.py).
- Reading plans and evidence, and printing and drawing answers.
