# Will the Sofa Fit

Finds a sofa's route up a staircase in plan view, or proves that there's none. It splits boxes of
positions and angles on all cores, and gives the same answer, byte for byte, on any number of them.

    stet build -o tmp/sofa
    tmp/sofa solve examples/dogleg.plan --picture tmp/route.svg
    tmp/sofa solve examples/three-seater.plan --evidence tmp/proof.txt
    tmp/sofa check examples/three-seater.plan tmp/proof.txt

| `solve` exits with | Meaning |
|-|-|
| 0 | It fits, and here's a route that never touches a wall. |
| 1 | It won't fit in this model: a barrier of blocked boxes cuts the start off from the goal. |
| 3 | Undecided: the resolution or the memory ran out. |
| 2 | A bad plan or option, or a file that couldn't be read or written. |

| Option | What it does |
|-|-|
| `--resolution MM` | Stops splitting a box once its gaps are known this well. The default is 0.1. |
| `--memory MIB` | Caps the search's memory. The default is 1024. |
| `--threads N` | Uses at most N threads. The default is one for each core. |
| `--evidence FILE` | Saves the route or the proof. `check` exits with 0 if it holds for a plan, and 1 if not. |
| `--picture FILE` | Draws the answer as SVG. |

A house's staircase takes some 15,000 boxes and 6 ms. On four cores, a stairwell of 80 flights with a
sofa that's within a millimetre of the longest takes up to 9 million boxes, 0.7 s and 105 MiB
(test/stairwell.py). Half of the boxes that are counted for a sofa with no chaise cost nothing, since
they repeat after a half turn.

## Plans
Lengths are whole millimetres, within 100 m of 0. x runs east and y north, and `#` begins a comment.
A plan named `-` is read from standard input.

    sofa 1700 550                           # length and depth
    chaise left 500 900                     # optional: side as you face it, width, depth from the back
    room    -2000..2000  -5500..-2000       # a range of x, and a range of y
    flight      0..1100  -2000..0     north # and the way that it climbs
    landing     0..1100      0..1100
    flight   1100..3100      0..1100  east
    room     3100..6600  -1500..2500
    obstacle 1050..1150    -50..50          # a post, a radiator, or with no thickness a partition
    start 0 -3750                           # where the middle of the sofa's body starts and ends,
    goal  4850 500                          # at any angle

Floors are walled all round, except where two share an edge. A flight's sides are always walled.
Floors can't overlap. The model is flat, so it can't tilt the sofa or lift it over a banister.

## Routes and proofs
A route is a list of poses: x and y of the body's middle, and degrees anticlockwise from lying
east-west with its back to the north. Between poses, the sofa slides straight while it turns steadily
the shorter way. Its evidence file is the line `route`, and then `X Y ANGLE` for each pose.

A proof's file is the line `barrier`, and then a letter for each box. It starts from four boxes, which
cover the floors for a quarter turn each. `x`, `y` or `a` halves a box along that axis, and is followed
by its lower half and then its upper one. An uncut box is `B` for blocked, or else `S` or `G` for the
start's or the goal's side. The proof holds if every B is blocked, no G is over the start, no S is over
the goal, and no S shares a face with a G.

## How it works
Everything that decides an answer is in integers: hundredths of a millimetre, thousandths of a degree,
and fixed-point sines with known errors (src/trig.stet). src/scene.stet bounds the gaps between the
sofa and each wall over a whole box. Each generation finds the chains from start to goal that have the
fewest uncertain boxes (src/survey.stet), and threads split just those boxes (src/chart.stet).

For speed, the eight pieces of a split box are kept as bits (src/block.stet) and judged side by side
(src/splitter.stet), against just the walls that can matter there (src/vicinity.stet). Clear boxes that
are joined up are crossed in one step (src/islands.stet). src/plain.tests has the same search with none
of that, and is the place to start reading.

## What's proved, checked and tested
**Checked on every run.** Before it's printed, a route is checked move by move, and a proof letter by
letter. It's proved that the search returns neither without passing its check. The checks themselves
are only tested, and they judge boxes by the same formulas as the search.

**Proved,** of the code that those checks use, for calls that return:
- Halving a box loses no pose and adds none.
- Two boxes count as sharing a face exactly when they meet on one axis and overlap on the other two.
- The range that a coordinate passes through in part of a move is rounded outward.
- The bounds on `a cos + b sin` hold for every direction within the stated error of an arc's chord.
  That the true sines and cosines are within that error is only tested.

**Only tested:**
- That the search gives exactly the plain one's route, proof and counts. It has its own code to halve
  boxes, find shared faces and bound gaps eight at a time, which the proofs above don't cover.
- Each of the 90,001 sines in the table, and the bulge of arcs of every even width, against floats.
- That clear boxes are legal, blocked ones aren't, and routes miss the walls, against a separate model
  that clips polygons. Walls are compared with a model on a grid, and neighbors with trying all pairs.
- That answers at a corner agree with the textbook formula, and that exact fits are undecided.
- That 1, 2, 3 and 7 threads write the same bytes, and that the real memory stays under the cap, on up
  to 1.7 million boxes (test/large.py). test/stairwell.py tries the cap on a larger search.
- Reading plans and evidence, and printing and drawing answers.
