# Reviews

## 2027-01-07, at 2dbe88d: no bug found

**Tried,** on the built program:
- 33,000 random plans, most with a margin: houses, and odd ones from a few millimetres to 200 m across.
  Each route was sampled against a separate model in floats, and all evidence went through `check`. Nearly
  all that were decided were solved again on 3 threads in place of 1, and in a mirror.
- 2,600 houses with the margin bisected to the last millimetre. Evidence held at the neighbouring margins,
  no barrier that needed its margin was called "won't fit", and no sofa was tipped that could stay
  upright. The slowest run took 16 s.
- 54,000 plans with thin boards, resolutions from 0.01 to 100000, or caps of 16 to 20 MiB. Some of their
  evidence was cut short, doubled or corrupted. Nothing panicked.
- Odd values of each option, CRLF and byte-order marks, outputs that reach the plan or each other through
  links, a full disk, diagonal corridors, the largest sizes, and real memory with a margin under caps of
  16 to 64 MiB. No picture was rendered, for want of a tool.

**For the owner to decide,** with the most harmful first:
1. **Flights have no slope, so "fits" can be wrong on a real stair.** Take examples/on-end.plan, and replace
   its ceilings with `ceiling 0..1800 0..2500 2010`. `solve` carries the sofa up both flights on end: 2000 mm
   tall and 900 mm along the flight, with 10 mm to spare. A stair of 40 degrees rises 750 mm in that length,
   so it would jam. README.md says to give the headroom above the treads, as here, and warns only that
   a mover may manage what "won't fit". Should a flight have a rise, or the README warn of this too?
2. **A saved route doesn't say which way an exact half turn goes, and the other way can hit a wall.** About
   1 route in 800 had such a move, in a sample that was half chaises. For the plan below, move 5 goes from
   286.875 to 106.875 degrees. Clockwise it clears by over 100 mm, and anticlockwise it goes 21 mm into a wall.
   The report says "clockwise", and `check` assumes it, but README.md said only "the shorter way". It now
   gives the rule. Should `solve` avoid such moves, or `check` refuse them?

       sofa 1762 412
       chaise left 400 712
       room 0..3250 0..3250
       room 3250..3350 1800..2550
       room 3350..6600 0..3250
       room 6600..6700 400..1100
       room 6700..9950 0..3250
       start 1625 1625
       goal 8325 1625

3. **A piped plan can be lost.** `cat plan | sofa solve - --evidence plan` replaces the plan with the route,
   with no warning, as NOTES.md allows. Should an output refuse to replace a file that reads as a plan?
4. **A script can't tell "no route keeps the margin" from "won't fit".** `solve examples/on-end.plan` exits
   with 0, and with `--margin 60` it exits with 1. Without that option, `check` says that this proof
   "doesn't hold", with no hint that a margin is missing. NOTES.md already asks about the exit code.
5. **A barrier among very many floors is slower than README.md suggests.** Take `stairwell("1569 650")` from
   test/plans.py, and end its last post at 2561 in place of 2560. It won't fit, in 0.5 s. With the last room
   cut into 10,000 tiles that takes 7 s, and with 40,000 it takes 30 s, for the same 3,419,000 boxes.
   README.md gives 0.3 s and 6 s to read so many. No real house has them, so I don't count it as a bug.

## 2027-01-07, at 02c18a7: one bug, in the place that's named as tight

**Tried,** on the built program, where the review above didn't look:
- 20,000 houses in round numbers, with furniture, lintels and exact fits. None took 0.4 s on one thread.
- 7,800 of them against the build from before margins, with the same bytes in every report, evidence file and
  picture. Five stairwells took about as long in both. Each house also kept its answer when it was moved, turned,
  or had its lines split, doubled and shuffled. Each route's words and drawn footprints matched its evidence, and
  no goal that I put in a barrier's red could be reached. I read the pictures as coordinates, and rendered none.
- 2,100 hotels, cluttered halls and buildings of up to 900 rooms. All kept under their caps, and `check` accepted
  every route and barrier. The slowest took 22 s. A run that hit its cap gave the same bytes on 1 to 4 threads.
- Outputs to pipes and standard streams, closed streams, and piping `solve` into `check`.
- Plans with several exact doors, widening and narrowing each to see whether the one that's named matters.

**Bug: "It's tight near" can name a door that leads nowhere.** The verdict is right, but a mover would measure, or
take apart, the wrong door. Run `solve` on this plan, with no options:

    sofa 2200 750
    room    0..7000 -3500..-100   # the hall
    room    0..3000     0..2050   # a study
    room 3100..7000     0..4000   # the lounge
    room 1550..2300  -100..0      # door A, hall to study: 750 mm
    room 3000..3100  1000..1800   # study to lounge: 800 mm
    room 3600..4350  -100..0      # door B, hall to lounge: 750 mm
    start 3500 -1800
    goal 5000 2000

- **It says** undecided, and "It's tight near x 1925, y -160, angle 90". That's door A, and `--picture` draws the
  sofa there with "This is where it's tight."
- **The right answer** is undecided, and tight at door B, near x 3975. NOTES.md says that the place is one "where
  the resolution ruled out a route", and README.md that it's "the one that's in doubt". No route goes by door A,
  since the sofa can't get on through the study. With door B's line deleted, `solve` says "won't fit" and `check`
  accepts the proof, even with door A 50 mm wider. With door B 1 mm wider, the sofa fits.
- It named door A in 80 of 4,916 plans of this shape where that door leads nowhere. It named a door that doesn't
  matter in 4 of 1,061 undecided houses with several exact doors, one of them with heights. The build from before
  margins gives the same report for this plan.

**For the owner to decide.** These are small, and the five above still stand.
1. **The picture's words can be covered.** With `ceiling 0..6000 0..4000 2400` and `ceiling 0..1000 3000..4000 1500`,
   which share a north-west corner, the two headrooms are written on the same spot. In `room 0..6000 0..4000`,
   `obstacle 0..2500 -1000..500` is painted dark grey behind the black verdict. Should the words be kept clear?
2. **The report and an output don't share standard output well.** `solve PLAN --evidence out > out` loses the report
   with no warning. `solve PLAN --evidence /dev/stdout | sofa check PLAN /dev/stdin` says that good evidence
   "doesn't hold", since the report follows it. Should the first be refused, and the second leave the report out?
