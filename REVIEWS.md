# Reviews

## 2027-01-07, at 2dbe88d: no bug found

**Tried,** on the built program:
- 33,000 random plans, most with a margin: houses, and odd ones from a few millimetres to 200 m across.
  Each route was sampled against a separate model in floats, and all evidence went through `check`. Nearly
  all that were decided were solved again on 3 threads in place of 1, and in a mirror.
- 2,600 houses with the margin bisected to the last millimetre. Evidence held at the neighbouring margins,
  no barrier that needed its margin was called "won't fit", and no sofa was tipped that could stay
  upright. The slowest run took 16 s.
- 54,000 plans with thin boards, resolutions from 0.01 to 100000, or caps of 16 to 20 MiB. Some of their
  evidence was cut short, doubled or corrupted. Nothing panicked.
- Odd values of each option, CRLF and byte-order marks, outputs that reach the plan or each other through
  links, a full disk, diagonal corridors, the largest sizes, and real memory with a margin under caps of
  16 to 64 MiB. No picture was rendered, for want of a tool.

**For the owner to decide,** with the most harmful first:
1. **Flights have no slope, so "fits" can be wrong on a real stair.** Take examples/on-end.plan, and replace
   its ceilings with `ceiling 0..1800 0..2500 2010`. `solve` carries the sofa up both flights on end: 2000 mm
   tall and 900 mm along the flight, with 10 mm to spare. A stair of 40 degrees rises 750 mm in that length,
   so it would jam. README.md says to give the headroom above the treads, as here, and warns only that
   a mover may manage what "won't fit". Should a flight have a rise, or the README warn of this too?
2. **A saved route doesn't say which way an exact half turn goes, and the other way can hit a wall.** About
   1 route in 800 had such a move, in a sample that was half chaises. For the plan below, move 5 goes from
   286.875 to 106.875 degrees. Clockwise it clears by over 100 mm, and anticlockwise it goes 21 mm into a wall.
   The report says "clockwise", and `check` assumes it, but README.md said only "the shorter way". It now
   gives the rule. Should `solve` avoid such moves, or `check` refuse them?

       sofa 1762 412
       chaise left 400 712
       room 0..3250 0..3250
       room 3250..3350 1800..2550
       room 3350..6600 0..3250
       room 6600..6700 400..1100
       room 6700..9950 0..3250
       start 1625 1625
       goal 8325 1625

3. **A piped plan can be lost.** `cat plan | sofa solve - --evidence plan` replaces the plan with the route,
   with no warning, as NOTES.md allows. Should an output refuse to replace a file that reads as a plan?
4. **A script can't tell "no route keeps the margin" from "won't fit".** `solve examples/on-end.plan` exits
   with 0, and with `--margin 60` it exits with 1. Without that option, `check` says that this proof
   "doesn't hold", with no hint that a margin is missing. NOTES.md already asks about the exit code.
5. **A barrier among very many floors is slower than README.md suggests.** Take `stairwell("1569 650")` from
   test/plans.py, and end its last post at 2561 in place of 2560. It won't fit, in 0.5 s. With the last room
   cut into 10,000 tiles that takes 7 s, and with 40,000 it takes 30 s, for the same 3,419,000 boxes.
   README.md gives 0.3 s and 6 s to read so many. No real house has them, so I don't count it as a bug.
