# Notes

## Open questions about the spec
None.

## Rules that must always hold
1. If I follow the route, the sofa gets from the start to the goal, ends upright, and never touches a
   wall or a ceiling, even while it changes stance.
2. If I'm told that it won't fit, no mix of allowed stances and changes gets it through: no blocked box
   hides a legal position, and the barrier has no hole.
3. Rounding never flatters an answer, even in a sine, a cosine or a diagonal.
4. I get the same route or proof, byte for byte, on any number of threads.
5. The search stays within the memory that I allow it, with all stances together.
6. If the resolution or the memory leaves a possibility that matters in doubt, I'm told that it's
   undecided, and never given a guess.
7. If I follow a route that I asked for with a margin, the sofa keeps that room from every wall and
   ceiling, at every moment.
8. A margin of 0 gives me the same bytes as none. Either way, I get the same routes and proofs as before
   there were margins, and as fast. So it is with the report and the picture, apart from the warning
   about flights, rule 9, where the report goes if an output takes its place, headrooms that would
   overlap, and obstacles beyond the floors.
9. The place that's named as tight is on a way that may lead from the start to the goal, and never on a
   dead end.
10. An output never replaces a valid plan.
11. Evidence that `solve` writes to standard output is byte for byte what it would save in a file.

## Other rules
- If the upright search is undecided, and there's a route with changes, that route is given.
- The warning about flights is only in `solve`'s report, just before "Searched". It's there even if
  the ceiling isn't over a flight, or the route doesn't use one.
- For a sofa with a chaise, `solve` and its picture say that only upright was tried. `check` keeps its
  one line.
- Given a height, a tight spot or a flaw in a barrier names its stance or change.
- Without a height, a route's line that names a stance isn't a pose, even if the stance is `upright`.
- A route never touches a wall, and a barrier is only made of boxes where the sofa is truly inside one.
  So an exact fit, such as 900 mm in 900 mm, is undecided.
- A route may have just a hundredth of a millimetre to spare beyond its margin, and needn't be the
  shortest or the roomiest.
- A margin is kept from obstacles too, on the start and goal marks too, and sideways from the edge of a
  ceiling that's too low.
- The picture has only the part of an obstacle or a ceiling that's within the floors' extent.
- No two headrooms overlap in the picture. Each is written in its ceiling's north-west corner, and if two
  would meet, the higher moves elsewhere in its ceiling, or along its lintel. If it has no room, the lower
  moves, and if neither has, the higher is left out. Every ceiling's dashes are still drawn.
- A tight spot is drawn with the sofa at its true size, as a route is.
- If no route keeps the margin, `solve` says so, exits with 1, and tries no smaller one.
- Evidence doesn't record its margin. Given a margin, `check` says that the sofa won't fit only if the
  barrier also holds with none. Otherwise it says that no route keeps the margin.
- A sofa that's thinner than the resolution may be undecided anywhere, since going sideways through
  a wall is then a tight fit.
- An exact fit in one place doesn't stop the search from finding a route or a barrier elsewhere,
  as long as the memory lasts.
- "It's tight near" names a place where the resolution ruled out a route, and not one that's merely
  close. There may be others. The sofa may also be able to pass there at another angle, or in another
  stance, than the one that's named.
- The memory cap is at least 16 MiB. It goes by a cautious count of boxes, so a search usually gives
  up at 60 to 85% of it, perhaps part of the way through a generation. It doesn't cover the plan
  itself, or `check`.
- If a barrier is found, and there's no room under the cap to write and check it, the answer is undecided.
- With heights, the cap does cover the copies of the ceilings that each further stance and change
  keeps. The search of all stances also has less room after a large upright search, and may give up
  at half of the cap.
- The search for fewer changes stops after a fixed effort, or at the cap. The route found so far stands.
- An undecided run writes `undecided` to its evidence file, so that no earlier answer stays there.
- An output that would overwrite the other output is refused. So is one that's an existing file which
  can't be read, since it may hold a plan.
- If a plan is saved under an output's name during the search, that output is refused when its turn comes.
  The evidence is written before the picture.
- If standard output is added to a file by `>>`, an output named `/dev/stdout` is added too. One that's
  given the file's own name replaces it, as usual. Either way, the report goes to standard error.
- If standard error goes there too, as by `2>&1`, the report follows the output. But a file that's given
  by its own name gets only the output, so the report is lost.
- `check` may reject a route that clears a wall, or keeps its margin, by only a few hundredths of a millimetre.
