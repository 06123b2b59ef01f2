# Notes

## Open questions about the spec
None.

## Rules that must always hold
Comments in src/ cite these by number.

1. If I follow the route, the sofa gets from the start to the goal, ends upright, and never touches a
   wall or a ceiling, even while it changes stance.
2. If I'm told that it won't fit, no mix of allowed stances and changes gets it through: no blocked box
   hides a legal position, and the barrier has no hole.
3. Rounding never flatters an answer, even in a sine, a cosine or a diagonal.
4. I get the same route or proof, byte for byte, on any number of threads.
5. The search stays within the memory that I allow it. That covers all stances together, the copy of the
   ceilings that each further stance and change keeps, and writing and checking a barrier. It doesn't
   cover the plan itself, or `check`. The count is cautious, so a search usually gives up at 60 to 85% of
   the cap, perhaps within a generation, and at as little as half after a large upright search.
6. If the resolution or the memory leaves a possibility that matters in doubt, I'm told that it's
   undecided, and never given a guess.
7. If I follow a route that I asked for with a margin, the sofa keeps that room at every moment, even on
   the marks, from every wall, obstacle and ceiling, and sideways from a ceiling that's too low.
8. A margin of 0 gives me the same bytes as none.
9. The place that's named as tight is one where the resolution ruled out a route. It's on a way that may
   lead from the start to the goal, and never on a dead end or merely close. There may be other such
   places, and the sofa may be able to pass this one at another angle or in another stance.
10. An output never replaces a valid plan, or the other output. So an existing file that can't be read is
    refused, and so is a plan that's saved under an output's name during the search, when that output's
    turn comes. The evidence is written before the picture.
11. Evidence that `solve` writes to standard output is byte for byte what it would save in a file. An
    output named `/dev/stdout` is added to the file after `>>`, and is followed by the report after `2>&1`.
    One that's given the file's own name is all that the file then holds, so after `2>&1` the report is lost.

## Other rules
**The search**
- A barrier is only made of boxes where the sofa is truly inside a wall, so an exact fit, such as 900 mm
  in 900 mm, is undecided. While the memory lasts, that doesn't stop a route or a barrier from being
  found elsewhere.
- A sofa that's thinner than the resolution may be undecided anywhere, since going sideways through
  a wall is then a tight fit.
- The memory cap is at least 16 MiB.
- If the upright search is undecided, and there's a route with changes, that route is given.
- The search for fewer changes stops after a fixed effort, or at the cap. The route found so far stands.
- A route may have just a hundredth of a millimetre to spare beyond its margin, and needn't be the
  shortest or the roomiest.
- If no route keeps the margin, no smaller one is tried.

**The report**
- The warning about flights is only in `solve`'s report, just before "Searched". It's there even if
  the ceiling isn't over a flight, or the route doesn't use one.
- For a sofa with a chaise, `solve` and its picture say that only upright was tried, and `check` doesn't.
- Given a height, a tight spot or a flaw in a barrier names its stance or change.

**Evidence**
- An undecided run writes `undecided` to its evidence file, so that no earlier answer stays there.
- Without a height, a route's line that names a stance isn't a pose, even if the stance is `upright`.
- Evidence doesn't record its margin. Given a margin, `check` says that the sofa won't fit only if the
  barrier also holds with none. Otherwise it says that no route keeps the margin.
- `check` may reject a route that clears a wall, or keeps its margin, by only a few hundredths of a
  millimetre.

**The picture**
- It has only the part of an obstacle or a ceiling that's within the floors' extent.
- A tight spot is drawn with the sofa at its true size, whatever the margin.
- No two headrooms overlap. Each is written in its ceiling's north-west corner, and if two would meet,
  the higher moves elsewhere in its ceiling, or along its lintel. If it has no room, the lower moves,
  and if neither has, the higher is left out. Every ceiling's dashes are still drawn.
