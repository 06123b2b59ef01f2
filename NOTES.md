# Notes

## Open questions about the spec
- Does the sofa have to start and finish at a given angle? The spec doesn't say. Here it may face
  any way on the start mark and on the goal mark, since a mover would turn it round outside.
- May the sofa touch a wall? A route never does, and a barrier is only made of boxes where the sofa
  is truly inside a wall. So an exact fit, such as 900 mm in 900 mm, is undecided.
- A stairwell that passes over itself has no single plan view. Such a plan is refused, and has to be
  asked a storey at a time.
- Should the memory cap cover the plan itself? Here it doesn't. 40,000 obstacles stay under a cap of
  20 MiB, but 400,000 take 44 under a cap of 16. The alternative is to refuse such a plan.
- Should a route keep its distance where there's room? Here any clearance will do, so a sofa of 800 by
  500 passes 6 mm from a wall on stairs that are a metre wide. The alternative is an option for a margin.
- Should the search have a limit on its work, as well as its memory? Here it doesn't. A fence of 500
  slanting gaps, each with a millimetre to spare, is undecided after nearly two minutes.

## Rules that must always hold
1. If I follow the route, the sofa gets from the start to the goal and never touches a wall.
2. If I'm told that it won't fit, there's no way through in this plan: no blocked box hides a legal
   position, and the barrier has no hole.
3. Rounding never flatters an answer, even in a sine or a cosine.
4. I get the same route or proof, byte for byte, on any number of threads.
5. The search stays within the memory that I allow it.
6. If the resolution or the memory runs out, I'm told that it's undecided, and never given a guess.

## Other rules
- A route may pass within a hundredth of a millimetre of a wall, and needn't be the shortest or the
  roomiest. To leave room for fingers, give a larger sofa.
- A sofa that's thinner than the resolution may be undecided anywhere, since going sideways through
  a wall is then a tight fit.
- An exact fit in one place doesn't stop the search from finding a route or a barrier elsewhere,
  as long as the memory lasts.
- "It's tight near" names a place where the resolution ruled out a route, and not one that's merely
  close. There may be others.
- The memory cap is at least 16 MiB. It goes by a cautious count of boxes, so a search usually gives
  up at 60 to 85% of it, perhaps part of the way through a generation. It doesn't cover the plan
  itself, or `check`.
- If a barrier is found, and there's no room under the cap to write and check it, the answer is undecided.
- An undecided run writes `undecided` to its evidence file, so that no earlier answer stays there.
- An output that would overwrite the plan's file or the other output is refused. That includes a plan
  that's given as `- < FILE`, but not one that comes through a pipe, is open for writing too, or has
  been partly read already.
- `check` may reject a route that clears a wall by only a few hundredths of a millimetre.
