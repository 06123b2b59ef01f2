// The branch-and-bound search, and the answers that it gives.
import ./barrier { blocked_letter, cut_letter, goal_letter, start_letter }
import ./chart { Chart, Limits, OutOfMemory }
import ./route
import ./scene { Scene }
import ./space { Pose, PoseBox }
import ./survey { Aim, Survey }

pub type Answer =
  | fits(route: List<Pose>)
  | no_route(proof_letters: List<u8>)
  | too_tight(near: Pose)  // It's undecided at this resolution.
  | out_of_memory          // It's undecided within this much memory.

pub data Outcome { answer: Answer, boxes: Size, generations: Size }

// Searches, and then checks what it found. A wrong answer would be a bug, and is never returned.
// With no ports, it can't see the clock or how many threads there are.
pub fn solve(scene: Scene, limits: Limits) -> Outcome uses nothing {
  claim if result.answer is :fits(poses) { route.flaw_in(poses, scene) is none }
  claim if result.answer is :no_route(letters) { barrier.flaw_in(letters, scene) is none }

  outcome = search(scene, limits)
  match outcome.answer {
    :fits(poses) => if route.flaw_in(poses, scene) is not none { panic("the route is flawed") }
    :no_route(letters) => if barrier.flaw_in(letters, scene) is not none {
      panic("the barrier is flawed")
    }
    :too_tight(_) | :out_of_memory => {}
  }

  outcome
}

fn search(scene: Scene, limits: Limits) -> Outcome {
  var state = Search { chart: Chart.first(scene, limits.resolution) }
  loop {
    answer = state.advance(scene, limits) else continue
    return Outcome { answer, boxes: state.chart.boxes_judged, generations: state.generations }
  }
}

type Search { chart: Chart, aim: Aim = :route, generations: Size = 0 }

// The search aims for a route until cells that are too fine rule one out, and then for a barrier
// until they rule that out too.
fn Search.advance(edit self, scene: Scene, limits: Limits) -> Answer? {
  survey = Survey.of(@chart, scene, @aim)
  match (@aim, survey.cheapest) {
    (:route, some(0)) => {
      poses = poses_along(clear_chain(@chart, scene), scene)
      return :fits(route.shortened(poses, scene))
    }
    (:route, none) => @aim = :barrier
    (:barrier, some(0)) => return :too_tight(tight_spot(@chart, survey))
    (:barrier, none) => return :no_route(write_proof(@chart, survey, scene, limits.resolution))
    (_, some(_)) => {
      @chart = @chart.refined(survey.cells_that_matter(), scene, limits) catch OutOfMemory {} {
        return :out_of_memory
      }

      @generations += 1
    }
  }

  none
}

// A pose on the way to the goal where the sofa is about as close to a wall as the resolution.
fn tight_spot(chart: Chart, survey: Survey) -> Pose {
  for index, cell in chart.cells {
    if cell.verdict is :too_fine and survey.cost_through(index) == 0 { return cell.box.centre() }
  }

  panic("a free chain with no cell that's too fine would have been a route")
}

// The fewest clear boxes that lead from the start to the goal, given that some do.
fn clear_chain(chart: Chart, scene: Scene) -> List<PoseBox> {
  var toward_goal = List<u32?>.filled(chart.cells.size, none), waiting = Deque<u32>()
  for index, cell in chart.cells {
    if cell.verdict is :clear and cell.box.is_over(scene.goal) {
      toward_goal[index] = u32(index)
      waiting.push_back(u32(index))
    }
  }

  var at = waiting.pop_front() else panic("a clear chain ends at the goal")
  while not chart.cells[at].box.is_over(scene.start) {
    for neighbor in chart.neighbors(at) {
      if toward_goal[neighbor] is none and chart.cells[neighbor].verdict is :clear {
        toward_goal[neighbor] = at
        waiting.push_back(neighbor)
      }
    }

    at = waiting.pop_front() else panic("a clear chain begins at the start")
  }

  var chain: List<PoseBox> = [chart.cells[at].box]
  while toward_goal[at] is some(next) and next != at {
    chain.push(chart.cells[next].box)
    at = next
  }

  chain
}

// Each move runs between two poses of one box, and so stays inside it.
fn poses_along(chain: [PoseBox], scene: Scene) -> List<Pose> {
  var poses: List<Pose> = [Pose { at: scene.start, angle: chain[0].centre().angle }]
  for index in 1..chain.size { poses.push(chain[index - 1].doorway(chain[index])) }
  poses.push(Pose { at: scene.goal, angle: chain[chain.size - 1].centre().angle })
  poses
}

// The chart doesn't keep its cuts or its blocked boxes. Judging the boxes again finds the same
// ones.
fn write_proof(chart: Chart, survey: Survey, scene: Scene, resolution: Int) -> List<u8> {
  var letters = List<u8>(), next_cell = 0, waiting = scene.first_boxes().reversed()
  letters.reserve_exact(chart.boxes_judged)
  while waiting.pop() is some(box) {
    if chart.cells.get(next_cell)?.box == box {
      letters.push(if survey.is_on_start_side(next_cell) { start_letter } else { goal_letter })
      next_cell += 1
      continue
    }

    match scene.judge(box, resolution) {
      :blocked => letters.push(blocked_letter)
      :uncertain(axis) => {
        letters.push(cut_letter(axis))
        (lower, upper) = box.halves(axis)
        waiting.extend([upper, lower])
      }
      :clear | :too_fine => panic("a box that's neither blocked nor split is in the chart")
    }
  }

  letters
}
