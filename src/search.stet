// The branch-and-bound search, and the answers that it gives.
import ./barrier
import ./changes
import ./chart { Chart, Limits, OutOfMemory }
import ./findings
import ./islands { Islands }
import ./links { Cells }
import ./route { Waypoint }
import ./scenes { Scenes }
import ./space { Pose }
import ./stance { Layer }
import ./survey { Survey }

pub type Answer =
  | fits(route: List<Waypoint>)
  | no_route(proof_letters: List<u8>)
  | too_tight(near: Pose, Layer)  // It's undecided at this resolution.
  | out_of_memory                 // It's undecided within this much memory.

pub data Outcome { answer: Answer, boxes: Size, generations: Size }

// Searches, and then checks what it found. A wrong answer would be a bug, and is never returned.
// With no ports, it can't see the clock or how many threads there are.
pub fn solve(scenes: Scenes, limits: Limits) -> Outcome uses nothing {
  claim if result.answer is :fits(poses) { route.flaw_in(poses, scenes) is none }
  claim if result.answer is :no_route(letters) { barrier.flaw_in(letters, scenes) is none }

  // Rules 1 and 2.
  claim if result.answer is :fits(poses) { route.is_safe(poses, scenes) }
  claim if result.answer is :no_route(_) { not barrier.may_have_way_through(scenes) }

  outcome = search(scenes, limits)
  match outcome.answer {
    :fits(poses) => if route.flaw_in(poses, scenes) is not none { panic("the route is flawed") }
    :no_route(letters) => if barrier.flaw_in(letters, scenes) is not none {
      panic("the barrier is flawed")
    }
    :too_tight(_, _) | :out_of_memory => {}
  }

  outcome
}

// Other stances are only tried if no upright route is found. They get a new chart, so that they
// have some memory even if the upright search used it up.
fn search(scenes: Scenes, limits: Limits) -> Outcome {
  var spent = Spent { bytes: scenes.extra_bytes }
  answer = search_layers(1, scenes, limits, edit spent)
    else search_layers(scenes.all.size, scenes, limits, edit spent)
    else panic("a search of every layer has an answer")
  Outcome { answer, boxes: spent.boxes, generations: spent.generations }
}

// The bytes are those that a new chart can't count on having.
data Spent { boxes: Size = 0, generations: Size = 0, bytes: Size }

// It aims for a route until cells that are too fine rule one out, and then for a barrier until they
// rule that out too. Then it finds the ways through the fewest of them, and a place on those where
// one is needed. If there are more layers than it's given, it only answers with a route.
fn search_layers(count: Int, scenes: Scenes, whole: Limits, edit spent: Spent) -> Answer? {
  (layers, scene) = (scenes.all[..count], scenes.upright())
  has_more = count < scenes.all.size
  limits = Limits { ..whole, memory: max(whole.memory - spent.bytes, 0) }
  var chart = Chart.first(layers, limits.resolution), survey = Survey()
  var islands = Islands(:route), way = List<Cells>(), answer: Answer? = none
  while answer is none {
    islands.catch_up(chart)
    match (islands.aim, survey.cheapest_chains(chart, islands)) {
      (:route, :free) if chart.is_layered() => {
        (points, more) = changes.route_with_few(edit chart, layers, limits)
        spent.generations += more

        // If one change follows another on the same spot, the leg between them is a single pose.
        var short = route.shortened(points, scenes)
        short.dedup()
        answer = :fits(short)
      }
      (:route, :free) => {
        poses = findings.route(chart, survey.shortest_clear_chains(chart), scene)
        answer =
          :fits(route.shortened(poses.map(pose => Waypoint { pose, stance: :upright }), scenes))
      }
      (:route, :broken) if has_more => break
      (:route, :broken) => islands = Islands(:barrier)
      (:barrier, :free) => islands = Islands(:way)
      (:barrier, :broken) => {
        start_side = survey.start_side(chart, islands)
        answer = if chart.make_room_for_proof(limits) {
          :no_route(findings.proof_letters(chart, start_side))
        } else {
          :out_of_memory
        }
      }
      (:way, :paid(cells)) => {
        way = cells
        islands = Islands(:tight_spot)
      }
      (:tight_spot, :paid(cells)) => {
        var spot = findings.tight_spot(chart, cells)

        // Rule 9. Those chains cross uncertain cells for nothing, so they may be in a dead end.
        if not findings.is_on_way(spot.0.at, way, chart, limits.resolution) {
          spot = findings.tight_spot(chart, survey.needed_among(way, chart, islands))
        }

        answer = :too_tight(spot.0, spot.1)
      }
      (:way | :tight_spot, _) => panic("cells that are too fine ruled out a route and a barrier")
      (_, :paid(cells)) => {
        chart.refine(cells, layers, limits) catch OutOfMemory {} {
          if not has_more { answer = :out_of_memory }
          break
        }

        spent.generations += 1
      }
    }
  }

  spent.boxes += chart.boxes_judged
  spent.bytes += chart.bytes_apart_from_links()
  answer
}
