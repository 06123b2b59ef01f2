// The branch-and-bound search, and the answers that it gives.
import ./aim { Aim }
import ./barrier
import ./changes
import ./chart { Chart, Limits, OutOfMemory }
import ./findings
import ./islands { Islands }
import ./links { Cells }
import ./route { Waypoint }
import ./scene { Scene }
import ./scenes { Scenes }
import ./space { Pose }
import ./stance { Layer }
import ./survey { Chains, Survey }

pub type Answer =
  | fits(route: List<Waypoint>)
  | no_route(proof_letters: List<u8>)
  | too_tight(near: Pose, Layer)  // It's undecided at this resolution.
  | out_of_memory                 // It's undecided within this much memory.

pub data Outcome { answer: Answer, boxes: Size, generations: Size }

// Searches, and then checks what it found. A wrong answer would be a bug, and is never returned.
// With no ports, it can't see the clock or how many threads there are.
pub fn solve(scenes: Scenes, limits: Limits) -> Outcome uses nothing {
  claim if result.answer is :fits(poses) { route.flaw_in(poses, scenes) is none }
  claim if result.answer is :no_route(letters) { barrier.flaw_in(letters, scenes) is none }

  // Rules 1 and 2.
  claim if result.answer is :fits(poses) { route.is_safe(poses, scenes) }
  claim if result.answer is :no_route(_) { not barrier.may_have_way_through(scenes) }

  outcome = search(scenes, limits)
  match outcome.answer {
    :fits(poses) => if route.flaw_in(poses, scenes) is not none { panic("the route is flawed") }
    :no_route(letters) => if barrier.flaw_in(letters, scenes) is not none {
      panic("the barrier is flawed")
    }
    :too_tight(_, _) | :out_of_memory => {}
  }

  outcome
}

// Other stances are only tried if no upright route is found. They get a new chart, so that they
// have some memory even if the upright search used it up.
fn search(scenes: Scenes, limits: Limits) -> Outcome {
  var spent = Spent { bytes: scenes.extra_bytes }
  if scenes.has(:back) {
    var upright = Search(scenes, scenes.all[..1], spent.left_of(limits))
    found = upright.find_route() catch OutOfMemory {} { none }
    spent.add(upright)
    if found is some(points) { return spent.outcome(:fits(points)) }
  }

  var every_stance = Search(scenes, scenes.all, spent.left_of(limits))
  answer = every_stance.find_answer() catch OutOfMemory {} { :out_of_memory }
  spent.add(every_stance)
  spent.outcome(answer)
}

// What the searches so far have taken. The bytes are those that a new chart can't count on having.
data Spent { boxes: Size = 0, generations: Size = 0, bytes: Size }

fn Spent.add(edit self, finished: Search) {
  @boxes += finished.chart.boxes_judged
  @generations += finished.generations
  @bytes += finished.chart.bytes_apart_from_links()
}

fn Spent.left_of(self, limits: Limits) -> Limits {
  Limits { ..limits, memory: max(limits.memory - @bytes, 0) }
}

fn Spent.outcome(self, take answer: Answer) -> Outcome {
  Outcome { answer, boxes: @boxes, generations: @generations }
}

// A search of one chart, whose `layers` are all the scenes or just the upright one. Whatever needs
// more memory than the limits allow fails with OutOfMemory.
type Search {
  scenes: read Scenes,
  layers: [Scene],
  limits: Limits,
  chart: Chart,
  islands: Islands = Islands(:route),
  survey: Survey = Survey(),
  generations: Size = 0,
}

fn Search.new(scenes: read Scenes, layers: [Scene], limits: Limits) -> Search {
  Search { scenes, layers, limits, chart: Chart.first(layers, limits.resolution) }
}

// Cells that are too fine can rule out both a route and a barrier, which leaves a tight spot.
fn Search.find_answer(edit self) -> Answer {
  if @find_route() is some(points) { return :fits(points) }
  if @find_barrier() is some(letters) { return :no_route(letters) }
  (pose, layer) = @find_tight_spot()
  :too_tight(pose, layer)
}

fn Search.find_route(edit self) -> List<Waypoint>? {
  if not @finds_free_chain(:route) { return none }
  if @chart.is_layered() { @route_with_changes() } else { @upright_route() }
}

fn Search.upright_route(edit self) -> List<Waypoint> {
  poses = findings.route(@chart, @survey.shortest_clear_chains(@chart), @scenes.upright())
  route.shortened(poses.map(pose => Waypoint { pose, stance: :upright }), @scenes)
}

fn Search.route_with_changes(edit self) -> List<Waypoint> {
  (points, generations) = changes.route_with_few(edit @chart, @layers, @limits)
  @generations += generations

  // If one change follows another on the same spot, the leg between them is a single pose.
  var short = route.shortened(points, @scenes)
  short.dedup()
  short
}

// Returns the proof's letters.
fn Search.find_barrier(edit self) -> List<u8>? {
  if @finds_free_chain(:barrier) { return none }
  start_side = @survey.start_side(@chart, @islands)
  @chart.make_room_for_proof(@limits)
  findings.proof_letters(@chart, start_side)
}

// Rule 9. A tight spot's chains cross uncertain cells for nothing, so they may be in a dead end. If
// they are, the spot is chosen again from just the cells of the way.
fn Search.find_tight_spot(edit self) -> (Pose, Layer) {
  way = @too_fine_cells_for(:way)
  needed = @too_fine_cells_for(:tight_spot)
  (pose, layer) = findings.tight_spot(@chart, needed)
  if findings.is_on_way(pose.at, way, @chart, @limits.resolution) { return (pose, layer) }
  findings.tight_spot(@chart, @survey.needed_among(way, @chart, @islands))
}

fn Search.too_fine_cells_for(edit self, aim: Aim) -> List<Cells> {
  require aim is :way | :tight_spot

  @islands = Islands(aim)
  :paid(cells) =
    @cheapest_chains() else panic("cells that are too fine ruled out a route and a barrier")
  cells
}

// Splits the cheapest chains' uncertain cells, a generation at a time, until one is free or there's
// no chain left.
fn Search.finds_free_chain(edit self, aim: Aim) -> Bool {
  require aim is :route | :barrier

  @islands = Islands(aim)
  loop {
    match @cheapest_chains() {
      :free => return true
      :broken => return false
      :paid(cells) => @chart.refine(cells, @layers, @limits)
    }

    @generations += 1
  }
}

fn Search.cheapest_chains(edit self) -> Chains {
  @islands.catch_up(@chart)
  @survey.cheapest_chains(@chart, @islands)
}
