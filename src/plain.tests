// The search as it's plainest to write: a list of cells that's made afresh in each generation, on
// one thread and with no memory cap. The program has to give exactly its outcomes.
import ./barrier { blocked_letter, cut_letter, goal_letter, start_letter }
import ./aim { Aim }
import ./helpers { upright }
import ./route
import ./scene { Scene, Verdict }
import ./scenes { Scenes }
import ./search { Answer, Outcome }
import ./space { Axis, Pose, PoseBox, span, units_per_mm }
import ./stance { Layer }

// A route that changes stance is left empty, since `fewest_changes` is all that's asked of it.
pub fn solve(scenes: Scenes, resolution: Int) -> Outcome {
  first = solve_in(scenes.all[..1], scenes, resolution)
  if scenes.all.size == 1 or first.answer is :fits(_) { return first }

  Outcome { answer, boxes, generations } = solve_in(scenes.all, scenes, resolution)
  Outcome { answer, boxes: first.boxes + boxes, generations: first.generations + generations }
}

fn solve_in(layers: [Scene], scenes: Scenes, resolution: Int) -> Outcome {
  scene = scenes.upright()
  var chart = Chart.first(layers, resolution), aim = Aim.route, generations = 0
  loop {
    survey = Survey.of(chart, scene, aim)
    answer: Answer = match (aim, survey.cheapest) {
      (:route, some(0)) if layers.size > 1 => :fits([])
      (:route, some(0)) => :fits(route.shortened(upright(chart.route(scene)), scenes))
      (:route, none) if layers.size < scenes.all.size => :no_route([])
      (:route, none) => {
        aim = :barrier
        continue
      }
      (:barrier, some(0)) => {
        aim = :way
        continue
      }
      (:barrier, none) => :no_route(chart.proof_letters(survey, layers, resolution))
      (:way | :tight_spot, _) => chart.tight_spot(survey, scene, resolution)
      (_, some(_)) => {
        chart = chart.refined(index => survey.matters(index), layers, resolution)
        generations += 1
        continue
      }
    }

    return Outcome { answer, boxes: chart.boxes_judged, generations }
  }
}

// How few cells of changes a clear chain can have, if everything is split as far as it can be.
// There has to be such a chain.
pub fn fewest_changes(scenes: Scenes, resolution: Int) -> Int {
  change_toll = 1_000_000
  var chart = Chart.first(scenes.all, resolution)
  loop {
    tolls = chart.cells.map(cell => {
      toll(cell.verdict, :route)
        .map(own => own + if cell.layer.is_change() { change_toll } else { 0 })
    })

    survey = Survey.paying(tolls, chart, scenes.upright())
    cost = survey.cheapest else panic("there's no route")
    if cost % change_toll == 0 { return cost / change_toll }
    chart = chart.refined(index => survey.cost_through(index) == cost, scenes.all, resolution)
  }
}

pub data Cell { box: PoseBox, verdict: Verdict, layer: Layer = :upright }

// Whether the sofa can pass from one cell to the other, by moving or as it changes stance.
pub fn are_neighbors(layer: Layer, box: PoseBox, other_layer: Layer, other: PoseBox) -> Bool {
  if layer == other_layer { return box.shares_face(other) }
  leads_to(layer, box, other_layer, other) or leads_to(other_layer, other, layer, box)
}

fn leads_to(change: Layer, box: PoseBox, stance: Layer, other: PoseBox) -> Bool {
  angle = match (change, stance) {
    (:upright_and_back, :upright | :back)
      | (:upright_and_end, :upright | :end)
      | (:back_and_end, :back) => box.angle
    (:back_and_end, :end) if box.angle.low < 270_000 =>
      span(box.angle.low + 90_000, box.angle.high + 90_000)
    (:back_and_end, :end) => span(box.angle.low - 270_000, box.angle.high - 270_000)
    else => return false
  }

  box.area().overlaps(other.area()) and angle.overlaps(other.angle)
}

// The cells are in the order of a proof's letters.
pub data Chart { cells: List<Cell> = [], neighbors: List<List<Int>> = [], boxes_judged: Int = 0 }

pub fn Chart.first(scenes: [Scene], resolution: Int) -> Chart {
  var chart = Chart {}
  for scene in scenes {
    for box in scene.first_boxes() { chart.add_pieces(box, 0, scene, resolution) }
  }

  everything = List.filled_by(chart.cells.size, index => index)
  chart.neighbors = everything.map(index => chart.beside(index, everything))
  chart
}

// Halves each chosen cell, and then the halves that are still uncertain, three times in all.
pub fn Chart.refined(self, is_chosen: fn(Int) -> Bool, scenes: [Scene], resolution: Int) -> Chart {
  var next = Chart { boxes_judged: @boxes_judged }, heirs = List<List<Int>>()
  for index, cell in @cells {
    first = next.cells.size
    if cell.verdict is :uncertain(axis) and is_chosen(index) {
      next.add_halves(cell.box, axis, 2, scenes[Int(cell.layer)], resolution)
    } else {
      next.cells.push(cell)
    }

    heirs.push(List.filled_by(next.cells.size - first, offset => first + offset))
  }

  for index, own in heirs {
    nearby = own + @neighbors[index].flat_map(neighbor => copy heirs[neighbor])
    for heir in own { next.neighbors.push(next.beside(heir, nearby)) }
  }

  next
}

fn Chart.add_halves(edit self, box: PoseBox, axis: Axis, cuts: Int, scene: Scene, resolution: Int) {
  (lower, upper) = box.halves(axis)
  for half in [lower, upper] { @add_pieces(half, cuts, scene, resolution) }
}

fn Chart.add_pieces(edit self, box: PoseBox, cuts: Int, scene: Scene, resolution: Int) {
  @boxes_judged += 1
  match scene.judge(box, resolution) {
    :uncertain(axis) if cuts > 0 => @add_halves(box, axis, cuts - 1, scene, resolution)
    :blocked => {}
    verdict => @cells.push(Cell { box, verdict, layer: scene.layer })
  }
}

fn Chart.beside(self, index: Int, others: [Int]) -> List<Int> {
  Cell { layer, box, .. } = @cells[index]
  others.filter(other => are_neighbors(layer, box, @cells[other].layer, @cells[other].box))
}

// What each cell costs to pass through, if it's open, and the cheapest chain to it from each mark.
pub data Survey {
  tolls: List<Int?>,
  from_start: List<Int?>,
  from_goal: List<Int?>,
  cheapest: Int? = none,
}

table toll(verdict: Verdict, aim: Aim) -> Int? {
  :clear        | _                   => 0
  :uncertain(_) | :tight_spot         => 0
  :uncertain(_) | :route or :barrier  => 1
  :too_fine     | :way or :tight_spot => 1
  :too_fine     | :barrier            => 0
  _             | _                   => none
}

pub fn Survey.of(chart: Chart, scene: Scene, aim: Aim) -> Survey {
  Survey.paying(chart.cells.map(cell => toll(cell.verdict, aim)), chart, scene)
}

fn Survey.paying(take tolls: List<Int?>, chart: Chart, scene: Scene) -> Survey {
  var survey = Survey {
    tolls,
    from_start: chart.costs_from(cell => cell.box.is_over(scene.start), tolls),
    from_goal: chart.costs_from(
      cell => cell.layer is :upright and cell.box.is_over(scene.goal),
      tolls,
    ),
  }

  for index in 0..tolls.size {
    if survey.cost_through(index) is some(cost) {
      survey.cheapest = min(cost, survey.cheapest else cost)
    }
  }

  survey
}

fn Survey.cost_through(self, index: Int) -> Int? {
  (try @from_start[index]) + (try @from_goal[index]) - (try @tolls[index])
}

pub fn Survey.matters(self, index: Int) -> Bool {
  @tolls[index] == 1 and @cheapest is not none and @cost_through(index) == @cheapest
}

fn Chart.costs_from(self, is_first: fn(Cell) -> Bool, tolls: [Int?]) -> List<Int?> {
  var costs = List<Int?>.filled(tolls.size, none), waiting = Heap<(Int, Int)>()
  for index, cell in @cells {
    if is_first(cell) { waiting.push((0, index), (a, b) => a < b) }
  }

  while waiting.pop((a, b) => a < b) is some((cost_before, index)) {
    if costs[index] is not none { continue }
    cell_toll = tolls[index] else continue
    costs[index] = cost_before + cell_toll
    for neighbor in @neighbors[index] {
      if costs[neighbor] is none {
        waiting.push((cost_before + cell_toll, neighbor), (a, b) => a < b)
      }
    }
  }

  costs
}

// The first too-fine cell that's needed, if the way passes there. If not, only the way's are open.
fn Chart.tight_spot(self, way: Survey, scene: Scene, resolution: Int) -> Answer {
  var tolls = @cells.map(cell => toll(cell.verdict, :tight_spot)), is_on_way = false
  var spot = @first_needed(tolls, scene)
  at = spot.box.centre().at
  for index, cell in @cells {
    if way.matters(index) {
      (x, y) = (cell.box.x, cell.box.y)
      gaps = [x.low - at.x, at.x - x.high, y.low - at.y, at.y - y.high]
      if gaps.all(gap => gap <= resolution + units_per_mm) { is_on_way = true }
    } else if cell.verdict is :too_fine {
      tolls[index] = none
    }
  }

  if not is_on_way { spot = @first_needed(tolls, scene) }
  :too_tight(spot.box.centre(), spot.layer)
}

fn Chart.first_needed(self, tolls: List<Int?>, scene: Scene) -> Cell {
  survey = Survey.paying(tolls, self, scene)
  for index, cell in @cells {
    if survey.matters(index) { return cell }
  }

  panic("cells that are too fine ruled out a route and a barrier")
}

// Goes through the fewest clear cells, from the middle of one face to the middle of the next.
fn Chart.route(self, scene: Scene) -> List<Pose> {
  var toward_goal = List<Int?>.filled(@cells.size, none), waiting = Deque<Int>()
  for index, cell in @cells {
    if cell.verdict is :clear and cell.box.is_over(scene.goal) {
      toward_goal[index] = index
      waiting.push_back(index)
    }
  }

  var at = waiting.pop_front() else panic("a clear chain ends at the goal")
  while not @cells[at].box.is_over(scene.start) {
    for neighbor in @neighbors[at] {
      if toward_goal[neighbor] is none and @cells[neighbor].verdict is :clear {
        toward_goal[neighbor] = at
        waiting.push_back(neighbor)
      }
    }

    at = waiting.pop_front() else panic("a clear chain begins at the start")
  }

  var poses: List<Pose> = [Pose { at: scene.start, angle: @cells[at].box.centre().angle }]
  while toward_goal[at] is some(next) and next != at {
    poses.push(@cells[at].box.doorway(@cells[next].box))
    at = next
  }

  poses.push(Pose { at: scene.goal, angle: @cells[at].box.centre().angle })
  poses
}

// The chart doesn't keep its cuts or its blocked boxes. Judging the boxes again finds them.
fn Chart.proof_letters(self, survey: Survey, scenes: [Scene], resolution: Int) -> List<u8> {
  var letters = List<u8>(), next_cell = 0, waiting = List<(Int, PoseBox)>()
  for layer, scene in reverse scenes {
    waiting.extend(scene.first_boxes().reversed().map(box => (layer, box)))
  }

  while waiting.pop() is some((layer, box)) {
    scene = scenes[layer]
    if @cells.get(next_cell) is some(cell) and (cell.layer, cell.box) == (scene.layer, box) {
      letters.push(if survey.from_start[next_cell] is none { goal_letter } else { start_letter })
      next_cell += 1
    } else if scene.judge(box, resolution) is :uncertain(axis) {
      letters.push(cut_letter(axis))
      (lower, upper) = box.halves(axis)
      waiting.extend([(layer, upper), (layer, lower)])
    } else {
      letters.push(blocked_letter)
    }
  }

  letters
}
