// Reads an answer off a finished chart. Where there's a choice, it goes by where cells are in the
// tree of cuts, and never by their blocks' numbers, which depend on where a survey's walks met.
import ./barrier { blocked_letter, cut_letter, goal_letter, start_letter }
import ./block { Node, Slots, each_slot, first_slot, only, slot_count }
import ./chart { CellId, Chart, block_of, cell_id, root, slot_of }
import ./links { Cells }
import ./scene { Scene }
import ./space { Point, Pose, PoseBox, Rect, span, units_per_mm }
import ./stance { Layer }

// `needed` has the too-fine cells of the chains that have fewest of them. The spot is in the first
// of those cells, in the order of a proof's letters.
pub fn tight_spot(chart: Chart, needed: [Cells]) -> (Pose, Layer) {
  var first = Place { cell: cell_id(needed[0].block, needed[0].slots.trailing_zeros()), turns: 0 }
  for cells in needed {
    place = Place { cell: cell_id(cells.block, cells.slots.trailing_zeros()), turns: 0 }
    if is_earlier(chart, place, first) { first = place }
  }

  (first.box(chart).centre(), chart.layer_of(block_of(first.cell)))
}

// Whether any of these cells is over a spot, as nearly as the resolution and a report's whole
// millimetres can tell.
pub fn is_on_way(at: Point, way: [Cells], chart: Chart, resolution: Size) -> Bool {
  reach = resolution + units_per_mm
  around = Rect { x: span(at.x - reach, at.x + reach), y: span(at.y - reach, at.y + reach) }
  var is_near = false
  for Cells { block, slots } in way {
    each_slot(slots, slot => {
      if chart.box_of(cell_id(block, slot)).area().touches(around) { is_near = true }
    })
  }

  is_near
}

// Each move runs between two poses of one clear box, and so stays inside it.
pub fn route(chart: Chart, shortest: [Cells], scene: Scene) -> List<Pose> {
  chain = clear_chain(chart, shortest, scene)
  var poses: List<Pose> = [Pose { at: scene.start, angle: chain[0].centre().angle }]
  for index in 1..chain.size { poses.push(chain[index - 1].doorway(chain[index])) }
  poses.push(Pose { at: scene.goal, angle: chain[chain.size - 1].centre().angle })
  poses
}

// A cell in one of the chart's copies.
data Place { cell: CellId, turns: u8 }

fn Place.box(self, chart: Chart) -> PoseBox {
  box = chart.box_of(@cell)
  turned = Int(@turns) * chart.period()
  PoseBox { ..box, angle: span(box.angle.low + turned, box.angle.high + turned) }
}

fn Place.is_over(self, mark: Point, chart: Chart) -> Bool {
  chart.blocks[block_of(@cell)].box.is_over(mark) and @box(chart).is_over(mark)
}

// Whether these copies of two neighboring cells share a face. Different copies can only meet at
// their ends.
fn Place.meets(self, other: Place, chart: Chart) -> Bool {
  angles = chart.blocks[block_of(@cell)].box.angle
  if 0 < angles.low and angles.high < chart.period() { return @turns == other.turns }
  @box(chart).shares_face(other.box(chart))
}

// A clear cell, and which earlier step leads from it toward the goal.
data Step { place: Place, toward_goal: u32 }

// Picks one of the shortest clear chains from the start to the goal, given the cells of them all.
fn clear_chain(chart: Chart, shortest: [Cells], scene: Scene) -> List<PoseBox> {
  var allowed = List<Slots>.filled(chart.clear.size, 0)
  for cells in shortest { allowed[cells.block] |= cells.slots }
  var unreached = List.filled(chart.copies, allowed)
  var found = List<Place>(), steps = List<Step>()
  for cells in chart.over_goal { take_places(cells, edit unreached, edit found, _ => true) }
  found.sort_with((a, b) => is_earlier(chart, a, b))
  for place in found { steps.push(Step { place, toward_goal: u32(steps.size) }) }

  var at = 0
  loop {
    place = steps[at].place
    if place.is_over(scene.start, chart) { break }

    found.clear()
    own = Cells { block: block_of(place.cell), slots: only(slot_of(place.cell)) }
    chart.links.each_beside(own, cells => {
      if cells.slots == 0 { return }
      take_places(cells, edit unreached, edit found, other => place.meets(other, chart))
    })

    found.sort_with((a, b) => is_closer_kin(chart, place, a, b))
    for neighbor in found {
      chart.links.prefetch(block_of(neighbor.cell))
      chart.blocks.prefetch(block_of(neighbor.cell))
      steps.push(Step { place: neighbor, toward_goal: u32(at) })
    }

    at += 1
  }

  var chain: List<PoseBox> = [steps[at].place.box(chart)]
  while steps[at].toward_goal != at {
    at = steps[at].toward_goal
    chain.push(steps[at].place.box(chart))
  }

  chain
}

// Moves the wanted copies of some cells from `unreached` to `found`.
fn take_places(
  cells: Cells,
  edit unreached: [List<Slots>],
  edit found: List<Place>,
  is_wanted: fn(Place) -> Bool,
) {
  for turns, edit left in unreached {
    each_slot(cells.slots & left[cells.block], slot => {
      place = Place { cell: cell_id(cells.block, slot), turns: u8(turns) }
      if is_wanted(place) {
        found.push(place)
        left[cells.block] ^= only(slot)
      }
    })
  }
}

// Whether one cell's letter comes before another's in a proof.
fn is_earlier(chart: Chart, a: Place, b: Place) -> Bool {
  (layer_a, layer_b) = (chart.layer_of(block_of(a.cell)), chart.layer_of(block_of(b.cell)))
  if layer_a != layer_b { return Int(layer_a) < Int(layer_b) }
  if a.turns != b.turns { return a.turns < b.turns }
  (above_a, above_b) = chart.fork(a.cell, b.cell)
  above_a < above_b
}

// A cell's neighbors are tried in order of how lately they were split from it.
fn is_closer_kin(chart: Chart, place: Place, a: Place, b: Place) -> Bool {
  (with_a, with_b) = (last_shared_block(chart, place, a), last_shared_block(chart, place, b))
  if with_a == with_b { is_earlier(chart, a, b) } else { with_a > with_b }
}

fn last_shared_block(chart: Chart, a: Place, b: Place) -> u32 {
  if a.turns == b.turns { block_of(chart.fork(a.cell, b.cell).0) } else { root }
}

pub fn proof_letters(chart: Chart, start_side: [Slots]) -> List<u8> {
  var children = List<u32>.filled(chart.blocks.size * slot_count, root)
  for block in chart.root_count()..chart.blocks.size { children[chart.parents[block]] = u32(block) }

  var writer = Writer { chart, start_side, children, letters: [] }
  writer.letters.reserve_exact(chart.boxes_judged)
  for block in 0..chart.root_count() {
    for quarter in 0..4 { writer.write(u32(block), 4 + quarter % (4 / chart.copies)) }
  }

  take writer.letters
}

// `children` has the block that each cell became, or the root if it wasn't split.
type Writer { chart: read Chart, start_side: [Slots], children: List<u32>, letters: List<u8> }

fn Writer.write(edit self, block: u32, node: Node) {
  if node < slot_count and @chart.blocks[block].axis_at(node) is some(axis) {
    @letters.push(cut_letter(axis))
    @write(block, 2 * node)
    @write(block, 2 * node + 1)
    return
  }

  slot = first_slot(node)
  child = @children[cell_id(block, slot)]
  if child != root {
    @write(child, 1)
  } else if @chart.live[block] & only(slot) == 0 {
    @letters.push(blocked_letter)
  } else {
    @letters.push(if @start_side[block] & only(slot) != 0 { start_letter } else { goal_letter })
  }
}
