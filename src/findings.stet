// Reads an answer off a finished chart. Where there's a choice, it goes by where cells are in the
// tree of cuts, and never by their blocks' numbers, which depend on where a survey's walks met.
import ./barrier { blocked_letter, cut_letter, goal_letter, start_letter }
import ./block { Node, Slots, each_slot, first_slot, only, slot_count }
import ./chart { CellId, Chart, block_of, cell_id, root, slot_of }
import ./links { Cells }
import ./scene { Scene }
import ./space { Pose, PoseBox }

// A pose on the way to the goal where the sofa is about as close to a wall as the resolution. It's
// in the first cell of a free chain that's too fine, in the order of a proof's letters.
pub fn tight_spot(chart: Chart, take wanted: List<Slots>) -> Pose {
  for block in reverse 0..wanted.size {
    parent = chart.parents[block]
    wanted[block] &= ~chart.clear[block]
    if block != root and wanted[block] != 0 { wanted[block_of(parent)] |= only(slot_of(parent)) }
  }

  if wanted[root] == 0 {
    panic("a free chain with no cell that's too fine would have been a route")
  }

  var cell = cell_id(root, wanted[root].trailing_zeros())
  for block in root + 1..wanted.size {
    if chart.parents[block] == cell { cell = cell_id(block, wanted[block].trailing_zeros()) }
  }

  chart.box_of(cell).centre()
}

// Each move runs between two poses of one clear box, and so stays inside it.
pub fn route(chart: Chart, scene: Scene) -> List<Pose> {
  chain = clear_chain(chart, scene)
  var poses: List<Pose> = [Pose { at: scene.start, angle: chain[0].centre().angle }]
  for index in 1..chain.size { poses.push(chain[index - 1].doorway(chain[index])) }
  poses.push(Pose { at: scene.goal, angle: chain[chain.size - 1].centre().angle })
  poses
}

// A clear cell, and which earlier step leads from it toward the goal.
data Step { cell: CellId, toward_goal: u32 }

// The fewest clear boxes that lead from the start to the goal, given that some do.
fn clear_chain(chart: Chart, scene: Scene) -> List<PoseBox> {
  var unreached = copy chart.clear, found = List<CellId>(), steps = List<Step>()
  for cells in chart.over_goal { take_cells(cells, edit unreached, edit found) }
  found.sort_with((a, b) => is_earlier(chart, a, b))
  for cell in found { steps.push(Step { cell, toward_goal: u32(steps.size) }) }

  var at = 0
  while not chart.box_of(steps[at].cell).is_over(scene.start) {
    cell = steps[at].cell
    found.clear()
    chart.links.each_beside(Cells { block: block_of(cell), slots: only(slot_of(cell)) }, cells => {
      take_cells(cells, edit unreached, edit found)
    })

    found.sort_with((a, b) => is_closer_kin(chart, cell, a, b))
    for neighbor in found { steps.push(Step { cell: neighbor, toward_goal: u32(at) }) }
    at += 1
  }

  var chain: List<PoseBox> = [chart.box_of(steps[at].cell)]
  while steps[at].toward_goal != at {
    at = steps[at].toward_goal
    chain.push(chart.box_of(steps[at].cell))
  }

  chain
}

inline fn take_cells(cells: Cells, edit unreached: [Slots], edit found: List<CellId>) {
  each_slot(cells.slots & unreached[cells.block], slot => found.push(cell_id(cells.block, slot)))
  unreached[cells.block] &= ~cells.slots
}

// Whether one cell's letter comes before another's in a proof.
fn is_earlier(chart: Chart, a: CellId, b: CellId) -> Bool {
  (above_a, above_b) = chart.fork(a, b)
  above_a < above_b
}

// A cell's neighbors are tried in order of how lately they were split from it.
fn is_closer_kin(chart: Chart, cell: CellId, a: CellId, b: CellId) -> Bool {
  (with_a, with_b) = (block_of(chart.fork(cell, a).0), block_of(chart.fork(cell, b).0))
  if with_a == with_b { is_earlier(chart, a, b) } else { with_a > with_b }
}

pub fn proof_letters(chart: Chart, start_side: [Slots]) -> List<u8> {
  var children = List<u32>.filled(chart.blocks.size * slot_count, root)
  for block in root + 1..chart.blocks.size { children[chart.parents[block]] = u32(block) }

  var writer = Writer { chart, start_side, children, letters: [] }
  writer.letters.reserve_exact(chart.boxes_judged)
  for quarter in 0..4 { writer.write(root, 4 + quarter) }
  take writer.letters
}

// `children` has the block that each cell became, or the root if it wasn't split.
type Writer { chart: read Chart, start_side: [Slots], children: List<u32>, letters: List<u8> }

fn Writer.write(edit self, block: u32, node: Node) {
  if node < slot_count and @chart.blocks[block].axis_at(node) is some(axis) {
    @letters.push(cut_letter(axis))
    @write(block, 2 * node)
    @write(block, 2 * node + 1)
    return
  }

  slot = first_slot(node)
  child = @children[cell_id(block, slot)]
  if child != root {
    @write(child, 1)
  } else if @chart.live[block] & only(slot) == 0 {
    @letters.push(blocked_letter)
  } else {
    @letters.push(if @start_side[block] & only(slot) != 0 { start_letter } else { goal_letter })
  }
}
