// Finds the chains through a layered chart that have the fewest changes of stance. A survey can't,
// since it crosses any clear cell for nothing, even in a change's layer.
import ./block { Slots, each_slot, only, slot_count }
import ./chart { CellId, Chart, Limits, OutOfMemory, block_of, cell_id, slot_of }
import ./links { Cells }
import ./route { Waypoint }
import ./scene { Scene }
import ./space { Pose, PoseBox }

// A cell of a change's layer costs more than a chart has cells.
const change_toll = 1 << 30
const unreached = Int.max_value()

// What the cheapest chain from each cell to the goal costs, counting the cell itself. A chain keeps
// to the `open` cells, and pays 1 for each that's `paid`.
type Costs { chart: read Chart, open: [Slots], paid: [Slots], by_cell: List<Int> }

data Waiting { cost: Int, cells: Cells }

fn is_cheaper(a: Waiting, b: Waiting) -> Bool { a.cost < b.cost }

// A cell's toll is the same from every side, so the first way that's found into it is the cheapest.
fn Costs.new(chart: read Chart, open: [Slots], paid: [Slots]) -> Costs {
  var costs = Costs { chart, open, paid, by_cell: List.filled(open.size * slot_count, unreached) }
  var left = copy open, waiting = Heap<Waiting>()
  for cells in chart.over_goal { costs.reach(cells, 0, edit left, edit waiting) }
  while waiting.pop(is_cheaper) is some(from) {
    chart.links.each_beside(
      from.cells,
      cells => costs.reach(cells, from.cost, edit left, edit waiting),
    )
  }

  costs
}

inline fn Costs.reach(
  edit self,
  cells: Cells,
  before: Int,
  edit left: [Slots],
  edit waiting: Heap<Waiting>,
) {
  found = cells.slots & left[cells.block]
  if found == 0 { return }
  left[cells.block] ^= found
  for slots in [found & @paid[cells.block], found & ~@paid[cells.block]] {
    if slots == 0 { continue }
    cost = before + @toll(cell_id(cells.block, slots.trailing_zeros()))
    each_slot(slots, slot => { @by_cell[cell_id(cells.block, slot)] = cost })
    waiting.push(Waiting { cost, cells: Cells { ..cells, slots } }, is_cheaper)
  }
}

inline fn Costs.toll(self, cell: CellId) -> Int {
  block = block_of(cell)
  Int(@paid[block] & only(slot_of(cell)) != 0)
    + if @chart.layer_of(block).is_change() { change_toll } else { 0 }
}

// The cells that the cheapest chains begin with. There has to be a chain.
fn Costs.first_cells(self) -> List<CellId> {
  var cells = List<CellId>()
  for Cells { block, slots } in @chart.over_start {
    each_slot(slots, slot => cells.push(cell_id(block, slot)))
  }

  cheapest = cells.map(cell => @by_cell[cell]).min() else unreached
  if cheapest == unreached { panic("a chain joins the marks") }
  cells.filter(cell => @by_cell[cell] == cheapest)
}

// Visits the cells that a cheapest chain can go on to.
inline fn Costs.each_next(self, cell: CellId, visit: fn(CellId)) {
  rest = @by_cell[cell] - @toll(cell)
  @chart.links.each_beside(Cells { block: block_of(cell), slots: only(slot_of(cell)) }, cells => {
    each_slot(cells.slots & @open[cells.block], slot => {
      next = cell_id(cells.block, slot)
      if @by_cell[next] == rest { visit(next) }
    })
  })
}

// The uncertain cells that stand in the way of the fewest changes: those on the chains that have
// fewest changes, and then fewest uncertain cells.
fn cells_in_doubt(chart: Chart) -> List<Cells> {
  open = List.filled_by(chart.clear.size, block => chart.clear[block] | chart.uncertain[block])
  costs = Costs(chart, open, chart.uncertain)
  var waiting = costs.first_cells(), on_chain = List<Slots>.filled(open.size, 0)
  for cell in waiting { on_chain[block_of(cell)] |= only(slot_of(cell)) }
  while waiting.pop() is some(from) {
    costs.each_next(from, cell => {
      if on_chain[block_of(cell)] & only(slot_of(cell)) == 0 { waiting.push(cell) }
      on_chain[block_of(cell)] |= only(slot_of(cell))
    })
  }

  var found = List<Cells>()
  for block, reached in on_chain {
    slots = reached & chart.uncertain[block]
    if slots != 0 { found.push(Cells { block: u32(block), slots }) }
  }

  found
}

// Saving a change isn't worth a long search, so the effort is counted in boxes that are walked
// over. A house may use this much, and a larger chart may be walked this many times.
const least_effort = 10_000_000
const least_walks = 100

// The first clear chain takes whichever stance was cleared first at each door, and so may change at
// every one. This goes on splitting where that could save a change. It returns a route with few
// changes, and how many more generations it took. The chart can't be used afterward.
pub fn route_with_few(
  edit chart: Chart,
  scenes: [Scene],
  limits: Limits,
) -> (List<Waypoint>, Size) {
  first = route(chart, scenes[0])

  // The upright search has already tried for none.
  if count_in(first) <= 1 { return (first, 0) }

  var effort = max(least_effort, least_walks * chart.boxes_judged), generations = 0
  while effort > 0 {
    effort -= chart.boxes_judged
    cells = cells_in_doubt(chart)
    if cells.is_empty() { break }
    chart.refine(cells, scenes, limits) catch OutOfMemory {} { return (first, generations) }
    generations += 1
  }

  (route(chart, scenes[0]), generations)
}

// A route through clear cells, with the fewest changes and then the fewest cells. There has to be
// one.
fn route(chart: Chart, scene: Scene) -> List<Waypoint> {
  costs = Costs(chart, chart.clear, chart.clear)
  var chain: List<CellId> = [costs.first_cells()[0]]
  loop {
    var next: CellId? = none
    costs.each_next(chain[chain.size - 1], cell => { next = next else cell })
    chain.push(next else break)
  }

  waypoints(chain, chart, scene)
}

// Each move stays inside one clear box. A change's box is clear for both of its stances too, so the
// sofa is carried to its middle in one, and away in the other.
fn waypoints(chain: [CellId], chart: Chart, scene: Scene) -> List<Waypoint> {
  layers = chain.map(cell => chart.layer_of(block_of(cell)))
  var stance =
    (layers.first_where(layer => not layer.is_change()) else panic("it ends upright")).first

  // This has the angles of the stance that the sofa is in.
  var box = chart.box_of(chain[0]).turned(layers[0].turn_to(stance))
  var points: List<Waypoint> = [Waypoint { pose: Pose { ..box.centre(), at: scene.start }, stance }]
  for index in 1..chain.size {
    (before, layer) = (layers[index - 1], layers[index])
    if not layer.is_change() and layer.first != stance {
      points.push(Waypoint { pose: box.centre(), stance })
      box = box.turned(before.turn_to(layer.first) - before.turn_to(stance))
      stance = layer.first
      points.push(Waypoint { pose: box.centre(), stance })
    }

    next = copy_beside(box, chart.box_of(chain[index]).turned(layer.turn_to(stance)), chart)
    points.push(Waypoint { pose: box.doorway(next), stance })
    box = next
  }

  points.push(Waypoint { pose: Pose { ..box.centre(), at: scene.goal }, stance })
  points
}

// The chart may only have half a turn, so a cell stands for two boxes.
fn copy_beside(box: PoseBox, next: PoseBox, chart: Chart) -> PoseBox {
  if box.shares_face(next) or box.overlaps(next) { next } else { next.turned(chart.period()) }
}

pub fn count_in(points: [Waypoint]) -> Size { points.chunks_by(point => point.stance).size - 1 }
