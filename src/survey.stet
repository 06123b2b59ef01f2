// Finds the cheapest chains of cells from the start to the goal, where a chain's cost is the number
// of uncertain cells in it. The cells on those chains are the ones that still matter.
import parallel
import ./chart { Chart }
import ./scene { Scene, Verdict }
import ./space { Point }

// A cell that's too fine can't be in a route, but nor can it be in a barrier.
pub type Aim = route | barrier

// What it costs to pass through a cell.
type Toll = free | paid | closed

table toll(verdict: Verdict, aim: Aim) -> Toll {
  :clear        | _        => :free
  :uncertain(_) | _        => :paid
  :too_fine     | :barrier => :free
  :too_fine     | :route   => :closed
  :blocked      | _        => :closed
}

const unreached = u32.max_value()

// The cost of the cheapest chain from each mark to each cell, including that cell.
pub type Survey {
  tolls: List<Toll>,
  from_start: List<u32>,
  from_goal: List<u32>,
  pub readonly cheapest: Int?,
}

pub fn Survey.of(chart: Chart, scene: Scene, aim: Aim) -> Survey {
  tolls = parallel.map(chart.cells, cell => toll(cell.verdict, aim))
  (from_start, from_goal) = parallel.both_complete(
    () => costs_from(scene.start, chart, tolls),
    () => costs_from(scene.goal, chart, tolls),
  )

  var survey = Survey { tolls, from_start, from_goal, cheapest: none }
  for index in 0..chart.cells.size {
    if survey.cost_through(index) is some(cost) {
      survey.cheapest = min(cost, survey.cheapest else cost)
    }
  }

  survey
}

pub fn Survey.is_on_start_side(self, index: Int) -> Bool { @from_start[index] != unreached }

// The cost of the cheapest chain that joins the marks by way of this cell.
pub fn Survey.cost_through(self, index: Int) -> Int? {
  if @from_start[index] == unreached or @from_goal[index] == unreached { return none }
  Int(@from_start[index]) + @from_goal[index] - Int(@tolls[index] == :paid)
}

// A breadth-first search that takes free cells before paid ones, so the first cost that it finds
// for a cell is the lowest.
fn costs_from(mark: Point, chart: Chart, tolls: [Toll]) -> List<u32> {
  var walk = Walk { costs: List.filled(tolls.size, unreached), free: [], paid: Deque() }
  for index, cell in chart.cells {
    if cell.box.is_over(mark) { walk.reach(u32(index), 0, tolls) }
  }

  while (walk.free.pop() else walk.paid.pop_front()) is some(index) {
    cost = walk.costs[index]
    for neighbor in chart.neighbors(index) {
      if walk.costs[neighbor] == unreached { walk.reach(neighbor, cost, tolls) }
    }
  }

  take walk.costs
}

type Walk { costs: List<u32>, free: List<u32>, paid: Deque<u32> }

inline fn Walk.reach(edit self, index: u32, cost_before: u32, tolls: [Toll]) {
  match tolls[index] {
    :free => {
      @costs[index] = cost_before
      @free.push(index)
    }
    :paid => {
      @costs[index] = cost_before + 1
      @paid.push_back(index)
    }
    :closed => {}
  }
}

// The uncertain cells on every cheapest chain, in the chart's order. Splitting them either clears a
// chain or makes it dearer, so large cells are split before small ones. Allowing even one more than
// the cheapest would let in every dead end beside a clear room, and take a hundred times the boxes.
pub fn Survey.cells_that_matter(self) -> List<u32> {
  cheapest = @cheapest else return []
  var found = List<u32>()
  for index, cell_toll in @tolls {
    if cell_toll == :paid and @cost_through(index) == cheapest { found.push(u32(index)) }
  }

  found
}
