// Finds the cheapest chains of cells from the start to the goal, where a chain's cost is the number
// of paid cells in it (src/aim.stet). The cells on those chains are the ones that still matter.
//
// A walk sets out from each mark, on a thread of its own. Once they've met, each retraces its steps
// from where they did.
import parallel
import ./block { Slots }
import ./chart { Chart }
import ./flood { Flood }
import ./islands { Islands }
import ./links { Cells }

pub type Chains =
  | broken  // No chain joins the marks.
  | free    // One does that has no paid cell.
  // These are the paid cells on every cheapest chain. If they're uncertain, splitting them either
  // clears a chain or makes it dearer, so large cells are split before small ones. Allowing even
  // one more than the cheapest would let in every dead end beside a clear room, and take a hundred
  // times the boxes.
  | paid(List<Cells>)

// This is kept from one generation to the next, to use its memory again.
pub type Survey { from_start: Walk = Walk {}, from_goal: Walk = Walk {} }

pub fn Survey.new() -> Survey { Survey {} }

// The walks can't see each other, so they stop now and then to look. Each first takes this share of
// the steps that they needed last time, and then this much more at a time.
const first_percent = 47
const later_percent = 3
const fewest_steps = 256

pub fn Survey.cheapest_chains(edit self, chart: Chart, islands: Islands) -> Chains {
  @cheapest_paying(block => islands.aim.paid_cells(chart, block), chart, islands)
}

// The paid cells on the cheapest chains that pay for none but these. There has to be such a chain.
pub fn Survey.needed_among(
  edit self,
  allowed: [Cells],
  chart: Chart,
  islands: Islands,
) -> List<Cells> {
  var paid = List<Slots>.filled(chart.live.size, 0)
  for cells in allowed { paid[cells.block] |= cells.slots }
  :paid(needed) = @cheapest_paying(block => paid[block], chart, islands)
    else panic("a chain joins the marks, and needs one of these cells")
  needed
}

// The clear cells on the chains that have fewest of them, and no others. There has to be one.
pub fn Survey.shortest_clear_chains(edit self, chart: Chart) -> List<Cells> {
  :paid(cells) = @cheapest_paying(block => chart.clear[block], chart, Islands.none_in(chart))
    else panic("a clear chain joins the marks")
  cells
}

fn Survey.cheapest_paying(
  edit self,
  paid: pure fn(Int) -> Slots,
  chart: Chart,
  islands: Islands,
) -> Chains {
  last_steps = @from_start.steps() + @from_goal.steps()
  _ = parallel.both_complete(
    () => @from_start.set_out(paid, islands, chart.over_start),
    () => @from_goal.set_out(paid, islands, chart.over_goal),
  )

  if @from_start.has_passed_any(chart.over_goal) { return :free }
  var steps = last_steps * first_percent / 100
  loop {
    _ = parallel.both_complete(
      () => @from_start.go_on(chart, islands, steps),
      () => @from_goal.go_on(chart, islands, steps),
    )

    if @meeting(chart) is some(meeting) { return :paid(@retraced(meeting, chart, islands)) }
    if @from_start.is_over() or @from_goal.is_over() { return :broken }
    steps += max(max(last_steps, steps) * later_percent / 100, fewest_steps)
  }
}

// The cells that are at one point along the cheapest chains, and what each walk paid to reach them.
data Meeting { cells: List<Cells>, from_start: Int, from_goal: Int }

// Every cheapest chain has just one paid cell in each of a walk's rings, up to its own cost.
// Those are the cells of that ring which the other walk came to first.
fn Survey.meeting(self, chart: Chart) -> Meeting? {
  if @from_start.has_passed_any(chart.over_goal) {
    (cost, cells) = try @from_start.first_among(@from_goal.ring(1))
    return Meeting { cells, from_start: cost, from_goal: 1 }
  }

  furthest = @from_start.last_cost()
  (cost, cells) = try @from_goal.first_among(@from_start.ring(furthest))
  Meeting { cells, from_start: furthest, from_goal: cost }
}

fn Survey.retraced(edit self, meeting: Meeting, chart: Chart, islands: Islands) -> List<Cells> {
  (before, after) = parallel.both_complete(
    () => @from_start.retraced(chart, islands, meeting.cells, meeting.from_start),
    () => @from_goal.retraced(chart, islands, meeting.cells, meeting.from_goal),
  )

  before + after[meeting.cells.size..]
}

// The cells that can be reached from the start, for each block. The chains have to be broken.
pub fn Survey.start_side(edit self, chart: Chart, islands: Islands) -> List<Slots> {
  @from_start.go_on(chart, islands, Int.max_value())
  List.filled_by(chart.live.size, block => chart.live[block] & ~@from_start.unreached[block])
}

// A breadth-first search from one mark. Ring n is the paid cells that cost n to reach,
// counting themselves.
type Walk {
  unreached: List<Slots> = [],
  // The cells that it has gone on from, by the remainder of their cost. Neighbors' costs differ by
  // at most 1, so that's enough to find the way back.
  by_cost: [List<Slots>; 3] = [[], [], []],
  // Ring n is rings[ring_ends[n - 1]..ring_ends[n]].
  rings: List<Cells> = [],
  ring_ends: List<Size> = [],
  flood: Flood = Flood(),
}

// Goes as far as the first ring.
simd fn Walk.set_out(edit self, paid: pure fn(Int) -> Slots, islands: Islands, from: [Cells]) {
  count = islands.free.size
  @unreached.clear()
  @unreached.extend(islands.free)
  for block in 0..count { @unreached[block] |= paid(block) }
  for edit cells in @by_cost {
    cells.clear()
    cells.grow_to(count, 0)
  }

  @rings.clear()
  edit reached = @by_cost[0][..]
  @flood.begin(from, islands, edit @rings, edit @unreached, cells => {
    reached[cells.block] |= cells.slots
  })

  @ring_ends = [0, @rings.size]
}

fn Walk.last_cost(self) -> Int { @ring_ends.size - 1 }
fn Walk.ring(self, cost: Int) -> [Cells] { @rings[@ring_ends[cost - 1]..@ring_ends[cost]] }
fn Walk.is_over(self) -> Bool { @ring(@last_cost()).is_empty() }

// How much work it has done.
fn Walk.steps(self) -> Size { @ring_ends.get(@ring_ends.size - 2) else 0 }

fn Walk.has_passed_any(self, wanted: [Cells]) -> Bool {
  wanted.any(cells => @by_cost.any(reached => reached[cells.block] & cells.slots != 0))
}

simd fn Walk.go_on(edit self, chart: Chart, islands: Islands, steps: Int) {
  while @steps() < steps and not @is_over() {
    (cost, first) = (@last_cost(), @steps())
    edit reached = @by_cost[cost % 3][..]
    for cells in @rings[first..] { reached[cells.block] |= cells.slots }
    @flood.spread(chart, islands, edit @rings, first, edit @unreached, cells => {
      reached[cells.block] |= cells.slots
    })

    @ring_ends.push(@rings.size)
  }
}

// The first ring that has any of these paid cells, and which of them it has.
fn Walk.first_among(self, wanted: [Cells]) -> (Int, List<Cells>)? {
  if wanted.all(cells => @unreached[cells.block] & cells.slots == cells.slots) { return none }

  var marked = List<Slots>.filled(@unreached.size, 0)
  for cells in wanted { marked[cells.block] = cells.slots }
  first = @rings.find_where(cells => marked[cells.block] & cells.slots != 0)
    else panic("a paid cell that's been reached is in a ring")
  cost = @ring_ends.partition_point(end => end <= first)
  found = @rings[first..@ring_ends[cost]].filter_map(cells => {
    slots = marked[cells.block] & cells.slots
    if slots == 0 { none } else { Cells { ..cells, slots } }
  })

  (cost, found)
}

// Some cells of one ring, and then the paid cells on the cheapest ways from them to the mark.
simd fn Walk.retraced(
  edit self,
  chart: Chart,
  islands: Islands,
  from: [Cells],
  from_cost: Int,
) -> List<Cells> {
  var found = copy from, first: Size = 0
  for cost in reverse 1..from_cost {
    ring_start = replace(edit first, found.size)
    @flood.spread(chart, islands, edit found, ring_start, edit @by_cost[cost % 3], _ => {})
  }

  found
}
