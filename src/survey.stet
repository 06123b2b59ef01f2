// Finds the cheapest chains of cells from the start to the goal, where a chain's cost is the number
// of uncertain cells in it. The cells on those chains are the ones that still matter.
//
// A walk sets out from each mark, on a thread of its own. Once they've met, each retraces its steps
// from where they did.
import parallel
import ./block { Slots, each_slot, only }
import ./chart { Chart }
import ./islands { Islands }
import ./links { Cells }

pub type Chains =
  | broken  // No chain joins the marks.
  | free    // One does that has no uncertain cell.
  // These are the uncertain cells on every cheapest chain. Splitting them either clears a chain or
  // makes it dearer, so large cells are split before small ones. Allowing even one more than the
  // cheapest would let in every dead end beside a clear room, and take a hundred times the boxes.
  | paid(List<Cells>)

// This is kept from one generation to the next, to use its memory again.
pub type Survey { from_start: Walk = Walk {}, from_goal: Walk = Walk {} }

pub fn Survey.new() -> Survey { Survey {} }

// The walks can't see each other, so they stop now and then to look. Each first takes this share of
// the steps that they needed last time, and then this much more at a time.
const first_percent = 47
const later_percent = 3
const fewest_steps = 256

pub fn Survey.cheapest_chains(edit self, chart: Chart, islands: Islands) -> Chains {
  last_steps = @from_start.steps + @from_goal.steps
  var steps = last_steps * first_percent / 100
  _ = parallel.both_complete(
    () => @from_start.set_out(chart, islands, chart.over_start, chart.over_goal, steps),
    () => @from_goal.set_out(chart, islands, chart.over_goal, chart.over_start, steps),
  )

  if @from_start.has_free_chain { return :free }
  loop {
    if @meeting(chart) is some(meeting) { return :paid(@retraced(meeting, chart, islands)) }
    if @from_start.is_over() or @from_goal.is_over() { return :broken }
    steps += max(max(last_steps, steps) * later_percent / 100, fewest_steps)
    _ = parallel.both_complete(
      () => @from_start.go_on(chart, islands, steps),
      () => @from_goal.go_on(chart, islands, steps),
    )
  }
}

// The cells that are at one point along the cheapest chains, and what each walk paid to reach them.
data Meeting { cells: List<Cells>, from_start: Int, from_goal: Int }

// Every cheapest chain has just one uncertain cell in each of a walk's rings, up to its own cost.
// Those are the cells of that ring which the other walk came to first.
fn Survey.meeting(edit self, chart: Chart) -> Meeting? {
  if @from_start.has_reached_any(chart.over_goal) {
    (cost, cells) = try @from_start.first_among(@from_goal.ring(1))
    return Meeting { cells, from_start: cost, from_goal: 1 }
  }

  furthest = @from_start.last_cost()
  (cost, cells) = try @from_goal.first_among(@from_start.ring(furthest))
  Meeting { cells, from_start: furthest, from_goal: cost }
}

fn Survey.retraced(edit self, meeting: Meeting, chart: Chart, islands: Islands) -> List<Cells> {
  (before, after) = parallel.both_complete(
    () => @from_start.retraced(chart, islands, meeting.cells, meeting.from_start),
    () => @from_goal.retraced(chart, islands, meeting.cells, meeting.from_goal),
  )

  meeting.cells + before + after
}

// The cells that can be reached from the start, for each block. The chains have to be broken.
pub fn Survey.start_side(edit self, chart: Chart, islands: Islands) -> List<Slots> {
  @from_start.go_on(chart, islands, Int.max_value())
  List.filled_by(chart.live.size, block => chart.live[block] & ~@from_start.unreached[block])
}

// The cells that are on a free chain, for each block. There has to be such a chain.
pub fn Survey.on_free_chains(self, chart: Chart) -> List<Slots> {
  List.filled_by(chart.live.size, block => {
    chart.live[block]
      & ~(@from_start.unreached[block] | @from_goal.unreached[block])
      & ~chart.uncertain[block]
  })
}

// A breadth-first search from one mark. Ring n is the uncertain cells that cost n to reach,
// counting themselves.
type Walk {
  unreached: List<Slots> = [],
  // The cells that it has gone on from, by the remainder of their cost. Neighbors' costs differ by
  // at most 1, so that's enough to find the way back.
  by_cost: [List<Slots>; 3] = [[], [], []],
  // Ring n is rings[ring_ends[n - 1]..ring_ends[n]].
  rings: List<Cells> = [],
  ring_ends: List<Size> = [],
  flood: Flood = Flood {},
  steps: Size = 0,
  has_free_chain: Bool = false,
}

fn Walk.set_out(edit self, chart: Chart, islands: Islands, from: [Cells], to: [Cells], steps: Int) {
  count = chart.live.size
  @unreached.clear()
  @unreached.extend(islands.free)
  for block in 0..count { @unreached[block] |= chart.uncertain[block] }
  for edit cells in @by_cost {
    cells.clear()
    cells.grow_to(count, 0)
  }

  @flood.waiting.grow_to(count, 0)
  @flood.begin_at(from, edit @unreached)
  @rings.clear()
  @ring_ends = [0]
  @steps = 0
  @add_ring(chart, islands)

  @has_free_chain = to.any(cells => @by_cost[0][cells.block] & cells.slots != 0)
  if not @has_free_chain { @go_on(chart, islands, steps) }
}

fn Walk.last_cost(self) -> Int { @ring_ends.size - 1 }
fn Walk.ring(self, cost: Int) -> [Cells] { @rings[@ring_ends[cost - 1]..@ring_ends[cost]] }
fn Walk.is_over(self) -> Bool { @ring(@last_cost()).is_empty() }

fn Walk.has_reached_any(self, wanted: [Cells]) -> Bool {
  wanted.any(cells => @by_cost.any(reached => reached[cells.block] & cells.slots != 0))
}

simd fn Walk.go_on(edit self, chart: Chart, islands: Islands, steps: Int) {
  while @steps < steps and not @is_over() { @add_ring(chart, islands) }
}

inline fn Walk.add_ring(edit self, chart: Chart, islands: Islands) {
  edit reached = @by_cost[@last_cost() % 3][..]
  @steps += @flood.wave_size
  @flood.spread(chart, islands, edit @unreached, edit @rings, cells => {
    reached[cells.block] |= cells.slots
  })

  @ring_ends.push(@rings.size)
}

// The first ring that has any of these cells, and which of them it has.
fn Walk.first_among(edit self, wanted: [Cells]) -> (Int, List<Cells>)? {
  if wanted.all(cells => @unreached[cells.block] & cells.slots == cells.slots) { return none }

  edit marked = @flood.waiting
  for cells in wanted { marked[cells.block] = cells.slots }
  first = @rings.find_where(cells => marked[cells.block] & cells.slots != 0)
    else panic("an uncertain cell that's been reached is in a ring")
  cost = @ring_ends.partition_point(end => end <= first)
  found = @rings[first..@ring_ends[cost]].filter_map(cells => {
    slots = marked[cells.block] & cells.slots
    if slots == 0 { none } else { Cells { ..cells, slots } }
  })

  for cells in wanted { marked[cells.block] = 0 }
  (cost, found)
}

// The uncertain cells on the cheapest ways back to the mark, from some cells of one ring.
simd fn Walk.retraced(
  edit self,
  chart: Chart,
  islands: Islands,
  from: [Cells],
  from_cost: Int,
) -> List<Cells> {
  var found = List<Cells>()
  @flood.begin_beyond(from)
  for cost in reverse 1..from_cost {
    @flood.spread(chart, islands, edit @by_cost[cost % 3], edit found, _ => {})
  }

  found
}

// Scratch space for finding one ring after another. The lists only grow, and have room to spare, so
// that cells can be stored first and counted afterward, with no branch.
type Flood {
  // The cells to go on from.
  wave: List<Cells> = [],
  wave_size: Size = 0,
  // The cells that have just been reached.
  found: List<Cells> = [],
  found_size: Size = 0,
  // The next ring's cells for each block, which is 0 between rings, and the blocks that have any.
  waiting: List<Slots> = [],
  next: List<u32> = [],
  // The free cells that have just been reached.
  landings: List<Cells> = [],
}

fn Flood.begin_at(edit self, first: [Cells], edit unreached: [Slots]) {
  @found = first.map(cells => Cells { ..cells, slots: cells.slots & unreached[cells.block] })
  for cells in first { unreached[cells.block] &= ~cells.slots }
  (@wave_size, @found_size) = (0, first.size)
}

fn Flood.begin_beyond(edit self, first: [Cells]) {
  @wave = copy first
  (@wave_size, @found_size) = (first.size, 0)
}

// Spreads from the wave through all the free cells that are `open`. The uncertain ones that it
// stops at are added to `ring`, and become the next wave.
inline fn Flood.spread(
  edit self,
  chart: Chart,
  islands: Islands,
  edit open: [Slots],
  edit ring: List<Cells>,
  visit: fn(Cells),
) {
  for cells in @wave[..@wave_size] { visit(cells) }
  found_size = chart.links.reach(@wave[..@wave_size], edit open, edit @found, @found_size)
  var next_size = 0
  @make_room(found_size)
  for Cells { block, slots } in @found[..found_size] {
    chart.links.prefetch(block)
    free = slots & islands.free[block]
    if free != 0 {
      open[block] |= free
      @landings.push(Cells { block, slots: free })
    }

    @next[next_size] = block
    next_size += Int((@waiting[block] == 0) & (slots != free))
    @waiting[block] |= slots ^ free
  }

  while @landings.pop() is some(landing) {
    each_slot(landing.slots, slot => {
      if open[landing.block] & only(slot) == 0 { return }
      island = islands.around(landing.block, slot)
      @make_room(next_size + island.size)
      for Cells { block, slots } in island {
        new = slots & open[block]
        open[block] ^= new
        free = new & islands.free[block]
        visit(Cells { block, slots: free })
        @next[next_size] = block
        next_size += Int((@waiting[block] == 0) & (new != free))
        @waiting[block] |= new ^ free
      }
    })
  }

  for index, block in @next[..next_size] {
    @wave[index] = Cells { block, slots: @waiting[block] }
    @waiting[block] = 0
  }

  ring.extend(@wave[..next_size])
  (@wave_size, @found_size) = (next_size, 0)
}

inline fn Flood.make_room(edit self, size: Int) {
  if @next.size < size { @next.grow_to(size, 0) }
  if @wave.size < size { @wave.grow_to(size, Cells { block: 0, slots: 0 }) }
}
