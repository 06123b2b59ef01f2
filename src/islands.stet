// An island is a set of free cells that are joined to each other, so that a chain crosses all of it
// at no cost. Free cells are never split, so islands only grow and merge. Keeping them from one
// generation to the next saves a survey from creeping across each of them a cell at a time.
import parallel
import ./aim { Aim }
import ./block { Contacts, Slot, Slots, beside_slot, each_slot, only, reversed, touched }
import ./chart { Chart }
import ./gathering { Gathering }
import ./links { Cells }

type IslandId = u32

// These are the island's own cells, and the paid ones beside them. Some may be listed twice,
// or have been split since it was last tidied.
type Island { cells: List<Cells> = [], tidy_size: Size = 0 }

pub type Islands {
  pub readonly aim: Aim,
  // For each block, the cells that cost nothing to pass through, and how many come before them.
  pub readonly free: List<Slots> = [],
  first_number: List<u32> = [],
  // For each free cell, by its number.
  island_of: List<IslandId> = [],
  all: List<Island> = [],
  unused: List<IslandId> = [],
  gathering: Gathering = Gathering(),
}

pub fn Islands.new(aim: Aim) -> Islands { Islands { aim } }

// For a survey in which no cell is free.
pub fn Islands.none_in(chart: Chart) -> Islands {
  Islands { aim: :route, free: List.filled(chart.live.size, 0) }
}

// The island that a free cell is in, together with its shore.
pub inline fn Islands.around(self, block: u32, slot: Slot) -> [Cells] {
  @all[@island_of[@number(block, slot)]].cells
}

inline fn Islands.number(self, block: u32, slot: Slot) -> u32 {
  @first_number[block] + u32((@free[block] & (only(slot) - 1)).count_ones())
}

// How many blocks a thread takes at a time, and how many are done before its results are used.
const batch_size = 256
const round_size = 64 * batch_size

// Takes in the blocks that the chart has gained.
pub fn Islands.catch_up(edit self, chart: Chart) {
  // A tight spot's free cells could be split, so its islands are only made from a finished chart.
  require @aim is not :tight_spot or @free.is_empty()

  @gathering.allow_blocks(chart.live.size)
  for first in @free.size..chart.live.size by round_size {
    end = min(first + round_size, chart.live.size)
    @number_cells(chart, first, end)
    for batch in in_batches(first, end, (from, to) => @joins(chart, from, to)) { @join_all(batch) }
    for batch in in_batches(first, end, (from, to) => @shores(chart, from, to)) {
      for shore in batch { @add(shore.island, shore.cells, chart) }
    }
  }
}

inline fn in_batches<T>(first: Int, end: Int, work: pure fn(u32, u32) -> T) -> List<T> {
  parallel.filled_by((end - first).ceil_div(batch_size), number => {
    from = first + number * batch_size
    work(u32(from), u32(min(from + batch_size, end)))
  })
}

fn Islands.number_cells(edit self, chart: Chart, first: Int, end: Int) {
  var count = @island_of.size
  for block in first..end {
    free = @aim.free_cells(chart, block)
    @free.push(free)
    @first_number.push(u32(count))
    count += free.count_ones()
  }
}

// The new free cells in order, and the numbers of each one's earlier free neighbors.
type Joins { cells: List<(Cells, u32)> = [], neighbors: List<u32> = [] }

simd fn Islands.joins(self, chart: Chart, first: u32, end: u32) -> Joins {
  var joins = Joins {}
  for block in first..end {
    each_slot(@free[block], slot => {
      own = Cells { block, slots: only(slot) }
      chart.links.each_beside(own, cells => {
        if cells.slots == 0 or cells.block > block { return }
        earlier = if cells.block == block { only(slot) - 1 } else { 255 }
        each_slot(cells.slots & @free[cells.block] & earlier, other => {
          joins.neighbors.push(@number(cells.block, other))
        })
      })

      joins.cells.push((own, u32(joins.neighbors.size)))
    })
  }

  joins
}

fn Islands.join_all(edit self, joins: Joins) {
  for neighbor in joins.neighbors { @island_of.prefetch(neighbor) }
  var first = 0
  for (cell, end) in joins.cells {
    var island = if first == end { @new_island() } else { @island_of[joins.neighbors[first]] }
    for neighbor in joins.neighbors[first..end] {
      if @island_of[neighbor] != island { island = @merged(island, @island_of[neighbor]) }
    }

    @island_of.push(island)
    @all[island].add(cell)
    first = end
  }
}

fn Islands.new_island(edit self) -> IslandId {
  if @unused.pop() is some(island) { return island }
  @all.push(Island {})
  u32(@all.size - 1)
}

// The smaller island moves into the larger, so that no cell moves often.
fn Islands.merged(edit self, a: IslandId, b: IslandId) -> IslandId {
  (smaller, larger) = if @all[a].cells.size < @all[b].cells.size { (a, b) } else { (b, a) }
  moved = replace(edit @all[smaller], Island {})
  for Cells { block, slots } in moved.cells {
    each_slot(slots & @free[block], slot => { @island_of[@number(block, slot)] = larger })
  }

  @all[larger].cells.extend(moved.cells)
  @all[larger].tidy_size += moved.tidy_size
  @unused.push(smaller)
  larger
}

// Some paid cells that are beside an island.
data Shore { island: IslandId, cells: Cells }

// Each link is looked at from its later block.
simd fn Islands.shores(self, chart: Chart, first: u32, end: u32) -> List<Shore> {
  var found = List<Shore>()
  for block in first..end {
    chart.links.each_link(block, (other, contacts) => {
      if other > block { return }
      @add_shores(
        other,
        Cells { block, slots: @aim.paid_cells(chart, block) },
        contacts,
        edit found,
      )
    })

    if @free[block] == 0 { continue }
    chart.links.each_link(block, (other, contacts) => {
      if other >= block { return }
      paid = Cells { block: other, slots: @aim.paid_cells(chart, other) }
      @add_shores(block, paid, reversed(contacts), edit found)
    })
  }

  found
}

// `contacts` are from the paid cells' block to the other.
inline fn Islands.add_shores(
  self,
  block: u32,
  paid: Cells,
  contacts: Contacts,
  edit found: List<Shore>,
) {
  each_slot(@free[block] & touched(contacts, paid.slots), slot => {
    island = @island_of[@number(block, slot)]
    cells = Cells { ..paid, slots: beside_slot(contacts, slot) & paid.slots }
    if edit found.last() is some(last)
        and last.island == island
        and last.cells.block == cells.block {
      last.cells.slots |= cells.slots
    } else {
      found.push(Shore { island, cells })
    }
  })
}

inline fn Islands.add(edit self, island: IslandId, cells: Cells, chart: Chart) {
  edit grown = @all[island]
  grown.add(cells)
  if grown.cells.size > 2 * grown.tidy_size + 16 { grown.tidy(chart.live, edit @gathering) }
}

inline fn Island.add(edit self, cells: Cells) {
  if edit @cells.last() is some(last) and last.block == cells.block {
    last.slots |= cells.slots
  } else {
    @cells.push(cells)
  }
}

// Leaves one item for each block, and none for cells that have been split.
fn Island.tidy(edit self, live: [Slots], edit gathering: Gathering) {
  gathering.add(@cells, cells => cells.slots & live[cells.block])
  @cells.clear()
  gathering.move_to(edit @cells)
  @tidy_size = @cells.size
}
