// One step of a breadth-first search, from a ring of uncertain cells to the next.
import parallel
import ./block { Slots, each_slot, only }
import ./chart { Chart }
import ./islands { Islands }
import ./links { Cells, Links }

// The lists here only grow, and have room to spare, so that an item can be stored first and counted
// afterward, with no branch.
pub type Flood {
  found: List<Cells> = [],
  // The free cells that have just been reached.
  landings: List<Cells> = [],
  // The next ring's cells for each block, which is 0 between steps, and the blocks that have any.
  waiting: List<Slots> = [],
  next: List<u32> = [],
  next_size: Size = 0,
}

pub fn Flood.new() -> Flood { Flood {} }

// The shore of a large island makes a ring that's worth sharing among threads, this many at a time.
const batch_size = 512

// Goes on from the end of `rings`, starting at `first`, to the cells that are `open`. It passes
// through free ones, which it visits, and adds the uncertain ones that it stops at to `rings`. None
// of those is open afterward.
pub inline fn Flood.spread(
  edit self,
  chart: Chart,
  islands: Islands,
  edit rings: List<Cells>,
  first: Size,
  edit open: [Slots],
  visit: fn(Cells),
) {
  ring = rings[first..]
  if ring.size < 2 * batch_size {
    var found = @found.take()
    size = chart.links.reach(ring, open, edit found)
    for cells in found[..size] { chart.links.prefetch(cells.block) }
    @admit(found[..size], islands, edit open)
    @found = found
  } else {
    for some_of_ring in ring.chunks(32 * batch_size) {
      batches = parallel.filled_by(some_of_ring.size.ceil_div(batch_size), number => {
        beside(some_of_ring.chunk_up_to(number, batch_size), chart.links, open)
      })

      for batch in batches { @admit(batch, islands, edit open) }
    }
  }

  @finish(islands, edit rings, edit open, visit)
}

// The same, from outside the chart to these cells.
pub inline fn Flood.begin(
  edit self,
  first: [Cells],
  islands: Islands,
  edit rings: List<Cells>,
  edit open: [Slots],
  visit: fn(Cells),
) {
  @waiting.grow_to(open.size, 0)
  @admit(first, islands, edit open)
  @finish(islands, edit rings, edit open, visit)
}

simd fn beside(ring: [Cells], links: Links, open: [Slots]) -> List<Cells> {
  var found = List.filled(2 * ring.size, ring[0])
  size = links.reach(ring, open, edit found)
  found.truncate(size)
  found
}

inline fn Flood.admit(edit self, found: [Cells], islands: Islands, edit open: [Slots]) {
  @make_room(found.size)
  var size = @next_size
  edit next = @next[..]
  edit waiting = @waiting[..]
  for Cells { block, slots } in found {
    free = slots & islands.free[block]
    if free != 0 { @landings.push(Cells { block, slots: free }) }
    paid = (slots ^ free) & open[block]
    open[block] ^= paid
    add_to_ring(Cells { block, slots: paid }, edit waiting, edit next, edit size)
  }

  @next_size = size
}

inline fn Flood.cross(
  edit self,
  island: [Cells],
  free: [Slots],
  edit open: [Slots],
  visit: fn(Cells),
) {
  @make_room(island.size)
  var size = @next_size
  edit next = @next[..]
  edit waiting = @waiting[..]
  for Cells { block, slots } in island {
    reached = slots & open[block]
    open[block] ^= reached
    visit(Cells { block, slots: reached & free[block] })
    add_to_ring(Cells { block, slots: reached & ~free[block] }, edit waiting, edit next, edit size)
  }

  @next_size = size
}

inline fn Flood.make_room(edit self, more: Int) {
  needed = min(@next_size + more, @waiting.size + 1)
  if @next.size < needed { @next.grow_to(needed, 0) }
}

inline fn add_to_ring(cells: Cells, edit waiting: [Slots], edit next: [u32], edit size: Size) {
  next[size] = cells.block
  size += Int((waiting[cells.block] == 0) & (cells.slots != 0))
  waiting[cells.block] |= cells.slots
}

inline fn Flood.finish(
  edit self,
  islands: Islands,
  edit rings: List<Cells>,
  edit open: [Slots],
  visit: fn(Cells),
) {
  while @landings.pop() is some(landing) {
    each_slot(landing.slots, slot => {
      if open[landing.block] & only(slot) == 0 { return }
      @cross(islands.around(landing.block, slot), islands.free, edit open, visit)
    })
  }

  edit waiting = @waiting[..]
  for block in @next[..@next_size] {
    rings.push(Cells { block, slots: waiting[block] })
    waiting[block] = 0
  }

  @next_size = 0
}
