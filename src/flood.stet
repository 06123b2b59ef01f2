// One step of a breadth-first search, from a ring of paid cells to the next.
import parallel
import ./block { Slots, each_slot, only }
import ./chart { Chart }
import ./gathering { Gathering }
import ./islands { Islands }
import ./links { Cells, Links }

// This is scratch space, which is kept to use its memory again.
pub type Flood {
  found: List<Cells> = [],
  // The free cells that have just been reached.
  landings: List<Cells> = [],
  next_ring: Gathering = Gathering(),
}

pub fn Flood.new() -> Flood { Flood {} }

// The shore of a large island makes a ring that's worth sharing among threads, this many at a time.
const batch_size = 512

// Goes on from the end of `rings`, starting at `first`, to the cells that are `open`. It passes
// through free ones, which it visits, and adds the paid ones that it stops at to `rings`. None
// of those is open afterward.
pub inline fn Flood.spread(
  edit self,
  chart: Chart,
  islands: Islands,
  edit rings: List<Cells>,
  first: Size,
  edit open: [Slots],
  visit: fn(Cells),
) {
  ring = rings[first..]
  if ring.size < 2 * batch_size {
    var found = @found.take()
    size = chart.links.reach(ring, open, edit found)
    for cells in found[..size] { chart.links.prefetch(cells.block) }
    @admit(found[..size], islands, edit open)
    @found = found
  } else {
    for some_of_ring in ring.chunks(32 * batch_size) {
      batches = parallel.filled_by(some_of_ring.size.ceil_div(batch_size), number => {
        beside(some_of_ring.chunk_up_to(number, batch_size), chart.links, open)
      })

      for batch in batches { @admit(batch, islands, edit open) }
    }
  }

  @finish(islands, edit rings, edit open, visit)
}

// The same, from outside the chart to these cells.
pub inline fn Flood.begin(
  edit self,
  first: [Cells],
  islands: Islands,
  edit rings: List<Cells>,
  edit open: [Slots],
  visit: fn(Cells),
) {
  @next_ring.allow_blocks(open.size)
  @admit(first, islands, edit open)
  @finish(islands, edit rings, edit open, visit)
}

simd fn beside(ring: [Cells], links: Links, open: [Slots]) -> List<Cells> {
  var found = List.filled(2 * ring.size, ring[0])
  size = links.reach(ring, open, edit found)
  found.truncate(size)
  found
}

inline fn Flood.admit(edit self, found: [Cells], islands: Islands, edit open: [Slots]) {
  edit landings = @landings
  @next_ring.add(found, cells => {
    free = cells.slots & islands.free[cells.block]
    if free != 0 { landings.push(Cells { ..cells, slots: free }) }
    paid = (cells.slots ^ free) & open[cells.block]
    open[cells.block] ^= paid
    paid
  })
}

// Crosses the islands that have been reached, and completes the ring with their shores.
inline fn Flood.finish(
  edit self,
  islands: Islands,
  edit rings: List<Cells>,
  edit open: [Slots],
  visit: fn(Cells),
) {
  while @landings.pop() is some(landing) {
    each_slot(landing.slots, slot => {
      if open[landing.block] & only(slot) == 0 { return }
      @next_ring.add(islands.around(landing.block, slot), cells => {
        (reached, free) = (cells.slots & open[cells.block], islands.free[cells.block])
        open[cells.block] ^= reached
        visit(Cells { ..cells, slots: reached & free })
        reached & ~free
      })
    })
  }

  @next_ring.move_to(edit rings)
}
