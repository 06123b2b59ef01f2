// The boxes that aren't blocked, and which of them share a face. Each generation makes a new chart.
//
// Threads only compute pure functions of the last chart, each into a place that's fixed beforehand,
// so the new chart is the same however the work is shared out.
import parallel
import ./barrier { bytes_per_letter }
import ./scene { Scene, Verdict }
import ./space { PoseBox }

pub data Cell { box: PoseBox, verdict: Verdict }

pub type Chart {
  // These are in the order of a proof's letters, so that neighbors tend to be close in memory too.
  pub readonly cells: List<Cell>,
  // Cell i's neighbors are links[link_starts[i]..link_starts[i + 1]].
  link_starts: List<Size>,
  links: List<u32>,
  // This counts every box so far, including those that were blocked or have been split.
  pub readonly boxes_judged: Size,
}

pub data Limits { resolution: Size, memory: Size }
pub type OutOfMemory {}

// A generation halves a chosen box, and then the halves that are still uncertain, this many times.
const cuts_per_generation = 3
const most_pieces = 1 << cuts_per_generation

// How many cells a thread takes at a time.
const splitting_batch = 64
const linking_batch = 1024

pub fn Chart.first(scene: Scene, resolution: Int) -> Chart {
  var cells = List<Cell>()
  boxes = scene.first_boxes()
  for box in boxes { _ = add_pieces(edit cells, box, 0, scene, resolution) }

  var link_starts: List<Size> = [0], links = List<u32>()
  for cell in cells {
    for index, other in cells {
      if cell.box.shares_face(other.box) { links.push(u32(index)) }
    }

    link_starts.push(links.size)
  }

  Chart { cells, link_starts, links, boxes_judged: boxes.size }
}

pub inline fn Chart.neighbors(self, index: Int) -> [u32] {
  @links[@link_starts[index]..@link_starts[index + 1]]
}

// Splits the chosen cells, which have to be uncertain and in order. If that might take more memory
// than is allowed, it fails before allocating it.
pub fn Chart.refined(self, chosen: [u32], scene: Scene, limits: Limits) -> Chart {
  most_added = chosen.size * most_pieces
  ensure_room(@boxes_judged + 2 * most_added, @cells.size + most_added, @links.size, limits)

  batches = parallel.filled_by(chosen.size.ceil_div(splitting_batch), number => {
    @split(chosen.chunk_up_to(number, splitting_batch), scene, limits.resolution)
  })

  boxes_judged = @boxes_judged + batches.sum(batch => batch.boxes_judged)
  successors = @successors(chosen, batches)
  link_starts = @count_links(successors)
  ensure_room(boxes_judged, successors.cells.size, link_starts[successors.cells.size], limits)

  links = @fill_links(successors, link_starts)
  Chart { cells: take successors.cells, link_starts, links, boxes_judged }
}

// A cell takes 36 bytes in each of two charts, and the rest is for the lists that are made from a
// chart. A link takes 4 bytes in each.
const bytes_per_cell = 100
const bytes_per_link = 8

// This goes by counts and not by asking the system, so that it gives up at the same point in every
// run. It leaves room to write out a proof and check it.
fn ensure_room(boxes_judged: Int, cell_count: Int, link_count: Int, limits: Limits) {
  bytes =
    boxes_judged * bytes_per_letter + cell_count * bytes_per_cell + link_count * bytes_per_link
  if bytes > limits.memory or u32.of(boxes_judged) is none { fail OutOfMemory {} }
}

// The pieces of several cells, and how many of them came from each.
type Batch { pieces: List<Cell>, counts: List<u8>, boxes_judged: Size }

fn Chart.split(self, chosen: [u32], scene: Scene, resolution: Int) -> Batch {
  var batch = Batch { pieces: [], counts: [], boxes_judged: 0 }
  for index in chosen {
    Cell { box, verdict } = @cells[index]
    :uncertain(axis) = verdict else panic("only uncertain cells are chosen")
    before = batch.pieces.size
    (lower, upper) = box.halves(axis)
    for half in [lower, upper] {
      batch.boxes_judged += add_pieces(
        edit batch.pieces,
        half,
        cuts_per_generation - 1,
        scene,
        resolution,
      )
    }

    batch.counts.push(u8(batch.pieces.size - before))
  }

  batch
}

// Adds the pieces of a box that aren't blocked, and returns how many boxes it judged.
fn add_pieces(
  edit pieces: List<Cell>,
  box: PoseBox,
  cuts: Int,
  scene: Scene,
  resolution: Int,
) -> Size {
  verdict = scene.judge(box, resolution)
  if verdict is :uncertain(axis) and cuts > 0 {
    (lower, upper) = box.halves(axis)
    in_lower = add_pieces(edit pieces, lower, cuts - 1, scene, resolution)
    return 1 + in_lower + add_pieces(edit pieces, upper, cuts - 1, scene, resolution)
  }

  if verdict is not :blocked { pieces.push(Cell { box, verdict }) }
  1
}

// The next chart's cells. Those that come from old cell i are cells[starts[i]..starts[i + 1]].
type Successors { cells: List<Cell>, starts: List<u32>, was_split: List<Bool> }

fn Chart.successors(self, chosen: [u32], batches: [Batch]) -> Successors {
  var next = Successors { cells: [], starts: [], was_split: List.filled(@cells.size, false) }
  next.cells.reserve_exact(@cells.size - chosen.size + batches.sum(batch => batch.pieces.size))
  next.starts.reserve_exact(@cells.size + 1)

  for number, batch in batches {
    var first_piece = 0
    for position, index in chosen.chunk_up_to(number, splitting_batch) {
      next.keep(@cells[next.starts.size..index])
      count = batch.counts[position]
      next.was_split[index] = true
      next.starts.push(u32(next.cells.size))
      next.cells.extend(batch.pieces[first_piece..first_piece + count])
      first_piece += count
    }
  }

  next.keep(@cells[next.starts.size..])
  next.starts.push(u32(next.cells.size))
  next
}

fn Successors.keep(edit self, cells: [Cell]) {
  for offset in 0..cells.size { @starts.push(u32(@cells.size + offset)) }
  @cells.extend(cells)
}

// Visits the neighbors of a new cell, all of which come from its old cell or that one's neighbors.
inline fn Chart.each_link(self, next: Successors, parent: Int, child: Int, visit: fn(u32)) {
  is_piece = next.was_split[parent]
  if is_piece { next.each_piece_beside(child, parent, visit) }
  for neighbor in @neighbors(parent) {
    if is_piece or next.was_split[neighbor] {
      next.each_piece_beside(child, neighbor, visit)
    } else {
      visit(next.starts[neighbor])
    }
  }
}

inline fn Successors.each_piece_beside(self, child: Int, old_cell: Int, visit: fn(u32)) {
  box = @cells[child].box
  for piece in @starts[old_cell]..@starts[old_cell + 1] {
    if box.shares_face(@cells[piece].box) { visit(piece) }
  }
}

// Where each batch of old cells begins, followed by their end.
fn Chart.batch_bounds(self) -> List<Int> {
  List.filled_by(@cells.size.ceil_div(linking_batch) + 1, n => min(n * linking_batch, @cells.size))
}

// Links are counted before they're stored, so that the memory they need is known exactly.
fn Chart.count_links(self, next: Successors) -> List<Size> {
  parents = @batch_bounds()
  children = parents.map(parent => Int(next.starts[parent]))
  var link_starts = List<Size>.filled(next.cells.size + 1, 0)
  parallel.parts(edit link_starts[1..], children, (number, edit counts) => {
    for parent in parents[number]..parents[number + 1] {
      for child in next.starts[parent]..next.starts[parent + 1] {
        var count = 0
        @each_link(next, parent, child, _ => { count += 1 })
        counts[child - children[number]] = count
      }
    }
  })

  for index in 1..link_starts.size { link_starts[index] += link_starts[index - 1] }
  link_starts
}

fn Chart.fill_links(self, next: Successors, link_starts: [Size]) -> List<u32> {
  parents = @batch_bounds()
  bounds: List<Int> = parents.map(parent => Int(link_starts[next.starts[parent]]))
  var links = List<u32>.filled(link_starts[next.cells.size], 0)
  parallel.parts(edit links, bounds, (number, edit part) => {
    var filled = 0
    for parent in parents[number]..parents[number + 1] {
      for child in next.starts[parent]..next.starts[parent + 1] {
        @each_link(next, parent, child, neighbor => {
          part[filled] = neighbor
          filled += 1
        })
      }
    }
  })

  links
}
