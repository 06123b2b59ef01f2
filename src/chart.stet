// The boxes that aren't blocked, and which of them share a face. A generation adds a block for each
// cell that it splits, and leaves the rest of the chart where it is.
//
// Given a scene for each stance and change, it has a layer of boxes for each. A change's cells are
// linked to those that they overlap in its two stances, so a chain can pass from layer to layer.
//
// Threads only compute pure functions of the chart, each into a place that's fixed beforehand, so
// the chart is the same however the work is shared out.
import parallel
import cpu/simd512
import ./barrier { bytes_per_letter }
import ./block {
  Block, Boxes, Slot, Slots, Split, between, cut_at, each_slot, only, reversed, slot_count,
}
import ./links { Cells, Link, Links, Row, bytes_per_row }
import ./scene { Scene }
import ./space { Axis, Point, PoseBox, span }
import ./splitter { Splitter }
import ./stance { Layer }
import ./trig { full_turn }

// A cell's block and slot in one number.
pub type CellId = u32

pub inline fn cell_id(block: Int, slot: Slot) -> CellId { u32(block * slot_count + slot) }
pub inline fn block_of(cell: CellId) -> u32 { cell / slot_count }
pub inline fn slot_of(cell: CellId) -> Slot { Int(cell % slot_count) }

// The cells of this block are the upright scene's first boxes. Any other layers' roots come next.
pub const root = 0

type Copies = Int where 1 <= it <= 2

// Each list that's not about a mark has an item for each block.
pub type Chart {
  // A symmetric sofa's chart would repeat after half a turn, so only the first copy is kept, with
  // its ends joined. A chain costs the same there, since the marks are at every angle.
  pub readonly copies: Copies,
  pub readonly blocks: List<Block> = [],
  // The cell that the block was made from. It's always in an earlier block, except for a root's.
  pub readonly parents: List<CellId> = [],
  // This is empty if the sofa stays upright.
  layers: List<Layer> = [],
  // The cells that are neither blocked nor split, and then those of them that are clear or
  // uncertain. The rest are too fine.
  pub readonly live: List<Slots> = [],
  pub readonly clear: List<Slots> = [],
  pub readonly uncertain: List<Slots> = [],
  pub readonly links: Links = Links(),
  // The cells that are over each mark, some of which may have been split. The goal's are upright.
  pub readonly over_start: List<Cells> = [],
  pub readonly over_goal: List<Cells> = [],
  // This counts every box so far in every copy, including those that were blocked or have been
  // split.
  pub readonly boxes_judged: Size = 0,
  cell_count: Size = 0,
  // The cells that are being split just now, and the block that the first of them becomes.
  splitting: List<Slots> = [],
  first_child: List<u32> = [],
}

pub data Limits { resolution: Size, memory: Size }
pub type OutOfMemory {}

// A generation is done in rounds, so that the lists that threads hand back stay small.
const round_size = 4096

// How many cells a thread takes at a time.
const batch_size = 64

// `scenes` has either every layer, or just the upright one.
pub fn Chart.first(scenes: [Scene], resolution: Int) -> Chart {
  boxes = scenes[0].first_boxes()
  whole = PoseBox { ..boxes[0], angle: span(0, full_turn) }
  cuts = cut_at(1, :angle) | cut_at(2, :angle) | cut_at(3, :angle)
  copies = if scenes.all(scene => scene.is_symmetric()) { 2 } else { 1 }
  var chart = Chart { copies, parents: List.filled(scenes.size, 0) }
  if scenes.size > 1 { chart.layers = scenes.map(scene => scene.layer) }
  for scene in scenes {
    var split = Split { block: Block { box: whole, cuts } }
    for quarter, box in boxes[..boxes.size / copies] {
      split.set(2 * quarter, scene.judge(box, resolution))
    }

    chart.add(split, scene)
  }

  chart.boxes_judged = scenes.size * boxes.size
  chart.link_roots(Block { box: whole, cuts }.boxes())
  chart
}

// Every root has these cells.
fn Chart.link_roots(edit self, cells: Boxes) {
  faces = cells.contacts(cells, @period())
  @links.add_blocks(List.filled_by(@blocks.size, block => Row(u32(block), faces)))
  for from, layer in @layers {
    for to, other in @layers {
      turn = layer.turn_into(other) else continue
      contacts = cells.overlaps(cells, turn, @period())
      @links.add([Link { from: u32(from), to: u32(to), contacts }], @live)
    }
  }
}

pub inline fn Chart.is_layered(self) -> Bool { not @layers.is_empty() }

pub fn Chart.root_count(self) -> Int {
  if @is_layered() { Layer.all.size } else { 1 }
}

pub inline fn Chart.layer_of(self, block: Int) -> Layer {
  if @is_layered() { @layers[block] } else { :upright }
}

pub fn Chart.period(self) -> i32 { i32(full_turn / @copies) }

pub inline fn Chart.too_fine(self, block: Int) -> Slots {
  @live[block] & ~(@clear[block] | @uncertain[block])
}

pub inline fn Chart.box_of(self, cell: CellId) -> PoseBox {
  @blocks[block_of(cell)].cell(slot_of(cell))
}

// Splits the chosen cells, which have to be uncertain. If that might take more memory than is
// allowed, it fails before allocating it.
pub fn Chart.refine(edit self, chosen: [Cells], scenes: [Scene], limits: Limits) {
  for round in chosen.chunks(round_size) {
    first = @blocks.size
    @number_children(round)
    @ensure_room(0, limits)
    @add_children(first, scenes, limits.resolution)
    @link_children(first, limits)
    for cells in round { @splitting[cells.block] = 0 }
  }
}

// A block's new children are numbered in a row, so that `child_of` can count its way to one.
fn Chart.number_children(edit self, chosen: [Cells]) {
  first = @parents.size
  for cells in chosen { @splitting[cells.block] |= cells.slots }
  for Cells { block, slots } in chosen {
    @live[block] &= ~slots
    @uncertain[block] &= ~slots
    if @first_child[block] >= first { continue }
    @first_child[block] = u32(@parents.size)
    each_slot(@splitting[block], slot => @parents.push(cell_id(block, slot)))
  }

  @cell_count -= @parents.size - first
}

inline fn Chart.child_of(self, block: u32, slot: Slot) -> u32 {
  @first_child[block] + u32((@splitting[block] & (only(slot) - 1)).count_ones())
}

fn Chart.add_children(edit self, first: Int, scenes: [Scene], resolution: Int) {
  parents = @parents[first..]

  // The first generations have few cells, but those are large and slow to judge.
  size = (parents.size / 32).clamp(4, batch_size)
  batches = parallel.filled_by(parents.size.ceil_div(size), number => {
    @splits(parents.chunk_up_to(number, size), scenes, resolution)
  })

  for batch in batches {
    for split in batch {
      layer = @layer_of(block_of(@parents[@blocks.size]))
      if @is_layered() { @layers.push(layer) }
      @add(split, scenes[Int(layer)])
    }
  }
}

simd fn Chart.splits(self, cells: [CellId], scenes: [Scene], resolution: Int) -> List<Split> {
  simd512.enable()
  for cell in cells { @blocks.prefetch(block_of(cell)) }
  var splits = List<Split>()
  splits.reserve_exact(cells.size)
  for run in cells.chunks_by(cell => @layer_of(block_of(cell))) {
    var splitter = Splitter(scenes[Int(@layer_of(block_of(run[0])))], resolution)
    for cell in run {
      axis = @blocks[block_of(cell)].axis_at(slot_count + slot_of(cell))
        else panic("only uncertain cells are chosen")
      splits.push(splitter.split(@box_of(cell), axis))
    }
  }

  splits
}

inline fn Chart.add(edit self, split: Split, scene: Scene) {
  block = split.block
  live = split.clear | split.too_fine | split.uncertain
  note_cells_over(scene.start, block, @blocks.size, edit @over_start)
  if scene.layer is :upright {
    note_cells_over(scene.goal, block, @blocks.size, edit @over_goal)
  }

  @blocks.push(block)
  @live.push(live)
  @clear.push(split.clear)
  @uncertain.push(split.uncertain)
  @splitting.push(0)
  @first_child.push(0)
  @boxes_judged += @copies * block.boxes_judged()
  @cell_count += live.count_ones()
}

inline fn note_cells_over(mark: Point, block: Block, number: Int, edit found: List<Cells>) {
  if not block.box.is_over(mark) { return }
  var slots: Slots = 0
  for slot in 0..slot_count {
    if block.cell(slot).is_over(mark) { slots |= only(slot) }
  }

  found.push(Cells { block: u32(number), slots })
}

// The rows of some new blocks, and the links that they need in other rows.
type Linked { rows: List<Row> = [], others: List<Link> = [] }

fn Chart.link_children(edit self, first: Int, limits: Limits) {
  // A cell can overlap a whole layer, so the links have to be counted before they're even listed.
  if @is_layered() { @ensure_room(@count_nearby(first), limits) }

  batches = parallel.filled_by((@blocks.size - first).ceil_div(batch_size), number => {
    from = first + number * batch_size
    @linked(from, min(from + batch_size, @blocks.size))
  })

  @ensure_room(batches.sum(batch => batch.others.size), limits)
  for batch in batches { @links.add_blocks(batch.rows) }
  for batch in batches { @links.add(batch.others, @live) }
}

simd fn Chart.linked(self, first: Int, end: Int) -> Linked {
  (nearby, ends) = @nearby(first, end)
  var linked = Linked {}, from = 0
  linked.rows.reserve_exact(end - first)
  linked.others.reserve_exact(nearby.size)
  period = @period()
  for block in u32(first)..u32(end) {
    (angle, boxes) = (@blocks[block].box.angle, @blocks[block].boxes())
    layer = @layer_of(block)
    var row = Row(block, boxes.contacts(boxes, none))
    for other in nearby[from..ends[block - first]] {
      theirs = @blocks[other].boxes()
      may_wrap = angle.hull(@blocks[other].box.angle).width() >= period
      faces = if @layer_of(other) != layer {
        turn =
          layer.turn_into(@layer_of(other)) else panic("only a change and its stances are linked")
        boxes.overlaps(theirs, turn, period)
      } else if may_wrap {
        boxes.contacts(theirs, period)
      } else {
        boxes.contacts(theirs, none)
      }

      contacts = faces & between(@live[block], @live[other])
      if contacts == 0 { continue }

      link = Link { from: block, to: other, contacts }
      if not row.add(link) { linked.others.push(link) }
      if other < @links.block_count() {
        linked.others.push(Link { from: other, to: block, contacts: reversed(contacts) })
      }
    }

    linked.rows.push(row)
    from = ends[block - first]
  }

  linked
}

// The blocks that may be beside each new one, and where each one's end. They're the blocks that now
// hold the cells which were beside its parent. Listing them first lets many be fetched at once.
inline fn Chart.nearby(self, first: Int, end: Int) -> (List<u32>, List<Size>) {
  for parent in @parents[first..end] { @links.prefetch(block_of(parent)) }
  var nearby = List<u32>(), ends = List<Size>()
  nearby.reserve_exact(8 * (end - first))
  ends.reserve_exact(end - first)
  for block in first..end {
    @each_nearby(block, other => nearby.push(other))
    ends.push(nearby.size)
  }

  for other in nearby { @blocks.prefetch(other) }
  (nearby, ends)
}

inline fn Chart.each_nearby(self, block: Int, visit: fn(u32)) {
  if @live[block] == 0 { return }
  parent = @parents[block]
  @links.each_beside(Cells { block: block_of(parent), slots: only(slot_of(parent)) }, cells => {
    if cells.slots & @live[cells.block] != 0 { visit(cells.block) }
    each_slot(cells.slots & @splitting[cells.block], slot => {
      child = @child_of(cells.block, slot)
      if @live[child] != 0 { visit(child) }
    })
  })
}

fn Chart.count_nearby(self, first: Int) -> Int {
  var count = 0
  for block in first..@blocks.size {
    @each_nearby(block, _ => { count += 1 })
  }

  count
}

// Apart from its row, a block takes 44 bytes here, 10 in a survey and 6 in the islands. A cell has
// room for an item in both walks' rings and in an island, though an item usually holds several.
const bytes_per_block = 60
const bytes_per_cell = 16

// A layered chart has to keep room for src/changes.stet too, which has a cost for each slot, a few
// bytes more for each block, and cells that are waiting their turn.
const more_per_layered_block = 8 * slot_count + 16
const more_per_layered_cell = 16

// This goes by counts and not by asking the system, so that it gives up at the same point in every
// run. It also gives up once a proof would be too long to check, even with the chart gone.
fn Chart.ensure_room(self, more_links: Int, limits: Limits) {
  block_count = @parents.size
  most_cells = (block_count - @blocks.size) * slot_count
  boxes = @boxes_judged + @copies * 2 * most_cells
  rows = block_count + @links.spare_count() + more_links
  bytes = @bytes_apart_from_links()
    + rows * bytes_per_row
    + most_cells * bytes_per_cell
    + boxes
    + @bytes_to_count_changes(most_cells)
  is_countable =
    u32.of(max(boxes, (block_count + round_size * slot_count) * slot_count)) is not none
  if max(bytes, boxes * bytes_per_letter) > limits.memory or not is_countable {
    fail OutOfMemory {}
  }
}

// These are in smaller lists, which aren't given back to the system when they're freed.
pub fn Chart.bytes_apart_from_links(self) -> Int {
  @parents.size * bytes_per_block + @cell_count * bytes_per_cell + @layers.size
}

fn Chart.bytes_to_count_changes(self, more_cells: Int) -> Int {
  if not @is_layered() { return 0 }
  @parents.size * more_per_layered_block + (@cell_count + more_cells) * more_per_layered_cell
}

// A proof is written from a table of the block that each cell became.
const bytes_to_write_block = 4 * slot_count

// Frees the links, so the chart can't be refined or surveyed afterward. It fails if there's no
// room to write and check the proof. Those add up, together with the rest of the chart, since
// smaller lists aren't given back to the system when they're freed.
pub fn Chart.make_room_for_proof(edit self, limits: Limits) {
  @links = Links()
  for_proof = @blocks.size * bytes_to_write_block + @boxes_judged * bytes_per_letter
  if @bytes_apart_from_links() + for_proof > limits.memory { fail OutOfMemory {} }
}

// Where two cells' lines of descent part: the last block that holds both, and the slot of each.
// They have to be in the same layer.
pub fn Chart.fork(self, first: CellId, second: CellId) -> (CellId, CellId) {
  var a = first, b = second
  while block_of(a) != block_of(b) {
    if a > b { a = @parents[block_of(a)] } else { b = @parents[block_of(b)] }
  }

  (a, b)
}
