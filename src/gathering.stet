// Collects cells that come in any order, perhaps twice, into a list with one item for each block.
import ./block { Slots }
import ./links { Cells }

// `blocks[..size]` are the blocks whose `slots` aren't 0. The list has room to spare, so that a
// block can be stored first and counted afterward, with no branch.
pub type Gathering { slots: List<Slots> = [], blocks: List<u32> = [], size: Size = 0 }

pub fn Gathering.new() -> Gathering { Gathering {} }

pub fn Gathering.allow_blocks(edit self, count: Int) { @slots.grow_to(count, 0) }

// Adds those of each item's cells that `keep` returns.
pub inline fn Gathering.add(edit self, all: [Cells], keep: fn(Cells) -> Slots) {
  room = min(@size + all.size, @slots.size + 1)
  if @blocks.size < room { @blocks.grow_to(room, 0) }

  var size = @size
  edit slots = @slots[..]
  edit blocks = @blocks[..]
  for cells in all {
    kept = keep(cells)
    blocks[size] = cells.block
    size += Int((slots[cells.block] == 0) & (kept != 0))
    slots[cells.block] |= kept
  }

  @size = size
}

// Leaves the gathering empty.
pub inline fn Gathering.move_to(edit self, edit list: List<Cells>) {
  first = list.size
  list.grow_by(@size, Cells { block: 0, slots: 0 })
  edit slots = @slots[..]
  edit added = list[first..]
  for index, block in @blocks[..@size] {
    added[index] = Cells { block, slots: slots[block] }
    slots[block] = 0
  }

  @size = 0
}
