// Which blocks are beside which, and the cells that share a face there.
import masks
import ./block { Contacts, Slots, between }

// Some cells of one block.
pub data Cells { block: u32, slots: Slots }

pub data Link { from: u32, to: u32, contacts: Contacts }

pub const row_size = 8
pub type Place = Int where 0 <= it < row_size

// A block's links, laid out so that they can all be followed at once. Place 0 has the contacts
// within the block, so `others[0]` is free to say which spare row has more, or 0 if none does. A
// place with no contacts is unused, and any place may still list cells that have been split since.
pub type Row { others: [u32; row_size], contacts: [u8; 8 * row_size] }

pub const bytes_per_row = 12 * row_size

pub inline fn Row.new(block: u32, within: Contacts) -> Row {
  var row = Row { others: [block; row_size], contacts: [0; 8 * row_size] }
  row.put(0, 0, within)
  row
}

inline fn Row.put(edit self, place: Place, other: u32, contacts: Contacts) {
  @others[place] = other
  @contacts.store_le64(8 * place, contacts)
}

// Returns false if the row is full.
pub inline fn Row.add(edit self, link: Link) -> Bool {
  var unused: u32 = 0
  for place in 1..row_size { unused |= u32(@contacts.load_le64(8 * place) == 0) << place }
  if unused == 0 { return false }

  @put(unused.trailing_zeros(), link.to, link.contacts)
  true
}

// Makes room if it has to, by forgetting the cells that aren't in `live` any more.
inline fn Row.squeeze_in(edit self, link: Link, live: [Slots]) -> Bool {
  if @add(link) { return true }
  for place in 1..row_size {
    wanted = between(live[link.from], live[@others[place]])
    @contacts.store_le64(8 * place, @contacts.load_le64(8 * place) & wanted)
  }

  @add(link)
}

// Byte n has the cells of the block in place n that are beside any of these.
inline fn Row.beside(self, slots: Slots) -> u64 {
  masks.bitmask_x64(index => @contacts[index] & slots != 0)
}

// Spare row 0 is never used.
pub type Links { rows: List<Row> = [], spares: List<Row> = [Row(0, 0)] }

pub fn Links.new() -> Links { Links {} }

pub inline fn Links.block_count(self) -> Size { @rows.size }
pub fn Links.spare_count(self) -> Size { @spares.size }

pub fn Links.add_blocks(edit self, rows: [Row]) { @rows.extend(rows) }

// `live` has the cells of each block that haven't been split.
pub simd fn Links.add(edit self, links: [Link], live: [Slots]) {
  for link in links.first_items(16) { @rows.prefetch(link.from) }
  for index, link in links {
    if links.get(index + 16) is some(later) { @rows.prefetch(later.from) }
    edit row = @rows[link.from]
    if row.squeeze_in(link, live) { continue }

    // Only the newest spare row is tried, since one large cell can have any number of neighbors.
    newest = row.others[0]
    if newest != 0 and @spares[newest].squeeze_in(link, live) { continue }

    var spare = Row(link.from, 0)
    spare.others[0] = newest
    spare.put(1, link.to, link.contacts)
    row.others[0] = u32(@spares.size)
    @spares.push(spare)
  }
}

pub inline fn Links.prefetch(self, block: Int) { @rows.prefetch(block) }

// Visits a block's links, including the one to itself. Some may list cells that have been split.
pub inline fn Links.each_link(self, block: u32, visit: fn(u32, Contacts)) {
  var spare = @rows[block].visit_links(block, visit)
  while spare != 0 { spare = @spares[spare].visit_links(block, visit) }
}

inline fn Row.visit_links(self, block: u32, visit: fn(u32, Contacts)) -> u32 {
  for place in 0..row_size {
    visit(if place == 0 { block } else { @others[place] }, @contacts.load_le64(8 * place))
  }

  @others[0]
}

// Visits the cells that share a face with any of these, a block at a time. Some may have been
// split. It also makes visits with no cells, which is quicker than a branch for a caller that has
// none.
pub inline fn Links.each_beside(self, cells: Cells, visit: fn(Cells)) {
  var spare = @rows[cells.block].visit_places(cells, visit)
  while spare != 0 { spare = @spares[spare].visit_places(cells, visit) }
}

// Stores the `open` cells that are beside the wave in `found`, and returns how many items that
// takes. A cell may be there twice. The list is lengthened as needed, and the rest of it means
// nothing.
pub inline fn Links.reach(self, wave: [Cells], open: [Slots], edit found: List<Cells>) -> Size {
  var end: Size = 0
  for index, cells in wave {
    if wave.get(index + 16) is some(later) { @rows.prefetch(later.block) }
    if wave.get(index + 6) is some(later) { @spares.prefetch(@rows[later.block].others[0]) }
    var spare = @rows[cells.block].reach(cells, open, edit found, edit end)
    while spare != 0 {
      spare = @spares[spare].reach(cells, open, edit found, edit end)
    }
  }

  end
}

inline fn Row.reach(
  self,
  from: Cells,
  open: [Slots],
  edit found: List<Cells>,
  edit end: Size,
) -> u32 {
  if found.size < end + row_size { found.grow_to(2 * end + row_size, from) }
  edit room = found[end..end + row_size]
  var count = 0
  spare = @visit_places(from, cells => {
    slots = cells.slots & open[cells.block]
    room[count] = Cells { ..cells, slots }
    count += Int(slots != 0)
  })

  end += count
  spare
}

// Returns the spare row that comes next.
inline fn Row.visit_places(self, cells: Cells, visit: fn(Cells)) -> u32 {
  beside = @beside(cells.slots)
  for place in 0..row_size {
    block = if place == 0 { cells.block } else { @others[place] }
    visit(Cells { block, slots: u8.wrap(beside >> (8 * place)) })
  }

  @others[0]
}
