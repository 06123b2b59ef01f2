// A block is a box that one generation has split, with the cells that came of it. A box is halved
// up to three times over, so a block has eight slots, and a set of its cells is one byte.
import ./lanes { Ordinates }
import ./scene { Verdict }
import ./space { Axis, PoseBox, Span }
import ./trig { full_turn }

pub const cuts_per_generation = 3
pub const slot_count = 1 << cuts_per_generation

pub type Slot = Int where 0 <= it < slot_count

// A bit for each slot. A cell that took fewer than three cuts is in the first slot that it covers.
pub type Slots = u8

pub inline fn only(slot: Slot) -> Slots { u8(1) << slot }

pub inline fn each_slot(slots: Slots, visit: fn(Slot)) {
  var left = slots
  while left != 0 {
    visit(left.trailing_zeros())
    left &= left - 1
  }
}

// The tree of cuts is numbered as a heap is. Node 1 is the whole box, the halves of node n are 2n
// and 2n + 1, and the slots are 8 to 15.
pub type Node = Int where 1 <= it < 2 * slot_count

// Two bits for each node: 0, or else one more than the position of the axis that it's halved along.
// For a slot, that's the axis that a later generation would use.
pub type Cuts = u32

pub inline fn cut_at(node: Node, axis: Axis) -> Cuts { u32(Int(axis) + 1) << (2 * node) }

pub data Block { box: PoseBox, cuts: Cuts }

pub inline fn Block.axis_at(self, node: Node) -> Axis? {
  Axis.all.get(Int((@cuts >> (2 * node)) & 3) - 1)
}

// A block, and what its cells were judged to be. Those that are in none of these are blocked.
pub data Split { block: Block, clear: Slots = 0, too_fine: Slots = 0, uncertain: Slots = 0 }

pub fn Split.set(edit self, slot: Slot, verdict: Verdict) {
  match verdict {
    :clear => @clear |= only(slot)
    :too_fine => @too_fine |= only(slot)
    :uncertain(axis) => {
      @uncertain |= only(slot)
      @block.cuts |= cut_at(slot_count + slot, axis)
    }
    :blocked => {}
  }
}

pub inline fn first_slot(node: Node) -> Slot {
  (node << (cuts_per_generation + 1 - u8(node).bit_width())) - slot_count
}

// How many boxes were judged to make the block: two for each cut.
pub fn Block.boxes_judged(self) -> Size { 2 * ((@cuts | (@cuts >> 1)) & 0x5554).count_ones() }

// What `PoseBox.halves` leaves of a box on the way to a slot, in the round of cuts that has `below`
// more after it. It's none if the box is too narrow for its cut.
spec fn half_toward(slot: Slot, box: PoseBox, cuts: Cuts, below: Int) -> PoseBox? {
  opaque

  require 0 <= below < cuts_per_generation

  axis = Block { box, cuts }.axis_at((slot_count + slot) >> (below + 1)) else return box
  if not box.can_halve(axis) { return none }
  if (slot >> below) & 1 == 0 { box.halves(axis).0 } else { box.halves(axis).1 }
}

spec fn Block.halved_to(self, slot: Slot) -> PoseBox? {
  half = try half_toward(slot, @box, @cuts, 2)
  half_toward(slot, try half_toward(slot, half, @cuts, 1), @cuts, 0)
}

pub inline fn Block.cell(self, slot: Slot) -> PoseBox {
  claim if @halved_to(slot) is some(box) { result == box }

  Boxes { x, y, angle } = @boxes()
  PoseBox { x: x.at(slot), y: y.at(slot), angle: angle.at(slot) }
}

pub data Spans { low: Ordinates, high: Ordinates }

inline fn Spans.at(self, slot: Slot) -> Span { Span { low: @low[slot], high: @high[slot] } }

pub inline fn Spans.middles(self) -> Ordinates {
  var middles = @low
  for slot in 0..slot_count { middles[slot] = (@low[slot] + @high[slot]) >> 1 }
  middles
}

// A span that's too narrow to halve counts as 0.
pub inline fn Spans.widths_to_halve(self) -> [i32; slot_count] {
  var widths = [i32(0); slot_count]
  for slot in 0..slot_count {
    width = @high[slot] - @low[slot]
    widths[slot] = if width >= 2 { width } else { 0 }
  }

  widths
}

// The box that each slot is in.
pub data Boxes { x: Spans, y: Spans, angle: Spans }

spec fn Boxes.has_at(self, slot: Slot, box: PoseBox) -> Bool {
  @x.has_at(slot, box.x) and @y.has_at(slot, box.y) and @angle.has_at(slot, box.angle)
}

spec fn Spans.has_at(self, slot: Slot, range: Span) -> Bool {
  @low[slot] == range.low and @high[slot] == range.high
}

pub inline fn Boxes.all(box: PoseBox) -> Boxes {
  Boxes {
    x: Spans { low: [box.x.low; slot_count], high: [box.x.high; slot_count] },
    y: Spans { low: [box.y.low; slot_count], high: [box.y.high; slot_count] },
    angle: Spans { low: [box.angle.low; slot_count], high: [box.angle.high; slot_count] },
  }
}

// Makes one round of cuts, after which `below` more are left.
pub inline fn Boxes.halve(edit self, cuts: Cuts, below: Int) {
  require 0 <= below < cuts_per_generation

  claim every slot: Slot {
    every box: PoseBox {
      if (old self).has_at(slot, box) and half_toward(slot, box, cuts, below) is some(half) {
        @has_at(slot, half)
      }
    }
  }

  var axes = [u32(0); slot_count]
  for slot in 0..slot_count {
    axes[slot] = (cuts >> (2 * ((slot_count + slot) >> (below + 1)))) & 3
  }

  @x.halve(axes, 1, below)
  @y.halve(axes, 2, below)
  @angle.halve(axes, 3, below)
}

inline fn Spans.halve(edit self, axes: [u32; slot_count], axis: u32, below: Int) {
  require 0 <= below < cuts_per_generation

  middles = @middles()
  for slot in 0..slot_count {
    middle = middles[slot]
    is_upper = (slot >> below) & 1 == 1
    @low[slot] = if (axes[slot] == axis) & is_upper { middle } else { @low[slot] }
    @high[slot] = if (axes[slot] == axis) & (not is_upper) { middle } else { @high[slot] }
  }
}

pub inline fn Block.boxes(self) -> Boxes {
  claim every slot: Slot {
    if @halved_to(slot) is some(box) { result.has_at(slot, box) }
  }

  var boxes = Boxes.all(@box)
  boxes.halve(@cuts, 2)
  boxes.halve(@cuts, 1)
  boxes.halve(@cuts, 0)
  boxes
}

// Which cells of one block share a face with which of another. Byte n has the first block's cells
// that are beside the other's slot n.
pub type Contacts = u64

spec fn has_contact(contacts: Contacts, own: Slot, other: Slot) -> Bool {
  (contacts >> (8 * other + own)) & 1 == 1
}

// This is `PoseBox.shares_face` for all 64 pairs of slots. If there's a `period`, that angle
// meets 0.
pub inline fn Boxes.contacts(self, other: Boxes, period: i32?) -> Contacts {
  claim every own: Slot {
    every theirs: Slot {
      has_contact(result, own, theirs) == @share_face(own, other, theirs, period)
    }
  }

  var beside = [u32(0); slot_count]
  for own in 0..slot_count {
    invariant every theirs: Slot { @are_listed(beside[theirs], own, other, theirs, period) }

    for k in 0..slot_count {
      beside[k] = with_bit(beside[k], own, @share_face(own, other, k, period))
    }
  }

  low_bytes(beside)
}

// Whether the bits are those of the first `count` slots that are beside one of the other block's.
spec fn Boxes.are_listed(self, bits: u32, count: Int, other: Boxes, k: Slot, period: i32?) -> Bool {
  every own: Slot {
    has_bit(bits, own) == (own < count and @share_face(own, other, k, period))
  }
}

spec fn has_bit(bits: u32, slot: Slot) -> Bool {
  opaque
  (bits >> slot) & 1 == 1
}

inline fn with_bit(bits: u32, slot: Slot, is_set: Bool) -> u32 {
  claim every other in 0..8 {
    has_bit(result, other) == (has_bit(bits, other) or (is_set and other == slot))
  }

  bits | if is_set { u32(1) << slot } else { 0 }
}

inline fn low_bytes(beside: [u32; slot_count]) -> Contacts {
  claim every own in 0..8 {
    every k in 0..8 { has_contact(result, own, k) == has_bit(beside[k], own) }
  }

  var bytes = [u8(0); slot_count]
  for k in 0..slot_count { bytes[k] = u8(beside[k] & 0xff) }
  bytes.load_le64(0)
}

inline fn Boxes.share_face(self, own: Slot, other: Boxes, k: Slot, period: i32?) -> Bool {
  (in_x, in_y) = (@x.shared_width(own, other.x, k), @y.shared_width(own, other.y, k))
  var in_angle = @angle.shared_width(own, other.angle, k)
  if period is some(turn) {
    hull = max(@angle.high[own], other.angle.high[k]) - min(@angle.low[own], other.angle.low[k])
    in_angle = if hull == turn { 0 } else { in_angle }
  }

  // The least of the three has to be 0, and the middle one more.
  (less, more) = (min(in_x, in_y), max(in_x, in_y))
  (min(less, in_angle) == 0) & (max(less, min(more, in_angle)) > 0)
}

pub proof fn contacts_are_shared_faces(
  ours: Boxes,
  own: Slot,
  a: PoseBox,
  other: Boxes,
  theirs: Slot,
  b: PoseBox,
) {
  require ours.has_at(own, a), other.has_at(theirs, b)

  claim ours.share_face(own, other, theirs, full_turn) == a.shares_face(b)
  claim if a.angle.hull(b.angle).width() < full_turn {
    ours.share_face(own, other, theirs, none) == a.shares_face(b)
  }
}

// Which cells have poses in common, and not just a face, with which of a block in another layer.
// These are turned first, and their angles repeat after `period`.
pub inline fn Boxes.overlaps(self, other: Boxes, turn: Int, period: i32) -> Contacts {
  var angle = @angle
  for k in 0..slot_count {
    low = (@angle.low[k] + turn).floor_mod(period)
    (angle.low[k], angle.high[k]) = (i32(low), i32(low + @angle.high[k] - @angle.low[k]))
  }

  var over = [u32(0); slot_count]
  for own in 0..slot_count {
    for k in 0..slot_count {
      in_area = min(@x.shared_width(own, other.x, k), @y.shared_width(own, other.y, k))
      over[k] = with_bit(over[k], own, min(in_area, angle.shared_width(own, other.angle, k)) > 0)
    }
  }

  low_bytes(over)
}

inline fn Spans.shared_width(self, own: Slot, other: Spans, theirs: Slot) -> i32 {
  min(@high[own], other.high[theirs]) - max(@low[own], other.low[theirs])
}

const each_byte: u64 = 0x0101_0101_0101_0101

// The same contacts, as the other block sees them. This transposes a matrix of 8 by 8 bits.
pub inline fn reversed(contacts: Contacts) -> Contacts {
  claim every own in 0..8 {
    every other in 0..8 {
      has_contact(result, other, own) == has_contact(contacts, own, other)
    }
  }

  swap_bits(
    swap_bits(swap_bits(contacts, 0x00aa_00aa_00aa_00aa, 7), 0x0000_cccc_0000_cccc, 14),
    0x0000_0000_f0f0_f0f0,
    28,
  )
}

inline fn swap_bits(bits: u64, lower: u64, distance: Int) -> u64 {
  require 0 <= distance < 64

  different = (bits ^ (bits >> distance)) & lower
  bits ^ different ^ (different <<% distance)
}

const whole_bytes: List<u64> = List.filled_by(256, slots => reversed(each_byte * u64(slots)))

// Every contact that there could be between these cells of two blocks.
pub inline fn between(own: Slots, other: Slots) -> Contacts {
  (each_byte * u64(own)) & whole_bytes[other]
}

// The first block's cells that are beside one slot of the other.
pub inline fn beside_slot(contacts: Contacts, slot: Slot) -> Slots {
  u8.wrap(contacts >> (8 * slot))
}

// The other block's cells that are beside any of these.
pub inline fn touched(contacts: Contacts, own: Slots) -> Slots {
  claim every slot in 0..8 {
    (result & only(slot) != 0) == (beside_slot(contacts, slot) & own != 0)
  }

  low_bits = each_byte * 0x7f
  wanted = contacts & (each_byte * u64(own))
  nonzero = (((wanted & low_bits) + low_bits) | wanted) & ~low_bits
  u8((nonzero *% 0x0002_0408_1020_4081) >> 56)
}
