import random
import ./space { Rect, boxes_over, span }
import ./trig { full_turn }

// Blocks with random cuts, each in a slot of the one before.
fn descent(edit rng: random.Rng) -> List<Block> {
  var blocks = List<Block>()
  var box = boxes_over(Rect { x: span(-5001, 4000), y: span(-77, 8000) })[rng.below(4)]
  for _ in 0..3 {
    var cuts: Cuts = 0
    for node in 1..slot_count {
      is_there = node == 1 or Block { box, cuts }.axis_at(node / 2) is not none
      if is_there and rng.below(6) > 0 { cuts |= cut_at(node, Axis.all[rng.below(3)]) }
    }

    blocks.push(Block { box, cuts })
    box = Block { box, cuts }.cell(rng.below(slot_count))
  }

  blocks
}

test "a slot's cell is what halving down the tree of cuts gives" (seed: u32, slot: Slot) {
  var rng = random.new(seed)
  for block in descent(edit rng) {
    var box = block.box
    for below in reverse 0..cuts_per_generation {
      axis = block.axis_at((slot_count + slot) >> (below + 1)) else break
      box = if (slot >> below) & 1 == 0 { box.halves(axis).0 } else { box.halves(axis).1 }
    }

    expect block.cell(slot) == box
  }
}

test "the contacts between two blocks are the pairs of cells that share a face" (seed: u32) {
  var rng = random.new(seed)
  blocks = descent(edit rng) + descent(edit rng)
  for _ in 0..20 {
    (own, other) = (blocks[rng.below(blocks.size)], blocks[rng.below(blocks.size)])
    contacts = own.boxes().contacts(other.boxes(), full_turn)
    expect reversed(contacts) == other.boxes().contacts(own.boxes(), full_turn)
    for bit in 0..64 {
      expect (contacts >> bit) & 1 == u64(own.cell(bit % 8).shares_face(other.cell(bit / 8)))
    }
  }
}

test "contacts can be cut down to some of the cells on each side" (own: Slots, other: Slots) {
  for bit in 0..64 {
    expect (between(own, other) >> bit) & 1 == u64((own >> (bit % 8)) & (other >> (bit / 8)) & 1)
  }
}

test "contacts can be read from either side" (contacts: Contacts, own: Slots) {
  for slot in 0..slot_count {
    is_beside = beside_slot(contacts, slot) & own != 0
    expect (touched(contacts, own) & only(slot) != 0) == is_beside
  }
}
