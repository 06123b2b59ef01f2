import random

test "each block comes out once, with all its cells" (seed: u32) {
  var rng = random.new(seed), gathering = Gathering()
  block_count = 1 + rng.below(100)
  gathering.allow_blocks(block_count)
  for count in [rng.below(10), rng.below(300), rng.below(10)] {
    all = List.filled_by(count, _ => Cells {
      block: u32(rng.below(block_count)),
      slots: u8(rng.below(256)),
    })

    var expected = List<Slots>.filled(block_count, 0), found = List<Cells>()
    for cells in all { expected[cells.block] |= cells.slots & 0x3c }

    for half in [all[..count / 2], all[count / 2..]] {
      gathering.add(half, cells => cells.slots & 0x3c)
    }

    gathering.move_to(edit found)
    expect found.size == expected.count(slots => slots != 0)
    expect Set.of(found).size == found.size
    expect found.all(cells => cells.slots != 0 and cells.slots == expected[cells.block])
  }
}
