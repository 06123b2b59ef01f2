import random
import ./block { each_slot, only }

const block_count = 40

test "links are kept however many a block has, while cells are split" (seed: u32, count: u8) {
  var rng = random.new(seed), links = Links(), added = List<Link>()
  var live = List<Slots>.filled(block_count, 255)
  links.add_blocks(List.filled_by(block_count, block => Row(u32(block), 0)))
  for _ in 0..count {
    contacts = (u64(1) << rng.below(64)) | (u64(1) << rng.below(64))
    link = Link { from: u32(rng.below(3)), to: u32(rng.below(block_count)), contacts }
    links.add([link], live)
    added.push(link)
    live[rng.below(block_count)] &= ~only(rng.below(8))
  }

  for block in 0..u32(3) {
    each_slot(live[block], slot => {
      var found = List<Slots>.filled(block_count, 0), expected = List<Slots>.filled(block_count, 0)
      links.each_beside(Cells { block, slots: only(slot) }, cells => {
        found[cells.block] |= cells.slots & live[cells.block]
      })

      for link in added.filter(link => link.from == block) {
        each_slot(live[link.to], theirs => {
          if (link.contacts >> (8 * theirs + slot)) & 1 == 1 { expected[link.to] |= only(theirs) }
        })
      }

      expect found == expected
    })
  }
}

test "a full row forgets split cells before it takes a spare" {
  var links = Links(), live = List<Slots>.filled(block_count, 1)
  links.add_blocks([Row(0, 0)])
  for other in 1..u32(block_count) {
    links.add([Link { from: 0, to: other, contacts: 1 }], live)
    live[other] = 0
  }

  expect links.spares.size == 1
}
