import random
import ./helpers { corner_stairs, plan_from }
import ./plain
import ./trig { full_turn }

fn corner() -> Scene {
  Scene.of(plan_from("sofa 1500 700\nchaise left 400 900\n{corner_stairs}"))
}

fn Split.live(self) -> Slots { @clear | @too_fine | @uncertain }

fn Split.cells(self) -> List<plain.Cell> {
  var cells = List<plain.Cell>()
  each_slot(@live(), slot => {
    verdict: Verdict = if @block.axis_at(slot_count + slot) is some(axis) {
      :uncertain(axis)
    } else if @clear & only(slot) != 0 {
      :clear
    } else {
      :too_fine
    }

    cells.push(plain.Cell { box: @block.cell(slot), verdict })
  })

  cells
}

// Splits one random uncertain cell after another, until there's none.
fn descent(scene: Scene, edit rng: random.Rng) -> List<Split> {
  var splits = List<Split>(), box = scene.first_boxes()[rng.below(4)]
  while scene.judge(box, 100) is :uncertain(axis) {
    split = Split.of(box, axis, scene, 100)
    splits.push(split)
    open = split.cells().filter(cell => cell.verdict is :uncertain(_))
    box = (rng.choice(open) else break).box
  }

  splits
}

test "a block holds the cells that plain recursion gives" (seed: u32) {
  scene = corner()
  var rng = random.new(seed)
  for split in descent(scene, edit rng) {
    box = split.block.box
    whole = plain.Chart {
      cells: [plain.Cell { box, verdict: scene.judge(box, 100) }],
      neighbors: [[]],
    }

    expected = whole.refined(_ => true, scene, 100)
    expect split.cells() == expected.cells
    expect split.block.boxes_judged() == expected.boxes_judged
  }
}

test "the contacts between two blocks are the pairs of cells that share a face" (seed: u32) {
  scene = corner()
  var rng = random.new(seed)
  blocks = (descent(scene, edit rng) + descent(scene, edit rng)).map(split => split.block)
  for _ in 0..20 {
    (own, other) = (blocks[rng.below(blocks.size)], blocks[rng.below(blocks.size)])
    contacts = own.boxes().contacts(other.boxes(), full_turn)
    expect reversed(contacts) == other.boxes().contacts(own.boxes(), full_turn)
    for bit in 0..64 {
      expect (contacts >> bit) & 1 == u64(own.cell(bit % 8).shares_face(other.cell(bit / 8)))
    }
  }
}

test "contacts can be cut down to some of the cells on each side" (own: Slots, other: Slots) {
  for bit in 0..64 {
    expect (between(own, other) >> bit) & 1 == u64((own >> (bit % 8)) & (other >> (bit / 8)) & 1)
  }
}
