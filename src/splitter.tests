import random
import ./block { each_slot, only }
import ./helpers { corner_stairs, plan_from, random_plan, upright_scene }
import ./plain
import ./scene { Verdict }
import ./space { Margin, max_margin }
import ./vicinity { capacity }

fn cells_of(split: Split) -> List<plain.Cell> {
  var cells = List<plain.Cell>()
  each_slot(split.clear | split.too_fine | split.uncertain, slot => {
    verdict: Verdict = if split.uncertain & only(slot) != 0 {
      :uncertain(split.block.axis_at(slot_count + slot) else panic("it has no axis"))
    } else if split.clear & only(slot) != 0 {
      :clear
    } else {
      :too_fine
    }

    cells.push(plain.Cell { box: split.block.cell(slot), verdict })
  })

  cells
}

// Splits one random uncertain cell after another, down to the resolution, from each first box.
fn expect_plain_cells(plan: Str, edit rng: random.Rng, margin: Margin = 0) {
  scene = upright_scene(plan_from(plan), margin)
  resolution = [0, 1, 10, 1000][rng.below(4)]
  var splitter = Splitter(scene, resolution)
  for first in scene.first_boxes().repeat(2) {
    var cell = plain.Cell { box: first, verdict: scene.judge(first, resolution) }
    while cell.verdict is :uncertain(axis) {
      split = splitter.split(cell.box, axis)
      expected =
        plain.Chart { cells: [cell], neighbors: [[]] }.refined(_ => true, [scene], resolution)
      expect cells_of(split) == expected.cells
      expect split.block.boxes_judged() == expected.boxes_judged

      open = expected.cells.filter(piece => piece.verdict is :uncertain(_))
      cell = rng.choice(open) else break
    }
  }
}

test "a block holds the cells that plain recursion gives, in any plan" (seed: u32) {
  var rng = random.new(seed)
  expect_plain_cells(random_plan(edit rng), edit rng)
}

table Extreme | text: Str {
  needle      | "sofa 2825 1"
  speck       | "sofa 1 1\nobstacle 500..500 500..500"
  exact       | "sofa 1000 1000"
  largest     | "sofa 100000 70000\nroom -100000..-2000 -100000..100000\nobstacle 9..100000 9..100000"
  furthest    | "sofa 900 900\nchaise left 1 100000\nroom 9000..100000 -100000..100000"
}

test "so it does with the smallest and largest shapes" (extreme: Extreme, seed: u32) {
  var rng = random.new(seed)
  expect_plain_cells("{extreme.text}\n{corner_stairs}", edit rng)
}

test "so it does when the largest margin takes a chaise beyond the largest coordinate" (
  extreme: Extreme,
  seed: u32,
) {
  var rng = random.new(seed)
  expect_plain_cells("{extreme.text}\n{corner_stairs}", edit rng, max_margin)
}

test "so it does among more posts or floors than a vicinity can keep" {
  kind = each("obstacle", "room")
  var rng = random.new(1), plan = "sofa 900 500\nchaise left 300 700\n{corner_stairs}\n"
  for index in 0..capacity + 20 {
    (x, y) = (3000 + 200 * (index % 20), -7000 + 200 * (index / 20))
    size = if kind == "room" { 200 } else { 10 }
    plan.add("{kind} {x}..{x + size} {y}..{y + size}\n")
  }

  expect_plain_cells(plan, edit rng)
}
