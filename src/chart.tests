import random
import ./helpers { corner_stairs, plan_from }

const plenty = Limits { resolution: 100, memory: 1 << 30 }

fn corner() -> Scene { Scene.of(plan_from("sofa 1500 700\n{corner_stairs}")) }

fn uncertain_cells(chart: Chart, is_wanted: fn() -> Bool) -> List<u32> {
  var found = List<u32>()
  for index, cell in chart.cells {
    if cell.verdict is :uncertain(_) and is_wanted() { found.push(u32(index)) }
  }

  found
}

fn expect_exact_links(chart: Chart) {
  for index, cell in chart.cells {
    var expected = List<u32>()
    for other_index, other in chart.cells {
      if cell.box.shares_face(other.box) { expected.push(u32(other_index)) }
    }

    expect chart.neighbors(index).sorted() == expected
  }
}

test "whichever cells are split, the links join exactly the cells that share a face" (seed: u8) {
  scene = corner()
  var rng = random.new(seed), chart = Chart.first(scene, plenty.resolution)
  for _ in 0..6 {
    chosen = uncertain_cells(chart, () => rng.below(chart.cells.size) < 4)
    chart = chart.refined(chosen, scene, plenty)
  }

  expect_exact_links(chart)
}

test "a chart of several batches has the cells and links that plain recursion gives" {
  scene = corner()
  var chart = Chart.first(scene, plenty.resolution)
  for _ in 0..4 {
    chart = chart.refined(uncertain_cells(chart, () => true), scene, plenty)
  }

  expect chart.cells.size > 2 * linking_batch

  var expected = List<Cell>(), judged = 0
  for box in scene.first_boxes() {
    judged += add_pieces(edit expected, box, 4 * cuts_per_generation, scene, plenty.resolution)
  }

  expect chart.cells == expected and chart.boxes_judged == judged
  expect_exact_links(chart.refined(uncertain_cells(chart, () => true)[..100], scene, plenty))
}

test "a generation that might not fit is refused" {
  scene = corner()
  chart = Chart.first(scene, plenty.resolution)
  expect chart.refined([0], scene, Limits { ..plenty, memory: 1000 }) fails OutOfMemory {}
}
