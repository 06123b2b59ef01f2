import random
import ./chart { CellId, Limits, block_of, cell_id, slot_of }
import ./helpers {
  ample, plan_from, random_few, random_plan, random_plan_with_heights, uncertain_by_block,
}
import ./scenes { Scenes }

fn live_cells(chart: Chart, cells: Cells) -> List<CellId> {
  var found = List<CellId>()
  each_slot(cells.slots & chart.live[cells.block], slot => found.push(cell_id(cells.block, slot)))
  found
}

// The free cells that are joined to one, and the paid cells beside them.
fn flooded(chart: Chart, islands: Islands, first: CellId) -> List<CellId> {
  free = islands.free
  var found = Set.of([first]), waiting: List<CellId> = [first]
  while waiting.pop() is some(from) {
    chart.links.each_beside(Cells { block: block_of(from), slots: only(slot_of(from)) }, cells => {
      slots = cells.slots & (free[cells.block] | islands.aim.paid_cells(chart, cells.block))
      for cell in live_cells(chart, Cells { ..cells, slots }) {
        if not found.has(cell) and free[cells.block] & only(slot_of(cell)) != 0 {
          waiting.push(cell)
        }

        found.add(cell)
      }
    })
  }

  found.keys().sorted()
}

test "however a chart grows, an island and its shore are what a flood finds" (seed: u32, aim: Aim) {
  set_time_limit(120s)
  var rng = random.new(seed), islands = Islands(aim)
  scenes = Scenes.of(
    plan_from(
      if seed % 2 == 0 { random_plan(edit rng) } else { random_plan_with_heights(edit rng) }
    )
  ).all
  limits = ample(60_000)
  var chart = Chart.first(scenes, limits.resolution)
  for _ in 0..12 {
    chart.refine(random_few(8, uncertain_by_block(chart), edit rng), scenes, limits)
    if rng.below(3) > 0 and aim is not :tight_spot { islands.catch_up(chart) }
  }

  islands.catch_up(chart)
  for block, free in islands.free {
    each_slot(free, slot => {
      if rng.below(islands.island_of.size) >= 20 { return }
      listed = islands.around(u32(block), slot).flat_map(cells => live_cells(chart, cells))
      expect Set.of(listed).keys().sorted() == flooded(chart, islands, cell_id(block, slot))
    })
  }
}
