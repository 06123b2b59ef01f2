import bytes
import random
import ./helpers {
  ample, corner_stairs, narrow_stairs, plan_from, random_few, uncertain_by_cell, upright_scene,
}
import ./islands { Islands }
import ./plain
import ./scenes { Scenes }
import ./survey { Survey }

const plenty = ample()

fn corner() -> List<Scene> {
  [upright_scene(plan_from("sofa 1500 700\nchaise left 400 900\n{corner_stairs}"))]
}

// These are in the order of a proof's letters, as the plain chart's are.
fn Chart.live_cells(self) -> List<CellId> {
  var found = List<CellId>()
  for block, live in @live { each_slot(live, slot => found.push(cell_id(block, slot))) }
  found.sort_with((a, b) => @fork(a, b).0 < @fork(a, b).1)
  found
}

fn Chart.neighbors(self, cell: CellId) -> List<CellId> {
  var found = List<CellId>()
  @links.each_beside(Cells { block: block_of(cell), slots: only(slot_of(cell)) }, cells => {
    each_slot(cells.slots & @live[cells.block], slot => found.push(cell_id(cells.block, slot)))
  })

  found.sorted()
}

test "whichever cells are split, the links join exactly the cells that share a face" (seed: u8) {
  scenes = corner()
  var rng = random.new(seed), chart = Chart.first(scenes, plenty.resolution)
  for _ in 0..6 {
    chart.refine(random_few(4, uncertain_by_cell(chart), edit rng), scenes, plenty)
  }

  cells = chart.live_cells().sorted().map(cell => (cell, chart.box_of(cell)))
  for (cell, box) in cells {
    expected = cells.filter(other => box.shares_face(other.1))
    expect chart.neighbors(cell) == expected.map(other => other.0)
  }
}

test "so they do among layers, where a change joins the cells that it overlaps" (seed: u8) {
  scenes = Scenes.of(plan_from("sofa 2000 900 750\n{narrow_stairs(2400)}")).all
  var rng = random.new(seed), chart = Chart.first(scenes, plenty.resolution)
  for _ in 0..6 {
    chart.refine(random_few(6, uncertain_by_cell(chart), edit rng), scenes, plenty)
  }

  var cells = List<(CellId, Layer, PoseBox)>()
  for block, live in chart.live {
    each_slot(
      live,
      slot => cells.push(
        (cell_id(block, slot), chart.layer_of(block), chart.blocks[block].cell(slot))
      ),
    )
  }

  // The chart only has the first half turn.
  for (cell, layer, box) in cells {
    turned = PoseBox { ..box, angle: span(box.angle.low + 180_000, box.angle.high + 180_000) }
    expected = cells.filter(((_, other_layer, other)) => {
      [box, turned].any(own => plain.are_neighbors(layer, own, other_layer, other))
    })

    expect chart.neighbors(cell) == expected.map(other => other.0)
  }
}

test "a chart of several rounds has the cells and links of the plain one" {
  set_time_limit(120s)
  scenes = corner()
  var chart = Chart.first(scenes, plenty.resolution), chosen = List<Cells>()
  var expected = plain.Chart.first(scenes, plenty.resolution)
  while chosen.size <= round_size {
    chosen = uncertain_by_cell(chart)
    chart.refine(chosen, scenes, plenty)
    expected = expected.refined(_ => true, scenes, plenty.resolution)
  }

  cells = chart.live_cells()
  expect chart.boxes_judged == expected.boxes_judged and chart.cell_count == cells.size
  expect cells.map(cell => chart.box_of(cell)) == expected.cells.map(cell => cell.box)
  for index, cell in cells {
    expect chart.neighbors(cell) == expected.neighbors[index].map(other => cells[other]).sorted()
  }
}

test "a generation that might not fit is refused" {
  scenes = corner()
  var chart = Chart.first(scenes, plenty.resolution)
  chosen = uncertain_by_cell(chart)
  expect chart.refine(chosen, scenes, Limits { ..plenty, memory: 1000 }) fails OutOfMemory {}
}

test "a proof is refused if there's only room for its check once the whole chart is gone" {
  var chart = Chart.first(corner(), plenty.resolution)
  chart.make_room_for_proof(plenty)
  just_letters = Limits { ..plenty, memory: chart.boxes_judged * bytes_per_letter }
  expect chart.make_room_for_proof(just_letters) fails OutOfMemory {}
}

test "a proof is refused if there's room to check it, but not to write it as well" {
  var chart = Chart.first(corner(), plenty.resolution)
  to_check = chart.bytes_apart_from_links() + chart.boxes_judged * bytes_per_letter
  expect chart.make_room_for_proof(Limits { ..plenty, memory: to_check }) fails OutOfMemory {}
}

fn size_of<T: Owned>(value: T) -> Int { bytes.memory_size(value) else panic("it can be measured") }

// The counts have about a tenth to spare here, so this fails if the lists outgrow them.
test "the bytes that the cap counts cover what the search holds" {
  set_time_limit(120s)
  sofa = each("1228 800", "1900 900 800", "1500 700\nchaise left 400 900")
  scenes = Scenes.of(plan_from("sofa {sofa}\n{corner_stairs}")).all
  var chart = Chart.first(scenes, plenty.resolution), islands = Islands(:route), survey = Survey()
  while chart.blocks.size < 5000 {
    chart.refine(uncertain_by_cell(chart), scenes, plenty)
    islands.catch_up(chart)
    _ = survey.cheapest_chains(chart, islands)
  }

  rows = chart.links.block_count() + chart.links.spare_count()
  expect size_of(chart.links) / rows == bytes_per_row
  expect size_of(chart) - size_of(chart.links) + size_of(islands) + size_of(survey)
    <= chart.bytes_apart_from_links()
}
