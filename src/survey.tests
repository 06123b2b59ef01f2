import random
import ./block { each_slot }
import ./chart { Limits, cell_id }
import ./helpers {
  ample, corner_stairs, plan_from, random_few, random_plan, uncertain_by_block, upright_scene,
}
import ./aim { Aim }
import ./plain
import ./space { PoseBox }

fn boxes_in(chart: Chart, groups: [Cells]) -> List<PoseBox> {
  var boxes = List<PoseBox>()
  for cells in groups {
    each_slot(cells.slots, slot => boxes.push(chart.box_of(cell_id(cells.block, slot))))
  }

  boxes
}

// Splits the cells that `choose` picks in both charts, and compares the two surveys each time. The
// sofa needs a chaise, or the plain chart would have a second copy of each cell.
fn expect_plain_surveys(
  text: Str,
  resolution: Size,
  aim: Aim,
  generations: Int,
  choose: fn(Chart) -> List<Cells>,
) {
  scene = upright_scene(plan_from(text))
  limits = ample(resolution)
  var chart = Chart.first([scene], limits.resolution), islands = Islands(aim), survey = Survey()
  var model = plain.Chart.first([scene], limits.resolution)
  for _ in 0..generations {
    chosen = choose(chart)
    boxes = Set.of(boxes_in(chart, chosen))
    chart.refine(chosen, [scene], limits)
    if aim is :tight_spot { islands = Islands(aim) }
    islands.catch_up(chart)
    before = model
    model = before.refined(index => boxes.has(before.cells[index].box), [scene], limits.resolution)

    expected = plain.Survey.of(model, scene, aim)
    match survey.cheapest_chains(chart, islands) {
      :broken => expect expected.cheapest is none
      :free => expect expected.cheapest == 0
      :paid(cells) => {
        var wanted = Set<PoseBox>()
        for index, cell in model.cells {
          if expected.matters(index) { wanted.add(cell.box) }
        }

        found = boxes_in(chart, cells)
        expect Set.of(found) == wanted and found.size == wanted.size
      }
    }
  }
}

test "whichever cells are split, the survey chooses what the plain one does" (seed: u32, aim: Aim) {
  set_time_limit(120s)
  var rng = random.new(seed)
  text = "{random_plan(edit rng)}chaise left 100 900"
  expect_plain_surveys(text, 30_000, aim, 8, chart => {
    random_few(6, uncertain_by_block(chart), edit rng)
  })
}

test "so it does where a ring is wide enough to share among threads" {
  set_time_limit(120s)
  text = "sofa 1200 700\nchaise left 300 800\n{corner_stairs}"
  expect_plain_surveys(text, 100, :route, 6, uncertain_by_block)
}
