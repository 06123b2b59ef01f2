import random
import ./chart { Limits }
import ./helpers { narrow_stairs, plan_from, random_plan_with_heights }
import ./islands { Islands }
import ./route { flaw_in }
import ./scenes { Scenes }
import ./survey { Survey }

// Refines a chart until a clear chain joins the marks, if one ever does.
fn cleared(scenes: Scenes, resolution: Size) -> Chart? {
  var chart = Chart.first(scenes.all, resolution), islands = Islands(:route), survey = Survey()
  loop {
    islands.catch_up(chart)
    match survey.cheapest_chains(chart, islands) {
      :free => return chart
      :broken => return none
      :paid(cells) => chart.refine(cells, scenes.all, Limits { resolution, memory: 1 << 30 })
    }
  }
}

test "the sofa goes up on its back, round the landing on end, and down on its back" {
  scenes = Scenes.of(plan_from("sofa 2000 900 750\n{narrow_stairs(2400)}"))
  points = route(cleared(scenes, 100) else panic("it fits"), scenes.upright())
  expect flaw_in(points, scenes) == none
  expect points.map(point => point.stance).chunks_by(stance => stance).map(leg => leg[0])
    == [:back, :end, :back, :upright]
  expect count_in(points) == 3
}

test "any clear chain gives a route that passes the check" (seed: u32) {
  set_time_limit(120s)
  var rng = random.new(seed)
  scenes = Scenes.of(plan_from(random_plan_with_heights(edit rng)))
  chart = cleared(scenes, 6000) else return
  expect flaw_in(route(chart, scenes.upright()), scenes) == none
}
