import random
import ./helpers { ample, narrow_stairs, plan_from, random_plan_with_heights }
import ./islands { Islands }
import ./route { flaw_in }
import ./scenes { Scenes }
import ./survey { Survey }

// Refines a chart until a clear chain joins the marks, if one ever does.
fn cleared(scenes: Scenes, resolution: Size) -> Chart? {
  var chart = Chart.first(scenes.all, resolution), islands = Islands(:route), survey = Survey()
  loop {
    islands.catch_up(chart)
    match survey.cheapest_chains(chart, islands) {
      :free => return chart
      :broken => return none
      :paid(cells) => chart.refine(cells, scenes.all, ample(resolution))
    }
  }
}

test "the sofa goes up on its back, round the landing on end, and down on its back" {
  scenes = Scenes.of(plan_from("sofa 2000 900 750\n{narrow_stairs(2400)}"))
  points = route(cleared(scenes, 100) else panic("it fits"), scenes.upright())
  expect flaw_in(points, scenes) == none
  expect points.map(point => point.stance).chunks_by(stance => stance).map(leg => leg[0])
    == [:back, :end, :back, :upright]
  expect count_in(points) == 3
}

test "any clear chain gives a route that passes the check" (seed: u32) {
  set_time_limit(120s)
  var rng = random.new(seed)
  scenes = Scenes.of(plan_from(random_plan_with_heights(edit rng)))
  chart = cleared(scenes, 6000) else return
  expect flaw_in(route(chart, scenes.upright()), scenes) == none
}

// The first door can only be passed on its back. The rest are wider, and every other one is tall.
fn row_of_rooms() -> Scenes {
  var text = "sofa 2000 900 750\nroom 0..24000 0..3000\nstart 1500 1500\ngoal 22500 1500\n"
  for door in 1..8 {
    (x, jamb) = ("{3000 * door}..{3000 * door}", 1000 + if door == 1 { 800 } else { 950 })
    text.add("obstacle {x} 0..1000\nobstacle {x} {jamb}..3000\n")
    if door % 2 == 1 { text.add("ceiling {x} 0..3000 1981\n") }
  }

  Scenes.of(plan_from(text))
}

test "changes that the first clear chain didn't need are searched away" {
  scenes = row_of_rooms()
  var chart = cleared(scenes, 100) else panic("it fits")
  expect count_in(route(chart, scenes.upright())) > 3

  points = route_with_few(edit chart, scenes.all, ample()).0
  expect flaw_in(points, scenes) == none and count_in(points) == 1
}

test "if there's no memory to look for fewer changes, the first route stands" {
  scenes = row_of_rooms()
  var chart = cleared(scenes, 100) else panic("it fits")
  first = route(chart, scenes.upright())
  expect route_with_few(edit chart, scenes.all, Limits { resolution: 100, memory: 0 }) == (first, 0)
}
