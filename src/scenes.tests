import ./helpers { mm_rect, plan_from }
import ./space { PoseBox, span }

const hall = "room 0..9000 0..4000\nstart 2000 2000\ngoal 7000 2000"

fn layers_of(sofa: Str) -> List<Layer> {
  Scenes.of(plan_from("sofa {sofa}\n{hall}")).all.map(scene => scene.layer)
}

test "a sofa stays upright if it has a chaise, or no height" {
  expect layers_of("2000 900 750") == Layer.all
  expect layers_of(each("2000 900", "2000 900 750\nchaise left 500 1200")) == [:upright]
}

// The layers that are clear with the sofa's middle on the start mark, at an angle of 0.
fn clear_under(ceilings: Str) -> List<Layer> {
  scenes = Scenes.of(plan_from("sofa 2000 900 750\n{hall}\n{ceilings}"))
  at = mm_rect(2000, 2000, 2000, 2000)
  box = PoseBox { x: at.x, y: at.y, angle: span(0, 0) }
  Layer.all.filter(layer => scenes.at(layer).is_clear(box, 0))
}

test "a ceiling is an obstacle to whatever is at least as tall as its headroom" {
  heights = [750, 900, 2000, 1172, 2137, 2194]
  headroom = heights[each(0..6)] + each(0, 1)
  expect clear_under("ceiling 0..9000 0..4000 3000\nceiling 2000..2000 0..4000 {headroom}")
    == Layer.all.filter(layer => heights[Int(layer)] < headroom)
}

test "a ceiling only matters over a layer's own footprint" {
  expect clear_under("ceiling 3068..3068 0..4000 1") == [:upright, :back, :end, :upright_and_back]
  expect clear_under("ceiling 0..9000 2450..2450 1") == [:back, :back_and_end]
}
