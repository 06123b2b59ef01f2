import ./helpers { mm_rect, plan_from }
import ./space { PoseBox, span }

const hall = "room 0..9000 0..4000\nstart 2000 2000\ngoal 7000 2000"

fn layers_of(sofa: Str) -> List<Layer> {
  Scenes.of(plan_from("sofa {sofa}\n{hall}")).all.map(scene => scene.layer)
}

test "a sofa stays upright if it has a chaise, or no height" {
  expect layers_of("2000 900 750") == Layer.all
  expect layers_of(each("2000 900", "2000 900 750\nchaise left 500 1200")) == [:upright]
}

// The layers that are clear with the sofa's middle on the start mark, at an angle of 0.
fn clear_under(ceilings: Str, margin: Margin = 0) -> List<Layer> {
  scenes = Scenes.of(plan_from("sofa 2000 900 750\n{hall}\n{ceilings}"), margin)
  at = mm_rect(2000, 2000, 2000, 2000)
  box = PoseBox { x: at.x, y: at.y, angle: span(0, 0) }
  Layer.all.filter(layer => scenes.at(layer).is_clear(box, 0))
}

test "a ceiling is an obstacle to whatever is at least as tall as its headroom" {
  heights = [750, 900, 2000, 1172, 2137, 2194]
  headroom = heights[each(0..6)] + each(0, 1)
  expect clear_under("ceiling 0..9000 0..4000 3000\nceiling 2000..2000 0..4000 {headroom}")
    == Layer.all.filter(layer => heights[Int(layer)] < headroom)
}

test "a ceiling only matters over a layer's own footprint" {
  expect clear_under("ceiling 3068..3068 0..4000 1") == [:upright, :back, :end, :upright_and_back]
  expect clear_under("ceiling 0..9000 2450..2450 1") == [:back, :back_and_end]
}

test "each layer needs the margin in headroom, and an exact fit isn't clear" {
  heights = [750, 900, 2000, 1172, 2137, 2194]
  headroom = heights[each(0..6)] + each(20, 21)
  expect clear_under("ceiling 0..9000 0..4000 {headroom}", 20)
    == Layer.all.filter(layer => heights[Int(layer)] + 20 < headroom)
}

test "each layer has the margin on every side, added after its diagonal is worked out" {
  sizes = Scenes.of(plan_from("sofa 2000 900 750\n{hall}"), 20).all.map(scene => {
    [part] = scene.turned_sofas[0] else panic("it has no chaise")
    expect part.turned().turned() == part
    (part.x.width() / 100, part.y.width() / 100)
  })

  expect sizes == [(2040, 940), (2040, 790), (790, 940), (2040, 1212), (2177, 940), (2234, 790)]
}

test "the cap counts each further layer's copy of the ceilings that are too low for it" {
  count = each(0..6)
  ceilings = "ceiling 0..0 0..4000 2000\n".repeat(count)

  // Those are the layers on end, and changing to or from it.
  expect Scenes.of(plan_from("sofa 2000 900 750\n{hall}\n{ceilings}")).extra_bytes
    == 3 * count * bytes_per_ceiling
  expect Scenes.of(plan_from("sofa 2000 2000 2000\n{hall}\n{ceilings}")).extra_bytes
    == 5 * count * bytes_per_ceiling
}

test "a chaise has the margin on every side too" {
  scenes = Scenes.of(plan_from("sofa 1500 600\nchaise left 500 900\n{hall}"), 20)
  expect scenes.upright().turned_sofas[0]
    == [mm_rect(-770, 770, -320, 320), mm_rect(-770, -230, -620, 320)]
}

test "a margin has square corners" {
  expect clear_under("obstacle 3020..3020 2470..2470", 19).has(:upright)
  expect not clear_under("obstacle 3020..3020 2470..2470", 20).has(:upright)
}
