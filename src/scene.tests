import random
import ./helpers { corner_stairs, mm_rect, plan_from, upright_scene }
import ./oracle { RealPose, hits_wall, is_off_floor }

fn box_at(area: Rect, first_angle: Int, last_angle: Int) -> PoseBox {
  PoseBox { x: area.x, y: area.y, angle: span(first_angle, last_angle) }
}

test "a sofa on a flight is clear along it and blocked across it" {
  scene = upright_scene(plan_from("sofa 2000 800\n{corner_stairs}"))
  on_flight = mm_rect(480, 520, -2500, -500)
  expect scene.judge(box_at(on_flight, 90_000, 92_000), 100) == :clear
  expect scene.judge(box_at(on_flight, 0, 45_000), 100) == :blocked
  expect scene.judge(box_at(on_flight, 90_000, 120_000), 100) is :uncertain(_)
}

test "the axis to halve is the one that leaves most in doubt" {
  scene = upright_scene(plan_from("sofa 2000 800\n{corner_stairs}"))
  expect scene.judge(box_at(mm_rect(480, 520, -1520, -1480), 90_000, 120_000), 100)
    == :uncertain(:angle)
  expect scene.judge(box_at(mm_rect(300, 700, -1900, -1100), 90_000, 90_100), 100) == :uncertain(:x)
}

test "outside the building is blocked, however much room there is" {
  scene = upright_scene(plan_from("sofa 200 200\n{corner_stairs}"))
  expect scene.judge(box_at(mm_rect(5000, 8000, -7000, -4000), 0, 90_000), 100) == :blocked
}

test "a sofa that just touches a wall is neither clear nor blocked" {
  scene = upright_scene(plan_from("sofa 2000 800\n{corner_stairs}"))
  angle = each(90_000, 270_000)
  touching = box_at(mm_rect(400, 400, -1500, -1500), angle, angle)
  expect scene.judge(touching, 100) == :too_fine
  expect not scene.is_clear(touching, 0)
}

fn point_in(range: Span, edit rng: random.Rng) -> F64 {
  F64(range.low) + F64(range.width()) * [0.0, 1.0, rng.float()][rng.below(3)]
}

// Splits as the search would, but down one random branch, and so ends close to a wall.
fn random_leaf(scene: Scene, edit rng: random.Rng) -> (PoseBox, Verdict) {
  var box = scene.first_boxes()[rng.below(4)]
  loop {
    verdict = scene.judge(box, 0)
    :uncertain(axis) = verdict else return (box, verdict)
    (low, high) = box.halves(axis)
    is_open = [low, high].map(half => scene.judge(half, 0) is :uncertain(_))
    wants_open = rng.below(12) > 0
    takes_low = if is_open[0] == is_open[1] { rng.below(2) == 0 } else { is_open[0] == wants_open }
    box = if takes_low { low } else { high }
  }
}

table Example | text: Str {
  straight    | "sofa 2000 800\nobstacle 900..1100 -100..100"
  chaises     | "sofa 2401 700\nchaise left 600 1300\nchaise right 500 901"
  largest     | "sofa 100000 70000\nroom -100000..-2000 -100000..100000\nobstacle 9..100000 9..100000"
}

test "every pose of a clear box is legal, and none of a blocked one is" (
  example: Example,
  seed: u32,
) {
  plan = plan_from("{example.text}\n{corner_stairs}")
  scene = upright_scene(plan)
  var rng = random.new(seed)
  (box, verdict) = random_leaf(scene, edit rng)
  expect scene.is_blocked(box) == (verdict is :blocked)
  for _ in 0..20 {
    pose = RealPose {
      x: point_in(box.x, edit rng),
      y: point_in(box.y, edit rng),
      angle: point_in(box.angle, edit rng),
    }

    is_outside = is_off_floor(plan.floors, pose)
    if verdict is :clear {
      expect not is_outside and not hits_wall(plan.sofa, walls_of(plan), pose, 0.7)
    }

    if verdict is :blocked {
      expect is_outside or hits_wall(plan.sofa, walls_of(plan), pose, 0.0)
    }
  }
}

test "a single pose is decided unless it's within a few units of touching" (
  example: Example,
  seed: u32,
) {
  plan = plan_from("{example.text}\n{corner_stairs}")
  scene = upright_scene(plan)
  var rng = random.new(seed)
  centre = random_leaf(scene, edit rng).0.centre()
  area = Rect { x: span(centre.at.x, centre.at.x), y: span(centre.at.y, centre.at.y) }
  verdict = scene.judge(box_at(area, centre.angle, centre.angle), 0)
  pose = RealPose { x: F64(centre.at.x), y: F64(centre.at.y), angle: F64(centre.angle) }
  if is_off_floor(plan.floors, pose) or hits_wall(plan.sofa, walls_of(plan), pose, -1.0) {
    expect verdict == :blocked
  } else if not hits_wall(plan.sofa, walls_of(plan), pose, 2.0) {
    expect verdict == :clear
  }
}

test "a half turn changes no verdict on a symmetric sofa" (example: Example, seed: u32) {
  scene = upright_scene(plan_from("{example.text}\n{corner_stairs}"))
  expect scene.is_symmetric() == (example != :chaises)

  var rng = random.new(seed)
  var box = scene.first_boxes()[rng.below(2)]
  while scene.is_symmetric() {
    turned = box_at(box.area(), box.angle.low + half_turn, box.angle.high + half_turn)
    expect scene.judge(turned, 0) == scene.judge(box, 0)
    :uncertain(axis) = scene.judge(box, 0) else break
    box = if rng.below(2) == 0 { box.halves(axis).0 } else { box.halves(axis).1 }
  }
}
