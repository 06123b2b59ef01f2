import random
import ./helpers { corner_stairs, mm_point, plan_from, random_plan, upright_scene }
import ./oracle { hits_wall_on }
import ./space { Angle, Point }
import ./vicinity { capacity }
import ./walls { walls_of }

fn pose(x: Int, y: Int, degrees: Int) -> Pose { Pose { at: mm_point(x, y), angle: degrees * 1000 } }

fn stairs_with(lines: Str) -> Scenes { Scenes.of(plan_from("{lines}\n{corner_stairs}")) }

fn upright_flaw(poses: [Pose], scenes: Scenes) -> Flaw? { flaw_in(helpers.upright(poses), scenes) }

fn round_the_corner() -> List<Pose> { [pose(500, -5500, 0), pose(500, 500, 0), pose(6500, 500, 0)] }

test "a route has to join the marks" {
  scenes = stairs_with("sofa 900 900")
  route = round_the_corner()
  expect upright_flaw(route, scenes) == none
  expect upright_flaw([], scenes) == :wrong_start
  expect upright_flaw(route[1..], scenes) == :wrong_start
  expect upright_flaw(route[..2], scenes) == :wrong_goal
}

test "a route mustn't cut a corner, touch a wall or pass over a pin" {
  route = round_the_corner()
  expect upright_flaw([route[0], route[2]], stairs_with("sofa 900 900")) == :may_touch(1)
  expect upright_flaw(route, stairs_with("sofa 999 999")) == none
  expect upright_flaw(route, stairs_with("sofa 900 1000")) == :may_touch(1)
  expect upright_flaw(route, stairs_with("sofa 900 900\nobstacle 2345..2345 949..949"))
    == :may_touch(2)
}

test "a route that stays put is still checked" {
  room = "room 0..1000 0..3000\nstart 500 1500\ngoal 500 1500"
  scenes = Scenes.of(plan_from("sofa 2000 800\n{room}"))
  expect upright_flaw([pose(500, 1500, 90)], scenes) == none
  expect upright_flaw([pose(500, 1500, 0)], scenes) == :may_touch(1)
}

test "a turn is checked all the way round, including past 0" {
  room = "room 0..1000 0..3000\nstart 500 1500\ngoal 500 1500"
  upright = Scenes.of(plan_from("sofa 2000 100\n{room}"))
  expect upright_flaw([pose(500, 1500, 80), pose(500, 1500, 100)], upright) == none
  expect upright_flaw([pose(500, 1500, 100), pose(500, 1500, 260)], upright) == :may_touch(1)
  expect upright_flaw([pose(500, 1500, 80), pose(500, 1500, 280)], upright) == :may_touch(1)

  flat = Scenes.of(plan_from("sofa 100 2000\n{room}"))
  expect upright_flaw([pose(500, 1500, 350), pose(500, 1500, 10), pose(500, 1500, 350)], flat)
    == none
}

type Offset = Int where -1500 <= it <= 1500

test "a move that passes the check never meets a wall" (
  x: Offset,
  y: Offset,
  first: Angle,
  second: Angle,
) {
  plan = plan_from(
    "sofa 1500 500\nchaise left 400 900\nobstacle 1500..1500 -5500..-5000\n{corner_stairs}"
  )
  scene = upright_scene(plan)
  route = [Pose { at: plan.start, angle: first }, Pose { at: mm_point(x, y - 4800), angle: second }]
  if is_clear_between(route[0], route[1], scene) {
    expect not hits_wall_on(route, plan.sofa, walls_of(plan))
  }
}

test "a move is a shortcut exactly when it passes the check" (seed: u32) {
  var rng = random.new(seed), vicinities = List.filled(4, Vicinity())
  scene = upright_scene(plan_from(random_plan(edit rng)))
  from = Pose { at: scene.start, angle: rng.below(full_turn) }
  whole = Move.between(from, pose(rng.below(6000) - 3000, rng.below(6000) - 3000, rng.below(360)))

  // This closes in on where the move first touches a wall, which is where the two could differ.
  var clear = 0, touching = whole.ticks
  while touching - clear > 1 {
    part = (clear + touching) / 2
    at = Point {
      x: from.at.x + whole.east * part / whole.ticks,
      y: from.at.y + whole.north * part / whole.ticks,
    }

    angle = (from.angle + whole.turn * part / whole.ticks).floor_mod(full_turn)
    to = Pose { at, angle }
    is_clear = is_clear_between(from, to, scene)
    expect Move.between(from, to).is_shortcut(edit vicinities, scene) == is_clear
    if is_clear { clear = part } else { touching = part }
  }
}

test "a shortcut is judged rightly beside more pins than a vicinity can keep" {
  pins = List.filled_by(capacity + 1, x => "obstacle {x}..{x} -5040..-5040").join("\n")
  scenes = stairs_with("sofa 900 900\n{pins}")
  scene = scenes.upright()
  var vicinities = List.filled(4, Vicinity())
  for (y, is_clear) in [(-5491, true), (-5490, false)] {
    move = Move.between(pose(500, -5500, 0), pose(500, y, 0))
    expect move.is_shortcut(edit vicinities, scene) == is_clear
  }
}

test "shortening keeps only the poses that are needed" {
  up = List.filled_by(6, i => pose(500, -5500 + 1000 * i, 0))
  along = List.filled_by(7, i => pose(500 + 1000 * i, 500, 0))
  expect shortened(helpers.upright(up + along), stairs_with("sofa 900 900"))
    == helpers.upright(round_the_corner())
}

test "shortening keeps the poses on both sides of a change" {
  on_back = List.filled_by(4, i => Waypoint { pose: pose(500, -5500 + 100 * i, 0), stance: :back })
  rest = helpers.upright([on_back[3].pose, pose(500, -5000, 0), pose(500, -4000, 0)])
  expect shortened(on_back + rest, stairs_with("sofa 900 900 700"))
    == [on_back[0], on_back[3], rest[0], rest[2]]
}

fn plain_shortcuts(route: [Pose], scene: Scene) -> List<Pose> {
  var kept: List<Pose> = [route[0]], from = 0
  last = route.size - 1
  while from < last {
    var to = from + 1
    while to < last {
      further = min(to + (to - from), last)
      if not is_clear_between(route[from], route[further], scene) { break }
      to = further
    }

    kept.push(route[to])
    from = to
  }

  kept
}

test "shortcuts are the ones that going through in order finds" (seed: u32, count: u8) {
  scenes = stairs_with("sofa 300 300\nobstacle 0..1000 -6000..-5000")
  scene = scenes.upright()
  var rng = random.new(seed)

  // It goes round and round the obstacle.
  route = List.filled_by(Int(count) + 1, index => {
    (east, north) = ((F64(index) * 0.1).cos(), (F64(index) * 0.1).sin())
    reach = F64(1100 + rng.below(500))
    pose(
      500 + (reach * east).to_int_clamped(-2000, 2000),
      -5500 + (reach * north).to_int_clamped(-2000, 2000),
      0,
    )
  })

  expect with_shortcuts(route, scene) == plain_shortcuts(route, scene)
}
