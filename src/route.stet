// A route is a list of poses, each with a stance. From each to the next, the sofa slides in a
// straight line while it turns steadily the shorter way round, or clockwise if that's exactly a
// half turn. Or else it changes its stance on the spot.
part proofs/route

import parallel
import ./exact { ExactPose, is_within }
import ./scene { Scene }
import ./scenes { Scenes }
import ./space { Pose, PoseBox, Span, span }
import ./stance { Layer, Stance, layer_between }
import ./trig { cancel, full_turn, half_turn, quarter_turn }
import ./vicinity { Vicinity }

pub data Waypoint { pose: Pose, stance: Stance }

pub type Flaw =
  | wrong_start
  | wrong_goal
  | cannot_take(Stance)
  | not_upright
  | not_on_the_spot(move_number: Int)
  | may_touch(move_number: Int)

// Rule 1: the route joins the marks and ends upright, and at no moment does the sofa touch a wall.
pub spec fn is_safe(route: [Waypoint], scenes: Scenes) -> Bool {
  opaque
  route.size > 0
    and route[0].pose.at == scenes.all[0].start
    and route[route.size - 1].pose.at == scenes.all[0].goal
    and route[route.size - 1].stance is :upright
    and (route.size > 1 or is_safe_step(route[0], route[0], scenes))
    and every to in 1..route.size { is_safe_step(route[to - 1], route[to], scenes) }
}

// This spells out a change's angles, since a slip in `Layer.turn_to` would change the check too.
spec fn is_safe_step(from: Waypoint, to: Waypoint, scenes: Scenes) -> Bool {
  opaque
  scene = scenes.all.get(Int(layer_between(from.stance, to.stance))) else return false
  (a, b) = (from.pose, to.pose)
  match (from.stance, to.stance) {
    (:back, :end) => is_quarter_turn(a, b) and is_safe_move(a, a, scene)
    (:end, :back) => is_quarter_turn(b, a) and is_safe_move(b, b, scene)
    else => (from.stance == to.stance or a == b) and is_safe_move(a, b, scene)
  }
}

spec fn is_quarter_turn(on_back: Pose, on_end: Pose) -> Bool {
  on_end.at == on_back.at and on_end.angle == (on_back.angle + quarter_turn) % full_turn
}

spec fn is_safe_move(from: Pose, to: Pose, scene: Scene) -> Bool {
  opaque
  every instant: Instant {
    if instant.is_on(from, to.at.x - from.at.x, to.at.y - from.at.y, turn_between(from, to)) {
      not scene.touches_wall(instant.pose)
    }
  }
}

// A pose, and how much of a move is done there. That's divided by the pose's scale too.
spec data Instant { pose: ExactPose, done: Int }

spec fn Instant.is_on(self, from: Pose, east: Int, north: Int, turn: Int) -> Bool {
  opaque
  0 <= @done <= @pose.scale
    and @pose.x == from.at.x * @pose.scale + east * @done
    and @pose.y == from.at.y * @pose.scale + north * @done
    and @pose.angle == from.angle * @pose.scale + turn * @done
}

// Checks a route from scratch, using nothing that the search found out.
pub fn flaw_in(route: [Waypoint], scenes: Scenes) -> Flaw? {
  claim if result is none { is_safe(route, scenes) }

  if route.first()?.pose.at != scenes.upright().start { return :wrong_start }
  if route.last()?.pose.at != scenes.upright().goal { return :wrong_goal }
  if route.first_where(point => not scenes.has(point.stance.layer())) is some(point) {
    return :cannot_take(point.stance)
  }

  if route.last()?.stance != :upright { return :not_upright }

  // A route of one pose is checked as a move that goes nowhere.
  flaws = parallel.filled_by(max(route.size - 1, 1), from => {
    flaw_in_step(route[from], route[min(from + 1, route.size - 1)], from + 1, scenes)
  })

  flaws[try flaws.find_where(flaw => flaw is not none)]
}

fn flaw_in_step(from: Waypoint, to: Waypoint, number: Int, scenes: Scenes) -> Flaw? {
  claim if result is none { is_safe_step(from, to, scenes) }

  layer = layer_between(from.stance, to.stance)
  (first, last) = (from.pose_in(layer), to.pose_in(layer))
  if layer.is_change() and first != last { return :not_on_the_spot(number) }
  if is_clear_between(first, last, scenes.at(layer)) { none } else { :may_touch(number) }
}

// Where the footprint of its stance lies, or that of a change to or from it.
pub fn Waypoint.pose_in(self, layer: Layer) -> Pose {
  Pose { at: @pose.at, angle: layer.angle_from(@stance, @pose.angle) }
}

fn is_clear_between(from: Pose, to: Pose, scene: Scene) -> Bool {
  claim if result { is_safe_move(from, to, scene) }

  move = Move.between(from, to)
  move.is_clear_during(0, move.ticks, box => scene.is_clear(box, 0))
}

// Leaves out the poses that a straight move can skip, since a chain of boxes has far more of them
// than a mover wants to read.
pub fn shortened(route: [Waypoint], scenes: Scenes) -> List<Waypoint> {
  var kept = List<Waypoint>()
  for leg in route.chunks_by(point => point.stance) {
    stance = leg[0].stance
    for pose in shortened_leg(leg.map(point => point.pose), scenes.at(stance.layer())) {
      kept.push(Waypoint { pose, stance })
    }
  }

  kept
}

fn shortened_leg(take route: List<Pose>, scene: Scene) -> List<Pose> {
  loop {
    shorter = with_shortcuts(route, scene)
    if shorter.size == route.size { return route }
    route = shorter
  }
}

// Where a shortcut ends depends only on where it begins, and two series of them soon land on the
// same pose. So threads start out from poses along the way, and little is left to do in order.
const stretches = 32

fn with_shortcuts(route: [Pose], scene: Scene) -> List<Pose> {
  last = route.size - 1
  stretch = max(last.ceil_div(stretches), 16)
  var ends = List<Int?>.filled(last, none)
  ends.parallel_chunks(stretch, (first, edit part) => {
    var from = first
    while from < first + part.size {
      to = shortcut_from(from, route, scene)
      part[from - first] = to
      from = to
    }
  })

  var kept: List<Pose> = [route[0]], from = 0
  while from < last {
    from = ends[from] else shortcut_from(from, route, scene)
    kept.push(route[from])
  }

  kept
}

// This tries skipping twice as far until a wall is in the way.
fn shortcut_from(from: Int, route: [Pose], scene: Scene) -> Int {
  last = route.size - 1
  var to = from + 1, vicinities = List.filled(4, Vicinity())
  while to < last {
    further = min(to + (to - from), last)
    if not Move.between(route[from], route[further]).is_shortcut(edit vicinities, scene) { break }
    to = further
  }

  to
}

// The turn from one pose to another, which is positive if it's anticlockwise.
pub fn turn_between(from: Pose, to: Pose) -> Int {
  claim -half_turn <= result < half_turn
  claim (from.angle + result).floor_mod(full_turn) == to.angle

  (to.angle - from.angle + half_turn).floor_mod(full_turn) - half_turn
}

// A move is divided into ticks, in each of which no coordinate changes by more than one unit.
data Move { from: Pose, east: Int, north: Int, turn: Int, ticks: Int }

fn Move.between(from: Pose, to: Pose) -> Move {
  (east, north, turn) = (to.at.x - from.at.x, to.at.y - from.at.y, turn_between(from, to))
  Move { from, east, north, turn, ticks: max(max(east.abs(), north.abs()), max(turn.abs(), 1)) }
}

// The same as `is_clear_between` for a move that starts on a floor, but quicker. There's a vicinity
// for each quarter turn. Most moves that fail go well into a wall, so it looks for that first.
fn Move.is_shortcut(self, edit vicinities: [Vicinity], scene: Scene) -> Bool {
  for quarters in [2, 3, 1] {
    tick = @ticks * quarters / 4
    if @every_box(tick, tick + 1, box => scene.is_blocked(box)) { return false }
  }

  @is_clear_during(0, @ticks, box => vicinities[box.angle.low / quarter_turn].is_clear(box, scene))
}

fn Move.is_clear_during(self, first: Int, last: Int, is_clear: fn(PoseBox) -> Bool) -> Bool {
  claim if result {
    every instant: Instant {
      if @passes(instant, first, last) {
        any box: PoseBox { instant.pose.is_in(box) and is_clear(box) }
      }
    }
  }

  if @every_box(first, last, is_clear) { return true }
  if last - first == 1 { return false }

  middle = (first + last) / 2
  @is_clear_during(first, middle, is_clear) and @is_clear_during(middle, last, is_clear)
}

// Tests boxes that hold every pose from one tick to another.
fn Move.every_box(self, first: Int, last: Int, test: fn(PoseBox) -> Bool) -> Bool {
  claim if result {
    every instant: Instant {
      if @passes(instant, first, last) {
        any box: PoseBox { instant.pose.is_in(box) and test(box) }
      }
    }
  }

  x = passed(@from.at.x, @east, first, last, @ticks)
  y = passed(@from.at.y, @north, first, last, @ticks)
  angles = passed(@from.angle, @turn, first, last, @ticks)
  proof spans_hold_each_instant(self, first, last, x, y, angles)
  every_quarter(angles, angle => test(PoseBox { x, y, angle }))
}

// The values that a coordinate passes through from one tick to another, rounded outward.
fn passed(start: Int, change: Int, first: Int, last: Int, ticks: Int) -> Span {
  require 0 <= first <= last, ticks > 0

  claim every tick in first..=last {
    (result.low - start) * ticks <= change * tick <= (result.high - start) * ticks
  }

  claim holds_both_ends(result, start, change, first, last, ticks)

  (least, most) = (min(change * first, change * last), max(change * first, change * last))
  span(start + least.floor_div(ticks), start + most.ceil_div(ticks))
}

// Cuts a span of angles at each quarter turn, and tests the pieces as angles from 0 to a full turn.
fn every_quarter(angles: Span, test: fn(Span) -> Bool) -> Bool {
  claim if result {
    every pose: ExactPose {
      if pose.is_turned_within(angles, 0) {
        any piece: Span { pose.has_angle_in(piece) and test(piece) }
      }
    }
  }

  var low = Int(angles.low)
  loop {
    invariant every pose: ExactPose {
      if pose.is_turned_within(angles, 0) and pose.angle < low * pose.scale {
        any piece: Span { pose.has_angle_in(piece) and test(piece) }
      }
    }

    high = min(Int(angles.high), low.round_down(quarter_turn) + quarter_turn)
    turns = low.round_down(full_turn)
    part = span(low - turns, high - turns)
    proof full_turns_change_nothing(low, high, part)
    if not test(part) { return false }
    if high == angles.high { return true }
    low = high
  }
}
