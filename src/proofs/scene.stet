// Why the bounds on a box's gaps hold for each of its poses.
part of scene

// Whether this is how a part and a wall may lie in some pose of a box.
spec fn may_lie_as(pair: Pair, part: Rect, wall: Rect, box: PoseBox, arc: Arc) -> Bool {
  opaque
  (pair.left, pair.right) == (Int(part.x.low), Int(part.x.high))
    and (pair.front, pair.back) == (Int(part.y.low), Int(part.y.high))
    and is_offset(pair.west, wall.x.low, box.x, pair.scale)
    and is_offset(pair.east, wall.x.high, box.x, pair.scale)
    and is_offset(pair.south, wall.y.low, box.y, pair.scale)
    and is_offset(pair.north, wall.y.high, box.y, pair.scale)
    and pair.scale > 0
    and pair.cos >= 0
    and pair.sin >= 0
    and arc.bounds(pair.cos, pair.sin, pair.scale)
}

spec fn is_offset(offset: Int, side: Int, from: Span, scale: Int) -> Bool {
  (side - from.high) * scale <= offset <= (side - from.low) * scale
}

spec fn always_has_gap(part: Rect, wall: Rect, box: PoseBox, arc: Arc) -> Bool {
  opaque
  every pair: Pair {
    if may_lie_as(pair, part, wall, box, arc) { not pair.has_no_gap() }
  }
}

spec fn never_has_gap(part: Rect, wall: Rect, box: PoseBox, arc: Arc) -> Bool {
  opaque
  every pair: Pair {
    if may_lie_as(pair, part, wall, box, arc) { pair.has_no_gap() }
  }
}

spec fn has_gap_to_each(part: Rect, walls: Walls, box: PoseBox, arc: Arc) -> Bool {
  opaque
  every wall: Rect {
    if walls.has(wall) { always_has_gap(part, wall, box, arc) }
  }
}

spec fn has_no_gap_to_one(part: Rect, walls: Walls, box: PoseBox, arc: Arc) -> Bool {
  opaque
  any wall: Rect { walls.has(wall) and never_has_gap(part, wall, box, arc) }
}

spec fn is_widened(range: Span, least: Int, most: Int, wider: Span) -> Bool {
  (Int(wider.low) - range.low) * one <= least and most <= (Int(wider.high) - range.high) * one
}

// Compares a * cos + b * sin with a limit, by the arc's lower bound.
proof fn is_above(pair: Pair, arc: Arc, a: Int, b: Int, limit: Int) {
  require pair.scale > 0, arc.bounds(pair.cos, pair.sin, pair.scale)
  require Int.min_value() <= a <= Int.max_value(), Int.min_value() <= b <= Int.max_value()

  spec value = a * pair.cos + b * pair.sin
  claim if arc.exact_least(a, b) >= limit * one { value >= limit * pair.scale }
  claim if arc.exact_least(a, b) > limit * one { value > limit * pair.scale }
}

proof fn out_of_reach_has_gap(part: Rect, wall: Rect, box: PoseBox, arc: Arc, area: Rect) {
  spec (x, y) = (part.x, part.y)

  require is_widened(
    box.x,
    arc.exact_least(x.low, -y.high),
    -arc.exact_least(-x.high, y.low),
    area.x,
  )
  require is_widened(
    box.y,
    arc.exact_least(y.low, x.low),
    -arc.exact_least(-y.high, -x.high),
    area.y,
  )

  claim wall.touches(area) or always_has_gap(part, wall, box, arc)

  prove every pair: Pair {
    if may_lie_as(pair, part, wall, box, arc) and pair.has_no_gap() { wall.touches(area) }
  } by {
    is_above(pair, arc, x.low, -y.high, area.x.low - box.x.low)
    is_above(pair, arc, -x.high, y.low, box.x.high - area.x.high)
    is_above(pair, arc, y.low, x.low, area.y.low - box.y.low)
    is_above(pair, arc, -y.high, -x.high, box.y.high - area.y.high)
    cancel(area.x.low, wall.x.high, pair.scale)
    cancel(wall.x.low, area.x.high, pair.scale)
    cancel(area.y.low, wall.y.high, pair.scale)
  }
}

// The same as `is_above`, for factors that are fractions no less than a and b.
proof fn is_further_above(
  pair: Pair,
  arc: Arc,
  a: Int,
  b: Int,
  limit: Int,
  more_a: Int,
  more_b: Int,
) {
  spec (cos, sin, scale) = (pair.cos, pair.sin, pair.scale)

  require scale > 0, cos >= 0, sin >= 0, arc.bounds(cos, sin, scale)
  require Int.min_value() <= a <= Int.max_value(), Int.min_value() <= b <= Int.max_value()
  require a * scale <= more_a, b * scale <= more_b

  claim if arc.exact_least(a, b) > limit * one {
    more_a * cos + more_b * sin > limit * scale * scale
  }

  is_above(pair, arc, a, b, limit)
}

proof fn open_gap_stays_open(part: Rect, wall: Rect, box: PoseBox, arc: Arc) {
  spec all = gaps(part, Offsets.nearest(wall, box))
  spec has_open_gap = any gap in all {
    arc.exact_least(gap.per_cos, gap.per_sin) > -gap.fixed * one
  }

  claim if has_open_gap { always_has_gap(part, wall, box, arc) }

  prove every pair: Pair {
    if has_open_gap and may_lie_as(pair, part, wall, box, arc) { not pair.has_no_gap() }
  } by {
    is_above(pair, arc, all[0].per_cos, all[0].per_sin, -all[0].fixed)
    is_above(pair, arc, all[1].per_cos, all[1].per_sin, -all[1].fixed)
    is_above(pair, arc, all[2].per_cos, all[2].per_sin, -all[2].fixed)
    is_above(pair, arc, all[3].per_cos, all[3].per_sin, -all[3].fixed)
    Pair { west, east, south, north, .. } = pair
    is_further_above(pair, arc, all[4].per_cos, all[4].per_sin, -all[4].fixed, west, south)
    is_further_above(pair, arc, all[5].per_cos, all[5].per_sin, -all[5].fixed, -east, -north)
    is_further_above(pair, arc, all[6].per_cos, all[6].per_sin, -all[6].fixed, south, -east)
    is_further_above(pair, arc, all[7].per_cos, all[7].per_sin, -all[7].fixed, -north, west)
  }
}

proof fn closed_gaps_stay_closed(part: Rect, wall: Rect, box: PoseBox, arc: Arc) {
  spec all = gaps(part, Offsets.furthest(wall, box))
  spec are_closed = every gap in all {
    arc.exact_least(-gap.per_cos, -gap.per_sin) > gap.fixed * one
  }

  claim if are_closed { never_has_gap(part, wall, box, arc) }

  prove every pair: Pair {
    if are_closed and may_lie_as(pair, part, wall, box, arc) { pair.has_no_gap() }
  } by {
    is_above(pair, arc, -all[0].per_cos, -all[0].per_sin, all[0].fixed)
    is_above(pair, arc, -all[1].per_cos, -all[1].per_sin, all[1].fixed)
    is_above(pair, arc, -all[2].per_cos, -all[2].per_sin, all[2].fixed)
    is_above(pair, arc, -all[3].per_cos, -all[3].per_sin, all[3].fixed)
    Pair { west, east, south, north, .. } = pair
    is_further_above(pair, arc, -all[4].per_cos, -all[4].per_sin, all[4].fixed, -west, -south)
    is_further_above(pair, arc, -all[5].per_cos, -all[5].per_sin, all[5].fixed, east, north)
    is_further_above(pair, arc, -all[6].per_cos, -all[6].per_sin, all[6].fixed, -south, east)
    is_further_above(pair, arc, -all[7].per_cos, -all[7].per_sin, all[7].fixed, north, -west)
  }
}

// This ties a box's gaps to whether one of its poses touches a wall.
proof fn gaps_decide(
  scene: Scene,
  pose: ExactPose,
  index: Size,
  wall: Rect,
  box: PoseBox,
  quarter: Int,
  arc: Arc,
) {
  require 0 <= quarter < 4, is_arc_of(box.angle, quarter, arc), pose.is_in(box)
  require index < scene.turned_sofas[0].size

  spec (part, turned) = (scene.turned_sofas[0][index], scene.turned_sofas[quarter][index])
  claim if always_has_gap(turned, wall, box, arc) { not pose.touches(part, wall) }
  claim if never_has_gap(turned, wall, box, arc) { pose.touches(part, wall) }

  arc_bounds_a_pose(pose, box, quarter, arc)
  touching_is_having_no_gap(pose, part, turned, wall, quarter)
  prove may_lie_as(pose.pair(turned, wall, quarter), turned, wall, box, arc)
}

proof fn clear_parts_touch_nothing(scene: Scene, box: PoseBox, quarter: Int, arc: Arc) {
  require 0 <= quarter < 4, is_arc_of(box.angle, quarter, arc)

  spec are_clear = every part in scene.turned_sofas[quarter] {
    has_gap_to_each(part, scene.walls, box, arc)
  }

  claim if are_clear { not scene.touches_wall_in(box) }

  prove every pose: ExactPose {
    if are_clear and pose.is_in(box) { not scene.touches_wall(pose) }
  } by {
    prove every index, part in scene.turned_sofas[0] {
      every wall: Rect {
        if scene.walls.has(wall) { not pose.touches(part, wall) }
      }
    } by {
      gaps_decide(scene, pose, index, wall, box, quarter, arc)
    }
  }
}

proof fn a_cut_part_is_never_legal(scene: Scene, box: PoseBox, quarter: Int, arc: Arc) {
  require 0 <= quarter < 4, is_arc_of(box.angle, quarter, arc)

  claim every index, part in scene.turned_sofas[quarter] {
    if has_no_gap_to_one(part, scene.walls, box, arc) { not scene.has_legal_pose(box) }
  } by {
    prove every pose: ExactPose {
      if pose.is_in(box) { scene.touches_wall(pose) }
    } by {
      prove every wall: Rect {
        if never_has_gap(part, wall, box, arc) { pose.touches(scene.turned_sofas[0][index], wall) }
      } by {
        gaps_decide(scene, pose, index, wall, box, quarter, arc)
      }
    }
  }
}

proof fn a_legal_pose_needs_a_floor(scene: Scene, box: PoseBox) {
  claim if scene.has_legal_pose(box) {
    any floor: Rect { scene.floors.has(floor) and floor.touches(box.area()) }
  }
}

// This is why the search may chart just half a turn. The two boxes have the same parts and the same
// arc, which with their area is all that their gaps are worked out from.
pub proof fn a_half_turn_changes_no_gap(scene: Scene, box: PoseBox, turned: PoseBox) {
  require scene.is_symmetric(), 0 <= box.angle.low < half_turn
  require turned.angle.low == box.angle.low + half_turn
  require turned.angle.high == box.angle.high + half_turn

  claim if quarter_and_arc(box) returns before and quarter_and_arc(turned) returns after {
    scene.turned_sofas[before.0] == scene.turned_sofas[after.0] and before.1 == after.1
  }

  prove scene.turned_sofas[3] == scene.turned_sofas[1]
}

// Nor does a half turn change what the real sofa touches.
pub proof fn a_half_turn_touches_the_same(scene: Scene, pose: ExactPose, turned: ExactPose) {
  require scene.is_symmetric(), turned.is_opposite(pose)

  claim scene.touches_wall(pose) == scene.touches_wall(turned)

  prove every index, part in scene.turned_sofas[0] {
    every wall: Rect { pose.touches(part, wall) == turned.touches(part, wall) }
  } by {
    prove is_turned(part, scene.turned_sofas[2][index], 2)
  }
}
