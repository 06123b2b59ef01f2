// Why a box's arc bounds each of its poses, and why two rectangles touch exactly when there's no
// gap beyond a side of either one.
part of exact

pub spec fn is_arc_of(angles: Span, quarter: Int, arc: Arc) -> Bool {
  (first, last) = (angles.low - quarter * quarter_turn, angles.high - quarter * quarter_turn)
  0 <= first <= last <= quarter_turn and arc.runs_between(first, last)
}

pub proof fn arc_bounds_a_pose(pose: ExactPose, box: PoseBox, quarter: Int, arc: Arc) {
  spec acute = turned_back(pose.cos, pose.sin, quarter)

  require pose.is_in(box), 0 <= quarter < 4, is_arc_of(box.angle, quarter, arc)

  claim acute.0 >= 0, acute.1 >= 0, arc.bounds(acute.0, acute.1, pose.scale)

  (first, last) = (box.angle.low - quarter * quarter_turn, box.angle.high - quarter * quarter_turn)
  prove every turns: i32 {
    if pose.is_turned_within(box.angle, turns) {
      acute.0 >= 0 and acute.1 >= 0 and arc.bounds(acute.0, acute.1, pose.scale)
    }
  } by {
    quarters = 4 * Int(turns) + quarter
    angle = pose.angle - quarters * quarter_turn * pose.scale
    prove quarters.floor_mod(4) == quarter
    prove first * pose.scale <= angle <= last * pose.scale
    prove 0 <= angle <= quarter_turn * pose.scale
    prove agrees_after(quarters, pose.cos, pose.sin, pose.angle, pose.scale)
    arc_bounds_its_angles(arc, first, last, angle, acute.0, acute.1, pose.scale)
  }
}

pub proof fn a_box_has_its_pieces_poses(box: PoseBox, piece: PoseBox, pose: ExactPose) {
  require box.holds(piece), pose.is_in(piece)

  claim pose.is_in(box)

  prove every turns: i32 {
    if pose.is_turned_within(piece.angle, turns) { pose.is_turned_within(box.angle, turns) }
  }
}

// A part of the sofa at an acute angle, and a wall's sides as measured from the sofa's middle. All
// but the part's own sides are divided by `scale`.
pub spec data Pair {
  left: Int,
  right: Int,
  front: Int,
  back: Int,
  west: Int,
  east: Int,
  south: Int,
  north: Int,
  cos: Int,
  sin: Int,
  scale: Int,
}

// `part` has already made the pose's whole quarter turns.
pub spec fn ExactPose.pair(self, part: Rect, wall: Rect, quarter: Int) -> Pair {
  (cos, sin) = turned_back(@cos, @sin, quarter)
  Pair {
    left: part.x.low,
    right: part.x.high,
    front: part.y.low,
    back: part.y.high,
    west: wall.x.low * @scale - @x,
    east: wall.x.high * @scale - @x,
    south: wall.y.low * @scale - @y,
    north: wall.y.high * @scale - @y,
    cos,
    sin,
    scale: @scale,
  }
}

pub spec fn Pair.has_no_gap(self) -> Bool {
  opaque
  @left * @cos - @back * @sin <= @east
    and @west <= @right * @cos - @front * @sin
    and @front * @cos + @left * @sin <= @north
    and @south <= @back * @cos + @right * @sin
    and @west * @cos + @south * @sin <= @right * @scale * @scale
    and @left * @scale * @scale <= @east * @cos + @north * @sin
    and @south * @cos - @east * @sin <= @back * @scale * @scale
    and @front * @scale * @scale <= @north * @cos - @west * @sin
}

// Whether `turned` is `part` after 0 to 3 quarter turns anticlockwise.
pub spec fn is_turned(part: Rect, turned: Rect, quarter: Int) -> Bool {
  match quarter {
    0 => turned == part
    1 => is_negated(part.y, turned.x) and turned.y == part.x
    2 => is_negated(part.x, turned.x) and is_negated(part.y, turned.y)
    else => turned.x == part.y and is_negated(part.x, turned.y)
  }
}

spec fn is_negated(a: Span, b: Span) -> Bool { b.low == -a.high and b.high == -a.low }

pub proof fn opposites_touch_alike(pose: ExactPose, turned: ExactPose, part: Rect, wall: Rect) {
  require turned.is_opposite(pose), is_turned(part, part, 2)

  claim pose.touches(part, wall) == turned.touches(part, wall)

  prove every point: Offset {
    pose.has_in_both(point, part, wall) == turned.has_in_both(point, part, wall)
  }
}

pub proof fn touching_is_having_no_gap(
  pose: ExactPose,
  part: Rect,
  turned: Rect,
  wall: Rect,
  quarter: Int,
) {
  spec pair = pose.pair(turned, wall, quarter)

  require is_turned(part, turned, quarter), pair.cos >= 0, pair.sin >= 0

  claim pose.touches(part, wall) == pair.has_no_gap()

  prove every point: Offset {
    if pose.has_in_both(point, part, wall) { pair.has_no_gap() }
  } by {
    common_point_closes_gaps(pair, point)
  }

  if pair.has_no_gap() {
    closed_gaps_leave_a_point(pair)
    turning_keeps_a_point(pose, pair.common_point(), part, turned, wall, quarter)
  }
}

spec fn Pair.is_proper(self) -> Bool {
  @left <= @right
    and @front <= @back
    and @west <= @east
    and @south <= @north
    and @cos >= 0
    and @sin >= 0
    and @scale > 0
    and @cos * @cos + @sin * @sin == @scale * @scale
}

spec fn Pair.has_in_both(self, point: Offset) -> Bool {
  opaque
  Offset { east, north, parts } = point
  whole = @scale * @scale * parts
  parts > 0
    and @west * parts <= east <= @east * parts
    and @south * parts <= north <= @north * parts
    and @left * whole <= @cos * east + @sin * north <= @right * whole
    and @front * whole <= @cos * north - @sin * east <= @back * whole
}

proof fn turning_keeps_a_point(
  pose: ExactPose,
  point: Offset,
  part: Rect,
  turned: Rect,
  wall: Rect,
  quarter: Int,
) {
  require is_turned(part, turned, quarter)

  claim pose.has_in_both(point, part, wall) == pose.pair(turned, wall, quarter).has_in_both(point)
}

proof fn common_point_closes_gaps(pair: Pair, point: Offset) {
  require pair.is_proper(), pair.has_in_both(point)

  claim pair.has_no_gap()

  Pair { left, right, front, back, west, east, south, north, cos, sin, scale } = pair
  (parts, square) = (point.parts, scale * scale)
  whole = square * parts
  (along, across) = (cos * point.east + sin * point.north, cos * point.north - sin * point.east)
  prove cos * along - sin * across == square * point.east
  prove sin * along + cos * across == square * point.north
  scale_range(left * whole, along, right * whole, cos)
  scale_range(left * whole, along, right * whole, sin)
  scale_range(front * whole, across, back * whole, cos)
  scale_range(front * whole, across, back * whole, sin)
  scale_range(west * parts, point.east, east * parts, square)
  scale_range(south * parts, point.north, north * parts, square)
  cancel(west, right * cos - front * sin, whole)
  cancel(south, back * cos + right * sin, whole)

  scale_range(west * parts, point.east, east * parts, cos)
  scale_range(west * parts, point.east, east * parts, sin)
  scale_range(south * parts, point.north, north * parts, cos)
  scale_range(south * parts, point.north, north * parts, sin)
  cancel(west * cos + south * sin, right * square, parts)
}

pub proof fn scale_range(low: Int, value: Int, high: Int, factor: Int) {
  require low <= value <= high, factor >= 0

  claim low * factor <= value * factor <= high * factor
}

// The westernmost point that's in both, and the southernmost of those.
spec fn Pair.common_point(self) -> Offset {
  opaque
  if @sin == 0 {
    Offset { east: max(@west, @left * @scale), north: max(@south, @front * @scale), parts: 1 }
  } else if @cos == 0 {
    Offset { east: max(@west, -@back * @scale), north: max(@south, @left * @scale), parts: 1 }
  } else {
    @southernmost_at(@westernmost(), @cos * @sin)
  }
}

// This is times `cos * sin`.
spec fn Pair.westernmost(self) -> Int {
  opaque
  square = @scale * @scale
  max(
    max(@west * @cos * @sin, (@left * @cos - @back * @sin) * @cos * @sin),
    max((@left * square - @north * @sin) * @sin, (@south * @cos - @back * square) * @cos),
  )
}

spec fn Pair.southernmost_at(self, east: Int, parts: Int) -> Offset {
  opaque
  whole = @scale * @scale * parts
  in_part = max((@left * whole - @cos * east) * @cos, (@front * whole + @sin * east) * @sin)
  both = @cos * @sin
  Offset { east: east * both, north: max(@south * parts * both, in_part), parts: parts * both }
}

// Whether the two overlap on the north-south line at `east` / `parts`.
spec fn Pair.overlaps_at(self, east: Int, parts: Int) -> Bool {
  square = @scale * @scale
  @west * parts <= east <= @east * parts
    and (@left * @cos - @back * @sin) * parts <= east <= (@right * @cos - @front * @sin) * parts
    and (@left * square - @north * @sin) * parts <= @cos * east
    and @cos * east <= (@right * square - @south * @sin) * parts
    and (@south * @cos - @back * square) * parts <= @sin * east
    and @sin * east <= (@north * @cos - @front * square) * parts
}

proof fn closed_gaps_leave_a_point(pair: Pair) {
  require pair.is_proper(), pair.has_no_gap()

  claim pair.has_in_both(pair.common_point())

  if pair.sin == 0 or pair.cos == 0 {
    square_pair_has_a_point(pair)
  } else {
    they_overlap_on_a_line(pair)
    the_line_has_a_point(pair, pair.westernmost(), pair.cos * pair.sin)
  }
}

proof fn square_pair_has_a_point(pair: Pair) {
  require pair.is_proper(), pair.has_no_gap(), pair.sin == 0 or pair.cos == 0

  claim pair.has_in_both(pair.common_point())

  Pair { left, right, front, back, west, east, south, north, cos, sin, scale } = pair
  if sin == 0 {
    prove cos == scale
    cancel(west, right * scale, scale)
    cancel(left * scale, east, scale)
    cancel(south, back * scale, scale)
    scale_range(left * scale, max(west, left * scale), right * scale, scale)
  } else {
    prove sin == scale
    cancel(front * scale, -west, scale)
    scale_range(-back * scale, max(west, -back * scale), -front * scale, scale)
  }
}

proof fn they_overlap_on_a_line(pair: Pair) {
  require pair.is_proper(), pair.has_no_gap(), pair.cos > 0, pair.sin > 0

  claim pair.overlaps_at(pair.westernmost(), pair.cos * pair.sin)

  Pair { left, right, front, back, west, east, south, north, cos, sin, scale } = pair
  (both, square, found) = (cos * sin, scale * scale, pair.westernmost())
  (part_west, part_east) = (left * cos - back * sin, right * cos - front * sin)
  (along_low, along_high) = (left * square - north * sin, right * square - south * sin)
  (across_low, across_high) = (south * cos - back * square, north * cos - front * square)
  prove both > 0, square > 0
  prove left * square == left * (cos * cos + sin * sin),
    right * square == right * (cos * cos + sin * sin)
  prove front * square == front * (cos * cos + sin * sin),
    back * square == back * (cos * cos + sin * sin)
  mul_monotonic(left, right, cos)
  mul_monotonic(front, back, sin)

  prove found <= east * both by {
    mul_monotonic(west, east, both)
    mul_monotonic(part_west, east, both)
    mul_monotonic(along_low, east * cos, sin)
    mul_monotonic(across_low, east * sin, cos)
  }

  prove found <= part_east * both by {
    mul_monotonic(west, part_east, both)
    mul_monotonic(part_west, part_east, both)
    mul_monotonic(left * cos, right * cos, cos)
    mul_monotonic(front * sin, back * sin, sin)
    mul_monotonic(front * cos + left * sin, north, sin)
    mul_monotonic(south, back * cos + right * sin, cos)
    mul_monotonic(along_low, part_east * cos, sin)
    mul_monotonic(across_low, part_east * sin, cos)
  }

  prove found <= along_high * sin by {
    mul_monotonic(south, back * cos + right * sin, sin)
    mul_monotonic(south, back * cos + right * sin, square)
    prove south * square == south * (cos * cos + sin * sin)
    mul_monotonic(west * cos, along_high, sin)
    mul_monotonic(along_low, along_high, sin)
  }

  prove found <= across_high * cos by {
    mul_monotonic(front * cos + left * sin, north, square)
    prove north * square == north * (cos * cos + sin * sin)
    mul_monotonic(west * sin, across_high, cos)
    mul_monotonic(part_west * sin, across_high, cos)
    mul_monotonic(across_low, across_high, cos)
  }

  scale_range(along_low * sin, found, along_high * sin, cos)
}

proof fn the_line_has_a_point(pair: Pair, at: Int, parts: Int) {
  require pair.is_proper(), pair.cos > 0, pair.sin > 0, parts > 0, pair.overlaps_at(at, parts)

  claim pair.has_in_both(pair.southernmost_at(at, parts))

  Pair { left, right, front, back, west, east, south, north, cos, sin, scale } = pair
  (both, square, found) = (cos * sin, scale * scale, pair.southernmost_at(at, parts).north)
  whole = square * parts
  (along_low, along_high) = (left * whole - cos * at, right * whole - cos * at)
  (across_low, across_high) = (front * whole + sin * at, back * whole + sin * at)
  prove both > 0, square > 0
  prove whole > 0, parts * both > 0
  prove at * square == at * (cos * cos + sin * sin)

  scale_range(along_low * cos, found, along_high * cos, sin)
  scale_range(across_low * sin, found, across_high * sin, cos)
}

// However it's turned, a part that has grown on every side covers all that's that near to it.
pub proof fn a_grown_part_touches_what_is_near(
  pose: ExactPose,
  distance: Int,
  part: Rect,
  grown: Rect,
  wall: Rect,
) {
  require distance >= 0, grown.is_beyond(part, distance)

  claim if pose.comes_within(distance, part, wall) { pose.touches(grown, wall) }

  prove every line: Line {
    if pose.spans(line, part, wall) and line.is_at_most(distance * pose.scale) {
      pose.touches(grown, wall)
    }
  } by {
    (from, length) = (line.from, distance * pose.scale * line.from.parts)
    a_shadow_is_no_longer(line.east, line.north, length, pose.cos, pose.sin, pose.scale)
    a_shadow_is_no_longer(line.north, -line.east, length, pose.cos, pose.sin, pose.scale)
    end = Offset { east: from.east + line.east, north: from.north + line.north, parts: from.parts }
    prove pose.has_in_both(end, grown, wall)
  }
}

proof fn a_shadow_is_no_longer(east: Int, north: Int, length: Int, cos: Int, sin: Int, scale: Int) {
  require length >= 0, east * east + north * north <= length * length
  require scale > 0, cos * cos + sin * sin == scale * scale

  claim -length * scale <= cos * east + sin * north <= length * scale

  (along, across) = (cos * east + sin * north, cos * north - sin * east)

  // Turning a line doesn't change its length.
  prove along * along + across * across == (east * east + north * north) * (scale * scale)
  a_smaller_square_has_a_smaller_root(along, across, length * scale)
}

proof fn a_smaller_square_has_a_smaller_root(a: Int, b: Int, limit: Int) {
  require limit >= 0, a * a + b * b <= limit * limit

  claim -limit <= a <= limit
}
