// What the rules' words mean, with nothing rounded. Only claims use this module.
part proofs/exact

import ./space { PoseBox, Rect, Span }
import ./trig {
  Arc, arc_bounds_its_angles, cancel, full_turn, may_be_sine, quarter_turn, sines_may_be_0_and_1,
}

// A pose that needn't be whole. Each number is divided by `scale`, which can be as large as you
// like, and the angle may include any number of full turns.
pub spec type ExactPose {
  pub readonly x: Int,
  pub readonly y: Int,
  pub readonly angle: Int,
  pub readonly cos: Int,
  pub readonly sin: Int,
  pub readonly scale: Int,
}
  claim @scale > 0, is_on_circle(@cos, @sin, @scale), may_point_along(@cos, @sin, @angle, @scale)

// Those claims don't contradict each other, which would leave every rule true of nothing.
pub spec fn ExactPose.unturned(x: Int, y: Int) -> ExactPose {
  proof sines_may_be_0_and_1()
  prove may_point_along(1, 0, 0, 1)

  ExactPose { x, y, angle: 0, cos: 1, sin: 0, scale: 1 }
}

spec fn is_on_circle(cos: Int, sin: Int, scale: Int) -> Bool {
  opaque
  cos * cos + sin * sin == scale * scale
}

spec fn may_point_along(cos: Int, sin: Int, angle: Int, scale: Int) -> Bool {
  opaque
  every quarters: Int { agrees_after(quarters, cos, sin, angle, scale) }
}

// If taking off this many quarter turns leaves an acute angle, it leaves that angle's direction.
spec fn agrees_after(quarters: Int, cos: Int, sin: Int, angle: Int, scale: Int) -> Bool {
  opaque
  acute = angle - quarters * quarter_turn * scale
  (acute_cos, acute_sin) = turned_back(cos, sin, quarters.floor_mod(4))
  if 0 <= acute <= quarter_turn * scale {
    acute_cos >= 0
      and acute_sin >= 0
      and may_be_sine(acute_sin, acute, scale)
      and may_be_sine(acute_cos, quarter_turn * scale - acute, scale)
  }
}

// A direction after 0 to 3 quarter turns clockwise.
pub spec fn turned_back(cos: Int, sin: Int, quarter: Int) -> (Int, Int) {
  match quarter {
    0 => (cos, sin)
    1 => (sin, -cos)
    2 => (-cos, -sin)
    else => (-sin, cos)
  }
}

pub spec fn is_within(value: Int, scale: Int, range: Span) -> Bool {
  range.low * scale <= value <= range.high * scale
}

// Whether the sofa's middle is on an area.
pub spec fn ExactPose.is_on(self, area: Rect) -> Bool {
  is_within(@x, @scale, area.x) and is_within(@y, @scale, area.y)
}

pub spec fn ExactPose.is_in(self, box: PoseBox) -> Bool {
  opaque
  @is_on(box.area()) and @has_angle_in(box.angle)
}

pub spec fn ExactPose.has_angle_in(self, angles: Span) -> Bool {
  opaque
  any turns: i32 { @is_turned_within(angles, turns) }
}

pub spec fn ExactPose.is_turned_within(self, angles: Span, full_turns: Int) -> Bool {
  opaque
  is_within(@angle - full_turns * full_turn * @scale, @scale, angles)
}

// Whether the two are in the same place, half a turn apart.
pub spec fn ExactPose.is_opposite(self, other: ExactPose) -> Bool {
  (@x, @y, @cos, @sin, @scale) == (other.x, other.y, -other.cos, -other.sin, other.scale)
}

// A point, measured from the sofa's middle. Its numbers are divided by `parts`, as well as by the
// pose's scale.
spec data Offset { east: Int, north: Int, parts: Int }

// Whether a part of the sofa, as it's given in the plan, has a point in common with a wall.
pub spec fn ExactPose.touches(self, part: Rect, wall: Rect) -> Bool {
  opaque
  any point: Offset { @has_in_both(point, part, wall) }
}

spec fn ExactPose.has_in_both(self, point: Offset, part: Rect, wall: Rect) -> Bool {
  opaque
  Offset { east, north, parts } = point
  parts > 0
    and is_within(@x * parts + east, @scale * parts, wall.x)
    and is_within(@y * parts + north, @scale * parts, wall.y)
    and is_within(@cos * east + @sin * north, @scale * @scale * parts, part.x)
    and is_within(@cos * north - @sin * east, @scale * @scale * parts, part.y)
}

// Whether some point of a part is at most this many units from a wall, in a straight line.
pub spec fn ExactPose.comes_within(self, distance: Int, part: Rect, wall: Rect) -> Bool {
  opaque
  any line: Line {
    @spans(line, part, wall) and line.is_at_most(distance * @scale)
  }
}

// A line from a point, whose numbers are divided as that point's are.
spec data Line { from: Offset, east: Int, north: Int }

spec fn Line.is_at_most(self, length: Int) -> Bool {
  @east * @east + @north * @north <= (length * @from.parts) * (length * @from.parts)
}

// Whether a line begins in a part of the sofa, and ends in a wall.
spec fn ExactPose.spans(self, line: Line, part: Rect, wall: Rect) -> Bool {
  opaque
  Offset { east, north, parts } = line.from
  parts > 0
    and is_within(@cos * east + @sin * north, @scale * @scale * parts, part.x)
    and is_within(@cos * north - @sin * east, @scale * @scale * parts, part.y)
    and is_within(@x * parts + east + line.east, @scale * parts, wall.x)
    and is_within(@y * parts + north + line.north, @scale * parts, wall.y)
}
