// The plan's rectangles, and the space that's searched: the sofa's poses, and boxes of them.
// Lengths are counted in hundredths of a millimetre, and x runs east and y north.
import ./trig { full_turn, quarter_turn }

pub const units_per_mm = 100

// No coordinate is further than this from 0. At that distance, the error in a sine still moves a
// point by less than one unit.
pub const max_mm = 100_000
pub const max_units = max_mm * units_per_mm
pub type Coordinate = Int where -max_units <= it <= max_units

// The room that a route keeps all round the sofa, in whole millimetres.
pub const max_margin = 1000
pub type Margin = Int where 0 <= it <= max_margin, "has to be from 0 to 1000"

// The real numbers from low to high, including both. They're i32s to keep a million boxes small.
pub data Span { low: i32, high: i32 } where low <= high

pub fn span(low: Int, high: Int) -> Span { Span { low: i32(low), high: i32(high) } }

pub fn Span.width(self) -> Int { Int(@high) - @low }
pub fn Span.middle(self) -> Int { @low + @width() / 2 }
pub fn Span.has(self, n: Int) -> Bool { @low <= n <= @high }
pub fn Span.negated(self) -> Span { span(-@high, -@low) }
pub fn Span.hull(self, other: Span) -> Span { span(min(@low, other.low), max(@high, other.high)) }

// Whether the two have more than a point in common, given that neither is a point.
pub fn Span.overlaps(self, other: Span) -> Bool { @low < other.high and other.low < @high }

pub fn Span.touches(self, other: Span) -> Bool { (@low <= other.high) & (other.low <= @high) }

// The two have to touch.
pub fn Span.common(self, other: Span) -> Span {
  Span { low: max(@low, other.low), high: min(@high, other.high) }
}

pub inline fn Span.holds(self, inner: Span) -> Bool { (@low <= inner.low) & (inner.high <= @high) }

pub data Point { x: Coordinate, y: Coordinate }

// A rectangle whose sides are parallel to the axes. It may have no thickness, as a wall doesn't.
pub data Rect { x: Span, y: Span }

pub fn Rect.has(self, point: Point) -> Bool { @x.has(point.x) and @y.has(point.y) }
pub fn Rect.overlaps(self, other: Rect) -> Bool { @x.overlaps(other.x) and @y.overlaps(other.y) }
pub fn Rect.touches(self, other: Rect) -> Bool { @x.touches(other.x) & @y.touches(other.y) }
pub fn Rect.hull(self, other: Rect) -> Rect { Rect { x: @x.hull(other.x), y: @y.hull(other.y) } }

pub spec fn Rect.holds(self, inner: Rect) -> Bool { @x.holds(inner.x) and @y.holds(inner.y) }

pub spec fn Rect.holds_all(self, rects: [Rect]) -> Bool {
  every rect in rects { @holds(rect) }
}

pub spec fn Rect.is_hull_of(self, rects: [Rect]) -> Bool {
  @holds_all(rects) and every outer: Rect {
    if outer.holds_all(rects) { outer.holds(self) }
  }
}

// The smallest rectangle that holds them all. There has to be at least one.
pub fn hull_of(rects: [Rect]) -> Rect {
  claim result.is_hull_of(rects)

  var hull = rects[0]
  for rect in rects { hull = hull.hull(rect) }

  hull
}

// It keeps its square corners.
pub fn Rect.grown(self, margin: Margin) -> Rect {
  extra = margin * units_per_mm
  Rect { x: span(@x.low - extra, @x.high + extra), y: span(@y.low - extra, @y.high + extra) }
}

// This doesn't use `grown`, since one slip would then change both the code and its claims.
pub spec fn are_grown(outer: [Rect], inner: [Rect], margin: Margin) -> Bool {
  outer.size == inner.size
    and every index, part in inner { outer[index].is_beyond(part, margin * units_per_mm) }
}

// Whether each side is just this many units further out.
pub spec fn Rect.is_beyond(self, inner: Rect, extra: Int) -> Bool {
  @x.low == inner.x.low - extra
    and @x.high == inner.x.high + extra
    and @y.low == inner.y.low - extra
    and @y.high == inner.y.high + extra
}

// Turns it a quarter turn anticlockwise about the origin.
pub fn Rect.turned(self) -> Rect { Rect { x: @y.negated(), y: @x } }

pub type Angle = Int where 0 <= it < full_turn

// Where the middle of the sofa is, and how far it has been turned anticlockwise.
pub data Pose { at: Point, angle: Angle }

pub type Axis = x | y | angle

// A box of poses, including its faces. Its angles lie within one of the four quarter turns.
pub data PoseBox { x: Span, y: Span, angle: Span }

// The four boxes that hold every pose over an area.
pub fn boxes_over(area: Rect) -> List<PoseBox> {
  List.filled_by(4, quarter => {
    PoseBox {
      x: area.x,
      y: area.y,
      angle: span(quarter * quarter_turn, (quarter + 1) * quarter_turn),
    }
  })
}

pub fn PoseBox.area(self) -> Rect { Rect { x: @x, y: @y } }

pub inline fn PoseBox.holds(self, inner: PoseBox) -> Bool {
  @x.holds(inner.x) & @y.holds(inner.y) & @angle.holds(inner.angle)
}

pub fn PoseBox.along(self, axis: Axis) -> Span {
  match axis {
    :x => @x
    :y => @y
    :angle => @angle
  }
}

pub fn PoseBox.can_halve(self, axis: Axis) -> Bool { @along(axis).width() >= 2 }

pub fn PoseBox.halves(self, axis: Axis) -> (PoseBox, PoseBox) {
  require @can_halve(axis)

  // The halves meet, and reach the box's ends, so that no pose is lost or added.
  claim result.0.along(axis).high == result.1.along(axis).low
  claim result.0.along(axis).low == @along(axis).low
  claim result.1.along(axis).high == @along(axis).high
  claim every other: Axis {
    other == axis or (result.0.along(other) == @along(other) == result.1.along(other))
  }

  // Both are smaller than the box, so that splitting can't go on forever.
  claim max(result.0.along(axis).width(), result.1.along(axis).width()) < @along(axis).width()

  whole = @along(axis)
  (lower, upper) = (span(whole.low, whole.middle()), span(whole.middle(), whole.high))
  (@replacing(axis, lower), @replacing(axis, upper))
}

fn PoseBox.replacing(self, axis: Axis, part: Span) -> PoseBox {
  match axis {
    :x => PoseBox { ..self, x: part }
    :y => PoseBox { ..self, y: part }
    :angle => PoseBox { ..self, angle: part }
  }
}

// Whether the box has a pose at this point, at any angle.
pub fn PoseBox.is_over(self, point: Point) -> Bool { @area().has(point) }

pub fn PoseBox.centre(self) -> Pose {
  Pose { at: Point { x: @x.middle(), y: @y.middle() }, angle: @angle.middle() % full_turn }
}

// Whether two boxes have a patch of a face in common, and not just an edge or a corner. A path that
// crosses at an edge is in every box around that edge, and those are joined by their faces.
pub fn PoseBox.shares_face(self, other: PoseBox) -> Bool {
  in_x = shared_width(@x, other.x)
  in_y = shared_width(@y, other.y)
  in_angle = shared_turn(@angle, other.angle)
  (min(in_x, min(in_y, in_angle)) == 0) & (Int(in_x > 0) + Int(in_y > 0) + Int(in_angle > 0) == 2)
}

// This is 0 if the two only meet, and negative if they're apart.
fn shared_width(a: Span, b: Span) -> Int { Int(min(a.high, b.high)) - max(a.low, b.low) }

// The same for angles, where a full turn meets 0.
fn shared_turn(a: Span, b: Span) -> Int {
  if a.hull(b).width() == full_turn { 0 } else { shared_width(a, b) }
}

// Whether two boxes have more than their faces in common.
pub fn PoseBox.overlaps(self, other: PoseBox) -> Bool {
  @area().overlaps(other.area()) and @angle.overlaps(other.angle)
}

// `turn` has to be a whole number of quarter turns.
pub fn PoseBox.turned(self, turn: Int) -> PoseBox {
  low = (@angle.low + turn).floor_mod(full_turn)
  PoseBox { ..self, angle: span(low, low + @angle.width()) }
}

// The middle of what two boxes have in common, which is a pose of both.
pub fn PoseBox.doorway(self, other: PoseBox) -> Pose {
  require @shares_face(other) or @overlaps(other)

  angle = if @angle.hull(other.angle).width() == full_turn {
    span(0, 0)
  } else {
    @angle.common(other.angle)
  }

  PoseBox { x: @x.common(other.x), y: @y.common(other.y), angle }.centre()
}

// Two boxes are neighbors exactly when they meet along one axis and overlap along the other two.
pub proof fn faces_are_shared_as_described(a: PoseBox, b: PoseBox) {
  require is_proper(a), is_proper(b)

  claim a.shares_face(b)
    == ((meet(a.x, b.x) and a.y.overlaps(b.y) and a.angle.overlaps(b.angle))
      or (a.x.overlaps(b.x) and meet(a.y, b.y) and a.angle.overlaps(b.angle))
      or (a.x.overlaps(b.x) and a.y.overlaps(b.y) and angles_meet(a.angle, b.angle)))
}

spec fn meet(a: Span, b: Span) -> Bool { a.high == b.low or b.high == a.low }

spec fn angles_meet(a: Span, b: Span) -> Bool {
  meet(a, b) or (a.low == 0 and b.high == full_turn) or (b.low == 0 and a.high == full_turn)
}

spec fn is_proper(box: PoseBox) -> Bool {
  box.x.low < box.x.high
    and box.y.low < box.y.high
    and 0 <= box.angle.low < box.angle.high <= min(box.angle.low + quarter_turn, full_turn)
}
