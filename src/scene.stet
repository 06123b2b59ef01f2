// Judges a whole box of poses at once: clear, blocked or uncertain.
//
// Two rectangles are apart exactly when there's a gap beyond a side of one of them, so a part of
// the sofa and a wall have eight gaps to look at. Each is a * cos + b * sin + c, which an Arc
// bounds. The rest of the arithmetic is exact, in units of length times `one`.
part proofs/scene

import ./exact {
  ExactPose, Pair, is_arc_of, is_turned, opposites_touch_alike, touching_is_having_no_gap,
  arc_bounds_a_pose,
}
import ./plan { Plan }
import ./rect_tree { RectTree }
import ./space { Axis, Margin, Point, PoseBox, Rect, Span, are_grown, boxes_over, span }
import ./stance { Layer }
import ./trig { Arc, cancel, half_turn, one, quarter_turn }
import ./walls { walls_of }

// A plan as the sofa meets it in one stance or change.
pub type Scene {
  pub readonly layer: Layer,
  // The sofa's parts, grown by any margin, after 0 to 3 quarter turns. What's left of an angle is
  // then acute, so its sine and cosine are never negative.
  pub readonly turned_sofas: List<List<Rect>>,
  pub readonly floors: Frozen<RectTree>,
  pub readonly walls: Walls,
  pub readonly extent: Rect,
  pub readonly start: Point,
  pub readonly goal: Point,
}
  claim are_turned(@turned_sofas)
  claim every floor: Rect {
    if @floors.has(floor) { @extent.holds(floor) }
  }

// All that the sofa mustn't touch. From here on, a ceiling that's too low is just another wall.
pub type Walls { solid: Frozen<RectTree>, low_ceilings: RectTree }

pub spec fn Walls.has(self, wall: Rect) -> Bool { @solid.has(wall) or @low_ceilings.has(wall) }

pub fn Walls.ceiling_count(self) -> Size { @low_ceilings.size() }

pub inline fn Walls.any_touching(self, area: Rect, test: fn(Rect) -> Bool) -> Bool {
  claim result == any wall: Rect { @has(wall) and wall.touches(area) and test(wall) }

  @solid.any_touching(area, test) or @low_ceilings.any_touching(area, test)
}

spec fn are_turned(sofas: [List<Rect>]) -> Bool {
  sofas.size == 4 and every quarter, sofa in sofas {
    sofa.size == sofas[0].size
      and every index, part in sofa { is_turned(sofas[0][index], part, quarter) }
  }
}

// The part of a plan that's the same in every layer, which its scenes share.
pub type Building {
  pub readonly floors: Frozen<RectTree>,
  pub readonly walls: Frozen<RectTree>,
  pub readonly extent: Rect,
}
  claim every floor: Rect {
    if @floors.has(floor) { @extent.holds(floor) }
  }

pub fn Building.of(plan: Plan) -> Building {
  claim every wall: Rect { result.walls.has(wall) == walls_of(plan).has(wall) }
  claim every area: Rect {
    result.floors.has(area) == plan.floors.any(floor => floor.area == area)
  }

  Building {
    floors: Frozen.of(RectTree.of(plan.floors.map(floor => floor.area))),
    walls: Frozen.of(RectTree.of(walls_of(plan))),
    extent: plan.extent(),
  }
}

// The margin makes the sofa larger on every side, and taller.
pub fn Scene.of(plan: Plan, building: Building, layer: Layer, margin: Margin) -> Scene {
  claim result.layer == layer
  claim are_grown(result.turned_sofas[0], plan.footprint(layer), margin)
  claim result.start == plan.start, result.goal == plan.goal
  claim result.floors == building.floors, result.extent == building.extent
  claim every wall: Rect {
    result.walls.has(wall)
      == (building.walls.has(wall)
        or plan.bulk() is some(sofa)
          and plan.ceilings_up_to(layer.bulk(sofa).height + margin).has(wall))
  }

  low_ceilings = if plan.bulk() is some(sofa) {
    plan.ceilings_up_to(layer.bulk(sofa).height + margin)
  } else {
    List<Rect>()
  }

  Scene {
    layer,
    turned_sofas: quarter_turns_of(plan.footprint(layer).map(part => part.grown(margin))),
    floors: building.floors,
    walls: Walls { solid: building.walls, low_ceilings: RectTree.of(low_ceilings) },
    extent: building.extent,
    start: plan.start,
    goal: plan.goal,
  }
}

fn quarter_turns_of(sofa: [Rect]) -> List<List<Rect>> {
  claim are_turned(result), result[0] == sofa

  once = sofa.map(part => part.turned())
  twice = once.map(part => part.turned())
  [copy sofa, once, twice, twice.map(part => part.turned())]
}

pub spec fn Scene.touches_wall(self, pose: ExactPose) -> Bool {
  opaque
  any part in @turned_sofas[0] {
    any wall: Rect { @walls.has(wall) and pose.touches(part, wall) }
  }
}

pub spec fn Scene.is_legal(self, pose: ExactPose) -> Bool {
  opaque
  not @touches_wall(pose) and any floor: Rect { @floors.has(floor) and pose.is_on(floor) }
}

pub spec fn Scene.touches_wall_in(self, box: PoseBox) -> Bool {
  opaque
  any pose: ExactPose { pose.is_in(box) and @touches_wall(pose) }
}

pub spec fn Scene.has_legal_pose(self, box: PoseBox) -> Bool {
  opaque
  any pose: ExactPose { pose.is_in(box) and @is_legal(pose) }
}

// The boxes that every search and every proof starts from. The sofa's middle can't leave them
// without crossing a wall.
pub fn Scene.first_boxes(self) -> List<PoseBox> { boxes_over(@extent) }

// Whether a half turn leaves the sofa as it was, as it does one with no chaise. Every box is then
// judged just as the one that's half a turn from it.
pub fn Scene.is_symmetric(self) -> Bool { @turned_sofas[2] == @turned_sofas[0] }

pub type Verdict =
  | clear            // In every pose, the sofa is more than `clear_margin` from every wall.
  | blocked          // In every pose, a wall cuts into the sofa, or its middle is off the floor.
  | uncertain(Axis)  // Halving the box along this axis would help most.
  | too_fine         // It's uncertain, and already as fine as the resolution asks.

// A clear box has this many units to spare. That's more than rounding can cost a smaller box, so a
// move that stays in clear boxes always passes the route's check.
pub const clear_margin = 1

// `resolution` is in units of length. A box is too fine once each gap in doubt is known that well.
pub fn Scene.judge(self, box: PoseBox, resolution: Int) -> Verdict {
  claim if result is :clear { not @touches_wall_in(box) }
  claim if result is :blocked { not @has_legal_pose(box) }

  if @is_blocked(box) { return :blocked }
  if @is_clear(box, clear_margin) { return :clear }
  doubt = @worst_doubt(box)
  if doubt.total() <= resolution * one { :too_fine } else { :uncertain(doubt.axis()) }
}

// True only if the sofa is more than `margin` units from every wall, in every pose of the box.
pub fn Scene.is_clear(self, box: PoseBox, margin: Size) -> Bool {
  claim if result { not @touches_wall_in(box) }

  (quarter, arc) = quarter_and_arc(box)
  parts = @turned_sofas[quarter]
  proof clear_parts_touch_nothing(self, box, quarter, arc)
  parts.all(part => misses_walls(part, @walls, box, arc, margin))
}

pub fn Scene.is_blocked(self, box: PoseBox) -> Bool {
  claim if result { not @has_legal_pose(box) }

  (quarter, arc) = quarter_and_arc(box)
  parts = @turned_sofas[quarter]
  proof {
    a_cut_part_is_never_legal(self, box, quarter, arc)
    a_legal_pose_needs_a_floor(self, box)
  }

  parts.any(part => is_cut_into(part, @walls, box, arc))
    or not @floors.any_touching(box.area(), _ => true)
}

inline fn misses_walls(part: Rect, walls: Walls, box: PoseBox, arc: Arc, margin: Size) -> Bool {
  claim if result { has_gap_to_each(part, walls, box, arc) }

  nearby = reach(part, box, arc, margin)
  not walls.any_touching(nearby, wall => not is_apart(part, wall, box, arc, margin))
}

inline fn is_cut_into(part: Rect, walls: Walls, box: PoseBox, arc: Arc) -> Bool {
  claim if result { has_no_gap_to_one(part, walls, box, arc) }

  walls.any_touching(reach(part, box, arc, clear_margin), wall => is_cut_by(part, wall, box, arc))
}

pub fn quarter_and_arc(box: PoseBox) -> (Int, Arc) {
  claim is_arc_of(box.angle, result.0, result.1)

  quarter = box.angle.low / quarter_turn
  turned = quarter * quarter_turn
  (quarter, Arc.between(box.angle.low - turned, box.angle.high - turned))
}

// A rectangle that holds a part of the sofa, and a margin around it, in every pose of the box.
pub fn reach(part: Rect, box: PoseBox, arc: Arc, margin: Size) -> Rect {
  claim every wall: Rect { wall.touches(result) or always_has_gap(part, wall, box, arc) } by {
    out_of_reach_has_gap(part, wall, box, arc, result)
  }

  (x, y) = (part.x, part.y)
  Rect {
    x: widened(box.x, arc.least(x.low, -y.high), arc.most(x.high, -y.low), margin),
    y: widened(box.y, arc.least(y.low, x.low), arc.most(y.high, x.high), margin),
  }
}

fn widened(range: Span, least: Int, most: Int, margin: Size) -> Span {
  claim is_widened(range, least, most, result)

  span(range.low + least.floor_div(one) - margin, range.high + most.ceil_div(one) + margin)
}

inline fn is_apart(part: Rect, wall: Rect, box: PoseBox, arc: Arc, margin: Size) -> Bool {
  claim if result { always_has_gap(part, wall, box, arc) } by {
    open_gap_stays_open(part, wall, box, arc)
  }

  gaps(part, Offsets.nearest(wall, box)).any(gap => gap.least(arc) > margin * one)
}

inline fn is_cut_by(part: Rect, wall: Rect, box: PoseBox, arc: Arc) -> Bool {
  claim if result { never_has_gap(part, wall, box, arc) } by {
    closed_gaps_stay_closed(part, wall, box, arc)
  }

  gaps(part, Offsets.furthest(wall, box)).all(gap => gap.most(arc) < 0)
}

fn Scene.worst_doubt(self, box: PoseBox) -> Doubt {
  (quarter, arc) = quarter_and_arc(box)
  var worst = Doubt { x: 0, y: 0, angle: 0 }
  for part in @turned_sofas[quarter] {
    _ = @walls.any_touching(reach(part, box, arc, clear_margin), wall => {
      if is_apart(part, wall, box, arc, clear_margin) { return false }
      doubt = doubt_between(part, wall, box, arc)
      if doubt.total() > worst.total() { worst = doubt }
      false
    })
  }

  worst
}

// The doubt is about the gap that might be widest. Going by the one that's surest to be wide can
// take a hundred times the boxes.
inline fn doubt_between(part: Rect, wall: Rect, box: PoseBox, arc: Arc) -> Doubt {
  best_cases = gaps(part, Offsets.furthest(wall, box))
  var widest = 0, widest_bound = Int.min_value()
  for index, gap in best_cases {
    bound = gap.most(arc)
    if bound > widest_bound { (widest, widest_bound) = (index, bound) }
  }

  doubt_about(widest, best_cases[widest], box, arc)
}

// Where a wall's sides are, measured from the sofa's middle. Every gap grows with `west` and
// `south` and shrinks with `east` and `north`, so one choice of them is the worst case for all
// eight.
pub data Offsets { west: Int, east: Int, south: Int, north: Int }

pub fn Offsets.nearest(wall: Rect, box: PoseBox) -> Offsets {
  Offsets {
    west: wall.x.low - box.x.high,
    east: wall.x.high - box.x.low,
    south: wall.y.low - box.y.high,
    north: wall.y.high - box.y.low,
  }
}

pub fn Offsets.furthest(wall: Rect, box: PoseBox) -> Offsets {
  Offsets {
    west: wall.x.low - box.x.low,
    east: wall.x.high - box.x.high,
    south: wall.y.low - box.y.low,
    north: wall.y.high - box.y.high,
  }
}

pub data Gap { per_cos: Int, per_sin: Int, fixed: Int }

pub fn Gap.least(self, arc: Arc) -> Int { arc.least(@per_cos, @per_sin) + @fixed * one }
pub fn Gap.most(self, arc: Arc) -> Int { arc.most(@per_cos, @per_sin) + @fixed * one }

// Two gaps each, measured along x, along y, along the part's own x and along its own y.
pub inline fn gaps(part: Rect, wall: Offsets) -> [Gap; 8] {
  (left, right) = (Int(part.x.low), Int(part.x.high))
  (front, back) = (Int(part.y.low), Int(part.y.high))
  [
    Gap { per_cos: left, per_sin: -back, fixed: -wall.east },
    Gap { per_cos: -right, per_sin: front, fixed: wall.west },
    Gap { per_cos: front, per_sin: left, fixed: -wall.north },
    Gap { per_cos: -back, per_sin: -right, fixed: wall.south },
    Gap { per_cos: wall.west, per_sin: wall.south, fixed: -right },
    Gap { per_cos: -wall.east, per_sin: -wall.north, fixed: left },
    Gap { per_cos: wall.south, per_sin: -wall.east, fixed: -back },
    Gap { per_cos: -wall.north, per_sin: wall.west, fixed: front },
  ]
}

// How much of a gap's uncertainty comes from each axis of a box. This only steers the splitting, so
// no answer's truth depends on it.
data Doubt { x: Int, y: Int, angle: Int }

fn Doubt.total(self) -> Int { @x + @y + @angle }

fn Doubt.axis(self) -> Axis {
  if @angle > max(@x, @y) { :angle } else if @y > @x { :y } else { :x }
}

// An axis that doesn't move the gap gets no blame, so boxes stay long beside a straight wall.
fn doubt_about(gap_index: Int, gap: Gap, box: PoseBox, arc: Arc) -> Doubt {
  (cos, sin) = (arc.first.cos, arc.last.sin)
  (per_x, per_y) = [(one, 0), (0, one), (cos, sin), (sin, cos)][gap_index / 2]
  Doubt {
    x: if box.can_halve(:x) { per_x * box.x.width() } else { 0 },
    y: if box.can_halve(:y) { per_y * box.y.width() } else { 0 },
    angle: if box.can_halve(:angle) { gap.most(arc) - gap.least(arc) } else { 0 },
  }
}
