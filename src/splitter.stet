// Splits a box into a block, with exactly the verdicts that `Scene.judge` gives its pieces.
//
// Of all the gaps between the sofa's parts and the walls, only two or three can matter anywhere in
// a small box. Those are found once, and then bounded for all eight slots side by side.
import ./block {
  Block, Boxes, Node, Spans, Split, cut_at, cuts_per_generation, first_slot, slot_count,
}
import ./lanes {
  Arcs, Bounds, Directions, Gaps, Lane, Ordinates, Sines, Terms, bulges, lane_count, lanes_where,
}
import ./scene { Gap, Offsets, Scene, clear_margin, gaps }
import ./space { Axis, PoseBox, Rect }
import ./trig { one, quarter_turn }
import ./vicinity { Rival, Vicinity }

// There's a vicinity for each quarter turn, since a generation goes back and forth between them.
pub type Splitter {
  scene: read Scene,
  resolution: Int,
  vicinities: List<Vicinity>,
  rivals: List<Rival>,
}

pub fn Splitter.new(scene: read Scene, resolution: Int) -> Splitter {
  Splitter { scene, resolution, vicinities: List.filled(4, Vicinity()), rivals: [] }
}

// A `Verdict` in each lane. An uncertain one is its axis, as `Cuts` has it.
type Verdicts = [u32; lane_count]

const clear = 0
const along_x = 1
const along_y = 2
const along_angle = 3
const too_fine = 4
const blocked = 5

inline fn is_uncertain(verdict: u32) -> Bool { (verdict != clear) & (verdict < too_fine) }

pub inline fn Splitter.split(edit self, box: PoseBox, axis: Axis) -> Split {
  quarter = box.angle.low / quarter_turn
  turned = quarter * quarter_turn
  var boxes = Boxes.all(box), cuts = cut_at(1, axis)
  var verdicts: Verdicts = [u32(Int(axis) + 1); lane_count]
  var arcs = Arcs {
    first: Directions.of(boxes.angle.low, turned, lane_count),
    last: Directions.of(boxes.angle.high, turned, lane_count),
    bulge: bulges(boxes.angle.low, boxes.angle.high),
  }

  edit near = @vicinities[quarter]
  if not near.move_to(box, @scene) { return split_in_a_crowd(box, axis, @scene, @resolution) }
  near.find_rivals(box, arcs, edit @rivals)

  for below in reverse 0..cuts_per_generation {
    halve_arcs(edit arcs, boxes.angle, verdicts, turned, below)
    boxes.halve(cuts, below)
    arcs.bulge = bulges(boxes.angle.low, boxes.angle.high)
    found = judged(boxes, arcs, near.floors, @rivals, @resolution)

    // A box that wasn't cut stays in its first slot, and its other slots count as blocked.
    for k in 0..lane_count {
      kept = if (k >> below) & 1 == 0 { verdicts[k] } else { blocked }
      verdicts[k] = if is_uncertain(verdicts[k]) { found[k] } else { kept }
    }

    for k in 0..lane_count {
      next_cut = if is_uncertain(verdicts[k]) { verdicts[k] } else { 0 }
      cuts |= next_cut << (2 * ((slot_count + k) >> below))
    }
  }

  Split {
    block: Block { box, cuts },
    clear: lanes_where(k => verdicts[k] == clear),
    too_fine: lanes_where(k => verdicts[k] == too_fine),
    uncertain: lanes_where(k => is_uncertain(verdicts[k])),
  }
}

// Judges the pieces one at a time, which takes no memory however many walls are near them.
fn split_in_a_crowd(box: PoseBox, axis: Axis, scene: Scene, resolution: Int) -> Split {
  var split = Split { block: Block { box, cuts: 0 } }
  add_halves(edit split, 1, axis, scene, resolution)
  split
}

fn add_halves(edit split: Split, node: Node, axis: Axis, scene: Scene, resolution: Int) {
  split.block.cuts |= cut_at(node, axis)
  for half in [2 * node, 2 * node + 1] {
    slot = first_slot(half)
    match scene.judge(split.block.cell(slot), resolution) {
      :uncertain(next) if half < slot_count => add_halves(edit split, half, next, scene, resolution)
      verdict => split.set(slot, verdict)
    }
  }
}

// Moves one end of each arc to its middle, in the lanes whose angles are about to be halved.
inline fn halve_arcs(edit arcs: Arcs, angles: Spans, verdicts: Verdicts, turned: Int, below: Int) {
  require 0 <= below < cuts_per_generation

  middle = Directions.of(angles.middles(), turned, 2 << below)
  for k in 0..lane_count {
    is_upper = (verdicts[k] == along_angle) & ((k >> below) & 1 == 1)
    is_lower = (verdicts[k] == along_angle) & ((k >> below) & 1 == 0)
    arcs.first.cos[k] = if is_upper { middle.cos[k] } else { arcs.first.cos[k] }
    arcs.first.sin[k] = if is_upper { middle.sin[k] } else { arcs.first.sin[k] }
    arcs.last.cos[k] = if is_lower { middle.cos[k] } else { arcs.last.cos[k] }
    arcs.last.sin[k] = if is_lower { middle.sin[k] } else { arcs.last.sin[k] }
  }
}

// What the sofa's position adds to the wall's `Offsets`, as `scene.gaps` uses them: nothing, and
// then west, -east, south and -north.
type Shifts = [Ordinates; 5]
type Shift = u8 where it < 5

// Which of those goes into each gap's `per_cos`, `per_sin` and `fixed`.
const shifts_used: [[Shift; 3]; 8] = [
  [0, 0, 2],
  [0, 0, 1],
  [0, 0, 4],
  [0, 0, 3],
  [1, 3, 0],
  [2, 4, 0],
  [3, 2, 0],
  [4, 1, 0],
]

inline fn shifts(west: Ordinates, east: Ordinates, south: Ordinates, north: Ordinates) -> Shifts {
  var found: Shifts = [[0; lane_count], west, east, south, north]
  for k in 0..lane_count { (found[1][k], found[3][k]) = (-west[k], -south[k]) }
  found
}

inline fn shifted(rival: Rival, all: Shifts) -> Gaps {
  used = shifts_used[rival.index]
  at_origin = Terms {
    per_cos: [rival.per_cos; lane_count],
    per_sin: [rival.per_sin; lane_count],
    fixed: [rival.fixed; lane_count],
  }

  at_origin.plus(Terms { per_cos: all[used[0]], per_sin: all[used[1]], fixed: all[used[2]] })
}

// Shifting a rival gives the gap that `scene.gaps` does, with the wall measured from somewhere
// else.
pub proof fn shifts_move_the_wall(
  rival: Rival,
  part: Rect,
  wall: Offsets,
  moved: Offsets,
  from: [Ordinates; 4],
  k: Lane,
) {
  require rival.index < 8
  require moved.west == wall.west - from[0][k], moved.east == wall.east - from[1][k]
  require moved.south == wall.south - from[2][k], moved.north == wall.north - from[3][k]

  spec gap = Gap { per_cos: rival.per_cos, per_sin: rival.per_sin, fixed: rival.fixed }
  claim if gaps(part, wall) returns before
      and gaps(part, moved) returns after
      and before[rival.index] == gap {
    shifted(rival, shifts(from[0], from[1], from[2], from[3])).at(k) == after[rival.index]
  }
}

// This is `Scene.judge` for each lane.
inline fn judged(
  boxes: Boxes,
  arcs: Arcs,
  floors: [Rect],
  rivals: [Rival],
  resolution: Int,
) -> Verdicts {
  (x, y) = (boxes.x, boxes.y)
  (nearest, furthest) = (shifts(x.high, x.low, y.high, y.low), shifts(x.low, x.high, y.low, y.high))
  (x_width, y_width, angle_width) =
    (x.widths_to_halve(), y.widths_to_halve(), boxes.angle.widths_to_halve())
  per_width: [Sines; 4] = [[one; lane_count], [0; lane_count], arcs.first.cos, arcs.last.sin]

  // These are for one pair's gaps, and then for all the pairs so far.
  var surest: Bounds = [Int.min_value(); lane_count], widest: Bounds = [Int.min_value(); lane_count]
  var doubt: Bounds = [0; lane_count], axis = [0; lane_count]
  var least_sure: Bounds = [Int.max_value(); lane_count], narrowest: Bounds = [0; lane_count]
  var worst_doubt: Bounds = [0; lane_count], worst_axis = [0; lane_count]
  for rival in rivals {
    (worst_case, best_case) = (shifted(rival, nearest), shifted(rival, furthest))
    (per_x, per_y) = (per_width[rival.index / 2], per_width[(rival.index / 2) ^ 1])
    for k in 0..lane_count {
      surest[k] = max(surest[k], worst_case.least(arcs, k))
      (least, most) = (best_case.least(arcs, k), best_case.most(arcs, k))
      (in_x, in_y) = (Int(per_x[k]) * x_width[k], Int(per_y[k]) * y_width[k])
      spread = most - least
      in_angle = if Int(angle_width[k]) > 0 { spread } else { 0 }
      total = in_x + in_y + in_angle
      blamed = if in_angle > max(in_x, in_y) {
        along_angle
      } else if in_y > in_x {
        along_y
      } else {
        along_x
      }

      doubt[k] = if most > widest[k] { total } else { doubt[k] }
      axis[k] = if most > widest[k] { blamed } else { axis[k] }
      widest[k] = max(widest[k], most)
    }

    if not rival.is_last { continue }
    for k in 0..lane_count {
      is_worse = (surest[k] <= clear_margin * one) & (doubt[k] > worst_doubt[k])
      worst_doubt[k] = if is_worse { doubt[k] } else { worst_doubt[k] }
      worst_axis[k] = if is_worse { axis[k] } else { worst_axis[k] }
      (least_sure[k], narrowest[k]) = (min(least_sure[k], surest[k]), min(narrowest[k], widest[k]))
      (surest[k], widest[k]) = (Int.min_value(), Int.min_value())
    }
  }

  finest = resolution * one
  var found: Verdicts = [0; lane_count]
  for k in 0..lane_count {
    if_close = if worst_doubt[k] > finest { worst_axis[k] } else { too_fine }
    if_open = if least_sure[k] > clear_margin * one { clear } else { if_close }
    found[k] = u32(if narrowest[k] < 0 { blocked } else { if_open })
  }

  blocked_off_floors(found, x, y, floors)
}

inline fn blocked_off_floors(verdicts: Verdicts, x: Spans, y: Spans, floors: [Rect]) -> Verdicts {
  var found: Verdicts = [blocked; lane_count]
  for floor in floors {
    for k in 0..lane_count {
      in_x = (floor.x.low <= x.high[k]) & (x.low[k] <= floor.x.high)
      in_y = (floor.y.low <= y.high[k]) & (y.low[k] <= floor.y.high)
      found[k] = if in_x & in_y { verdicts[k] } else { found[k] }
    }
  }

  found
}
