// Narrows a scene down to what can affect the verdict on any box inside a given one.
//
// A smaller box's bounds aren't always tighter. Its own chord can lie anywhere in the larger box's
// bulge, with a bulge of its own beyond that, and its sines are rounded differently. So these
// bounds count the bulge twice, and keep a unit of length in hand, which is more than any rounding.
import cpu/simd512
import ./block { each_slot }
import ./lanes { Arcs, Lane, Ordinate, Terms, lane_count, lanes_where }
import ./scene { Offsets, Scene, clear_margin, gaps, quarter_and_arc, reach }
import ./space { PoseBox, Rect, Span, max_units, span }
import ./trig { Arc, one, quarter_turn }

const spare_units = 1

// Boxes that are judged one after another tend to be close together, so one vicinity serves
// several.
pub type Vicinity {
  covered: PoseBox? = none,
  pub readonly floors: List<Rect> = [],
  // The eight gaps between each part and each wall that it may come close to, with the sofa's
  // middle at the origin. They're in the order that `Scene.judge` tries them, since it breaks ties
  // by that.
  pairs: List<Terms> = [],
}
  claim @floors.size <= capacity, @pairs.size <= capacity

pub fn Vicinity.new() -> Vicinity { Vicinity {} }

// How much more a vicinity takes in than it's asked for. These change no answer.
const extra_angle = 3000
const extra_share_of_sofa = 24

// Each thread has its own vicinities, and the memory cap can't count threads. So a vicinity has to
// stay small however large the plan is, and keeps no more than this many floors, or pairs.
pub const capacity = 256

// Makes the vicinity cover a box. Returns false if there's too much around the box to keep.
pub inline fn Vicinity.move_to(edit self, box: PoseBox, scene: Scene) -> Bool {
  (@covered is some(covered) and covered.holds(box)) or @look_around(box, scene)
}

simd fn Vicinity.look_around(edit self, inner: PoseBox, scene: Scene) -> Bool {
  quarter = inner.angle.low / quarter_turn
  (parts, turned) = (scene.turned_sofas[quarter], quarter * quarter_turn)
  extra = max(parts[0].x.width(), parts[0].y.width()) / extra_share_of_sofa
  box = PoseBox {
    x: padded(inner.x, extra, any_coordinate),
    y: padded(inner.y, extra, any_coordinate),
    angle: padded(inner.angle, extra_angle, span(turned, turned + quarter_turn)),
  }

  @covered = none
  @floors.clear()
  has_too_many_floors = scene.floors.any_touching(box.area(), floor => {
    if @floors.size == capacity { return true }
    @floors.push(floor)
    false
  })

  if has_too_many_floors { return false }

  @pairs.clear()
  tight = quarter_and_arc(box).1
  (arc, margin) = (Arc { ..tight, bulge: 2 * tight.bulge }, clear_margin + spare_units)
  for part in parts {
    has_too_many_pairs = scene.walls.any_touching(reach(part, box, arc, margin), wall => {
      if @pairs.size == capacity { return true }
      @pairs.push(terms_of(part, Offsets.nearest(wall, at_origin)))
      false
    })

    if has_too_many_pairs { return false }
  }

  (arcs, nearest) = (Arcs.all(arc), terms_of(nothing, Offsets.nearest(nothing, box)))
  @pairs.retain(pair => pair.plus(nearest).surest(arcs) <= margin * one)
  @covered = box
  true
}

const any_coordinate = span(-max_units, max_units)

fn padded(inner: Span, extra: Int, within: Span) -> Span {
  span(max(inner.low - extra, within.low), min(inner.high + extra, within.high))
}

const nothing = Rect { x: span(0, 0), y: span(0, 0) }
const at_origin = PoseBox { x: span(0, 0), y: span(0, 0), angle: span(0, 0) }

inline fn terms_of(part: Rect, wall: Offsets) -> Terms {
  claim every k: Lane { result.at(k) == gaps(part, wall)[k] }

  var terms = Terms { per_cos: [0; lane_count], per_sin: [0; lane_count], fixed: [0; lane_count] }
  all = gaps(part, wall)
  for k in 0..lane_count {
    terms.per_cos[k] = i32(all[k].per_cos)
    terms.per_sin[k] = i32(all[k].per_sin)
    terms.fixed[k] = i32(all[k].fixed)
  }

  terms
}

// A pair's terms and a box's add up to the very gaps that `Scene.judge` bounds.
pub proof fn terms_add_up_to_gaps(part: Rect, wall: Rect, box: PoseBox, k: Lane) {
  spec (nearest, furthest) = (Offsets.nearest(wall, box), Offsets.furthest(wall, box))
  claim if terms_of(part, Offsets.nearest(wall, at_origin)) returns pair
      and terms_of(nothing, Offsets.nearest(nothing, box)) returns near
      and terms_of(nothing, Offsets.furthest(nothing, box)) returns far {
    pair.plus(near).at(k) == gaps(part, nearest)[k]
      and pair.plus(far).at(k) == gaps(part, furthest)[k]
  }
}

// The same as `scene.is_clear(box, 0)`, but quicker for a box that's near the last one.
pub simd fn Vicinity.is_clear(edit self, box: PoseBox, scene: Scene) -> Bool {
  simd512.enable()
  if not @move_to(box, scene) { return scene.is_clear(box, 0) }
  arcs = Arcs.all(quarter_and_arc(box).1)
  nearest = terms_of(nothing, Offsets.nearest(nothing, box))
  @pairs.all(pair => pair.plus(nearest).surest(arcs) > 0)
}

// A gap that may be the widest of its pair's eight. `index` says which it is, and `is_last` that
// the pair has no more.
pub data Rival { per_cos: Ordinate, per_sin: Ordinate, fixed: Ordinate, index: u8, is_last: Bool }

// Lists the gaps that matter inside a box, which the vicinity has to cover. `arcs` has the box's
// arc in every lane.
pub inline fn Vicinity.find_rivals(self, box: PoseBox, arcs: Arcs, edit rivals: List<Rival>) {
  var loose = arcs
  for k in 0..lane_count { loose.bulge[k] *= 2 }
  nearest = terms_of(nothing, Offsets.nearest(nothing, box))
  furthest = terms_of(nothing, Offsets.furthest(nothing, box))

  rivals.clear()
  for pair in @pairs {
    surest = pair.plus(nearest).surest(loose)
    if surest > (clear_margin + spare_units) * one { continue }

    best_cases = pair.plus(furthest)
    wanted = lanes_where(k => best_cases.most(loose, k) + 2 * spare_units * one >= surest)
    each_slot(wanted, k => {
      (per_cos, per_sin, fixed) = (pair.per_cos[k], pair.per_sin[k], pair.fixed[k])
      rivals.push(Rival { per_cos, per_sin, fixed, index: u8(k), is_last: wanted >> k == 1 })
    })
  }
}
