// The arithmetic of src/scene.stet and src/trig.stet, on eight gaps at once. It gives exactly the
// same numbers. Each loop here is a few vector instructions, given the ranges on the types.
import ./scene { Gap }
import ./space { max_margin, max_units, units_per_mm }
import ./trig { Arc, Direction, Sine, one, quarter_turn, sine, table_error }

pub const lane_count = 8
pub type Lane = Int where 0 <= it < lane_count

// The deepest chaise reaches almost `max_units` from the sofa's middle, and its margin goes beyond.
const max_ordinate = max_units + max_margin * units_per_mm

// A coordinate or an angle in each lane.
pub type Ordinates = [Ordinate; lane_count]
pub type Ordinate = i32 where -max_ordinate <= it <= max_ordinate

pub type Sines = [Sine; lane_count]

// These are in units of length times `one`.
pub type Bounds = [Int; lane_count]

pub inline fn lanes_where(test: fn(Lane) -> Bool) -> u8 {
  var found: u32 = 0
  for k in 0..lane_count {
    found |= if test(k) { u32(1) << k } else { 0 }
  }

  u8(found)
}

pub data Directions { cos: Sines, sin: Sines }

inline fn Directions.all(direction: Direction) -> Directions {
  (cos, sin) = (Sine(i32(direction.cos)), Sine(i32(direction.sin)))
  Directions { cos: [cos; lane_count], sin: [sin; lane_count] }
}

// The direction of each lane's angle, less `turned`. Lanes are taken `run` at a time, and have to
// agree within a run.
pub inline fn Directions.of(angles: Ordinates, turned: Int, run: Int) -> Directions {
  var found = Directions { cos: [0; lane_count], sin: [0; lane_count] }
  for k in 0..lane_count {
    angle = angles[k - k % run] - turned
    (found.cos[k], found.sin[k]) = (sine(quarter_turn - angle), sine(angle))
  }

  found
}

// An `Arc` in each lane.
pub data Arcs { first: Directions, last: Directions, bulge: [i32; lane_count] }

spec fn Arcs.has_at(self, k: Lane, arc: Arc) -> Bool {
  arc.first == Direction { cos: @first.cos[k], sin: @first.sin[k] }
    and arc.last == Direction { cos: @last.cos[k], sin: @last.sin[k] }
    and arc.bulge == @bulge[k]
}

pub inline fn Arcs.all(arc: Arc) -> Arcs {
  Arcs {
    first: Directions.all(arc.first),
    last: Directions.all(arc.last),
    bulge: [i32(arc.bulge); lane_count],
  }
}

// The width is split into 12 q + r, since its square wouldn't fit a lane.
pub inline fn bulges(first: Ordinates, last: Ordinates) -> [i32; lane_count] {
  claim every k: Lane {
    result[k] == (Int(last[k] - first[k]) * (last[k] - first[k])).ceil_div(24)
  }

  var found = [i32(0); lane_count]
  for k in 0..lane_count {
    width = Width(u32(last[k] - first[k]))
    (q, r) = (width / 12, width % 12)
    found[k] = i32(6 * q * q + q * r + (r * r + 23) / 24)
  }

  found
}

type Width = u32 where it <= quarter_turn

// A `Gap` in each lane is the sum of two of these: one from a wall and a part of the sofa, and one
// from where the sofa is.
pub data Terms { per_cos: Ordinates, per_sin: Ordinates, fixed: Ordinates }

pub spec fn Terms.at(self, k: Lane) -> Gap {
  Gap { per_cos: @per_cos[k], per_sin: @per_sin[k], fixed: @fixed[k] }
}

type Factor = i32 where -2 * max_ordinate <= it <= 2 * max_ordinate

pub data Gaps {
  per_cos: [Factor; lane_count],
  per_sin: [Factor; lane_count],
  fixed: [Factor; lane_count],
}

pub spec fn Gaps.at(self, k: Lane) -> Gap {
  Gap { per_cos: @per_cos[k], per_sin: @per_sin[k], fixed: @fixed[k] }
}

pub inline fn Terms.plus(self, other: Terms) -> Gaps {
  var sum = Gaps { per_cos: [0; lane_count], per_sin: [0; lane_count], fixed: [0; lane_count] }
  for k in 0..lane_count {
    sum.per_cos[k] = @per_cos[k] + other.per_cos[k]
    sum.per_sin[k] = @per_sin[k] + other.per_sin[k]
    sum.fixed[k] = @fixed[k] + other.fixed[k]
  }

  sum
}

pub inline fn Gaps.least(self, arcs: Arcs, k: Lane) -> Int {
  claim every arc: Arc {
    if arcs.has_at(k, arc) {
      result == Int(@fixed[k]) * one + arc.exact_least(@per_cos[k], @per_sin[k])
    }
  }

  min(@toward(arcs.first, k), @toward(arcs.last, k))
    + Int(arcs.bulge[k]) * Int(min(@per_cos[k], 0) + min(@per_sin[k], 0))
    - table_error * Int(@size(k))
    + Int(@fixed[k]) * one
}

// The greatest of the lanes' lower bounds.
pub inline fn Gaps.surest(self, arcs: Arcs) -> Int {
  var found = Int.min_value()
  for k in 0..lane_count { found = max(found, @least(arcs, k)) }
  found
}

pub inline fn Gaps.most(self, arcs: Arcs, k: Lane) -> Int {
  claim every arc: Arc {
    if arcs.has_at(k, arc) {
      result == Int(@fixed[k]) * one - arc.exact_least(-@per_cos[k], -@per_sin[k])
    }
  }

  max(@toward(arcs.first, k), @toward(arcs.last, k))
    + Int(arcs.bulge[k]) * Int(max(@per_cos[k], 0) + max(@per_sin[k], 0))
    + table_error * Int(@size(k))
    + Int(@fixed[k]) * one
}

inline fn Gaps.toward(self, directions: Directions, k: Lane) -> Int {
  Int(@per_cos[k]) * directions.cos[k] + Int(@per_sin[k]) * directions.sin[k]
}

inline fn Gaps.size(self, k: Lane) -> i32 {
  max(@per_cos[k], -@per_cos[k]) + max(@per_sin[k], -@per_sin[k])
}
