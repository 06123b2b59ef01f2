// Sines and cosines in fixed point, with bounds on their error. There are no floats here or in the
// rest of the search, so this is the only place where a bound on the sofa's position is rounded.

// Angles are counted in thousandths of a degree.
pub const quarter_turn = 90_000
pub const half_turn = 2 * quarter_turn
pub const full_turn = 4 * quarter_turn

// The fixed-point 1 of a sine or a cosine.
pub const one = 1 << 30

pub type Acute = Int where 0 <= it <= quarter_turn

// The series is summed with 30 more bits than are kept, so that its rounding errors stay small.
const fine_one = i128(1) << 60
const fine_pi_low = 3_622_009_729_038_561_421  // This is pi * 2^60, rounded down.
const series_terms = 9

// Bounds on a real number, in units of 1 / `one`.
data Bounds { low: Int, high: Int }

// Sums x * (1 - x^2 / (2 * 3) * (1 - x^2 / (4 * 5) * (1 - ...))) from the inside, rounding each
// lower bound down and each upper bound up. Up to a quarter turn, every bracket is between 0 and 1,
// which bounds the terms that are left out.
fn sine_bounds(angle: Acute) -> Bounds {
  x_low = i128(angle) * fine_pi_low / half_turn
  x_high = divide_up(i128(angle) * (fine_pi_low + 1), half_turn)
  square_low = x_low * x_low / fine_one
  square_high = divide_up(x_high * x_high, fine_one)

  var low: i128 = 0, high = fine_one
  for term in reverse 1..=series_terms {
    divisor = fine_one * (2 * term * (2 * term + 1))
    (low, high) =
      (fine_one - divide_up(square_high * high, divisor), fine_one - square_low * low / divisor)
  }

  scale = fine_one * fine_one / one
  Bounds { low: Int(x_low * low / scale), high: Int(divide_up(x_high * high, scale)) }
}

fn divide_up(n: i128, divisor: i128) -> i128 { (n + divisor - 1) / divisor }

// No entry of the table is further than this from the true sine.
pub const table_error = 1

pub type Sine = i32 where -table_error <= it <= one

fn table_entry(angle: Acute) -> Sine {
  bounds = sine_bounds(angle)
  entry = bounds.high - table_error
  if entry - bounds.low > table_error { panic("a sine is less exact than table_error says") }
  i32(entry)
}

const sines: List<Sine> = List.filled_by(quarter_turn + 1, angle => table_entry(angle))

pub inline fn sine(angle: Acute) -> Sine { sines[angle] }

// A point near the unit circle, in units of 1 / `one`.
pub data Direction { cos: Int, sin: Int }

pub fn direction(angle: Acute) -> Direction {
  Direction { cos: sines[quarter_turn - angle], sin: sines[angle] }
}

// An arc of the unit circle, which bulges out from the chord between its ends by no more than
// `bulge` in each coordinate. That's much tighter than one interval for the sine and another for
// the cosine, because it remembers that the two move together.
pub data Arc { first: Direction, last: Direction, bulge: Size }

pub fn Arc.between(first: Acute, last: Acute) -> Arc {
  // Over w radians, a sine strays at most w^2 / 8 from its chord. In our units that's the squared
  // angle over 24.46.
  bulge = ((last - first) * (last - first)).ceil_div(24)
  Arc { first: direction(first), last: direction(last), bulge }
}

// A lower bound on a * cos + b * sin over the arc. The sine and cosine of an acute angle are never
// below their chords, so the bulge can only lower a term whose factor is negative.
pub fn Arc.least(self, a: Int, b: Int) -> Int {
  at_ends = min(a * @first.cos + b * @first.sin, a * @last.cos + b * @last.sin)
  at_ends + @bulge * (min(a, 0) + min(b, 0)) - table_error * (a.abs() + b.abs())
}

// An upper bound on a * cos + b * sin over the arc.
pub fn Arc.most(self, a: Int, b: Int) -> Int { -@least(-a, -b) }

// Takes any point that's `part` / `whole` of the way along the chord, and moves it as far as the
// bulge and the table's error allow. `cos` and `sin` are its coordinates times `whole`.
pub proof fn bounds_hold_around_the_chord(
  arc: Arc,
  a: Int,
  b: Int,
  part: Int,
  whole: Int,
  cos: Int,
  sin: Int,
) {
  require 0 <= part <= whole
  require is_near_chord(cos, arc.first.cos, arc.last.cos, arc.bulge, part, whole)
  require is_near_chord(sin, arc.first.sin, arc.last.sin, arc.bulge, part, whole)

  claim arc.least(a, b) * whole <= a * cos + b * sin <= arc.most(a, b) * whole

  least_holds(arc, a, b, part, whole, cos, sin)
  least_holds(arc, -a, -b, part, whole, cos, sin)
}

proof fn least_holds(arc: Arc, a: Int, b: Int, part: Int, whole: Int, cos: Int, sin: Int) {
  require 0 <= part <= whole
  require is_near_chord(cos, arc.first.cos, arc.last.cos, arc.bulge, part, whole)
  require is_near_chord(sin, arc.first.sin, arc.last.sin, arc.bulge, part, whole)

  claim exact_least(arc, a, b) * whole <= a * cos + b * sin

  at_first = a * arc.first.cos + b * arc.first.sin
  at_last = a * arc.last.cos + b * arc.last.sin
  mul_monotonic(min(at_first, at_last), at_first, whole - part)
  mul_monotonic(min(at_first, at_last), at_last, part)
}

// `Arc.least` with no limit on its numbers, which the lemmas need in order to negate theirs.
spec fn exact_least(arc: Arc, a: Int, b: Int) -> Int {
  min(a * arc.first.cos + b * arc.first.sin, a * arc.last.cos + b * arc.last.sin)
    + arc.bulge * (min(a, 0) + min(b, 0))
    - table_error * (max(a, -a) + max(b, -b))
}

spec fn is_near_chord(
  value: Int,
  first: Int,
  last: Int,
  bulge: Int,
  part: Int,
  whole: Int,
) -> Bool {
  on_chord = first * (whole - part) + last * part
  -table_error * whole <= value - on_chord <= (bulge + table_error) * whole
}
