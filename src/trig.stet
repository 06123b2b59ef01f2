// Sines and cosines in fixed point, with bounds on their error. There are no floats here or in the
// rest of the search, so this is the only place where a bound on the sofa's position is rounded.
part proofs/trig

// Angles are counted in thousandths of a degree.
pub const quarter_turn = 90_000
pub const half_turn = 2 * quarter_turn
pub const full_turn = 4 * quarter_turn

// The fixed-point 1 of a sine or a cosine.
pub const one = 1 << 30

pub type Acute = Int where 0 <= it <= quarter_turn

// The series is summed with 30 more bits than are kept, so that its rounding errors stay small.
const fine_one = i128(1) << 60
const fine_pi_low = 3_622_009_729_038_561_421  // This is pi * 2^60, rounded down.
const series_terms = 9

// Bounds on a real number, in units of 1 / `one`.
data Bounds { low: Int, high: Int }

// Sums x * (1 - x^2 / (2 * 3) * (1 - x^2 / (4 * 5) * (1 - ...))) from the inside, rounding each
// lower bound down and each upper bound up. Up to a quarter turn, every bracket is between 0 and 1,
// which bounds the terms that are left out.
fn sine_bounds(angle: Acute) -> Bounds {
  x_low = i128(angle) * fine_pi_low / half_turn
  x_high = divide_up(i128(angle) * (fine_pi_low + 1), half_turn)
  square_low = x_low * x_low / fine_one
  square_high = divide_up(x_high * x_high, fine_one)

  var low: i128 = 0, high = fine_one
  for term in reverse 1..=series_terms {
    divisor = fine_one * (2 * term * (2 * term + 1))
    (low, high) =
      (fine_one - divide_up(square_high * high, divisor), fine_one - square_low * low / divisor)
  }

  scale = fine_one * fine_one / one
  Bounds { low: Int(x_low * low / scale), high: Int(divide_up(x_high * high, scale)) }
}

fn divide_up(n: i128, divisor: i128) -> i128 { (n + divisor - 1) / divisor }

// No entry of the table is further than this from the true sine.
pub const table_error = 1

pub type Sine = i32 where -table_error <= it <= one

fn table_entry(angle: Acute) -> Sine {
  bounds = sine_bounds(angle)
  entry = bounds.high - table_error
  if entry - bounds.low > table_error { panic("a sine is less exact than table_error says") }
  i32(entry)
}

const sines: List<Sine> = List.filled_by(quarter_turn + 1, angle => table_entry(angle))

pub inline fn sine(angle: Acute) -> Sine { sines[angle] }

// A point near the unit circle, in units of 1 / `one`.
pub data Direction { cos: Int, sin: Int }

pub fn direction(angle: Acute) -> Direction {
  Direction { cos: sines[quarter_turn - angle], sin: sines[angle] }
}

// An arc of the unit circle, which bulges out from the chord between its ends by no more than
// `bulge` in each coordinate. That's much tighter than one interval for the sine and another for
// the cosine, because it remembers that the two move together.
pub data Arc { first: Direction, last: Direction, bulge: Size }

pub fn Arc.between(first: Acute, last: Acute) -> Arc {
  claim result.runs_between(first, last)

  // Over w radians, a sine strays at most w^2 / 8 from its chord. In our units that's the squared
  // angle over 24.46.
  bulge = ((last - first) * (last - first)).ceil_div(24)
  Arc { first: direction(first), last: direction(last), bulge }
}

pub spec fn Arc.runs_between(self, first: Acute, last: Acute) -> Bool {
  @first == direction(first)
    and @last == direction(last)
    and 24 * @bulge >= (last - first) * (last - first)
}

// A lower bound on a * cos + b * sin over the arc. The sine and cosine of an acute angle are never
// below their chords, so the bulge can only lower a term whose factor is negative.
pub fn Arc.least(self, a: Int, b: Int) -> Int {
  claim result == @exact_least(a, b)

  at_ends = min(a * @first.cos + b * @first.sin, a * @last.cos + b * @last.sin)
  at_ends + @bulge * (min(a, 0) + min(b, 0)) - table_error * (a.abs() + b.abs())
}

// An upper bound on a * cos + b * sin over the arc.
pub fn Arc.most(self, a: Int, b: Int) -> Int { -@least(-a, -b) }

// The proofs have no real numbers, so they cover every fraction that could be a sine. This is all
// that they assume of the true one. `value` and `angle` are both divided by `scale`.
pub spec fn may_be_sine(value: Int, angle: Int, scale: Int) -> Bool {
  opaque
  every first: Acute {
    every last: Acute {
      if first < last and first * scale <= angle <= last * scale {
        bends_like_a_sine(value, angle, scale, first, last)
      }
    }
  }
}

// Between two acute angles a and b, in radians, sin(t) is above its chord by 0 to
// (t - a) * (b - t) / 2, since its second derivative is from -1 to 0. The table's chord is within
// `table_error` of the true one, and pi is less than 22 / 7.
spec fn bends_like_a_sine(value: Int, angle: Int, scale: Int, first: Acute, last: Acute) -> Bool {
  (before, after) = (angle - first * scale, last * scale - angle)
  whole = before + after
  above = value * one * (last - first) - (sine(first) * after + sine(last) * before)
  radians_22 = 7 * half_turn * scale
  above >= -table_error * whole
    and 2 * (above - table_error * whole) * radians_22 * radians_22
      <= 22 * 22 * before * after * one * whole
}

// Whether `least` and `most` are true bounds for the direction (`cos`, `sin`) / `scale`.
pub spec fn Arc.bounds(self, cos: Int, sin: Int, scale: Int) -> Bool {
  opaque
  every a: Int {
    every b: Int { @exact_least(a, b) * scale <= (a * cos + b * sin) * one }
  }
}

// `Arc.least` with no limit on its numbers.
pub spec fn Arc.exact_least(self, a: Int, b: Int) -> Int {
  opaque
  min(a * @first.cos + b * @first.sin, a * @last.cos + b * @last.sin)
    + @bulge * (min(a, 0) + min(b, 0))
    - table_error * (max(a, -a) + max(b, -b))
}
