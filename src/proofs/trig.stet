// Why an arc's bounds hold at every angle on it, whole or not.
part of trig

// Rule 3, given the table. `angle`, `cos` and `sin` are divided by `scale`.
pub proof fn arc_bounds_its_angles(
  arc: Arc,
  first: Acute,
  last: Acute,
  angle: Int,
  cos: Int,
  sin: Int,
  scale: Int,
) {
  require arc.runs_between(first, last), scale > 0, first * scale <= angle <= last * scale
  require may_be_sine(sin, angle, scale), may_be_sine(cos, quarter_turn * scale - angle, scale)

  claim arc.bounds(cos, sin, scale)

  prove first <= last

  width = max(last - first, 1)
  (part, whole) = (angle - first * scale, width * scale)
  (from, to) = (quarter_turn - last, quarter_turn - first)
  if first < last {
    bulge_is_enough(sin, angle, scale, first, last, arc.bulge)
    bulge_is_enough(cos, quarter_turn * scale - angle, scale, from, to, arc.bulge)
  } else {
    near_its_entry(sin, first, scale)
    near_its_entry(cos, from, scale)
  }

  prove is_near_chord(cos * one * width, arc.first.cos, arc.last.cos, arc.bulge, part, whole)
  prove every a: Int {
    every b: Int { arc.exact_least(a, b) * scale <= (a * cos + b * sin) * one }
  } by {
    least_holds(arc, a, b, part, whole, cos * one * width, sin * one * width)
  }
}

proof fn bulge_is_enough(
  value: Int,
  angle: Int,
  scale: Int,
  first: Acute,
  last: Acute,
  bulge: Int,
) {
  require scale > 0, first < last, first * scale <= angle <= last * scale
  require may_be_sine(value, angle, scale), 24 * bulge >= (last - first) * (last - first)

  spec before = angle - first * scale
  spec whole = (last - first) * scale
  claim is_near_chord(value * one * (last - first), sine(first), sine(last), bulge, before, whole)

  prove bends_like_a_sine(value, angle, scale, first, last)
  after = last * scale - angle
  above = value * one * (last - first) - (sine(first) * after + sine(last) * before)
  most_in_the_middle(above - table_error * whole, before, after, last - first, scale, bulge)
}

proof fn most_in_the_middle(
  above: Int,
  before: Int,
  after: Int,
  width: Int,
  scale: Int,
  bulge: Int,
) {
  spec whole = before + after
  spec radians_22 = 7 * half_turn * scale

  require before >= 0, after >= 0, scale > 0, whole == width * scale, 24 * bulge >= width * width
  require 2 * above * radians_22 * radians_22 <= 22 * 22 * before * after * one * whole

  claim above <= bulge * whole

  // Two lengths that add up to the whole have their greatest product when they're equal.
  prove 4 * before * after <= whole * whole
  mul_monotonic(before * after, 6 * bulge * scale * scale, whole)
}

proof fn near_its_entry(value: Int, angle: Acute, scale: Int) {
  require scale > 0, may_be_sine(value, angle * scale, scale)

  claim -table_error * scale <= value * one - sine(angle) * scale <= table_error * scale

  first = min(angle, quarter_turn - 1)
  prove bends_like_a_sine(value, angle * scale, scale, first, first + 1)
}

const ends_are_within_error: Bool =
  Int(sines[0]).abs() <= table_error and one - sines[quarter_turn] <= table_error

pub proof fn sines_may_be_0_and_1() {
  claim may_be_sine(0, 0, 1), may_be_sine(1, quarter_turn, 1)

  prove ends_are_within_error
}

pub proof fn cancel(a: Int, b: Int, factor: Int) {
  require factor > 0, a * factor <= b * factor

  claim a <= b
}

// Takes any point that's `part` / `whole` of the way along the chord, and moves it as far as the
// bulge and the table's error allow. `cos` and `sin` are its coordinates times `whole`.
pub proof fn bounds_hold_around_the_chord(
  arc: Arc,
  a: Int,
  b: Int,
  part: Int,
  whole: Int,
  cos: Int,
  sin: Int,
) {
  require 0 <= part <= whole
  require is_near_chord(cos, arc.first.cos, arc.last.cos, arc.bulge, part, whole)
  require is_near_chord(sin, arc.first.sin, arc.last.sin, arc.bulge, part, whole)

  claim arc.least(a, b) * whole <= a * cos + b * sin <= arc.most(a, b) * whole

  least_holds(arc, a, b, part, whole, cos, sin)
  least_holds(arc, -a, -b, part, whole, cos, sin)
}

proof fn least_holds(arc: Arc, a: Int, b: Int, part: Int, whole: Int, cos: Int, sin: Int) {
  require 0 <= part <= whole
  require is_near_chord(cos, arc.first.cos, arc.last.cos, arc.bulge, part, whole)
  require is_near_chord(sin, arc.first.sin, arc.last.sin, arc.bulge, part, whole)

  claim arc.exact_least(a, b) * whole <= a * cos + b * sin

  at_first = a * arc.first.cos + b * arc.first.sin
  at_last = a * arc.last.cos + b * arc.last.sin
  mul_monotonic(min(at_first, at_last), at_first, whole - part)
  mul_monotonic(min(at_first, at_last), at_last, part)
}

spec fn is_near_chord(
  value: Int,
  first: Int,
  last: Int,
  bulge: Int,
  part: Int,
  whole: Int,
) -> Bool {
  on_chord = first * (whole - part) + last * part
  -table_error * whole <= value - on_chord <= (bulge + table_error) * whole
}
