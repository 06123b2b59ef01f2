// The reference is the F64 sine, whose error is about a ten-millionth of our last place.
const float_error = 0.000001

fn true_sine(angle: Int) -> F64 { (F64(angle) / 1000.0).to_radians().sin() * F64(one) }
fn true_cosine(angle: Int) -> F64 { (F64(angle) / 1000.0).to_radians().cos() * F64(one) }

test "every sine and cosine in the table is within its stated error" {
  for angle in 0..=quarter_turn {
    found = direction(angle)
    expect (F64(found.sin) - true_sine(angle)).abs() <= F64(table_error) + float_error
    expect (F64(found.cos) - true_cosine(angle)).abs() <= F64(table_error) + float_error
  }
}

test "the series encloses the sines that are known exactly" {
  for (angle, exact) in [(0, 0), (30_000, one / 2), (quarter_turn, one)] {
    bounds = sine_bounds(angle)
    expect bounds.low <= exact <= bounds.high
  }

  root_half = sine_bounds(45_000)
  expect root_half.low * root_half.low < one * one / 2 < root_half.high * root_half.high
}

test "an arc's bounds hold at every angle on it" (p: Acute, q: Acute, a: i16, b: i16) {
  (first, last) = (min(p, q), max(p, q))
  arc = Arc.between(first, last)
  margin = float_error * F64(Int(a).abs() + Int(b).abs())
  for step in 0..=32 {
    angle = first + (last - first) * step / 32
    value = F64(a) * true_cosine(angle) + F64(b) * true_sine(angle)
    expect F64(arc.least(a, b)) - margin <= value <= F64(arc.most(a, b)) + margin
  }
}

test "the bulge is enough for an arc of every width, where the sine bends most" {
  for width in 2..=quarter_turn by 2 {
    arc = Arc.between(quarter_turn - width, quarter_turn)
    chord = F64(arc.first.sin + arc.last.sin) / 2.0
    expect true_sine(quarter_turn - width / 2) - chord <= F64(arc.bulge + table_error) + float_error
  }
}
