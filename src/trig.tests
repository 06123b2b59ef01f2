// The reference is the F64 sine, whose error is about a ten-millionth of our last place.
const float_error = 0.000001

fn true_sine(angle: Int) -> F64 { (F64(angle) / 1000.0).to_radians().sin() * F64(one) }
fn true_cosine(angle: Int) -> F64 { (F64(angle) / 1000.0).to_radians().cos() * F64(one) }

test "every sine and cosine in the table is within its stated error" {
  for angle in 0..=quarter_turn {
    found = direction(angle)
    expect (F64(found.sin) - true_sine(angle)).abs() <= F64(table_error) + float_error
    expect (F64(found.cos) - true_cosine(angle)).abs() <= F64(table_error) + float_error
  }
}

test "the series encloses the sines that are known exactly" {
  for (angle, exact) in [(0, 0), (30_000, one / 2), (quarter_turn, one)] {
    bounds = sine_bounds(angle)
    expect bounds.low <= exact <= bounds.high
  }

  root_half = sine_bounds(45_000)
  expect root_half.low * root_half.low < one * one / 2 < root_half.high * root_half.high
}

test "an arc's bounds hold at every angle on it" (p: Acute, q: Acute, a: i16, b: i16) {
  (first, last) = (min(p, q), max(p, q))
  arc = Arc.between(first, last)
  margin = float_error * F64(Int(a).abs() + Int(b).abs())
  for step in 0..=32 {
    angle = first + (last - first) * step / 32
    value = F64(a) * true_cosine(angle) + F64(b) * true_sine(angle)
    expect F64(arc.least(a, b)) - margin <= value <= F64(arc.most(a, b)) + margin
  }
}

test "the bulge is enough for an arc of every width, where the sine bends most" {
  for width in 2..=quarter_turn by 2 {
    arc = Arc.between(quarter_turn - width, quarter_turn)
    chord = F64(arc.first.sin + arc.last.sin) / 2.0
    expect true_sine(quarter_turn - width / 2) - chord <= F64(arc.bulge + table_error) + float_error
  }
}

test "so it is at every odd width, whose middle is between two entries" {
  for width in 1..=quarter_turn by 2 {
    arc = Arc.between(quarter_turn - width, quarter_turn)
    chord = F64(arc.first.sin + arc.last.sin) / 2.0
    middle = (F64(width) / 2000.0).to_radians().cos() * F64(one)
    expect middle - chord <= F64(arc.bulge + table_error) + float_error
  }
}

const exact_one = i128(1) << 70

// A number that's known to be between these, in units of 1 / `exact_one`.
data Interval { low: i128, high: i128 } where 0 <= low <= high

fn exactly(n: i128) -> Interval { Interval { low: n, high: n } }

fn Interval.plus(self, other: Interval) -> Interval {
  Interval { low: @low + other.low, high: @high + other.high }
}

fn Interval.minus(self, other: Interval) -> Interval {
  Interval { low: @low - other.high, high: @high - other.low }
}

fn Interval.times(self, other: Interval) -> Interval {
  Interval {
    low: @low * other.low / exact_one,
    high: (@high * other.high + exact_one - 1) / exact_one,
  }
}

data Turned { cos: Interval, sin: Interval }

// Where (1, 0) gets to in each of 45,000 turns by the small angle that has this sine.
fn turns_by(step_sine: i128) -> List<Turned> {
  // This closes in on 1 - cos, which is half of its own square plus the sine's.
  step = exactly(step_sine)
  var drop = Interval { low: 0, high: step_sine }
  for _ in 0..4 {
    twice = step.times(step).plus(drop.times(drop))
    drop = Interval { low: twice.low / 2, high: (twice.high + 1) / 2 }
  }

  var found: List<Turned> = [Turned { cos: exactly(exact_one), sin: exactly(0) }]
  for count in 0..quarter_turn / 2 {
    Turned { cos, sin } = found[count]
    found.push(Turned {
      cos: cos.minus(cos.times(drop)).minus(sin.times(step)),
      sin: sin.minus(sin.times(drop)).plus(cos.times(step)),
    })
  }

  found
}

// This uses no float, no series and no value of pi, and has no tolerance.
test "every entry is within its stated error of a sine that's enclosed by exact turning" {
  step_sine: i128 = 20_605_210_901_928_809
  (slow, fast) = (turns_by(step_sine - 8), turns_by(step_sine + 8))

  // One falls short of 45 degrees and the other passes it, so the true step is between theirs.
  last = quarter_turn / 2
  expect slow[last].sin.high < slow[last].cos.low and fast[last].cos.high < fast[last].sin.low

  unit = exact_one / one
  for angle in 0..=last {
    Direction { cos, sin } = direction(angle)
    expect (sin - table_error) * unit <= slow[angle].sin.low
    expect (sin + table_error) * unit >= fast[angle].sin.high
    expect (cos - table_error) * unit <= fast[angle].cos.low
    expect (cos + table_error) * unit >= slow[angle].cos.high
  }
}

const sample_scale = 1 << 46

// The true sine at `share` / 256 of the way along an arc.
fn sampled_sine(first: Acute, last: Acute, share: u8) -> Int {
  spec angle = (256 * first + share * (last - first)) * (sample_scale / 256)
  tested claim if first < last { bends_like_a_sine(result, angle, sample_scale, first, last) }

  degrees = F64(256 * first + share * (last - first)) / 256_000.0
  (degrees.to_radians().sin() * F64(sample_scale)).to_int() else panic("a sine is at most 1")
}

// If it didn't, the proofs would be about nothing.
test "the true sine is as the proofs assume, on wide arcs and narrow ones" (
  first: Acute,
  share: u8,
) {
  for width in [1, 2, 7, 100, 5001, quarter_turn] {
    expect sampled_sine(first, min(first + width, quarter_turn), share) <= sample_scale
  }
}
