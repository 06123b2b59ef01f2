// Helpers that several modules' tests share.
import ./plan { Plan }
import ./space { Point, Rect, span, units_per_mm }

pub fn mm_rect(x_low: Int, x_high: Int, y_low: Int, y_high: Int) -> Rect {
  Rect {
    x: span(x_low * units_per_mm, x_high * units_per_mm),
    y: span(y_low * units_per_mm, y_high * units_per_mm),
  }
}

pub fn mm_point(x: Int, y: Int) -> Point { Point { x: x * units_per_mm, y: y * units_per_mm } }

pub fn plan_from(text: Str) -> Plan {
  plan.parse(text) catch _ { panic("the test's plan is bad") }
}

// Two flights 1,000 mm wide at a right angle, with a large room at each end.
pub const corner_stairs = """
  room -2000..3000 -8000..-3000
  flight 0..1000 -3000..0 north
  landing 0..1000 0..1000
  flight 1000..4000 0..1000 east
  room 4000..9000 -2000..3000
  start 500 -5500
  goal 6500 500
  """
