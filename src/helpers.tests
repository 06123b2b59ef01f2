// Helpers that several modules' tests share.
import ./space { Point, Rect, span, units_per_mm }

pub fn mm_rect(x_low: Int, x_high: Int, y_low: Int, y_high: Int) -> Rect {
  Rect {
    x: span(x_low * units_per_mm, x_high * units_per_mm),
    y: span(y_low * units_per_mm, y_high * units_per_mm),
  }
}

pub fn mm_point(x: Int, y: Int) -> Point { Point { x: x * units_per_mm, y: y * units_per_mm } }
