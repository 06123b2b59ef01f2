// Finds a place in the picture for each ceiling's headroom, so that no two overlap. Lengths are
// whole pixels, and y runs down the page.
import ./plan { Height }
import ./space { Rect, span }

// A headroom belongs in the north-west corner of its ceiling's area.
pub data Label { area: Rect, headroom: Height }

// How far a label has been moved from that corner.
pub type Shift { right: i32 = 0, down: i32 = 0 }

pub const font_size = 12

// These leave a pixel over for rounding, even in a wide font.
const digit_width = 8
const line_height = 15
const baseline = line_height - 1

// What a label keeps from its ceiling's edge, and from the next label if it's moved.
const gap = 4

// Where a label's text starts. It's given its ceiling's exact corner, in fractions of a pixel.
pub fn Shift.text_start(self, west: F64, north: F64) -> (F64, F64) {
  (west + F64(gap) + F64(@right), north + F64(baseline) + F64(@down))
}

fn Label.width(self) -> Int { "{@headroom}".size * digit_width + 1 }

fn Label.corner(self) -> Rect {
  (west, north) = (@area.x.low + gap, @area.y.low)
  Rect { x: span(west, west + @width()), y: span(north, north + line_height) }
}

fn shifted(box: Rect, shift: Shift) -> Rect {
  Rect {
    x: span(box.x.low + shift.right, box.x.high + shift.right),
    y: span(box.y.low + shift.down, box.y.high + shift.down),
  }
}

// Each label's shift, or none if it's left out. The lowest have first choice, and none is moved
// until all that can have their corners.
pub fn lay_out(labels: [Label]) -> List<Shift?> {
  bottom = labels.map(label => label.area.y.high).max() else return []
  var page = Page {
    labels,
    shifts: List.filled(labels.size, none),
    lines: List.filled(bottom / line_height + 2, []),
  }

  var order = List.filled_by(labels.size, index => u32(index))
  order.sort_by(index => labels[index].headroom)
  for index in order {
    if page.is_free(labels[index].corner()) { page.put(index, Shift {}) }
  }

  for index in order {
    if page.shifts[index] is not none { continue }
    if page.free_place(index) is some(shift) {
      page.put(index, shift)
    } else {
      page.make_way(index)
    }
  }

  take page.shifts
}

data Placed { index: u32, box: Rect }

// Each of the `lines` has the labels whose tops are in it.
type Page { labels: [Label], shifts: List<Shift?>, lines: List<List<Placed>> }

fn Page.lines_near(self, box: Rect) -> [List<Placed>] {
  line = box.y.low / line_height
  @lines[max(line - 1, 0)..=line + 1]
}

fn Page.is_free(self, box: Rect) -> Bool {
  @lines_near(box).all(line => not line.any(other => other.box.overlaps(box)))
}

fn Page.put(edit self, index: u32, shift: Shift) {
  box = shifted(@labels[index].corner(), shift)
  @lines[box.y.low / line_height].push(Placed { index, box })
  @shifts[index] = shift
}

fn Page.remove(edit self, placed: Placed) {
  @lines[placed.box.y.low / line_height].retain(other => other != placed)
  @shifts[placed.index] = none
}

// It tries the north-east corner first, where it's plainest which ceiling is meant. A ceiling
// that's thinner than a label still has a row or a column of places along it.
fn Page.free_place(self, index: u32) -> Shift? {
  label = @labels[index]
  corner = label.corner()
  with_gaps = Rect { ..corner, x: span(corner.x.low - gap, corner.x.high + gap) }
  step = corner.x.width() + gap
  furthest = max(Int(label.area.x.high) - with_gaps.x.high, 0)
  for down in 0..=max(label.area.y.high - corner.y.high - gap, 0) by line_height {
    for back in 0..=furthest.ceil_div(step) {
      shift = Shift { right: i32(max(furthest - back * step, 0)), down: i32(down) }
      if @is_free(shifted(with_gaps, shift)) { return shift }
    }
  }

  none
}

// Gives its corner to a label that has nowhere else to go, unless one that's no higher can't leave.
fn Page.make_way(edit self, index: u32) {
  label = @labels[index]
  corner = label.corner()
  var in_the_way =
    @lines_near(corner).flat_map(line => line.filter(other => other.box.overlaps(corner)))
  in_the_way.sort_by(other => @labels[other.index].headroom)

  @put(index, Shift {})
  for other in in_the_way {
    place = @free_place(other.index)
    if place is none and @labels[other.index].headroom <= label.headroom {
      return @remove(Placed { index, box: corner })
    }

    @remove(other)
    if place is some(shift) { @put(other.index, shift) }
  }
}
