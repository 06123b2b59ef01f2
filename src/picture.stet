// Draws a plan and its answer as SVG. A picture is no part of a proof, so it's free to use floats.
import markup
import ./barrier { start_letter }
import ./labels { Label, Shift }
import ./plan { Ceiling, Floor, Plan }
import ./report { change_in_words, headline, layer_in_words, stances_tried }
import ./route { Waypoint }
import ./scenes { Scenes }
import ./search { Answer, Outcome }
import ./space { Point, Pose, Rect, Span, span, units_per_mm }
import ./stance { Stance, layer_between }
import ./walls { walls_of }

const plan_pixels = 800.0
const border = 20.0
const caption_pixels = 50.0
const legend_pixels = 20.0
const tread = 250 * units_per_mm

// It's written a few shapes at a time, since the whole picture may not fit under the memory cap.
pub fn draw<E>(outcome: Outcome, layout: Plan, scenes: Scenes, add: fn([u8]) fails E) {
  view = View.of(layout.extent())
  width = plan_pixels + 2.0 * border
  bottom = view.y(F64(view.extent.y.low)) + border
  height = bottom + caption_pixels + if scenes.has_height { legend_pixels } else { 0.0 }

  // Without a cap on its line, a pin wouldn't be painted at all.
  add("""
    <svg xmlns="http://www.w3.org/2000/svg" width="{width}" height="{pixels(height)}" font-family="sans-serif" stroke-linecap="square">
    <rect width="100%" height="100%" fill="#fff"/>

    """)

  view.each_shape(outcome.answer, layout, scenes, shape => add(shape.text()))
  caption: Html = """
    <text x="{border}" y="{pixels(bottom + 12.0)}" font-size="18">{headline(outcome, scenes.margin)}</text>
    <text x="{border}" y="{pixels(bottom + 34.0)}" font-size="13">{key(outcome.answer)}</text>
    """

  add("{caption.text()}\n")
  if scenes.has_height {
    line: Html = "<text x='{border}' y='{pixels(bottom + 34.0 + legend_pixels)}' font-size='13'>{legend(outcome.answer, scenes)}</text>\n"
    add(line.text())
  }

  add("</svg>\n")
}

fn legend(answer: Answer, scenes: Scenes) -> Text {
  ceilings = "Dashes are ceilings, with their headroom."
  match answer {
    :fits(_) =>
      "{ceilings} It's blue upright, green on its back, purple on end and orange as it changes."
    :no_route(_) if stances_tried(scenes) is some(words) => "{ceilings} {words}"
    :too_tight(_, layer) => "{ceilings} The footprint is for: {layer_in_words(layer)}."
    else => ceilings
  }
}

table colour_of(stance: Stance) -> Str {
  :upright => "#26b"
  :back    => "#294"
  :end     => "#93c"
}

const change_colour = "#e60"
const ceiling_colour = "#578"

table key(answer: Answer) -> Str {
  :fits(_)         => "The line follows its middle."
  :no_route(_)     => "Its middle can't get onto the red, at any angle."
  :too_tight(_, _) => "This is where it's tight."
  :out_of_memory   => ""
}

fn View.each_shape<E>(self, answer: Answer, layout: Plan, scenes: Scenes, add: fn(Html) fails E) {
  for floor in layout.floors { add(@floor(floor)) }
  match answer {
    :fits(points) => {
      for Waypoint { pose, stance } in points {
        add("{@sofa(layout.footprint(stance.layer()), pose, colour_of(stance))}")
      }

      for to in 1..points.size {
        if points[to - 1].stance != points[to].stance {
          add(@change(points[to - 1], points[to].stance, layout))
        }
      }

      add(@line_through(points.map(point => point.pose)))
    }
    :no_route(letters) => {
      (may_reach, step) = @reach(letters, scenes)
      for floor in layout.floors { add("{@shade(floor.area, may_reach, step)}") }
    }
    :too_tight(pose, layer) => add("{@sofa(layout.footprint(layer), pose, "#d80")}")
    :out_of_memory => {}
  }

  for wall in walls_of(layout) {
    if wall.touches(@extent) { add(@rect(@clipped(wall), "#333", "#333", 3)) }
  }

  @each_ceiling(layout.ceilings, add)
  add(@mark(layout.start, "start"))
  add(@mark(layout.goal, "goal"))
}

// It lists positions and not ceilings, since a copy of them all may not fit under the memory cap.
fn View.each_ceiling<E>(self, ceilings: [Ceiling], add: fn(Html) fails E) {
  var shown = List.filled_by(ceilings.size, index => u32(index))
  shown.retain(index => ceilings[index].area.touches(@extent))
  shifts = labels.lay_out(shown.map(index => @label(ceilings[index])))
  for number, index in shown { add(@ceiling(ceilings[index], shifts[number])) }
}

// Maps the plan onto the page, with north at the top.
type View { extent: Rect, scale: F64 }

fn View.of(extent: Rect) -> View {
  View { extent, scale: plan_pixels / F64(max(extent.x.width(), extent.y.width())) }
}

fn View.x(self, x: F64) -> F64 { border + (x - F64(@extent.x.low)) * @scale }
fn View.y(self, y: F64) -> F64 { border + (F64(@extent.y.high) - y) * @scale }
fn pixels(n: F64) -> Text { n.to_fixed(1) }
fn whole(n: F64) -> Int { n.floor().to_int() else panic("it's on the page") }

// The part of an area that's within the floors' extent. The two have to touch.
fn View.clipped(self, area: Rect) -> Rect {
  Rect { x: area.x.common(@extent.x), y: area.y.common(@extent.y) }
}

fn View.points(self, points: [(F64, F64)]) -> Text {
  points.map(((x, y)) => "{pixels(@x(x))},{pixels(@y(y))}").join(" ")
}

fn corners(area: Rect) -> List<(F64, F64)> {
  (x, y) = (area.x, area.y)
  [(x.low, y.low), (x.high, y.low), (x.high, y.high), (x.low, y.high)].map(
    ((a, b)) => (F64(a), F64(b))
  )
}

fn View.rect(self, area: Rect, fill: Str, stroke: Str, width: Int) -> Html {
  "<polygon points='{@points(corners(area))}' fill='{fill}' stroke='{stroke}' stroke-width='{width}'/>\n"
}

fn View.floor(self, floor: Floor) -> Html {
  area = floor.area
  var shapes: List<Html> = [@rect(area, "#f4efe4", "#ccc", 1)]
  match floor.climbs {
    some(:north | :south) => for y in area.y.low..area.y.high by tread {
      shapes.push(@rect(Rect { x: area.x, y: span(y, y) }, "none", "#bbb", 1))
    }
    some(:east | :west) => for x in area.x.low..area.x.high by tread {
      shapes.push(@rect(Rect { x: span(x, x), y: area.y }, "none", "#bbb", 1))
    }
    none => {}
  }

  "{shapes}"
}

fn View.label(self, ceiling: Ceiling) -> Label {
  Rect { x, y } = @clipped(ceiling.area)
  area = Rect {
    x: span(whole(@x(F64(x.low))), whole(@x(F64(x.high)))),
    y: span(whole(@y(F64(y.high))), whole(@y(F64(y.low)))),
  }

  Label { area, headroom: ceiling.headroom }
}

// Its headroom is left out if it has no place.
fn View.ceiling(self, ceiling: Ceiling, place: Shift?) -> Html {
  area = @clipped(ceiling.area)
  outline: Html = "<polygon points='{@points(corners(area))}' fill='{ceiling_colour}' fill-opacity='0.06' stroke='{ceiling_colour}' stroke-width='2' stroke-dasharray='4 8'/>"
  shift = place else return "{outline}\n"
  (x, y) = shift.text_start(@x(F64(area.x.low)), @y(F64(area.y.high)))
  "{outline}<text x='{pixels(x)}' y='{pixels(y)}' font-size='{labels.font_size}' fill='{ceiling_colour}'>{ceiling.headroom}</text>\n"
}

// The words go above the spot, so that they can be read beside a mark's.
fn View.change(self, from: Waypoint, to: Stance, layout: Plan) -> Html {
  layer = layer_between(from.stance, to)
  footprint = @sofa(layout.footprint(layer), from.pose_in(layer), change_colour)
  (x, y) = (@x(F64(from.pose.at.x)), @y(F64(from.pose.at.y)))
  "{footprint}<circle cx='{pixels(x)}' cy='{pixels(y)}' r='5' fill='{change_colour}'/><text x='{pixels(x)}' y='{pixels(y - 10.0)}' font-size='13' text-anchor='middle'>{change_in_words(to)}</text>\n"
}

fn View.mark(self, at: Point, label: Str) -> Html {
  (x, y) = (@x(F64(at.x)), @y(F64(at.y)))
  "<circle cx='{pixels(x)}' cy='{pixels(y)}' r='4'/><text x='{pixels(x + 7.0)}' y='{pixels(y + 5.0)}'>{label}</text>\n"
}

fn View.sofa(self, parts: [Rect], pose: Pose, colour: Str) -> List<Html> {
  radians = (F64(pose.angle) / 1000.0).to_radians()
  (cos, sin) = (radians.cos(), radians.sin())
  parts.map(part => {
    placed = corners(part).map(((x, y)) => {
      (F64(pose.at.x) + cos * x - sin * y, F64(pose.at.y) + sin * x + cos * y)
    })

    shape: Html = "<polygon points='{@points(placed)}' fill='{colour}' fill-opacity='0.15' stroke='{colour}'/>\n"
    shape
  })
}

fn View.line_through(self, poses: [Pose]) -> Html {
  line = @points(poses.map(pose => (F64(pose.at.x), F64(pose.at.y))))
  "<polyline points='{line}' fill='none' stroke='#c22' stroke-width='2'/>\n"
}

// The proof is seen from above on a grid, so that its picture stays small however many boxes it
// has.
const grid_size = 200

// Which squares are on the start's side of a barrier, and how wide a square is.
fn View.reach(self, letters: [u8], scenes: Scenes) -> (List<List<Bool>>, Int) {
  step = max(@extent.x.width(), @extent.y.width()).ceil_div(grid_size)
  var may_reach = List.filled(grid_size, List.filled(grid_size, false))
  barrier.each_leaf(letters, scenes, (layer, letter, box) => {
    if letter != start_letter or layer.is_change() { return }
    (across, up) = (squares(box.x, @extent.x, step), squares(box.y, @extent.y, step))
    for edit row in may_reach[up.low..=up.high] { row[across.low..=across.high].fill(true) }
  })

  (may_reach, step)
}

// The squares of the grid that a span overlaps, along one axis.
fn squares(range: Span, extent: Span, step: Int) -> Span {
  span((Int(range.low) - extent.low) / step, (Int(range.high) - extent.low - 1) / step)
}

// Shades what's out of reach on one floor, with a rectangle for each run of squares in a row.
fn View.shade(self, area: Rect, may_reach: [List<Bool>], step: Int) -> List<Html> {
  var shapes = List<Html>()
  (across, up) = (squares(area.x, @extent.x, step), squares(area.y, @extent.y, step))
  for row in up.low..=up.high {
    south = @extent.y.low + row * step
    y = span(max(south, area.y.low), min(south + step, area.y.high))
    var west = @extent.x.low + across.low * step
    for run in may_reach[row][across.low..=across.high].chunks_by(square => square) {
      east = west + run.size * step
      x = span(max(west, area.x.low), min(east, area.x.high))
      if not run[0] { shapes.push(@rect(Rect { x, y }, "#f3b6b0", "#f3b6b0", 1)) }
      west = east
    }
  }

  shapes
}
