import random
import ./helpers { mm_point, plan_from }
import ./space { Margin }
import ./stance { Layer }

fn drawn(text: Str, answer: Answer = :out_of_memory, margin: Margin = 0) -> Text {
  layout = plan_from(text)
  outcome = Outcome { answer, boxes: 0, generations: 0 }
  var bytes = List<u8>()
  draw(outcome, layout, Scenes.of(layout, margin), piece => bytes.extend(piece))
  bytes.utf8_lossy()
}

// SVG paints nothing for a shape whose corners are all one point, unless its line has a cap.
fn walls_that_show(svg: Str) -> Int {
  has_caps = svg.lines()[0].contains("stroke-linecap=\"square\"")
  svg.lines().count(line => {
    if not line.contains("stroke='#333'") { return false }
    points = (line.split('\'').get(1) else panic("a shape begins with its points")).words().list()
    has_caps or points.any(point => point != points[0])
  })
}

test "a pin can be seen" {
  hall = "sofa 900 800\nroom 0..4000 0..1000\nstart 600 500\ngoal 3400 500"
  expect walls_that_show(drawn("{hall}\nobstacle 2000..2000 500..500")) == 5
}

type Thickness = Int where 0 <= it <= 3
type Length = Int where 1 <= it <= 100_000
data Post { x: u8, y: u8, width: Thickness, depth: Thickness }

test "every wall and obstacle can be seen, at any scale" (side: Length, posts: List<Post>) {
  var text = "sofa 1 1\nroom 0..{side} 0..{side}\nstart 0 0\ngoal 0 0\n"
  for Post { x, y, width, depth } in posts {
    (west, south) = (side * x / 256, side * y / 256)
    text.add("obstacle {west - width}..{west} {south - depth}..{south}\n")
  }

  expect walls_that_show(drawn(text)) == 4 + posts.size
}

// A pixel is 10 mm, and the middle of the room is at 420, 420.
const square_room = "sofa 2000 800 600\nroom -4000..4000 -4000..4000\nstart 0 0\ngoal 0 0"

fn shapes_in(svg: Str, colour: Str) -> List<Text> {
  svg.lines().filter(line => line.contains("stroke='{colour}'")).map(line => {
    "{line.split('\'').get(1) else panic("a shape begins with its points")}"
  })
}

test "each ceiling is drawn where it's over the plan, with its headroom" {
  svg = drawn(
    "{square_room}\nceiling 0..9000 0..0 1981\nceiling -1000..0 1000..2000 2400\nceiling 5000..6000 0..1 7"
  )
  expect shapes_in(svg, ceiling_colour) == [
    "420.0,420.0 820.0,420.0 820.0,420.0 420.0,420.0",
    "320.0,320.0 420.0,320.0 420.0,220.0 320.0,220.0",
  ]
  expect svg.contains(">1981</text>") and svg.contains(">2400</text>")
}

// Where a headroom's words begin, in pixels.
data Words { x: F64, y: F64, text: Text }

fn number_in(text: Str?) -> F64 { text?.to_float() else panic("it should be a number") }

fn headrooms_in(svg: Str) -> List<Words> {
  svg.lines().filter(line => line.contains("font-size='12'")).map(line => {
    parts = (line.cut_text("<text ").1 else panic("it has words")).split('\'').list()
    text = parts[parts.size - 1].trim_prefix(">").trim_suffix("</text>")
    Words { x: number_in(parts[1]), y: number_in(parts[3]), text }
  })
}

// These are the sizes in DejaVu Sans, which is the widest of the usual fonts.
fn Words.east(self) -> F64 { @x + 7.7 * F64(@text.size) }

fn Words.overlaps(self, other: Words) -> Bool {
  @x < other.east() and other.x < @east() and (@y - other.y).abs() < 14.0
}

const long_room = "sofa 2000 800 600\nroom 0..6000 0..4000\nstart 3000 2000\ngoal 3000 2000"

test "two ceilings that share a corner can both be read" {
  svg = drawn("{long_room}\nceiling 0..6000 0..4000 2400\nceiling 0..1000 3000..4000 1500")
  [whole, corner] = headrooms_in(svg) else panic("there should be two")
  expect (whole.text, corner.text) == ("2400", "1500") and not whole.overlaps(corner)
}

test "an obstacle isn't painted behind the verdict" {
  expect drawn("{long_room}\nobstacle 0..2500 -1000..500")
    == drawn("{long_room}\nobstacle 0..2500 0..500")
}

// Ceilings of all sizes, whose corners are crowded together. No two have the same headroom.
fn crowded_ceilings(edit rng: random.Rng) -> Text {
  var text = "{square_room}\n", headrooms = [7, 85, 990, 1500, 1981, 2010, 2400, 100_000]
  rng.shuffle(edit headrooms)
  for headroom in headrooms[..2 + rng.below(7)] {
    [west, north] =
      List.filled_by(2, _ => rng.below(3) * rng.below(400)) else panic("there are two")
    [width, depth] =
      List.filled_by(2, _ => [0, 300, 900, 3000][rng.below(4)]) else panic("there are two")
    text.add("ceiling {west}..{west + width} {north - depth}..{north} {headroom}\n")
  }

  text
}

test "no two headrooms overlap, and one only gives way if it has to" (seed: u32) {
  var rng = random.new(seed)
  text = crowded_ceilings(edit rng)
  (ceilings, found) = (plan_from(text).ceilings, headrooms_in(drawn(text)))
  for index, words in found {
    expect not found[..index].any(other => other.overlaps(words))
  }

  corners = ceilings.map(ceiling => Words {
    x: 424.0 + F64(ceiling.area.x.low) / 1000.0,
    y: 434.0 - F64(ceiling.area.y.high) / 1000.0,
    text: "{ceiling.headroom}",
  })

  for index, Ceiling { area, headroom } in ceilings {
    corner = corners[index]
    (width, depth) = (F64(area.x.width()) / 1000.0, F64(area.y.width()) / 1000.0)
    rivals = corners.filter(other => {
      other != corner
        and other.x < corner.east() + 5.0
        and corner.x < other.east() + 5.0
        and (other.y - corner.y).abs() < 16.0
    })

    words = found.first_where(shown => shown.text == corner.text) else {
      expect rivals.any(other => number_in(other.text) < F64(headroom))
      expect min(width, depth) < 300.0
      continue
    }

    // Wherever it's moved, it stays over its own ceiling, or along a lintel.
    (right, down) = (words.x - corner.x, words.y - corner.y)
    expect right.abs() < 0.1 or right > 0.0 and words.east() < corner.x - 4.0 + width
    expect down.abs() < 0.1 or down > 0.0 and words.y < corner.y - 14.0 + depth
    if rivals.is_empty() { expect right.abs() < 0.1 and down.abs() < 0.1 }
  }
}

test "if only one ceiling has room then its headroom moves, and if neither has the higher is left out" {
  (small, large) = ("0..100 -100..0", "0..3000 -3000..0")
  (lower, higher, expected): (Str, Str, List<Text>) = each(
    (small, large, ["1500", "2400"]),
    (large, small, ["1500", "2400"]),
    (small, small, ["1500"]),
  )
  var lines = ["ceiling {lower} 1500", "ceiling {higher} 2400"]
  if each(false, true) { lines.reverse() }
  found = headrooms_in(drawn("{square_room}\n{lines.join("\n")}"))
  expect found.map(words => words.text).sorted() == expected
}

data Patch { x: i8, y: i8, width: u8, depth: u8, is_ceiling: Bool }

test "nothing in a plan is painted outside its floors' extent" (patches: List<Patch>) {
  var text = "{square_room}\n"
  for Patch { x, y, width, depth, is_ceiling } in patches {
    area = [(x, width), (y, depth)]
      .map(((low, size)) => "{Int(low) * 50}..{(Int(low) + size) * 50}")
      .join(" ")
    text.add(if is_ceiling { "ceiling {area} 2000\n" } else { "obstacle {area}\n" })
  }

  for points in shapes_in(drawn(text), "#333") + shapes_in(drawn(text), ceiling_colour) {
    expect points.replace(",", " ").words().all(number => 20.0 <= number_in(number) <= 820.0)
  }
}

test "each stance has its own footprint, and a change has its footprint and its words" {
  on_end = Waypoint { pose: Pose { at: mm_point(0, 0), angle: 90_000 }, stance: :end }
  on_back = Waypoint { pose: Pose { ..on_end.pose, angle: 0 }, stance: :back }
  svg = drawn(square_room, :fits([on_end, on_back, Waypoint { ..on_back, stance: :upright }]))
  expect shapes_in(svg, colour_of(:end)) == ["460.0,450.0 460.0,390.0 380.0,390.0 380.0,450.0"]
  expect shapes_in(svg, colour_of(:back)) == ["320.0,450.0 520.0,450.0 520.0,390.0 320.0,390.0"]
  expect shapes_in(svg, colour_of(:upright)) == ["320.0,460.0 520.0,460.0 520.0,380.0 320.0,380.0"]
  expect shapes_in(svg, change_colour) == [
    "312.3,450.0 527.8,450.0 527.8,390.0 312.3,390.0",
    "320.0,470.0 520.0,470.0 520.0,370.0 320.0,370.0",
  ]
  expect svg.contains(">lay it on its back</text>") and svg.contains(">set it upright</text>")
}

test "a chaise's barrier says in the picture that only upright was tried" {
  text = "{square_room}\nchaise left 100 900\nceiling -9000..9000 -9000..9000 600"
  expect drawn(text, :no_route(copy "BBBB".bytes)).contains("only upright was tried")
}

test "a margin changes nothing in the picture of a route or a tight spot" {
  pose = Pose { at: mm_point(0, 0), angle: 30_000 }
  (text, answer): (Text, Answer) = match each(0..3) {
    0 => (
      square_room,
      :fits([Stance.end, :upright, :back].map(stance => Waypoint { pose, stance })),
    )
    1 => ("{square_room}\nchaise left 100 900", :fits([Waypoint { pose, stance: :upright }]))
    else => (square_room, :too_tight(pose, each(Layer.all)))
  }

  expect drawn(text, answer, 50) == drawn(text, answer)
}

test "the picture of a barrier with a margin doesn't say that the sofa won't fit" {
  svg = drawn("{square_room}\nchaise left 100 900", :no_route(copy "BBBB".bytes), 20)
  expect svg.contains(">No route keeps a margin of 20 mm.<") and not svg.contains("t fit")
}
