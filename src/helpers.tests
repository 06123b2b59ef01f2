// Helpers that several modules' tests share.
import random
import ./block { each_slot, only }
import ./chart { Chart, Limits }
import ./links { Cells }
import ./plan { Plan }
import ./route { Waypoint }
import ./scene { Scene }
import ./scenes { Scenes }
import ./space { Margin, Point, Pose, Rect, span, units_per_mm }

pub fn mm_rect(x_low: Int, x_high: Int, y_low: Int, y_high: Int) -> Rect {
  Rect {
    x: span(x_low * units_per_mm, x_high * units_per_mm),
    y: span(y_low * units_per_mm, y_high * units_per_mm),
  }
}

pub fn mm_point(x: Int, y: Int) -> Point { Point { x: x * units_per_mm, y: y * units_per_mm } }

pub fn plan_from(text: Str) -> Plan {
  plan.parse(text) catch _ { panic("the test's plan is bad") }
}

pub fn upright_scene(plan: Plan, margin: Margin = 0) -> Scene { Scenes.of(plan, margin).all[0] }

pub fn upright(poses: [Pose]) -> List<Waypoint> {
  poses.map(pose => Waypoint { pose, stance: :upright })
}

// Limits with more memory than any test needs.
pub fn ample(resolution: Size = 100) -> Limits { Limits { resolution, memory: 1 << 30 } }

// A chart's uncertain cells, with an item for each block.
pub fn uncertain_by_block(chart: Chart) -> List<Cells> {
  List.filled_by(chart.uncertain.size, block => Cells {
    block: u32(block),
    slots: chart.uncertain[block],
  })
}

// The same, with an item for each cell.
pub fn uncertain_by_cell(chart: Chart) -> List<Cells> {
  var found = List<Cells>()
  for Cells { block, slots } in uncertain_by_block(chart) {
    each_slot(slots, slot => found.push(Cells { block, slots: only(slot) }))
  }

  found
}

// About this many of the items, in any order.
pub fn random_few(count: Int, among: [Cells], edit rng: random.Rng) -> List<Cells> {
  var chosen = among.filter(_ => rng.below(among.size) < count)
  rng.shuffle(edit chosen)
  chosen
}

// Stairs that a sofa of 2000 by 900 by 750 can't climb upright, and can only turn on end.
pub const open_narrow_stairs = """
  room -2000..850 -3500..0
  flight 0..850 0..2500 north
  landing 0..1800 2500..3450
  flight 950..1800 0..2500 south
  room 950..4500 -3500..0
  start -500 -1750
  goal 2800 -1750
  """

// The same under a ceiling, with lintels that it can only pass on its back.
pub fn narrow_stairs(headroom: Int) -> Text {
  """
    {open_narrow_stairs}
    ceiling -2000..4500 -3500..3450 {headroom}
    ceiling 0..850 0..0 1981
    ceiling 950..1800 0..0 1981
    """
}

// A hall, a study and a lounge, with a sofa that can't get on through the study.
pub fn study_house(doors_from_hall: Str) -> Text {
  """
    sofa 2200 750
    room 0..7000 -3500..-100
    room 0..3000 0..2050
    room 3100..7000 0..4000
    room 3000..3100 1000..1800
    {doors_from_hall}
    start 3500 -1800
    goal 5000 2000
    """
}

// The study's door and the lounge's, each just as wide as that sofa is deep.
pub const exact_doors = "room 1550..2300 -100..0\nroom 3600..4350 -100..0"

// Two flights 1,000 mm wide at a right angle, with a large room at each end.
pub const corner_stairs = """
  room -2000..3000 -8000..-3000
  flight 0..1000 -3000..0 north
  landing 0..1000 0..1000
  flight 1000..4000 0..1000 east
  room 4000..9000 -2000..3000
  start 500 -5500
  goal 6500 500
  """

// A sofa with up to two chaises, in a few rooms with doors, a missing corner and posts. The marks
// can be anywhere, even in a wall or on the same spot.
pub fn random_plan(edit rng: random.Rng) -> Text {
  (length, depth) = (400 + rng.below(1400), 200 + rng.below(600))
  var text = "sofa {length} {depth}\n"
  for side in ["left", "right"] {
    if rng.below(3) > 0 { continue }
    text.add("chaise {side} {100 + rng.below(300)} {depth + 1 + rng.below(500)}\n")
  }

  (east, north) = (1800 + rng.below(1000), 1800 + rng.below(1000))
  text.add("room -2400..0 -2400..0\nroom -2400..0 0..{north}\nroom 0..{east} 0..{north}\n")
  door = -2400 + rng.below(1000)
  text.add("obstacle -2400..{door} 0..0\nobstacle {door + 400 + rng.below(1000)}..0 0..0\n")
  for _ in 0..rng.below(4) {
    (x, y) = (rng.below(3000) - 2000, rng.below(north))
    text.add("obstacle {x}..{x + rng.below(200)} {y}..{y + rng.below(200)}\n")
  }

  places = ["-1200 -1200", "{east / 2} {north / 2}", "{-rng.below(2400)} {rng.below(north)}"]
  text.add("start {places[[0, 0, 0, 1, 2][rng.below(5)]]}\n")
  text.add("goal {places[[1, 1, 1, 0, 2][rng.below(5)]]}\n")
  text
}

// A sofa with a height, in three rooms in an L. Their doors are about as wide as it is deep or
// tall, and their ceilings and lintels about as high as it is in some stance or change.
pub fn random_plan_with_heights(edit rng: random.Rng) -> Text {
  sizes = [900 + rng.below(700), 400 + rng.below(400), 300 + rng.below(400)]
  var text = "sofa {sizes[0]} {sizes[1]} {sizes[2]}\nstart -1000 -1000\ngoal 1200 500\n"
  north = 900 + rng.below(1200)
  for area in ["-2000..0 -2000..0", "-{north}..0 0..{north}", "0..2400 -500..{max(north, 1500)}"] {
    text.add("room {area}\n")
    if rng.below(2) == 0 {
      text.add("ceiling {area} {sizes[rng.below(2)] + rng.below(900)}\n")
    }
  }

  text.add("obstacle 0..0 -500..0\n")
  for is_first in [true, false] {
    width = sizes[1 + rng.below(2)] + rng.below(300) - 30
    door = if is_first { "-{width}..0 0..0" } else { "0..0 0..{width}" }
    text.add(
      if is_first { "obstacle -2000..-{width} 0..0\n" } else { "obstacle 0..0 {width}..2100\n" }
    )
    if rng.below(2) == 0 {
      text.add("ceiling {door} {sizes[rng.below(3)] + rng.below(400)}\n")
    }
  }

  text
}

// These may spoil a plan, or leave it valid.
const insertions = [
  "",
  "\n",
  "\r\n",
  " ",
  "\t",
  "#",
  "\n# caf\u{e9}\n",
  "\u{feff}",
  "0",
  "x",
  "\nroom ",
]

// Each of three insertions is at the very start or anywhere, and may be repeated this many times.
pub fn with_insertions(take text: Text, repeats: Size, edit rng: random.Rng) -> Text {
  for at in List.filled_by(3, _ => rng.below(text.size) * rng.below(2)).sorted().reversed() {
    text.insert(at, insertions[rng.below(insertions.size)].repeat([1, 1, repeats][rng.below(3)]))
  }

  text
}
