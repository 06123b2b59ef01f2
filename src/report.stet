// Puts an outcome into words.
import ./barrier { blocked_letter, goal_letter, start_letter }
import ./plan { Floor, Plan }
import ./route { Waypoint, turn_between }
import ./scenes { Scenes }
import ./search { Outcome }
import ./space { Margin, Pose, Span, units_per_mm }
import ./stance { Layer, Stance }

// These hold the search's units exactly, so a printed route is the very one that was checked.
pub type Millimetres = Decimal(2)
pub type Degrees = Decimal(3)

// Rule 2: a barrier with a margin doesn't show that the sofa itself won't fit.
pub fn headline(outcome: Outcome, margin: Margin) -> Text {
  match outcome.answer {
    :fits(_) => "The sofa fits."
    :no_route(_) if margin > 0 => "No route keeps a margin of {margin} mm."
    :no_route(_) => "The sofa won't fit."
    :too_tight(_, _) => "Undecided: the fit is too tight to call at this resolution."
    :out_of_memory => "Undecided: the search reached its memory cap."
  }
}

pub fn describe(outcome: Outcome, layout: Plan, scenes: Scenes) -> Text {
  details = match outcome.answer {
    :fits(points) => route_table(points, scenes.has_height) + slope_warning(layout)
    :no_route(letters) => barrier_summary(letters, layout, scenes)
    :too_tight(pose, layer) => "It's tight near {roughly(pose, layer, scenes.has_height)}.\n"
    :out_of_memory => ""
  }

  generations = outcome.generations.with_noun("generation")
  verdict = headline(outcome, scenes.margin)
  "{verdict}\n{details}Searched {outcome.boxes.with_commas()} boxes in {generations}.\n"
}

// A plan can't give a flight's slope, which only matters if there's a ceiling.
fn slope_warning(layout: Plan) -> Str {
  if layout.ceilings.is_empty() or layout.floors.all(floor => floor.climbs is none) { return "" }
  "Flights were taken as flat, so on the stairs it may need more headroom than this.\n"
}

// Says what the proof shows about where the sofa is stopped.
fn barrier_summary(letters: [u8], layout: Plan, scenes: Scenes) -> Text {
  scene = scenes.upright()
  var blocked = 0, may_start = false, may_finish = false, out_of_reach = copy layout.floors
  barrier.each_leaf(letters, scenes, (layer, letter, box) => {
    if letter == blocked_letter { blocked += 1 }
    if layer.is_change() { return }
    if letter == goal_letter and layer is :upright and box.is_over(scene.goal) { may_finish = true }
    if letter == start_letter {
      if box.is_over(scene.start) { may_start = true }
      out_of_reach.retain(floor => not floor.area.overlaps(box.area()))
    }
  })

  subject = if scenes.margin > 0 { "With that margin, it" } else { "It" }
  reason: Text = if not may_start {
    "{subject} can't stand on the start mark at any angle.\n"
  } else if not may_finish {
    "{subject} can't stand {if scenes.has_height { "upright " } else { "" }}on the goal mark at any angle.\n"
  } else if out_of_reach.first() is some(floor) {
    "{subject}s middle can't get onto {floor_in_words(floor)}.\n"
  } else {
    ""
  }

  var caveat: Text = if stances_tried(scenes) is some(words) { "{words}\n" } else { "" }
  if scenes.margin > 0 { caveat.add("A smaller margin wasn't tried.\n") }
  "A barrier of {blocked.with_commas()} blocked boxes cuts the start off from the goal.\n{reason}{caveat}"
}

pub fn stances_tried(scenes: Scenes) -> Str? {
  if not scenes.has_height { return none }
  if scenes.has(:back) {
    "It was tried upright, on its back and on end."
  } else {
    "It has a chaise, so only upright was tried."
  }
}

fn floor_in_words(floor: Floor) -> Text {
  kind = if floor.climbs is none { "floor" } else { "flight" }
  "the {kind} at {range_in_mm(floor.area.x)} {range_in_mm(floor.area.y)}"
}

fn range_in_mm(range: Span) -> Text { "{range.low / units_per_mm}..{range.high / units_per_mm}" }

pub fn roughly(pose: Pose, layer: Layer, has_height: Bool) -> Text {
  x = Millimetres.units(pose.at.x).to_int(:half_even)
  y = Millimetres.units(pose.at.y).to_int(:half_even)
  place = "x {x}, y {y}, angle {Degrees.units(pose.angle).to_int(:half_even)}"
  if has_height { "{place} ({layer_in_words(layer)})" } else { place }
}

pub fn layer_in_words(layer: Layer) -> Text {
  if layer.is_change() {
    "changing between {layer.first.name} and {layer.second.name}"
  } else {
    layer.name
  }
}

pub fn waypoint_columns(point: Waypoint, has_height: Bool) -> Text {
  columns(
    Millimetres.units(point.pose.at.x).text(),
    Millimetres.units(point.pose.at.y).text(),
    Degrees.units(point.pose.angle).text(),
    point.stance.name,
    has_height,
  )
}

fn columns(x: Str, y: Str, angle: Str, stance: Str, has_height: Bool) -> Text {
  pose = "{x.pad_start(10)} {y.pad_start(10)} {angle.pad_start(8)}"
  if has_height { "{pose} {stance.pad_end(7)}" } else { pose }
}

fn route_table(points: [Waypoint], has_height: Bool) -> Text {
  var rows = "{columns("x", "y", "angle", "stance", has_height).trim_end()}\n"
  rows.add("{waypoint_columns(points[0], has_height)}  start\n")
  for index in 1..points.size {
    (from, to) = (points[index - 1], points[index])
    words: Text = if from.stance == to.stance {
      move_in_words(from.pose, to.pose)
    } else {
      change_in_words(to.stance)
    }

    rows.add("{waypoint_columns(to, has_height)}  {words}\n")
  }

  rows
}

pub table change_in_words(to: Stance) -> Str {
  :upright => "set it upright"
  :back    => "lay it on its back"
  :end     => "stand it on end"
}

const compass = [
  "east", "north-east", "north", "north-west", "west", "south-west", "south", "south-east",
]

// This is rounded for the reader. The columns beside it are exact.
fn move_in_words(from: Pose, to: Pose) -> Text {
  (east, north) = (F64(to.at.x - from.at.x), F64(to.at.y - from.at.y))
  distance = (east * east + north * north).sqrt() / F64(units_per_mm)
  eighths = (north.atan2(east).to_degrees() / 45.0).round().to_int() else panic("it's from -4 to 4")
  turn = turn_between(from, to)

  var parts = List<Text>()
  if from.at != to.at {
    parts.push("slide {distance.to_fixed(1)} mm {compass[eighths.floor_mod(8)]}")
  }

  if turn != 0 {
    way = if turn > 0 { "anticlockwise" } else { "clockwise" }
    parts.push("turn {(F64(turn.abs()) / 1000.0).to_fixed(1)} degrees {way}")
  }

  if parts.is_empty() { "stay there" } else { parts.join(" as you ") }
}
