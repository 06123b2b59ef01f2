// An answer as a file, which someone else can check against the plan without searching again.
import ./barrier
import ./plan { words_of }
import ./report { Degrees, Millimetres, waypoint_columns, roughly }
import ./route { Waypoint }
import ./scenes { Scenes }
import ./search { Answer }
import ./space { Angle, Coordinate, Margin, Point, Pose, PoseBox }
import ./stance { Stance }

const letters_per_line = 100

pub fn write<E>(answer: Answer, has_height: Bool, add: fn([u8]) fails E) {
  match answer {
    :fits(points) => {
      add("route\n")
      for point in points { add("{waypoint_columns(point, has_height).trim_end()}\n") }
    }
    :no_route(letters) => {
      add("barrier\n")
      for line in letters.chunks(letters_per_line) {
        add(line)
        add("\n")
      }
    }

    // This is written too, so that the file never keeps an answer from an earlier run.
    :too_tight(_, _) | :out_of_memory => add("undecided\n")
  }
}

pub type Finding = route_holds | barrier_holds
pub data Rejected { reason: Text }

pub fn check(text: Str, scenes: Scenes) -> Finding {
  claim if succeeds and result is :barrier_holds { not barrier.may_have_way_through(scenes) }

  claim if succeeds and result is :route_holds {
    route.is_safe(read_route(text.cut('\n').1 else "", scenes.has_height), scenes)
  }

  (heading, rest) = text.cut('\n')
  body = rest else ""
  match heading.trim_prefix("\u{feff}").trim() {
    "route" => {
      points = read_route(body, scenes.has_height)
      if route.flaw_in(points, scenes) is some(flaw) { fail route_rejection(flaw, scenes.margin) }
      :route_holds
    }
    "barrier" => {
      letters = body.bytes.filter(byte => not byte.is_space())
      if barrier.flaw_in(letters, scenes) is some(flaw) {
        fail barrier_rejection(flaw, scenes.has_height)
      }

      :barrier_holds
    }
    else => fail Rejected { reason: "it's neither a route nor a barrier" }
  }
}

fn read_route(body: Str, has_height: Bool) -> List<Waypoint> {
  var points = List<Waypoint>()
  for index, line in body.lines() {
    words = words_of(line)
    if words.is_empty() { continue }
    point = read_waypoint(words, has_height)
      else fail Rejected { reason: "line {index + 2} isn't a pose" }
    points.push(point)
  }

  points
}

fn read_waypoint(words: [Str], has_height: Bool) -> Waypoint? {
  if has_height and words is [_, _, _, name] {
    return Waypoint { pose: try read_pose(words[..3]), stance: try Stance.from_name(name) }
  }

  Waypoint { pose: try read_pose(words), stance: :upright }
}

fn read_pose(words: [Str]) -> Pose? {
  [x, y, angle] = words else return none
  Pose {
    at: Point { x: try read_coordinate(x), y: try read_coordinate(y) },
    angle: try Angle.of((try Degrees.read(angle)).units),
  }
}

fn read_coordinate(word: Str) -> Coordinate? { Coordinate.of((try Millimetres.read(word)).units) }

fn route_rejection(flaw: route.Flaw, margin: Margin) -> Rejected {
  reason: Text = match flaw {
    :wrong_start => "the route doesn't begin on the start mark"
    :wrong_goal => "the route doesn't end on the goal mark"
    :cannot_take(stance) => "this sofa can't take the stance {stance.name}"
    :not_upright => "the route doesn't end upright"
    :not_on_the_spot(number) => "move {number} isn't a change on the spot"
    :may_touch(number) if margin > 0 => "move {number} may come too near a wall"
    :may_touch(number) => "move {number} may touch a wall"
  }

  Rejected { reason }
}

fn barrier_rejection(found: barrier.FlawIn, has_height: Bool) -> Rejected {
  (before, box, after): (Str, PoseBox, Str) = match found.flaw {
    :malformed => return Rejected { reason: "the letters don't spell out this plan's boxes" }
    :not_blocked(at) => ("", at, " may have a legal pose")
    :mark_on_wrong_side(at) => ("", at, " is on the wrong side")
    :hole(at) => ("the barrier has a hole beside ", at, "")
    :leak(at) => ("a change of stance may get past the barrier in ", at, "")
  }

  Rejected {
    reason: "{before}the box around {roughly(box.centre(), found.layer, has_height)}{after}",
  }
}
