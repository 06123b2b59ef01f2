// An answer as a file, which someone else can check against the plan without searching again.
import ./barrier
import ./plan { words_of }
import ./report { Degrees, Millimetres, pose_columns, roughly }
import ./route
import ./scene { Scene }
import ./search { Answer }
import ./space { Angle, Coordinate, Point, Pose }

const letters_per_line = 100

pub fn write<E>(answer: Answer, add: fn([u8]) fails E) {
  match answer {
    :fits(poses) => {
      add("route\n")
      for pose in poses { add("{pose_columns(pose)}\n") }
    }
    :no_route(letters) => {
      add("barrier\n")
      for line in letters.chunks(letters_per_line) {
        add(line)
        add("\n")
      }
    }

    // This is written too, so that the file never keeps an answer from an earlier run.
    :too_tight(_) | :out_of_memory => add("undecided\n")
  }
}

pub type Finding = route_holds | barrier_holds
pub data Rejected { reason: Text }

pub fn check(text: Str, scene: Scene) -> Finding {
  claim if succeeds and result is :barrier_holds { not barrier.may_have_way_through(scene) }
  claim if succeeds and result is :route_holds {
    route.is_safe(read_poses(text.cut('\n').1 else ""), scene)
  }

  (heading, rest) = text.cut('\n')
  body = rest else ""
  match heading.trim_prefix("\u{feff}").trim() {
    "route" => {
      if route.flaw_in(read_poses(body), scene) is some(flaw) { fail route_rejection(flaw) }
      :route_holds
    }
    "barrier" => {
      letters = body.bytes.filter(byte => not byte.is_space())
      if barrier.flaw_in(letters, scene) is some(flaw) { fail barrier_rejection(flaw) }
      :barrier_holds
    }
    else => fail Rejected { reason: "it's neither a route nor a barrier" }
  }
}

fn read_poses(body: Str) -> List<Pose> {
  var poses = List<Pose>()
  for index, line in body.lines() {
    words = words_of(line)
    if words.is_empty() { continue }
    poses.push(read_pose(words) else fail Rejected { reason: "line {index + 2} isn't a pose" })
  }

  poses
}

fn read_pose(words: [Str]) -> Pose? {
  [x, y, angle] = words else return none
  Pose {
    at: Point { x: try read_coordinate(x), y: try read_coordinate(y) },
    angle: try Angle.of((try Degrees.read(angle)).units),
  }
}

fn read_coordinate(word: Str) -> Coordinate? { Coordinate.of((try Millimetres.read(word)).units) }

fn route_rejection(flaw: route.Flaw) -> Rejected {
  reason: Text = match flaw {
    :wrong_start => "the route doesn't begin on the start mark"
    :wrong_goal => "the route doesn't end on the goal mark"
    :may_touch(number) => "move {number} may touch a wall"
  }

  Rejected { reason }
}

fn barrier_rejection(flaw: barrier.Flaw) -> Rejected {
  reason: Text = match flaw {
    :malformed => "the letters don't spell out this plan's boxes"
    :not_blocked(box) => "the box around {roughly(box.centre())} may have a legal pose"
    :mark_on_wrong_side(box) => "the box around {roughly(box.centre())} is on the wrong side"
    :hole(box) => "the barrier has a hole beside the box around {roughly(box.centre())}"
  }

  Rejected { reason }
}
