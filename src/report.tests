import ./helpers { ample, corner_stairs, plan_from, upright }
import ./space { Point }

fn pose(x: Int, y: Int, angle: Int) -> Pose { Pose { at: Point { x, y }, angle } }

test "a route is printed exactly, with each move in words" {
  poses: List<Pose> = [
    pose(-5, 100_001, 359_999),
    pose(29_995, 140_001, 9_999),
    pose(29_995, 140_001, 0),
    pose(0, 140_001, 0),
  ]

  layout = plan_from("sofa 1 1\n{corner_stairs}")
  outcome = Outcome { answer: :fits(upright(poses)), boxes: 1234, generations: 1 }
  expect describe(outcome, layout, Scenes.of(layout)) == """
    The sofa fits.
             x          y    angle
         -0.05    1000.01  359.999  start
        299.95    1400.01    9.999  slide 500.0 mm north-east as you turn 10.0 degrees anticlockwise
        299.95    1400.01    0.000  turn 10.0 degrees clockwise
          0.00    1400.01    0.000  slide 299.9 mm west
    Searched 1,234 boxes in 1 generation.

    """
}

test "given a height, each pose shows its stance, and each change is put in words" {
  points: List<Waypoint> = [
    Waypoint { pose: pose(0, 0, 0), stance: :upright },
    Waypoint { pose: pose(0, 0, 0), stance: :back },
    Waypoint { pose: pose(100, 0, 0), stance: :back },
    Waypoint { pose: pose(100, 0, 90_000), stance: :end },
    Waypoint { pose: pose(100, 0, 90_000), stance: :upright },
  ]

  expect route_table(points, true) == """
             x          y    angle stance
          0.00       0.00    0.000 upright  start
          0.00       0.00    0.000 back     lay it on its back
          1.00       0.00    0.000 back     slide 1.0 mm east
          1.00       0.00   90.000 end      stand it on end
          1.00       0.00   90.000 upright  set it upright

    """
}

fn reason_for(lines: Str, margin: Margin = 0) -> Text {
  layout = plan_from("{lines}\n{corner_stairs}")
  scenes = Scenes.of(layout, margin)
  outcome = search.solve(scenes, ample())
  describe(outcome, layout, scenes).lines()[2]
}

test "a barrier says where the sofa is stopped" {
  expect reason_for("sofa 500 500\nobstacle 0..1000 -6000..-5000")
    == "It can't stand on the start mark at any angle."
  expect reason_for("sofa 500 500\nobstacle 5000..8000 -1000..2000")
    == "It can't stand on the goal mark at any angle."
  expect reason_for("sofa 1500 1200") == "Its middle can't get onto the floor at 0..1000 0..1000."
}

test "given a height, a barrier and a tight spot say which stance they mean" {
  expect reason_for("sofa 500 400 500\nceiling 5000..8000 -1000..2000 450")
    == "It can't stand upright on the goal mark at any angle."
  expect roughly(pose(100, 200, 3000), :end, true) == "x 1, y 2, angle 3 (end)"
  expect roughly(pose(100, 200, 3000), :back_and_end, true)
    == "x 1, y 2, angle 3 (changing between back and end)"
}

test "a barrier with a margin doesn't say that the sofa can't do what it can without one" {
  expect reason_for("sofa 500 500\nobstacle 500..500 -5200..-5200", 200)
    == "With that margin, it can't stand on the start mark at any angle."
  expect reason_for("sofa 500 500\nobstacle 6500..6500 800..800", 200)
    == "With that margin, it can't stand on the goal mark at any angle."
  expect reason_for("sofa 900 900", 200)
    == "With that margin, its middle can't get onto the floor at 0..1000 0..1000."
}

type FloorKind = room | landing | flight

test "any route on a plan with a flight and a ceiling has the warning, and nothing else does" (
  kinds: [FloorKind; 2],
  climbs: plan.Heading,
  headroom: plan.Height?,
  margin: Margin,
) {
  var text = "sofa 100 100 100\nstart 500 500\ngoal 500 500\n"
  for index, kind in kinds {
    way = if kind is :flight { climbs.name } else { "" }
    text.add("{kind.name} {index * 2000}..{index * 2000 + 1000} 0..1000 {way}\n")
  }

  if headroom is some(height) { text.add("ceiling 0..1000 0..0 {height}") }
  layout = plan_from(text)
  answers: List<search.Answer> = [
    :fits(upright([pose(0, 0, 0)])),
    :no_route(copy "B".repeat(24).bytes),
    :too_tight(pose(0, 0, 0), :end),
    :out_of_memory,
  ]

  warning = "Flights were taken as flat, so on the stairs it may need more headroom than this.\n"
  for answer in answers {
    outcome = Outcome { answer, boxes: 4, generations: 1 }
    found = describe(outcome, layout, Scenes.of(layout, margin))
    is_due = answer is :fits(_) and kinds.has(:flight) and headroom is not none
    expect found.count(warning) == Int(is_due)
    expect found.ends_with("\n{warning}Searched 4 boxes in 1 generation.\n") == is_due
  }
}
