import ./chart { Limits }
import ./helpers { corner_stairs, plan_from }
import ./space { Point }

fn pose(x: Int, y: Int, angle: Int) -> Pose { Pose { at: Point { x, y }, angle } }

test "a route is printed exactly, with each move in words" {
  poses: List<Pose> = [
    pose(-5, 100_001, 359_999),
    pose(29_995, 140_001, 9_999),
    pose(29_995, 140_001, 0),
    pose(0, 140_001, 0),
  ]

  layout = plan_from("sofa 1 1\n{corner_stairs}")
  outcome = Outcome { answer: :fits(poses), boxes: 1234, generations: 1 }
  expect describe(outcome, layout, Scene.of(layout)) == """
    The sofa fits.
             x          y    angle
         -0.05    1000.01  359.999  start
        299.95    1400.01    9.999  slide 500.0 mm north-east as you turn 10.0 degrees anticlockwise
        299.95    1400.01    0.000  turn 10.0 degrees clockwise
          0.00    1400.01    0.000  slide 299.9 mm west
    Searched 1,234 boxes in 1 generation.

    """
}

fn reason_for(lines: Str) -> Text {
  layout = plan_from("{lines}\n{corner_stairs}")
  scene = Scene.of(layout)
  outcome = search.solve(scene, Limits { resolution: 100, memory: 1 << 30 })
  describe(outcome, layout, scene).lines()[2]
}

test "a barrier says where the sofa is stopped" {
  expect reason_for("sofa 500 500\nobstacle 0..1000 -6000..-5000")
    == "It can't stand on the start mark at any angle."
  expect reason_for("sofa 500 500\nobstacle 5000..8000 -1000..2000")
    == "It can't stand on the goal mark at any angle."
  expect reason_for("sofa 1500 1200") == "Its middle can't get onto the floor at 0..1000 0..1000."
}
