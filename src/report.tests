import ./space { Point }

fn pose(x: Int, y: Int, angle: Int) -> Pose { Pose { at: Point { x, y }, angle } }

test "a route is printed exactly, with each move in words" {
  poses: List<Pose> = [
    pose(-5, 100_001, 359_999),
    pose(29_995, 140_001, 9_999),
    pose(29_995, 140_001, 0),
    pose(0, 140_001, 0),
  ]

  expect describe(Outcome { answer: :fits(poses), boxes: 1234, generations: 1 }) == """
    The sofa fits.
             x          y    angle
         -0.05    1000.01  359.999  start
        299.95    1400.01    9.999  slide 500.0 mm north-east as you turn 10.0 degrees anticlockwise
        299.95    1400.01    0.000  turn 10.0 degrees clockwise
          0.00    1400.01    0.000  slide 299.9 mm west
    Searched 1,234 boxes in 1 generation.

    """
}
