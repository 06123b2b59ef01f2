fn box(x: Int, y: Int, angle: Int) -> PoseBox {
  PoseBox { x: span(x, x + 10), y: span(y, y + 10), angle: span(angle, angle + 10) }
}

test "an edge or a corner isn't a face" {
  expect box(0, 0, 0).shares_face(box(10, 9, 9))
  expect not box(0, 0, 0).shares_face(box(10, 10, 0))
  expect not box(0, 0, 0).shares_face(box(10, 10, 10))
  expect not box(0, 0, 0).shares_face(box(11, 0, 0))
  expect not box(0, 0, 0).shares_face(box(0, 0, 0))
}

test "the four first boxes form a ring" {
  boxes = boxes_over(Rect { x: span(-5, 5), y: span(0, 7) })
  (i, j) = (each(0..4), each(0..4))
  expect boxes[i].shares_face(boxes[j]) == ((i + j) % 2 == 1)
}

test "a doorway is in the middle of the common face, even across a full turn" {
  expect box(0, 0, 0).doorway(box(10, 4, 6)) == Pose { at: Point { x: 10, y: 7 }, angle: 8 }
  expect box(0, 0, full_turn - 10).doorway(box(2, 0, 0))
    == Pose { at: Point { x: 6, y: 5 }, angle: 0 }
}

test "a rectangle turns anticlockwise" {
  expect Rect { x: span(1, 5), y: span(2, 3) }.turned() == Rect { x: span(-3, -2), y: span(1, 5) }
}
