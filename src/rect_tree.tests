import ./space { span }

data Corners { x: (u8, u8), y: (u8, u8) }

fn Corners.rect(self) -> Rect {
  Rect { x: span(min(@x.0, @x.1), max(@x.0, @x.1)), y: span(min(@y.0, @y.1), max(@y.0, @y.1)) }
}

fn in_order(rects: [Rect]) -> List<Rect> {
  rects.sorted_by(rect => (rect.x.low, rect.x.high, rect.y.low, rect.y.high))
}

test "the tree finds what trying every rectangle does" (all: List<Corners>, wanted: Corners) {
  (rects, area) = (all.map(corners => corners.rect()), wanted.rect())
  var found = List<Rect>()
  _ = RectTree.of(rects).any_touching(area, rect => {
    found.push(rect)
    false
  })

  expect in_order(found) == in_order(rects.filter(rect => rect.touches(area)))
  expect RectTree.of(rects).any_touching(area, _ => true) == not found.is_empty()
}
