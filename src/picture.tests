import ./helpers { plan_from }

fn drawn(text: Str) -> Text {
  layout = plan_from(text)
  outcome = Outcome { answer: :out_of_memory, boxes: 0, generations: 0 }
  var bytes = List<u8>()
  draw(outcome, layout, Scenes.of(layout), piece => bytes.extend(piece))
  bytes.utf8_lossy()
}

// SVG paints nothing for a shape whose corners are all one point, unless its line has a cap.
fn walls_that_show(svg: Str) -> Int {
  has_caps = svg.lines()[0].contains("stroke-linecap=\"square\"")
  svg.lines().count(line => {
    if not line.contains("stroke='#333'") { return false }
    points = (line.split('\'').get(1) else panic("a shape begins with its points")).words().list()
    has_caps or points.any(point => point != points[0])
  })
}

test "a pin can be seen" {
  hall = "sofa 900 800\nroom 0..4000 0..1000\nstart 600 500\ngoal 3400 500"
  expect walls_that_show(drawn("{hall}\nobstacle 2000..2000 500..500")) == 5
}

type Thickness = Int where 0 <= it <= 3
type Length = Int where 1 <= it <= 100_000
data Post { x: u8, y: u8, width: Thickness, depth: Thickness }

test "every wall and obstacle can be seen, at any scale" (side: Length, posts: List<Post>) {
  var text = "sofa 1 1\nroom 0..{side} 0..{side}\nstart 0 0\ngoal 0 0\n"
  for Post { x, y, width, depth } in posts {
    (west, south) = (side * x / 256, side * y / 256)
    text.add("obstacle {west - width}..{west} {south - depth}..{south}\n")
  }

  expect walls_that_show(drawn(text)) == 4 + posts.size
}
