// A tree of bounding rectangles, which finds the walls or floors near a box without trying them
// all.
import ./space { Rect }

// The nodes are in depth-first order. A leaf is one of the rectangles.
pub type RectTree { nodes: List<Node> }

// `end` is where to go on from when nothing below this node is wanted.
data Node { bounds: Rect, end: Size }

pub fn RectTree.of(take rects: List<Rect>) -> RectTree {
  var tree = RectTree { nodes: [] }
  if not rects.is_empty() { tree.add(edit rects) }
  tree
}

fn RectTree.add(edit self, edit rects: [Rect]) {
  var bounds = rects[0]
  for rect in rects { bounds = bounds.hull(rect) }
  index = @nodes.size
  @nodes.push(Node { bounds, end: index + 1 })
  if rects.size == 1 { return }

  is_wide = bounds.x.width() >= bounds.y.width()
  rects.sort_by(rect => if is_wide { rect.x.middle() } else { rect.y.middle() })
  half = rects.size / 2
  @add(edit rects[..half])
  @add(edit rects[half..])
  @nodes[index].end = @nodes.size
}

// Whether any rectangle that touches the area passes the test. It stops at the first that does.
pub inline fn RectTree.any_touching(self, area: Rect, test: fn(Rect) -> Bool) -> Bool {
  var index = 0
  while index < @nodes.size {
    node = @nodes[index]
    if not node.bounds.touches(area) {
      index = node.end
      continue
    }

    index += 1
    if node.end == index and test(node.bounds) { return true }
  }

  false
}
