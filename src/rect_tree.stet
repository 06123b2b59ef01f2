// A tree of bounding rectangles, which finds the walls or floors near a box without trying them
// all.
part proofs/rect_tree

import ./space { Rect, hull_of }

// The nodes are in depth-first order. A leaf is one of the rectangles.
pub type RectTree { nodes: List<Node> }
  claim is_nested(@nodes, 0)

// `end` is where to go on from when nothing below this node is wanted.
data Node { bounds: Rect, end: Size }

// From `first` on, each node's bounds hold all that's below it.
spec fn is_nested(nodes: [Node], first: Size) -> Bool {
  every index in first..nodes.size {
    index < nodes[index].end <= nodes.size
      and every below in index..nodes[index].end { nodes[index].bounds.holds(nodes[below].bounds) }
  }
}

spec fn has_leaf(nodes: [Node], first: Size, rect: Rect) -> Bool {
  any index in first..nodes.size {
    nodes[index].end == index + 1 and nodes[index].bounds == rect
  }
}

pub spec fn RectTree.has(self, rect: Rect) -> Bool {
  opaque
  has_leaf(@nodes, 0, rect)
}

pub fn RectTree.of(take rects: List<Rect>) -> RectTree {
  claim every rect: Rect { result.has(rect) == rects.has(rect) }

  var nodes = List<Node>()
  if not rects.is_empty() { add(edit nodes, edit rects) }
  RectTree { nodes }
}

// How many rectangles it has. Every node that isn't one has two children.
pub fn RectTree.size(self) -> Size { (@nodes.size + 1) / 2 }

fn add(edit nodes: List<Node>, edit rects: [Rect]) {
  claim is_permutation(rects, old rects)
  claim adds_tree(old nodes, nodes, old rects)

  spec (before, given) = (nodes, rects)
  bounds = hull_of(rects)
  index = nodes.size
  nodes.push(Node { bounds, end: index + 1 })
  if rects.size == 1 { return }

  is_wide = bounds.x.width() >= bounds.y.width()
  rects.sort_by(rect => if is_wide { rect.x.middle() } else { rect.y.middle() })
  half = rects.size / 2
  spec (with_root, sorted) = (nodes, rects)
  add(edit nodes, edit rects[..half])
  add(edit nodes, edit rects[half..])
  spec with_both = nodes
  nodes[index].end = nodes.size
  proof root_makes_a_tree(before, with_root, with_both, nodes, sorted, given)
}

// Whether any rectangle that touches the area passes the test. It stops at the first that does.
pub inline fn RectTree.any_touching(self, area: Rect, test: fn(Rect) -> Bool) -> Bool {
  claim result == any rect: Rect { @has(rect) and rect.touches(area) and test(rect) }

  var index = 0
  while index < @nodes.size {
    // No leaf that's been passed or skipped is a match.
    invariant every passed, leaf in @nodes[..index] {
      if leaf.end == passed + 1 and leaf.bounds.touches(area) { not test(leaf.bounds) }
    }

    node = @nodes[index]
    if not node.bounds.touches(area) {
      index = node.end
      continue
    }

    index += 1
    if node.end == index and test(node.bounds) { return true }
  }

  false
}
