// Why a tree has exactly the rectangles that it was made from, each inside the nodes above it.
part of rect_tree

// The nodes that `after` adds to `before` are nested, and their leaves are these rectangles.
spec fn adds_tree(before: [Node], after: [Node], rects: [Rect]) -> Bool {
  opaque
  before.size < after.size
    and (every index in 0..before.size { after[index] == before[index] })
    and is_nested(after, before.size)
    and (every rect: Rect { has_leaf(after, before.size, rect) == rects.has(rect) })
    and every outer: Rect {
      if outer.holds_all(rects) {
        every index in before.size..after.size { outer.holds(after[index].bounds) }
      }
    }
}

proof fn root_makes_a_tree(
  before: [Node],
  with_root: [Node],
  with_both: [Node],
  after: [Node],
  sorted: [Rect],
  rects: [Rect],
) {
  spec root = before.size

  require with_root.size == root + 1, before.is_prefix_of(with_root)
  require with_root[root].bounds.is_hull_of(rects), is_permutation(sorted, rects)
  require adds_tree(with_root, with_both, sorted), after.size == with_both.size > root
  require after[root].bounds == with_both[root].bounds, after[root].end == after.size
  require every index in 0..after.size { index == root or after[index] == with_both[index] }

  claim adds_tree(before, after, rects)
}
