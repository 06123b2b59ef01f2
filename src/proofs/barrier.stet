// Why a proof that passes its check leaves no way through. Each grain has the letter of the uncut
// box that it's in. A chain of grains with legal poses begins in an S, and can never leave the Ss.
part of barrier

spec fn are_summaries(summaries: [Summary], letters: [u8], first: Size) -> Bool {
  summaries.size == letters.size + 1
    and (every summary in summaries { summary.end <= letters.size })
    and (every index in first..summaries.size { index <= summaries[index].end })
    and every index in first..letters.size { sums_up(summaries, index, letters[index]) }
}

spec fn sums_up(summaries: [Summary], index: Size, letter: u8) -> Bool {
  require index + 1 < summaries.size, summaries[index + 1].end < summaries.size

  (whole, lower) = (summaries[index], summaries[index + 1])
  upper = summaries[lower.end]
  if axis_of(letter) is none { return whole.may_have(letter) }
  whole.has_start_side == (lower.has_start_side or upper.has_start_side)
    and whole.has_goal_side == (lower.has_goal_side or upper.has_goal_side)
}

spec fn Summary.may_have(self, letter: u8) -> Bool {
  (letter != start_letter or @has_start_side) and (letter != goal_letter or @has_goal_side)
}

// `children`, for any node at all.
spec fn Tree.halves(self, node: Node) -> (Node, Node)? {
  opaque

  claim if result is some((lower, upper)) {
    0 <= node.index < lower.index <= upper.index <= @letters.size
      and are_halves(node.box, lower.box, upper.box)
  }

  axis = try axis_of(try @letters.get(node.index))
  if not node.box.can_halve(axis) { return none }
  (lower, upper) = node.box.halves(axis)
  first = node.index + 1
  (Node { index: first, box: lower }, Node { index: @summaries[first].end, box: upper })
}

spec fn are_halves(box: PoseBox, lower: PoseBox, upper: PoseBox) -> Bool {
  box.holds(lower) and box.holds(upper) and not overlap(lower, upper) and every grain: PoseBox {
    if is_grain(grain) and box.holds(grain) { lower.holds(grain) or upper.holds(grain) }
  }
}

spec fn overlap(a: PoseBox, b: PoseBox) -> Bool {
  a.x.overlaps(b.x) and a.y.overlaps(b.y) and a.angle.overlaps(b.angle)
}

spec fn is_in_a_quarter(box: PoseBox) -> Bool {
  0 <= box.angle.low and box.angle.high <= min(box.angle.low + quarter_turn, full_turn)
}

spec fn are_disjoint(a: PoseBox, b: PoseBox) -> Bool {
  is_in_a_quarter(a) and is_in_a_quarter(b) and not overlap(a, b)
}

const no_letter: u8 = 0

spec fn Tree.letter_at(self, node: Node, grain: PoseBox) -> u8 {
  decreases max(@letters.size - node.index, 0)

  (lower, upper) = @halves(node) else return @letters.get(node.index) else no_letter
  if lower.box.holds(grain) { @letter_at(lower, grain) } else { @letter_at(upper, grain) }
}

// Whether a box has this grain, and gives it this letter.
spec fn Tree.marks(self, node: Node, grain: PoseBox, letter: u8) -> Bool {
  opaque
  is_grain(grain) and node.box.holds(grain) and @letter_at(node, grain) == letter
}

spec fn is_true_of(letter: u8, box: PoseBox, scene: Scene) -> Bool {
  (letter == blocked_letter and not scene.has_legal_pose(box))
    or (letter == start_letter and not (scene.layer is :upright and box.is_over(scene.goal)))
    or (letter == goal_letter and not box.is_over(scene.start))
}

spec fn Tree.has_no_hole(self, near: Node, far: Node) -> Bool {
  opaque
  every a: PoseBox {
    every b: PoseBox {
      if @marks(near, a, start_letter) and @marks(far, b, goal_letter) { not a.shares_face(b) }
    }
  }
}

spec fn Tree.are_sealed(self, a: Node, b: Node) -> Bool {
  @has_no_hole(a, b) and @has_no_hole(b, a)
}

spec fn Tree.is_sound(self, node: Node, scene: Scene) -> Bool {
  opaque
  @has_no_hole(node, node) and every grain: PoseBox {
    every letter: u8 {
      if @marks(node, grain, letter) { is_true_of(letter, grain, scene) }
    }
  }
}

proof fn a_summary_has_each_letter(tree: Tree, node: Node, grain: PoseBox) {
  require 0 <= node.index <= tree.letters.size
  decreases tree.letters.size - node.index

  claim tree.summaries[node.index].may_have(tree.letter_at(node, grain))

  if tree.halves(node) is some((lower, upper)) {
    a_summary_has_each_letter(tree, lower, grain)
    a_summary_has_each_letter(tree, upper, grain)
  }
}

proof fn a_hole_needs_both_sides_and_a_face(tree: Tree, near: Node, far: Node) {
  claim if tree.summaries.get(near.index)?.has_start_side == false {
    tree.has_no_hole(near, far)
  } by {
    prove every a: PoseBox { not tree.marks(near, a, start_letter) } by {
      a_summary_has_each_letter(tree, near, a)
    }
  }

  claim if tree.summaries.get(far.index)?.has_goal_side == false { tree.has_no_hole(near, far) }

  claim if are_disjoint(near.box, far.box) and not near.box.shares_face(far.box) {
    tree.has_no_hole(near, far)
  }
}

proof fn a_hole_is_in_a_half(tree: Tree, near: Node, far: Node) {
  claim if tree.halves(near) is some((lower, upper))
      and tree.has_no_hole(lower, far)
      and tree.has_no_hole(upper, far) {
    tree.has_no_hole(near, far)
  }

  claim if tree.halves(far) is some((lower, upper))
      and tree.has_no_hole(near, lower)
      and tree.has_no_hole(near, upper) {
    tree.has_no_hole(near, far)
  }
}

proof fn sound_parts_make_a_sound_box(tree: Tree, node: Node, scene: Scene) {
  claim if tree.halves(node) is none
      and tree.letters.get(node.index) is some(letter)
      and is_true_of(letter, node.box, scene) {
    tree.is_sound(node, scene)
  } by {
    prove every grain: PoseBox {
      if node.box.holds(grain) and scene.has_legal_pose(grain) { scene.has_legal_pose(node.box) }
    }
  }

  claim if tree.halves(node) is some((lower, upper))
      and tree.is_sound(lower, scene)
      and tree.is_sound(upper, scene)
      and tree.are_sealed(lower, upper) {
    tree.is_sound(node, scene)
  }
}

spec fn are_quarters(roots: [Node], scene: Scene) -> Bool {
  roots.size == 4 and every quarter, root in roots {
    root.box.area() == scene.extent
      and root.box.angle.low == quarter * quarter_turn
      and root.box.angle.high == (quarter + 1) * quarter_turn
  }
}

spec fn Tree.is_sound_all_round(self, roots: [Node], scene: Scene) -> Bool {
  are_quarters(roots, scene) and every index in 0..4 {
    @is_sound(roots[index], scene) and @are_sealed(roots[index], roots[(index + 1) % 4])
  }
}

// No grain is on the start's side in one of the two layers, and on the goal's in the other.
spec fn Tree.has_no_leak(self, a: Node, b: Node, turn: Int) -> Bool {
  opaque
  every in_a: PoseBox {
    every in_b: PoseBox {
      if in_a.area() == in_b.area() and in_a.angle.low + turn == in_b.angle.low {
        not (@marks(a, in_a, start_letter) and @marks(b, in_b, goal_letter))
          and not (@marks(a, in_a, goal_letter) and @marks(b, in_b, start_letter))
      }
    }
  }
}

proof fn a_leak_needs_both_sides_and_an_overlap(tree: Tree, a: Node, b: Node, turn: Int) {
  claim if tree.summaries.get(a.index) is some(in_a)
      and tree.summaries.get(b.index) is some(in_b)
      and not (in_a.has_start_side and in_b.has_goal_side)
      and not (in_a.has_goal_side and in_b.has_start_side) {
    tree.has_no_leak(a, b, turn)
  } by {
    prove every grain: PoseBox {
      tree.summaries[a.index].may_have(tree.letter_at(a, grain))
        and tree.summaries[b.index].may_have(tree.letter_at(b, grain))
    } by {
      // A box only gives a grain a side that its summary has, and that goes for both boxes.
      a_summary_has_each_letter(tree, a, grain)
      a_summary_has_each_letter(tree, b, grain)
    }
  }

  claim if not overlap_after(a.box, turn, b.box) { tree.has_no_leak(a, b, turn) }
}

spec fn Tree.are_tied(self, change: [Node], stance: [Node], turn: Int) -> Bool {
  change.size == 4 and stance.size == 4 and every quarter, root in change {
    other = stance[(quarter + turn / quarter_turn).floor_mod(4)]
    @has_no_leak(root, other, Int(other.box.angle.low) - root.box.angle.low)
  }
}

spec fn Tree.is_sound_throughout(self, layers: [List<Node>], scenes: Scenes) -> Bool {
  layers.size == scenes.all.size
    and (every index, roots in layers { @is_sound_all_round(roots, scenes.all[index]) })
    and (layers.size == 1 or every from: Stance {
      every to: Stance {
        layer = layer_between(from, to)
        from == to or @are_tied(layers[Int(layer)], layers[Int(from.layer())], layer.turn_to(from))
      }
    })
}

proof fn sound_layers_leave_no_way(tree: Tree, layers: [List<Node>], scenes: Scenes) {
  require tree.is_sound_throughout(layers, scenes)

  claim not may_have_way_through(scenes)

  prove every way: List<Held> { not is_way_through(way, scenes) } by {
    a_way_stays_on_the_start_side(tree, layers, scenes, way, way.size - 1)
  }
}

spec fn quarter_of(grain: PoseBox) -> Int { (Int(grain.angle.low) / quarter_turn).clamp(0, 3) }

// Whether a layer gives a grain this letter.
spec fn Tree.gives(self, layers: [List<Node>], layer: Layer, grain: PoseBox, letter: u8) -> Bool {
  roots = layers.get(Int(layer)) else return false
  roots.get(quarter_of(grain)) is some(root) and @marks(root, grain, letter)
}

proof fn a_grain_with_room_is_on_a_side(
  tree: Tree,
  layers: [List<Node>],
  scenes: Scenes,
  layer: Layer,
  grain: PoseBox,
) {
  require tree.is_sound_throughout(layers, scenes), has_room(grain, layer, scenes)

  claim tree.gives(layers, layer, grain, start_letter)
    or tree.gives(layers, layer, grain, goal_letter)
  claim if has_mark(grain, scenes.all[0].start) { tree.gives(layers, layer, grain, start_letter) }
  claim if has_mark(grain, scenes.all[0].goal) and layer is :upright {
    not tree.gives(layers, layer, grain, start_letter)
  }

  root = layers[Int(layer)][quarter_of(grain)]
  prove is_true_of(tree.letter_at(root, grain), grain, scenes.all[Int(layer)])
}

proof fn a_step_stays_on_the_start_side(
  tree: Tree,
  layers: [List<Node>],
  scenes: Scenes,
  from: Held,
  to: Held,
) {
  require tree.is_sound_throughout(layers, scenes), may_follow(from, to, scenes)
  require has_room(from.grain, from.stance.layer(), scenes),
    has_room(to.grain, to.stance.layer(), scenes)
  require tree.gives(layers, from.stance.layer(), from.grain, start_letter)

  claim tree.gives(layers, to.stance.layer(), to.grain, start_letter)

  layer = layer_between(from.stance, to.stance)
  a_grain_with_room_is_on_a_side(tree, layers, scenes, to.stance.layer(), to.grain)
  if from.stance == to.stance {
    // The last grain was in this quarter or one beside it, so an S there can't be next to a G here.
    roots = layers[Int(layer)]
    prove tree.has_no_hole(roots[quarter_of(from.grain)], roots[quarter_of(to.grain)])
  } else {
    grain = if from.stance is :end { to.grain } else { from.grain }
    a_grain_with_room_is_on_a_side(tree, layers, scenes, layer, grain)
    tied_grains_are_on_one_side(tree, layers, scenes, from, to.stance, grain)
    tied_grains_are_on_one_side(tree, layers, scenes, to, from.stance, grain)
  }
}

proof fn tied_grains_are_on_one_side(
  tree: Tree,
  layers: [List<Node>],
  scenes: Scenes,
  held: Held,
  other: Stance,
  grain: PoseBox,
) {
  spec (own, change) = (held.stance.layer(), layer_between(held.stance, other))

  require tree.is_sound_throughout(layers, scenes), layers.size > 1, held.stance != other
  require is_grain(grain),
    is_grain(held.grain),
    is_turned_by(grain, change.turn_to(held.stance), held.grain)

  claim not (tree.gives(layers, change, grain, start_letter)
    and tree.gives(layers, own, held.grain, goal_letter))
  claim not (tree.gives(layers, change, grain, goal_letter)
    and tree.gives(layers, own, held.grain, start_letter))

  prove tree.are_tied(layers[Int(change)], layers[Int(own)], change.turn_to(held.stance))
}

proof fn a_way_stays_on_the_start_side(
  tree: Tree,
  layers: [List<Node>],
  scenes: Scenes,
  way: [Held],
  at: Int,
) {
  require tree.is_sound_throughout(layers, scenes), is_way_through(way, scenes), 0 <= at < way.size
  decreases at

  spec (layer, grain) = (way[at].stance.layer(), way[at].grain)
  claim tree.gives(layers, layer, grain, start_letter)
  claim not (has_mark(grain, scenes.all[0].goal) and layer is :upright)

  a_grain_with_room_is_on_a_side(tree, layers, scenes, layer, grain)
  if at > 0 {
    a_way_stays_on_the_start_side(tree, layers, scenes, way, at - 1)
    a_step_stays_on_the_start_side(tree, layers, scenes, way[at - 1], way[at])
  }
}
