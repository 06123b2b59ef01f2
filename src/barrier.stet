// A proof that there's no route, and its check, which uses nothing that the search found out.
//
// The proof cuts each of the scene's four first boxes into smaller ones, and is written with a
// letter for each box. `x`, `y` or `a` halves the box along that axis, and is followed by the lower
// half and then the upper one. A box that isn't cut is `B` if it's blocked, and otherwise `S` or
// `G`, for the start's or the goal's side. If no S shares a face with a G, every path meets a B.
//
// A sofa that can change stance has such a proof for each layer, one after another. A change's
// layer is tied to those of its two stances: no S in one may overlap a G in the other.
part proofs/barrier

import parallel
import ./exact { ExactPose, a_box_has_its_pieces_poses }
import ./scene { Scene }
import ./scenes { Scenes }
import ./space { Axis, Point, PoseBox }
import ./stance { Layer, Stance, layer_between }
import ./trig { full_turn, quarter_turn }

pub const blocked_letter: u8 = 'B'
pub const start_letter: u8 = 'S'
pub const goal_letter: u8 = 'G'

pub table cut_letter(axis: Axis) -> u8 {
  :x     => 'x'
  :y     => 'y'
  :angle => 'a'
}

const axes_by_letter: List<Axis?> =
  List.filled_by(256, letter => { Axis.all.first_where(axis => cut_letter(axis) == letter) })

inline fn axis_of(letter: u8) -> Axis? { axes_by_letter[letter] }

pub type Flaw =
  | malformed
  | not_blocked(PoseBox)
  | mark_on_wrong_side(PoseBox)
  | hole(PoseBox)  // This box on the start's side has a neighbor on the goal's.
  | leak(PoseBox)  // The sofa may get from one side to the other by changing stance here.

pub data FlawIn { layer: Layer, flaw: Flaw }

// What the check keeps for each letter, including the letter.
pub const bytes_per_letter = 9

// Rule 2 says that there's none. A grain is the smallest box, and a sofa that moves without jumping
// goes from grain to grain through their faces, or changes stance inside one. So any way through
// would give such a chain.
pub spec fn may_have_way_through(scenes: Scenes) -> Bool {
  opaque
  any way: List<Held> { is_way_through(way, scenes) }
}

data Held { stance: Stance, grain: PoseBox }

spec fn is_way_through(way: [Held], scenes: Scenes) -> Bool {
  opaque
  way.size > 0
    and has_mark(way[0].grain, scenes.all[0].start)
    and has_mark(way[way.size - 1].grain, scenes.all[0].goal)
    and way[way.size - 1].stance is :upright
    and (every next in 1..way.size { may_follow(way[next - 1], way[next], scenes) })
    and every held in way { has_room(held.grain, held.stance.layer(), scenes) }
}

// This spells out a change's angles, since a slip in `Layer.turn_to` would change the check too.
spec fn may_follow(from: Held, to: Held, scenes: Scenes) -> Bool {
  opaque
  (a, b, layer) = (from.grain, to.grain, layer_between(from.stance, to.stance))
  if from.stance == to.stance { return a.shares_face(b) }
  match (from.stance, to.stance) {
    (:back, :end) => is_turned_by(a, quarter_turn, b) and has_room(a, layer, scenes)
    (:end, :back) => is_turned_by(b, quarter_turn, a) and has_room(b, layer, scenes)
    else => a == b and has_room(a, layer, scenes)
  }
}

spec fn is_turned_by(grain: PoseBox, turn: Int, turned: PoseBox) -> Bool {
  turned.area() == grain.area() and turned.angle.low == (grain.angle.low + turn) % full_turn
}

spec fn has_room(grain: PoseBox, layer: Layer, scenes: Scenes) -> Bool {
  scene = scenes.all.get(Int(layer)) else return false
  is_grain(grain) and scene.extent.holds(grain.area()) and scene.has_legal_pose(grain)
}

// This doesn't use `is_over`, as the check does, since one slip would then change both.
spec fn has_mark(grain: PoseBox, mark: Point) -> Bool {
  grain.x.low <= mark.x <= grain.x.high and grain.y.low <= mark.y <= grain.y.high
}

spec fn is_grain(box: PoseBox) -> Bool {
  box.x.width() == box.y.width() == box.angle.width() == 1 and 0 <= box.angle.low < full_turn
}

pub fn flaw_in(letters: [u8], scenes: Scenes) -> FlawIn? {
  claim if result is none { not may_have_way_through(scenes) }

  check(letters, scenes) catch flaw { return flaw }
  none
}

fn check(letters: [u8], scenes: Scenes) {
  claim if succeeds { not may_have_way_through(scenes) }

  if u32.of(letters.size) is none { fail FlawIn { layer: :upright, flaw: :malformed } }
  tree = Tree { letters, summaries: summaries_of(letters) }
  var layers = List<List<Node>>(), end = 0
  for done, scene in scenes.all {
    // Each layer is sound by itself, before any two are compared.
    invariant layers.size == done,
      every index in 0..done { tree.is_sound_all_round(layers[index], scenes.all[index]) }

    is_last = done == scenes.all.size - 1
    layers.push(tree.checked_roots(edit end, scene, is_last) catch flaw {
      fail FlawIn { layer: scene.layer, flaw }
    })
  }

  if layers.size > 1 {
    for from in Stance.all {
      for to in Stance.all {
        if from == to { continue }
        layer = layer_between(from, to)
        tree.check_tied(
          layers[Int(layer)],
          layers[Int(from.layer())],
          layer.turn_to(from),
        ) catch flaw {
          fail FlawIn { layer, flaw }
        }
      }
    }
  }

  proof sound_layers_leave_no_way(tree, layers, scenes)
}

// Checks the layer whose letters begin at `end`, and moves that past them.
fn Tree.checked_roots(self, edit end: Int, scene: Scene, is_last: Bool) -> List<Node> {
  claim if succeeds { @is_sound_all_round(result, scene) }

  boxes = scene.first_boxes()
  var roots = List<Node>()
  for done, box in boxes {
    invariant roots.size == done, every index in 0..done { roots[index].box == boxes[index] }

    roots.push(Node { index: end, box })
    end = @summaries[end].end
  }

  // The first flaw in the letters' order is the one that's reported, whichever thread finds it.
  for root in roots { @check_inside(root, scene) }

  if is_last and end != @letters.size { fail Flaw.malformed }
  for index, root in roots { @check_apart(root, roots[(index + 1) % 4]) }

  roots
}

// Checks a change's layer against one of its stances', whose angles are `turn` more.
fn Tree.check_tied(self, change: [Node], stance: [Node], turn: Int) {
  require change.size == 4, stance.size == 4, turn == 0 or turn == quarter_turn

  claim if succeeds { @are_tied(change, stance, turn) }

  for quarter, root in change {
    other = stance[(quarter + turn / quarter_turn) % 4]
    @check_no_leak(root, other, Int(other.box.angle.low) - root.box.angle.low, true)
  }
}

// A box, and where its letter is.
data Node { index: Int, box: PoseBox }

// What's inside a box, and where its letters end.
data Summary { has_start_side: Bool, has_goal_side: Bool, end: u32 }

// There's a summary for each letter, and then one for any box whose letter is missing.
type Tree { letters: [u8], summaries: List<Summary> }
  claim are_summaries(@summaries, @letters, 0)

fn summaries_of(letters: [u8]) -> List<Summary> {
  claim are_summaries(result, letters, 0)

  missing = Summary { has_start_side: false, has_goal_side: false, end: u32(letters.size) }
  var summaries = List.filled(letters.size + 1, missing)
  for index, letter in reverse letters {
    summaries[index] = if axis_of(letter) is none {
      Summary {
        has_start_side: letter == start_letter,
        has_goal_side: letter == goal_letter,
        end: u32(index + 1),
      }
    } else {
      lower = summaries[index + 1]
      upper = summaries[lower.end]
      Summary {
        has_start_side: lower.has_start_side or upper.has_start_side,
        has_goal_side: lower.has_goal_side or upper.has_goal_side,
        end: upper.end,
      }
    }
  }

  summaries
}

// The halves of a box with at least this many letters are checked on two threads.
const letters_to_share = 2000

// Checks a box, with everything in it. A box can only be halved about 70 times, which limits the
// recursion.
fn Tree.check_inside(self, node: Node, scene: Scene) {
  claim if succeeds and is_in_a_quarter(node.box) { @is_sound(node, scene) } by {
    sound_parts_make_a_sound_box(self, node, scene)
  }

  letter = @letters.get(node.index) else fail Flaw.malformed
  if axis_of(letter) is some(axis) and not node.box.can_halve(axis) { fail Flaw.malformed }
  (lower, upper) = @children(node) else return check_leaf(letter, node.box, scene)

  if @summaries[node.index].end - node.index < letters_to_share {
    @check_inside(lower, scene)
    @check_inside(upper, scene)
  } else {
    _ = parallel.both_complete(() => @check_inside(lower, scene), () => @check_inside(upper, scene))
  }

  @check_apart(lower, upper)
}

fn check_leaf(letter: u8, box: PoseBox, scene: Scene) {
  claim if succeeds { is_true_of(letter, box, scene) }

  if letter == blocked_letter {
    if not scene.is_blocked(box) { fail Flaw.not_blocked(box) }
  } else if letter == start_letter {
    if scene.layer is :upright and box.is_over(scene.goal) { fail Flaw.mark_on_wrong_side(box) }
  } else if letter == goal_letter {
    if box.is_over(scene.start) { fail Flaw.mark_on_wrong_side(box) }
  } else {
    fail Flaw.malformed
  }
}

fn Tree.check_apart(self, a: Node, b: Node) {
  claim if succeeds and are_disjoint(a.box, b.box) { @are_sealed(a, b) }

  @check_no_hole(a, b)
  @check_no_hole(b, a)
}

// Fails if an S inside `near` shares a face with a G inside `far`.
fn Tree.check_no_hole(self, near: Node, far: Node) {
  claim if succeeds and are_disjoint(near.box, far.box) { @has_no_hole(near, far) } by {
    a_hole_needs_both_sides_and_a_face(self, near, far)
    a_hole_is_in_a_half(self, near, far)
  }

  if not @summaries[near.index].has_start_side or not @summaries[far.index].has_goal_side { return }
  if not near.box.shares_face(far.box) { return }

  if @children(near) is some((lower, upper)) {
    @check_no_hole(lower, far)
    @check_no_hole(upper, far)
  } else if @children(far) is some((lower, upper)) {
    @check_no_hole(near, lower)
    @check_no_hole(near, upper)
  } else {
    fail Flaw.hole(near.box)
  }
}

// Fails if an S inside either box overlaps a G inside the other. They're in different layers, and
// the angles of `b` are `turn` more. The two take turns to be halved, so that both close in on
// where their sides might meet.
fn Tree.check_no_leak(self, a: Node, b: Node, turn: Int, is_a_the_change: Bool) {
  claim if succeeds { @has_no_leak(a, b, turn) } by {
    a_leak_needs_both_sides_and_an_overlap(self, a, b, turn)
  }

  (in_a, in_b) = (@summaries[a.index], @summaries[b.index])
  if not (in_a.has_start_side and in_b.has_goal_side)
      and not (in_a.has_goal_side and in_b.has_start_side) {
    return
  }

  if not overlap_after(a.box, turn, b.box) { return }

  if @children(a) is some((lower, upper)) {
    @check_no_leak(b, lower, -turn, not is_a_the_change)
    @check_no_leak(b, upper, -turn, not is_a_the_change)
  } else if @children(b) is some((lower, upper)) {
    @check_no_leak(a, lower, turn, is_a_the_change)
    @check_no_leak(a, upper, turn, is_a_the_change)
  } else {
    fail Flaw.leak(if is_a_the_change { a.box } else { b.box })
  }
}

fn overlap_after(a: PoseBox, turn: Int, b: PoseBox) -> Bool {
  a.area().overlaps(b.area())
    and a.angle.low + turn < b.angle.high
    and b.angle.low < a.angle.high + turn
}

inline fn Tree.children(self, node: Node) -> (Node, Node)? {
  claim result == @halves(node)

  (lower, upper) = node.box.halves(try axis_of(@letters[node.index]))
  first = node.index + 1
  (Node { index: first, box: lower }, Node { index: @summaries[first].end, box: upper })
}

// Visits each box that isn't cut, with its layer and its letter. The proof has to have passed its
// check.
pub fn each_leaf(letters: [u8], scenes: Scenes, visit: fn(Layer, u8, PoseBox)) {
  var at = 0
  for scene in scenes.all {
    var waiting = scene.first_boxes().reversed()
    while waiting.pop() is some(next) {
      var box = next
      while axis_of(letters[at]) is some(axis) {
        (lower, upper) = box.halves(axis)
        waiting.push(upper)
        box = lower
        at += 1
      }

      visit(scene.layer, letters[at], box)
      at += 1
    }
  }
}
