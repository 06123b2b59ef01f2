// A proof that there's no route, and its check, which uses nothing that the search found out.
//
// The proof cuts each of the scene's four first boxes into smaller ones, and is written with a
// letter for each box. `x`, `y` or `a` halves the box along that axis, and is followed by the lower
// half and then the upper one. A box that isn't cut is `B` if it's blocked, and otherwise `S` or
// `G`, for the start's or the goal's side. If no S shares a face with a G, every path meets a B.
part proofs/barrier

import parallel
import ./exact { ExactPose, a_box_has_its_pieces_poses }
import ./scene { Scene }
import ./space { Axis, Point, PoseBox }
import ./trig { full_turn, quarter_turn }

pub const blocked_letter: u8 = 'B'
pub const start_letter: u8 = 'S'
pub const goal_letter: u8 = 'G'

pub table cut_letter(axis: Axis) -> u8 {
  :x     => 'x'
  :y     => 'y'
  :angle => 'a'
}

const axes_by_letter: List<Axis?> =
  List.filled_by(256, letter => { Axis.all.first_where(axis => cut_letter(axis) == letter) })

inline fn axis_of(letter: u8) -> Axis? { axes_by_letter[letter] }

pub type Flaw =
  | malformed
  | not_blocked(PoseBox)
  | mark_on_wrong_side(PoseBox)
  | hole(PoseBox)  // This box on the start's side has a neighbor on the goal's.

// What the check keeps for each letter, including the letter.
pub const bytes_per_letter = 9

// Rule 2 says that there's none. A grain is the smallest box, and a sofa that moves without jumping
// goes from grain to grain through their faces. So any way through would give such a chain.
pub spec fn may_have_way_through(scene: Scene) -> Bool {
  opaque
  any grains: List<PoseBox> { is_way_through(grains, scene) }
}

spec fn is_way_through(grains: [PoseBox], scene: Scene) -> Bool {
  opaque
  grains.size > 0
    and has_mark(grains[0], scene.start)
    and has_mark(grains[grains.size - 1], scene.goal)
    and (every next in 1..grains.size { grains[next - 1].shares_face(grains[next]) })
    and every grain in grains {
      is_grain(grain) and scene.extent.holds(grain.area()) and scene.has_legal_pose(grain)
    }
}

// This doesn't use `is_over`, as the check does, since one slip would then change both.
spec fn has_mark(grain: PoseBox, mark: Point) -> Bool {
  grain.x.low <= mark.x <= grain.x.high and grain.y.low <= mark.y <= grain.y.high
}

spec fn is_grain(box: PoseBox) -> Bool {
  box.x.width() == box.y.width() == box.angle.width() == 1 and 0 <= box.angle.low < full_turn
}

pub fn flaw_in(letters: [u8], scene: Scene) -> Flaw? {
  claim if result is none { not may_have_way_through(scene) }

  check(letters, scene) catch flaw { return flaw }
  none
}

fn check(letters: [u8], scene: Scene) {
  claim if succeeds { not may_have_way_through(scene) }

  if u32.of(letters.size) is none { fail Flaw.malformed }
  tree = Tree { letters, summaries: summaries_of(letters) }
  boxes = scene.first_boxes()
  var roots = List<Node>(), end = 0
  for done, box in boxes {
    invariant roots.size == done, every index in 0..done { roots[index].box == boxes[index] }

    roots.push(Node { index: end, box })
    end = tree.summaries[end].end
  }

  prove are_quarters(roots, scene)

  // The first flaw in the letters' order is the one that's reported, whichever thread finds it.
  for root in roots { tree.check_inside(root, scene) }

  if end != letters.size { fail Flaw.malformed }
  for index, root in roots { tree.check_apart(root, roots[(index + 1) % 4]) }

  proof sound_quarters_leave_no_way(tree, roots, scene)
}

// A box, and where its letter is.
data Node { index: Int, box: PoseBox }

// What's inside a box, and where its letters end.
data Summary { has_start_side: Bool, has_goal_side: Bool, end: u32 }

// There's a summary for each letter, and then one for any box whose letter is missing.
type Tree { letters: [u8], summaries: List<Summary> }
  claim are_summaries(@summaries, @letters, 0)

fn summaries_of(letters: [u8]) -> List<Summary> {
  claim are_summaries(result, letters, 0)

  missing = Summary { has_start_side: false, has_goal_side: false, end: u32(letters.size) }
  var summaries = List.filled(letters.size + 1, missing)
  for index, letter in reverse letters {
    summaries[index] = if axis_of(letter) is none {
      Summary {
        has_start_side: letter == start_letter,
        has_goal_side: letter == goal_letter,
        end: u32(index + 1),
      }
    } else {
      lower = summaries[index + 1]
      upper = summaries[lower.end]
      Summary {
        has_start_side: lower.has_start_side or upper.has_start_side,
        has_goal_side: lower.has_goal_side or upper.has_goal_side,
        end: upper.end,
      }
    }
  }

  summaries
}

// The halves of a box with at least this many letters are checked on two threads.
const letters_to_share = 2000

// Checks a box, with everything in it. A box can only be halved about 70 times, which limits the
// recursion.
fn Tree.check_inside(self, node: Node, scene: Scene) {
  claim if succeeds and is_in_a_quarter(node.box) { @is_sound(node, scene) } by {
    sound_parts_make_a_sound_box(self, node, scene)
  }

  letter = @letters.get(node.index) else fail Flaw.malformed
  if axis_of(letter) is some(axis) and not node.box.can_halve(axis) { fail Flaw.malformed }
  (lower, upper) = @children(node) else return check_leaf(letter, node.box, scene)

  if @summaries[node.index].end - node.index < letters_to_share {
    @check_inside(lower, scene)
    @check_inside(upper, scene)
  } else {
    _ = parallel.both_complete(() => @check_inside(lower, scene), () => @check_inside(upper, scene))
  }

  @check_apart(lower, upper)
}

fn check_leaf(letter: u8, box: PoseBox, scene: Scene) {
  claim if succeeds { is_true_of(letter, box, scene) }

  if letter == blocked_letter {
    if not scene.is_blocked(box) { fail Flaw.not_blocked(box) }
  } else if letter == start_letter {
    if box.is_over(scene.goal) { fail Flaw.mark_on_wrong_side(box) }
  } else if letter == goal_letter {
    if box.is_over(scene.start) { fail Flaw.mark_on_wrong_side(box) }
  } else {
    fail Flaw.malformed
  }
}

fn Tree.check_apart(self, a: Node, b: Node) {
  claim if succeeds and are_disjoint(a.box, b.box) { @are_sealed(a, b) }

  @check_no_hole(a, b)
  @check_no_hole(b, a)
}

// Fails if an S inside `near` shares a face with a G inside `far`.
fn Tree.check_no_hole(self, near: Node, far: Node) {
  claim if succeeds and are_disjoint(near.box, far.box) { @has_no_hole(near, far) } by {
    a_hole_needs_both_sides_and_a_face(self, near, far)
    a_hole_is_in_a_half(self, near, far)
  }

  if not @summaries[near.index].has_start_side or not @summaries[far.index].has_goal_side { return }
  if not near.box.shares_face(far.box) { return }

  if @children(near) is some((lower, upper)) {
    @check_no_hole(lower, far)
    @check_no_hole(upper, far)
  } else if @children(far) is some((lower, upper)) {
    @check_no_hole(near, lower)
    @check_no_hole(near, upper)
  } else {
    fail Flaw.hole(near.box)
  }
}

inline fn Tree.children(self, node: Node) -> (Node, Node)? {
  claim result == @halves(node)

  (lower, upper) = node.box.halves(try axis_of(@letters[node.index]))
  first = node.index + 1
  (Node { index: first, box: lower }, Node { index: @summaries[first].end, box: upper })
}

// Visits each box that isn't cut, with its letter. The proof has to have passed its check.
pub fn each_leaf(letters: [u8], scene: Scene, visit: fn(u8, PoseBox)) {
  var waiting = scene.first_boxes().reversed(), at = 0
  while waiting.pop() is some(next) {
    var box = next
    while axis_of(letters[at]) is some(axis) {
      (lower, upper) = box.halves(axis)
      waiting.push(upper)
      box = lower
      at += 1
    }

    visit(letters[at], box)
    at += 1
  }
}
