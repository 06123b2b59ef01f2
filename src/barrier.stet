// A proof that there's no route, and its check, which uses nothing that the search found out.
//
// The proof cuts each of the scene's four first boxes into smaller ones, and is written with a
// letter for each box. `x`, `y` or `a` halves the box along that axis, and is followed by the lower
// half and then the upper one. A box that isn't cut is `B` if it's blocked, and otherwise `S` or
// `G`, for the start's or the goal's side. If no S shares a face with a G, every path meets a B.
import ./scene { Scene }
import ./space { Axis, PoseBox }

pub const blocked_letter: u8 = 'B'
pub const start_letter: u8 = 'S'
pub const goal_letter: u8 = 'G'

pub table cut_letter(axis: Axis) -> u8 {
  :x     => 'x'
  :y     => 'y'
  :angle => 'a'
}

fn axis_of(letter: u8) -> Axis? { Axis.all.first_where(axis => cut_letter(axis) == letter) }

pub type Flaw =
  | malformed
  | not_blocked(PoseBox)
  | mark_on_wrong_side(PoseBox)
  | hole(PoseBox)  // This box on the start's side has a neighbor on the goal's.

// What the check keeps for each letter, including the letter.
pub const bytes_per_letter = 9

pub fn flaw_in(letters: [u8], scene: Scene) -> Flaw? {
  check(letters, scene) catch flaw { return flaw }
  none
}

fn check(letters: [u8], scene: Scene) {
  if u32.of(letters.size) is none { fail Flaw.malformed }
  var tree = Tree { letters, summaries: [] }, roots = List<Node>()
  tree.summaries.reserve_exact(letters.size)
  for box in scene.first_boxes() { roots.push(tree.read(box, scene)) }
  if tree.summaries.size != letters.size { fail Flaw.malformed }

  for index, root in roots { tree.check_apart(root, roots[(index + 1) % roots.size]) }
}

// A box, and where its letter is.
data Node { index: Int, box: PoseBox }

// What's inside a box, and where its letters end.
data Summary { has_start_side: Bool, has_goal_side: Bool, end: u32 }

type Tree { letters: [u8], summaries: List<Summary> }

// Reads and checks the next box, with everything in it. A box can only be halved about 70 times,
// which limits the recursion.
fn Tree.read(edit self, box: PoseBox, scene: Scene) -> Node {
  index = @summaries.size
  letter = @letters.get(index) else fail Flaw.malformed
  @summaries.push(Summary {
    has_start_side: letter == start_letter,
    has_goal_side: letter == goal_letter,
    end: u32(index + 1),
  })

  if axis_of(letter) is some(axis) {
    if not box.can_halve(axis) { fail Flaw.malformed }
    (lower_box, upper_box) = box.halves(axis)
    lower = @read(lower_box, scene)
    upper = @read(upper_box, scene)
    @check_apart(lower, upper)

    (first, second) = (@summaries[lower.index], @summaries[upper.index])
    @summaries[index] = Summary {
      has_start_side: first.has_start_side or second.has_start_side,
      has_goal_side: first.has_goal_side or second.has_goal_side,
      end: second.end,
    }
  } else {
    check_leaf(letter, box, scene)
  }

  Node { index, box }
}

fn check_leaf(letter: u8, box: PoseBox, scene: Scene) {
  if letter == blocked_letter {
    if scene.judge(box, 0) is not :blocked { fail Flaw.not_blocked(box) }
  } else if letter == start_letter {
    if box.is_over(scene.goal) { fail Flaw.mark_on_wrong_side(box) }
  } else if letter == goal_letter {
    if box.is_over(scene.start) { fail Flaw.mark_on_wrong_side(box) }
  } else {
    fail Flaw.malformed
  }
}

fn Tree.check_apart(self, a: Node, b: Node) {
  @check_no_hole(a, b)
  @check_no_hole(b, a)
}

// Fails if an S inside `near` shares a face with a G inside `far`.
fn Tree.check_no_hole(self, near: Node, far: Node) {
  if not @summaries[near.index].has_start_side or not @summaries[far.index].has_goal_side { return }
  if not near.box.shares_face(far.box) { return }

  if @children(near) is some((lower, upper)) {
    @check_no_hole(lower, far)
    @check_no_hole(upper, far)
  } else if @children(far) is some((lower, upper)) {
    @check_no_hole(near, lower)
    @check_no_hole(near, upper)
  } else {
    fail Flaw.hole(near.box)
  }
}

fn Tree.children(self, node: Node) -> (Node, Node)? {
  (lower, upper) = node.box.halves(try axis_of(@letters[node.index]))
  first = node.index + 1
  (Node { index: first, box: lower }, Node { index: @summaries[first].end, box: upper })
}

// Visits each box that isn't cut, with its letter. The proof has to have passed its check.
pub fn each_leaf(letters: [u8], scene: Scene, visit: fn(u8, PoseBox)) {
  var waiting = scene.first_boxes().reversed()
  for letter in letters {
    box = waiting.pop() else panic("a checked proof has a box for each letter")
    if axis_of(letter) is some(axis) {
      (lower, upper) = box.halves(axis)
      waiting.extend([upper, lower])
    } else {
      visit(letter, box)
    }
  }
}
