// A proof that there's no route, and its check, which uses nothing that the search found out.
//
// The proof cuts each of the scene's four first boxes into smaller ones, and is written with a
// letter for each box. `x`, `y` or `a` halves the box along that axis, and is followed by the lower
// half and then the upper one. A box that isn't cut is `B` if it's blocked, and otherwise `S` or
// `G`, for the start's or the goal's side. If no S shares a face with a G, every path meets a B.
import parallel
import ./scene { Scene }
import ./space { Axis, PoseBox }

pub const blocked_letter: u8 = 'B'
pub const start_letter: u8 = 'S'
pub const goal_letter: u8 = 'G'

pub table cut_letter(axis: Axis) -> u8 {
  :x     => 'x'
  :y     => 'y'
  :angle => 'a'
}

const axes_by_letter: List<Axis?> =
  List.filled_by(256, letter => { Axis.all.first_where(axis => cut_letter(axis) == letter) })

inline fn axis_of(letter: u8) -> Axis? { axes_by_letter[letter] }

pub type Flaw =
  | malformed
  | not_blocked(PoseBox)
  | mark_on_wrong_side(PoseBox)
  | hole(PoseBox)  // This box on the start's side has a neighbor on the goal's.

// What the check keeps for each letter, including the letter.
pub const bytes_per_letter = 9

pub fn flaw_in(letters: [u8], scene: Scene) -> Flaw? {
  check(letters, scene) catch flaw { return flaw }
  none
}

fn check(letters: [u8], scene: Scene) {
  if u32.of(letters.size) is none { fail Flaw.malformed }
  tree = Tree { letters, summaries: summaries_of(letters) }
  var roots = List<Node>(), end = 0
  for box in scene.first_boxes() {
    roots.push(Node { index: end, box })
    end = tree.summaries[end].end
  }

  // The first flaw in the letters' order is the one that's reported, whichever thread finds it.
  for root in roots { tree.check_inside(root, scene) }
  if end != letters.size { fail Flaw.malformed }
  for index, root in roots { tree.check_apart(root, roots[(index + 1) % roots.size]) }
}

// A box, and where its letter is.
data Node { index: Int, box: PoseBox }

// What's inside a box, and where its letters end.
data Summary { has_start_side: Bool, has_goal_side: Bool, end: u32 }

// There's a summary for each letter, and then one for any box whose letter is missing.
type Tree { letters: [u8], summaries: List<Summary> }

fn summaries_of(letters: [u8]) -> List<Summary> {
  missing = Summary { has_start_side: false, has_goal_side: false, end: u32(letters.size) }
  var summaries = List.filled(letters.size + 1, missing)
  for index, letter in reverse letters {
    summaries[index] = if axis_of(letter) is none {
      Summary {
        has_start_side: letter == start_letter,
        has_goal_side: letter == goal_letter,
        end: u32(index + 1),
      }
    } else {
      lower = summaries[index + 1]
      upper = summaries[lower.end]
      Summary {
        has_start_side: lower.has_start_side or upper.has_start_side,
        has_goal_side: lower.has_goal_side or upper.has_goal_side,
        end: upper.end,
      }
    }
  }

  summaries
}

// The halves of a box with at least this many letters are checked on two threads.
const letters_to_share = 2000

// Checks a box, with everything in it. A box can only be halved about 70 times, which limits the
// recursion.
fn Tree.check_inside(self, node: Node, scene: Scene) {
  letter = @letters.get(node.index) else fail Flaw.malformed
  if axis_of(letter) is some(axis) and not node.box.can_halve(axis) { fail Flaw.malformed }
  (lower, upper) = @children(node) else return check_leaf(letter, node.box, scene)

  if @summaries[node.index].end - node.index < letters_to_share {
    @check_inside(lower, scene)
    @check_inside(upper, scene)
  } else {
    _ = parallel.both_complete(() => @check_inside(lower, scene), () => @check_inside(upper, scene))
  }

  @check_apart(lower, upper)
}

fn check_leaf(letter: u8, box: PoseBox, scene: Scene) {
  if letter == blocked_letter {
    if not scene.is_blocked(box) { fail Flaw.not_blocked(box) }
  } else if letter == start_letter {
    if box.is_over(scene.goal) { fail Flaw.mark_on_wrong_side(box) }
  } else if letter == goal_letter {
    if box.is_over(scene.start) { fail Flaw.mark_on_wrong_side(box) }
  } else {
    fail Flaw.malformed
  }
}

fn Tree.check_apart(self, a: Node, b: Node) {
  @check_no_hole(a, b)
  @check_no_hole(b, a)
}

// Fails if an S inside `near` shares a face with a G inside `far`.
fn Tree.check_no_hole(self, near: Node, far: Node) {
  if not @summaries[near.index].has_start_side or not @summaries[far.index].has_goal_side { return }
  if not near.box.shares_face(far.box) { return }

  if @children(near) is some((lower, upper)) {
    @check_no_hole(lower, far)
    @check_no_hole(upper, far)
  } else if @children(far) is some((lower, upper)) {
    @check_no_hole(near, lower)
    @check_no_hole(near, upper)
  } else {
    fail Flaw.hole(near.box)
  }
}

inline fn Tree.children(self, node: Node) -> (Node, Node)? {
  (lower, upper) = node.box.halves(try axis_of(@letters[node.index]))
  first = node.index + 1
  (Node { index: first, box: lower }, Node { index: @summaries[first].end, box: upper })
}

// Visits each box that isn't cut, with its letter. The proof has to have passed its check.
pub fn each_leaf(letters: [u8], scene: Scene, visit: fn(u8, PoseBox)) {
  var waiting = scene.first_boxes().reversed(), at = 0
  while waiting.pop() is some(next) {
    var box = next
    while axis_of(letters[at]) is some(axis) {
      (lower, upper) = box.halves(axis)
      waiting.push(upper)
      box = lower
      at += 1
    }

    visit(letters[at], box)
    at += 1
  }
}
