import ./helpers { plan_from }

// A passage that's bricked up from x = 1000 to 3000, so that its middle half is blocked.
fn bricked_up() -> Scene {
  Scene.of(plan_from("""
    sofa 100 100
    room 0..4000 0..1000
    obstacle 900..3100 -100..1100
    start 400 500
    goal 3600 500
    """))
}

const one_quarter = "xxSBxBG"

fn flaw_with_last(quarter: Str) -> Flaw? { flaw_in(one_quarter.repeat(3) + quarter, bricked_up()) }

test "a sound proof is accepted" {
  expect flaw_with_last(each(one_quarter, "xxSBG", "xSxBG", "xxaSSyBBxBG")) == none
}

test "a proof has to spell out exactly the four boxes" {
  expect flaw_with_last(each("", "xxSBxB", "xxSBxBGG", "xxSBxB?", "x".repeat(100_000)))
    == :malformed
}

test "a box that isn't blocked can't be part of the barrier" {
  expect flaw_with_last(each("B", "xBxBG")) is some(:not_blocked(_))
}

test "each mark has to be on its own side, at every angle" {
  expect flaw_with_last(each("S", "G", "xxaSGBxBG")) is some(:mark_on_wrong_side(_))
}

test "a hole is found, however small it is" {
  expect flaw_with_last(each("xSG", "xxSyBaBSxyBaBGG")) is some(:hole(_))
}

test "a hole is found where a full turn meets 0" {
  expect flaw_in("xxSxBaGBxBG{one_quarter}{one_quarter}xxSaBSxBG", bricked_up()) is some(:hole(_))
  expect flaw_in("xxSxBaGBxBG{one_quarter}{one_quarter}xxSaSBxBG", bricked_up()) == none
}

type Cuts = leaf(Letter) | cut(Axis, Cuts, Cuts)
type Letter = start | goal | blocked

fn write(cuts: Cuts, box: PoseBox, edit letters: List<u8>, edit leaves: List<(u8, PoseBox)>) {
  if cuts is :cut(axis, lower, upper) and box.can_halve(axis) {
    letters.push(cut_letter(axis))
    write(lower, box.halves(axis).0, edit letters, edit leaves)
    write(upper, box.halves(axis).1, edit letters, edit leaves)
    return
  }

  letter = match cuts {
    :leaf(:start) => start_letter
    :leaf(:goal) => goal_letter
    :leaf(:blocked) | :cut(_, _, _) => blocked_letter
  }

  letters.push(letter)
  leaves.push((letter, box))
}

test "the search for holes agrees with trying every pair of boxes" (middles: [Cuts; 4]) {
  scene = bricked_up()
  var letters = List<u8>(), leaves = List<(u8, PoseBox)>()
  for index, box in scene.first_boxes() {
    // Only the part from x = 1500 to 2000 varies, and it's solid brick with more on both sides.
    west = Cuts.cut(:x, :leaf(:start), :cut(:x, :leaf(:blocked), middles[index]))
    write(:cut(:x, west, :cut(:x, :leaf(:blocked), :leaf(:goal))), box, edit letters, edit leaves)
  }

  has_hole = leaves.any(((a, near)) => {
    leaves.any(((b, far)) => a == start_letter and b == goal_letter and near.shares_face(far))
  })

  flaw = flaw_in(letters, scene)
  expect if has_hole { flaw is some(:hole(_)) } else { flaw is none }
}

test "a proof that's shared among threads reports its first flaw" {
  // The box from x = 1500 to 2000 is cut into 2,048 blocked ones.
  var bricks = "B"
  for axis in "yayayayayay".chars { bricks = "{axis}{bricks}{bricks}" }
  expect bricks.size > 2 * letters_to_share
  expect flaw_with_last("xxSxB{bricks}xBG") == none

  all_but_one = bricks.first_bytes(bricks.size - 1)
  expect flaw_with_last("xxSxB{all_but_one}?xBG") == :malformed
  expect flaw_with_last("xxSxB{all_but_one.replace("yBB", "ySG")}?xBG") is some(:hole(_))
  expect flaw_with_last("xxSxB{all_but_one}") == :malformed
}
