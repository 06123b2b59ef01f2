import ./helpers { plan_from }
import ./plain

// A passage that's bricked up from x = 1000 to 3000, so that its middle half is blocked.
fn bricked_up() -> Scenes {
  Scenes.of(plan_from("""
    sofa 100 100
    room 0..4000 0..1000
    obstacle 900..3100 -100..1100
    start 400 500
    goal 3600 500
    """))
}

fn upright_flaw(letters: [u8], scenes: Scenes) -> Flaw? { flaw_in(letters, scenes)?.flaw }

const one_quarter = "xxSBxBG"

fn flaw_with_last(quarter: Str) -> Flaw? {
  upright_flaw(one_quarter.repeat(3) + quarter, bricked_up())
}

test "a sound proof is accepted" {
  expect flaw_with_last(each(one_quarter, "xxSBG", "xSxBG", "xxaSSyBBxBG")) == none
}

test "a proof has to spell out exactly the four boxes" {
  expect flaw_with_last(each("", "xxSBxB", "xxSBxBGG", "xxSBxB?", "x".repeat(100_000)))
    == :malformed
}

test "a box that isn't blocked can't be part of the barrier" {
  expect flaw_with_last(each("B", "xBxBG")) is some(:not_blocked(_))
}

test "each mark has to be on its own side, at every angle" {
  expect flaw_with_last(each("S", "G", "xxaSGBxBG")) is some(:mark_on_wrong_side(_))
}

test "a hole is found, however small it is" {
  expect flaw_with_last(each("xSG", "xxSyBaBSxyBaBGG")) is some(:hole(_))
}

test "a hole is found where a full turn meets 0" {
  expect upright_flaw("xxSxBaGBxBG{one_quarter}{one_quarter}xxSaBSxBG", bricked_up())
    is some(:hole(_))
  expect upright_flaw("xxSxBaGBxBG{one_quarter}{one_quarter}xxSaSBxBG", bricked_up()) == none
}

type Cuts = leaf(Letter) | cut(Axis, Cuts, Cuts)
type Letter = start | goal | blocked

fn write(cuts: Cuts, box: PoseBox, edit letters: List<u8>, edit leaves: List<(u8, PoseBox)>) {
  if cuts is :cut(axis, lower, upper) and box.can_halve(axis) {
    letters.push(cut_letter(axis))
    write(lower, box.halves(axis).0, edit letters, edit leaves)
    write(upper, box.halves(axis).1, edit letters, edit leaves)
    return
  }

  letter = match cuts {
    :leaf(:start) => start_letter
    :leaf(:goal) => goal_letter
    :leaf(:blocked) | :cut(_, _, _) => blocked_letter
  }

  letters.push(letter)
  leaves.push((letter, box))
}

test "the search for holes agrees with trying every pair of boxes" (middles: [Cuts; 4]) {
  scenes = bricked_up()
  var letters = List<u8>(), leaves = List<(u8, PoseBox)>()
  for index, box in scenes.upright().first_boxes() {
    // Only the part from x = 1500 to 2000 varies, and it's solid brick with more on both sides.
    west = Cuts.cut(:x, :leaf(:start), :cut(:x, :leaf(:blocked), middles[index]))
    write(:cut(:x, west, :cut(:x, :leaf(:blocked), :leaf(:goal))), box, edit letters, edit leaves)
  }

  has_hole = leaves.any(((a, near)) => {
    leaves.any(((b, far)) => a == start_letter and b == goal_letter and near.shares_face(far))
  })

  flaw = upright_flaw(letters, scenes)
  expect if has_hole { flaw is some(:hole(_)) } else { flaw is none }
}

test "a proof that's shared among threads reports its first flaw" {
  // The box from x = 1500 to 2000 is cut into 2,048 blocked ones.
  var bricks = "B"
  for axis in "yayayayayay".chars { bricks = "{axis}{bricks}{bricks}" }
  expect bricks.size > 2 * letters_to_share
  expect flaw_with_last("xxSxB{bricks}xBG") == none

  all_but_one = bricks.first_bytes(bricks.size - 1)
  expect flaw_with_last("xxSxB{all_but_one}?xBG") == :malformed
  expect flaw_with_last("xxSxB{all_but_one.replace("yBB", "ySG")}?xBG") is some(:hole(_))
  expect flaw_with_last("xxSxB{all_but_one}") == :malformed
}

// In the same passage, the sofa can take every stance.
fn bricked_up_for_all() -> Scenes {
  Scenes.of(
    plan_from(
      "sofa 100 80 60\nroom 0..4000 0..1000\nobstacle 900..3100 -100..1100\nstart 400 500\ngoal 3600 500"
    )
  )
}

// The letters for every layer, where some quarters aren't the usual ones.
fn layered(changed: [(Layer, Int, Str)]) -> Text {
  var quarters = List<Text>.filled(4 * Layer.all.size, one_quarter)
  for (layer, quarter, letters) in changed { quarters[4 * Int(layer) + quarter] = letters }
  quarters.join("")
}

test "a proof has to cover every stance and change" {
  scenes = bricked_up_for_all()
  expect flaw_in(layered([]), scenes) == none
  expect upright_flaw(one_quarter.repeat(4 * each(1, 3, 5, 7)), scenes) == :malformed
  expect upright_flaw(layered([]), bricked_up()) == :malformed

  layer = each(Layer.all)
  expect flaw_in(layered([(layer, 2, each("B", "G", "xSG"))]), scenes)?.layer == layer
}

test "the sofa may get to the goal in another stance, as long as it can't be set upright there" {
  low_room = "room 0..4000 0..1000\nceiling 900..4100 -100..1100 100\nstart 400 500\ngoal 3600 500"
  scenes = Scenes.of(plan_from("sofa 200 80 100\n{low_room}"))
  (stopped, free) = ("xxSBB".repeat(4), "SSSS")
  expect flaw_in(stopped + free + stopped.repeat(4), scenes) == none
  expect upright_flaw(free.repeat(2) + stopped.repeat(4), scenes) is some(:mark_on_wrong_side(_))
}

test "the search for leaks agrees with trying every pair of boxes" (
  middles: [Cuts; 2],
  layers: [Layer; 2],
  quarters: [u8; 2],
) {
  scenes = bricked_up_for_all()
  var letters = List<u8>(), leaves = List<(Layer, u8, PoseBox)>()
  for layer in Layer.all {
    for index, box in scenes.upright().first_boxes() {
      var middle = Cuts.leaf(:blocked), own = List<(u8, PoseBox)>()
      for k in 0..2 {
        if layers[k] == layer and quarters[k] % 4 == index { middle = middles[k] }
      }

      west = Cuts.cut(:x, :leaf(:start), :cut(:x, :leaf(:blocked), middle))
      write(:cut(:x, west, :cut(:x, :leaf(:blocked), :leaf(:goal))), box, edit letters, edit own)
      for (letter, leaf) in own { leaves.push((layer, letter, leaf)) }
    }
  }

  has_way = leaves.any(((layer, a, near)) => {
    a == start_letter
      and leaves.any(
        ((other, b, far)) => b == goal_letter and plain.are_neighbors(layer, near, other, far)
      )
  })

  flaw = upright_flaw(letters, scenes)
  expect if has_way { flaw is some(:hole(_) | :leak(_)) } else { flaw is none }
}

test "a leak is found between just a change and its stances, at just their angles" {
  (layer, other, quarter, other_quarter) =
    (each(Layer.all[3..]), each(Layer.all[..3]), each(0, 3), each(0..4))
  (own, theirs) = each(("S", "G"), ("G", "S"))
  letters =
    layered([(layer, quarter, "xxSxBaBa{own}BxBG"), (other, other_quarter, "xxSxBaBa{theirs}BxBG")])
  turn = if (layer, other) == (:back_and_end, :end) { 1 } else { 0 }
  is_tied = layer.name.contains(other.name) and other_quarter == (quarter + turn) % 4
  flaw = upright_flaw(letters, bricked_up_for_all())
  expect if is_tied { flaw is some(:leak(_)) } else { flaw is none }
}
