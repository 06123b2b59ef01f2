import random
import ./helpers { mm_point, mm_rect, with_insertions }

const whole_plan = """
  # Up one flight.
  sofa 2000 800 750
  chaise left 700 1500
  chaise right 600 1000

  room -1500..1500 -3000..0   # the hall
  flight -450..450 0..2500 north
  landing -450..3000 2500..5000
  obstacle 400..450 0..0
  ceiling -450..450 0..0 1981
  start 0 -1500
  goal 1500 3800
  """

test "every kind of line is read" {
  plan = parse(whole_plan)
  expect plan.sofa == [
    mm_rect(-1000, 1000, -400, 400),
    mm_rect(-1000, -300, -1100, 400),
    mm_rect(400, 1000, -600, 400),
  ]
  expect plan.floors.map(floor => floor.climbs) == [none, :north, none]
  expect plan.floors[1].area == mm_rect(-450, 450, 0, 2500)
  expect plan.obstacles == [mm_rect(400, 450, 0, 0)]
  expect plan.height == 750
  expect plan.ceilings == [Ceiling { area: mm_rect(-450, 450, 0, 0), headroom: 1981 }]
  expect (plan.start, plan.goal) == (mm_point(0, -1500), mm_point(1500, 3800))
  expect plan.extent() == mm_rect(-1500, 3000, -3000, 5000)
}

test "an odd length isn't rounded" {
  plan = parse("sofa 2001 1\nroom 0..9 0..9\nstart 0 0\ngoal 9 9")
  expect plan.sofa == [Rect { x: span(-100_050, 100_050), y: span(-50, 50) }]
}

type Side = Int where 1 <= it <= 4
data Chaise { is_left: Bool, width: Side, overhang: Side }

test "a sofa's parts cover just its shape, with no seam" (chaises: List<Chaise>) {
  // These are the depths of the sofa's four columns, each a millimetre wide.
  var text = "room 0..9 0..9\nstart 0 0\ngoal 0 0\nsofa 4 2\n", depths = [2; 4]
  for Chaise { is_left, width, overhang } in chaises {
    text.add("chaise {if is_left { "left" } else { "right" }} {width} {2 + overhang}\n")
    for from_end in 0..width {
      edit depth = depths[if is_left { from_end } else { 3 - from_end }]
      depth = max(depth, 2 + overhang)
    }
  }

  // Any run of columns that's all sofa, from the back to some depth, has to be within one part.
  parts = parse(text).sofa
  for west in 0..4 {
    for east in west + 1..=4 {
      for depth in 1..=7 {
        patch = mm_rect(west - 2, east - 2, 1 - depth, 1)
        expect parts.any(part => part.hull(patch) == part)
          == depths[west..east].all(column => column >= depth)
      }
    }
  }
}

fn expect_refusal(text: Str, line_number: Int?, problem: Problem) {
  _ = parse(text) catch found {
    expect found == PlanError { line_number, problem }
    return
  }

  panic("the plan was accepted")
}

test "a mistake in a line is reported with its number" {
  expect_refusal("\ncouch 1 1", 2, :unknown_line)
  expect_refusal(each("sofa 1", "sofa 1 1 1 1"), 1, :bad_sofa)
  expect_refusal(each("sofa 0 1", "sofa 1 -1", "room 0..0 0..1"), 1, :no_size)
  expect_refusal(each("sofa 1.5 1", "start 100001 0", "room -100001..0 0..1"), 1, :bad_number)
  expect_refusal(each("sofa 1 1\nsofa 1 1", "goal 1 1\ngoal 1 1"), 2, :repeated)
  expect_refusal("chaise left 1 2", 1, :early_chaise)
  expect_refusal("sofa 5 2\nchaise up 1 3", 2, :bad_chaise)
  expect_refusal("sofa 5 2\nchaise left {each("6 3", "5 2")}", 2, :misfit_chaise)
  expect_refusal(each("room 0..1", "obstacle 0 1"), 1, :bad_area)
  expect_refusal("room 1..0 0..1", 1, :backward_range)
  expect_refusal(each("flight 0..1 0..1", "flight 0..1 0..1 up"), 1, :bad_flight)
  expect_refusal("start 1", 1, :bad_mark)
  expect_refusal("room 0..2 0..2\nflight 1..3 1..3 east", 2, :overlap)
}

test "a height is from 1 to 100000 whole millimetres" {
  line = each("sofa 1 1", "ceiling 0..1 0..1")
  expect_refusal("{line} {each("0", "-1", "100001", "1.5", "tall")}", 1, :bad_height)
  expect_refusal(each("ceiling 0..1 0..1", "ceiling 0..1 0..1 1 1"), 1, :bad_ceiling)
  plan = parse("ceiling 0..9 0..9 1\nsofa 1 1 100000\nroom 0..9 0..9\nstart 0 0\ngoal 9 9")
  expect (plan.height, plan.ceilings[0].headroom) == (100_000, 1)
}

test "a plan needs a sofa, and both marks on its floors" {
  expect_refusal("", none, :no_sofa)
  expect_refusal("sofa 1 1", none, :no_start)
  expect_refusal("sofa 1 1\nstart 0 0", none, :no_goal)
  expect_refusal("sofa 1 1\nstart 0 0\ngoal 0 0", none, :start_off_floor)
  expect_refusal("sofa 1 1\nroom 0..1 0..1\nstart 0 0\ngoal 2 0", none, :goal_off_floor)
}

test "a damaged plan is read or refused, without a panic" (position: u16, new_byte: u8?) {
  var bytes = copy whole_plan.bytes
  index = Int(position) % bytes.size
  if new_byte is some(byte) { bytes[index] = byte } else { bytes.truncate(index) }
  _ = parse(bytes) catch _ { return }
}

// The plainest way to read a plan, which needs all of it at once.
fn parse_whole_lines(text: Str) -> Plan {
  var draft = Draft {}
  for index, line in text.lines() {
    draft.add(words_of(line)) catch problem { fail PlanError { line_number: index + 1, problem } }
  }

  draft.finish() catch problem { fail PlanError { line_number: none, problem } }
}

fn parse_in_pieces(text: [u8], size: Int) -> Plan {
  var parser = Parser()
  for piece in text.chunks(size) { parser.add(piece) }
  parser.finish()
}

type Reading = valid(Plan) | refused(PlanError)

fn reading(parse_it: fn() -> Plan fails PlanError) -> Reading {
  :valid(parse_it() catch found { return :refused(found) })
}

test "pieces of any size give the same plan or mistake as whole lines" (seed: u32) {
  var rng = random.new(seed)
  text = with_insertions(whole_plan, 40, edit rng)
  for size in [1, 2 + rng.below(60), text.size] {
    expect reading(() => parse_in_pieces(text, size)) == reading(() => parse_whole_lines(text))
  }
}
