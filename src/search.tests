import random
import ./helpers {
  ample, corner_stairs, exact_doors, narrow_stairs, plan_from, random_plan,
  random_plan_with_heights, study_house,
}
import ./oracle { hits_anything_on }
import ./plain
import ./space { Margin, max_margin, units_per_mm }
import ./stance { Stance }
import ./walls { walls_of }

type Kind = fits | no_route | too_tight | out_of_memory

// Solves a plan, and tries any route on the oracle.
fn answer_to(text: Str, limits: Limits = ample(), margin: Margin = 0) -> Kind {
  plan = plan_from(text)
  scenes = Scenes.of(plan, margin)
  match solve(scenes, limits).answer {
    :fits(points) => {
      expect not hits_anything_on(points, plan, walls_of(plan), margin)
      :fits
    }
    :no_route(_) => :no_route
    :too_tight(_, _) => :too_tight
    :out_of_memory => :out_of_memory
  }
}

// --- Routes and barriers, with no height ---

test "the longest sofa that turns a corner is 2 * (sqrt(2) * width - depth), or 1228.4 mm" {
  expect answer_to("sofa 1222 800\n{corner_stairs}") == :fits
  expect answer_to("sofa 1235 800\n{corner_stairs}") == :no_route
}

type Length = Int where 1 <= it <= 3000
type Depth = Int where 1 <= it <= 1100

test "any sofa at a corner gets the textbook's answer" (length: Length, depth: Depth) {
  set_time_limit(120s)
  (long, short) = (F64(max(length, depth)), F64(min(length, depth)))
  room_to_turn = min(1000.0 - short, 2.0.sqrt() * 1000.0 - long / 2.0 - short)

  // Going sideways through a wall only overlaps it by half the sofa's depth, so a sofa that's
  // thinner than the resolution is a tight fit anywhere.
  room_to_spare = max(max(1000.0 - long, room_to_turn), -short / 2.0)

  found = answer_to("sofa {length} {depth}\n{corner_stairs}", ample(1000))
  if room_to_spare > 30.0 {
    expect found == :fits
  } else if room_to_spare < -30.0 {
    expect found == :no_route
  } else {
    expect found == :too_tight or found == if room_to_spare > 0.0 { :fits } else { :no_route }
  }
}

test "a sofa that can't stand on a mark has no route" {
  expect answer_to("sofa 9000 9000\n{corner_stairs}") == :no_route
  expect answer_to("sofa 500 500\nobstacle 6500..6500 400..400\n{corner_stairs}") == :no_route
}

test "the marks may be the same" {
  expect answer_to("sofa 2000 800\nroom 0..900 0..2100\nstart 450 1050\ngoal 450 1050") == :fits
}

test "a banister with no thickness keeps two flights apart" {
  flights = "flight 0..1000 0..3000 north\nflight 1000..2000 0..3000 south"
  plan = "sofa 600 400\n{flights}\nstart 500 500\ngoal 1500 500"
  expect answer_to(plan) == :no_route
  expect answer_to("{plan}\nlanding 0..2000 3000..4000") == :fits
}

test "a corner sofa hooks round a doorway that's narrower than it is either way" {
  rooms = "room 0..4000 0..4000\nroom 0..4000 4000..8000\nstart 2000 2000\ngoal 2000 6000"
  door = "obstacle 0..1600 4000..4000\nobstacle 2400..4000 4000..4000"
  expect answer_to("sofa 1600 400\nchaise left 400 1400\n{rooms}\n{door}") == :fits
  expect answer_to("sofa 1600 1400\n{rooms}\n{door}") == :no_route
}

test "a partition can't slip in between two chaises that meet" {
  sofa = "sofa 2000 500\nchaise left 1000 1500\nchaise right 1000 1500"
  room = "room -1100..1100 -1400..400\nobstacle 0..0 -1400..-400\nstart 0 0\ngoal 0 0"
  expect answer_to("{sofa}\n{room}") == :no_route
}

type Side = Int where 200 <= it <= 1800
type Place = Int where 0 <= it <= 2000
data Post { x: Place, y: Place, width: u8, depth: u8 }

// A room with posts in it, seen as it is or in a mirror, and crossed one way or the other.
fn room_of_posts(sofa: [Side; 4], posts: [Post], is_mirrored: Bool, is_reversed: Bool) -> Text {
  [length, depth, chaise_width, chaise_depth] = sofa
  chaise = "{if is_mirrored { "right" } else { "left" }} {min(chaise_width / 2, length)}"
  var text = "sofa {length} {depth / 2}\nchaise {chaise} {(depth + chaise_depth) / 2}\n"
  text.add("room 0..2000 -2500..4500\n")
  text.add(
    if is_reversed {
      "goal 1000 -1400\nstart 1000 3400\n"
    } else {
      "start 1000 -1400\ngoal 1000 3400\n"
    }
  )
  for post in posts {
    west = if is_mirrored { 2000 - post.x - post.width } else { post.x }
    text.add("obstacle {west}..{west + post.width} {post.y}..{post.y + post.depth}\n")
  }

  text
}

test "a route and a barrier are never both found, in a mirror or going back" (
  sofa: [Side; 4],
  posts: [Post; 3],
) {
  set_time_limit(120s)
  coarse = ample(4000)
  answers = [(false, false), (true, true)].map(((is_mirrored, is_reversed)) => {
    answer_to(room_of_posts(sofa, posts, is_mirrored, is_reversed), coarse)
  })

  expect not (answers.has(:fits) and answers.has(:no_route))
}

// --- What's left undecided ---

test "a finer resolution decides a tighter fit" {
  expect answer_to("sofa 1228 800\n{corner_stairs}", ample(2000)) == :too_tight
  expect answer_to("sofa 1227 800\n{corner_stairs}", ample(10)) == :fits
  expect answer_to("sofa 1229 800\n{corner_stairs}", ample(10)) == :no_route
}

test "an exact fit is undecided" {
  expect answer_to("sofa 1000 1000\n{corner_stairs}") == :too_tight
}

test "an exact fit doesn't hide a barrier further on" {
  expect answer_to("sofa 1000 1000\nobstacle 2000..2100 0..50\n{corner_stairs}") == :no_route
}

test "an exact fit doesn't hide a longer way round" {
  detour = "flight 3000..8000 -8000..-6900 east\nlanding 8000..9100 -8000..-6900"
  last_flight = "flight 8000..9100 -6900..-2000 north"
  wider_room = "room 9000..9100 -2000..3000"
  expect answer_to("sofa 1000 1000\n{corner_stairs}\n{detour}\n{last_flight}\n{wider_room}")
    == :fits
}

test "too little memory leaves it undecided" {
  expect answer_to("sofa 1222 800\n{corner_stairs}", Limits { ..ample(), memory: each(0, 50_000) })
    == :out_of_memory
}

test "too little memory for all the stances leaves it undecided" {
  text = "sofa 2000 900 750\n{narrow_stairs(each(2194, 2400))}"
  expect answer_to(text, Limits { ..ample(), memory: each(0, 300_000) }) == :out_of_memory
}

// --- The tight spot ---

// The place that's named as too tight, in millimetres.
fn tight_spot_in(text: Str, resolution: Size) -> (Int, Int) {
  :too_tight(pose, _) = solve(Scenes.of(plan_from(text)), ample(resolution)).answer
    else panic("it should be too tight to call")
  (pose.at.x / units_per_mm, pose.at.y / units_per_mm)
}

// How far that is from a point.
fn tight_spot_from(x: Int, y: Int, text: Str, resolution: Size) -> Int {
  (east, north) = tight_spot_in(text, resolution)
  ((east - x).pow(2) + (north - y).pow(2)).isqrt()
}

test "the tight spot is a door that fits exactly, and not a corner that the sofa gets round" {
  stairs = "sofa 1220 800\n{corner_stairs}"
  expect answer_to(stairs) == :fits
  expect tight_spot_from(4000, 600, "{stairs}\nobstacle 4000..4000 0..200", 100) <= 610
}

test "wherever the only exact fit is, the tight spot has the sofa in it" (seed: u32) {
  set_time_limit(120s)
  var rng = random.new(seed)
  (depth, resolution) = (300 + rng.below(550), 3 + rng.below(5))
  length = 2 * (1414 - depth - resolution * (5 + rng.below(5)))
  (jamb, along) = (rng.below(1001 - depth), 2500 + rng.below(500))
  (low, high, middle) = ("0..{jamb}", "{jamb + depth}..1000", jamb + depth / 2)
  (x, y, door): (Int, Int, Text) = if rng.below(2) == 0 {
    line = "{-along}..{-along}"
    (middle, -along, "obstacle {low} {line}\nobstacle {high} {line}")
  } else {
    line = "{1000 + along}..{1000 + along}"
    (1000 + along, middle, "obstacle {line} {low}\nobstacle {line} {high}")
  }

  text = "sofa {length} {depth}\n{corner_stairs}\n{door}"
  expect tight_spot_from(x, y, text, resolution * units_per_mm) <= length / 2 + 2 * resolution
}

test "the tight spot is the door to the lounge, and not the one to a study that leads nowhere" {
  text = study_house(exact_doors)
  expect 3600 <= tight_spot_in(text, 10).0 <= 4350
  expect_plain_outcome(text, each(10, 200))
}

// The study is too small to turn in, but only just, so a search may leave that in doubt.
test "of several exact doors, the tight spot is in one that the sofa can't do without" (
  seed: u32,
  has_height: Bool,
) {
  set_time_limit(120s)
  var rng = random.new(seed)
  (to_study, to_lounge, to_bedroom) =
    (750 + rng.below(850), 3200 + rng.below(2800), 3200 + rng.below(2800))
  doors: List<(Int, Int)> = [(to_study, -50), (to_lounge, -50), (to_bedroom, 4000)]
  side = 200 + rng.below(900)
  var marks = ["3500 -1800", ["5000 2000", "5000 6000"][rng.below(2)]]
  rng.shuffle(edit marks)
  house = """
    sofa 2200 750{if has_height { " 800\nceiling 0..7000 -3500..8000 1000" } else { "" }}
    room 0..7000 -3500..-50
    room 0..3000 0..{2050 + rng.below(100)}
    room 3000..3100 {side}..{side + 800}
    room 3100..7000 0..4000
    room 3100..7000 4050..8000
    start {marks[0]}
    goal {marks[1]}
    """

  lines = doors.map(((west, south)) => "room {west}..{west + 750} {south}..{south + 50}")
  (x, y) = tight_spot_in("{house}\n{lines.join("\n")}", 2 * units_per_mm)
  named = doors.find_where(((west, south)) => west <= x <= west + 750 and (y - south).abs() <= 1200)
    else panic("it's tight in no door")
  expect answer_to("{house}\n{lines.filter(line => line != lines[named]).join("\n")}") == :no_route
}

// --- Stances and ceilings ---

fn stances_for(text: Str, margin: Margin = 0) -> List<Stance> {
  expect answer_to(text, margin: margin) == :fits
  :fits(points) = solve(Scenes.of(plan_from(text), margin), ample()).answer else panic("it fits")
  var stances = points.map(point => point.stance)
  stances.dedup()
  stances
}

fn two_rooms(sofa: Str, door_width: Int, lintel: Int) -> Text {
  door =
    "obstacle 0..0 0..1000\nobstacle 0..0 {1000 + door_width}..3000\nceiling 0..0 0..3000 {lintel}"
  "sofa {sofa}\nroom -3000..3000 0..3000\nstart -1500 1500\ngoal 1500 1500\n{door}"
}

test "a ceiling stops a sofa that's at least as tall as its headroom, even if it's only a lintel" {
  plan = "sofa 900 500 750\nchaise left 300 700\n{corner_stairs}\nceiling 0..9000 -8000..3000 2400"
  area = each("0..1000 -3000..-3000", "0..1000 0..1000", "-100000..100000 -100000..100000")
  expect answer_to("{plan}\nceiling {area} 751") == :fits
  expect answer_to("{plan}\nceiling {area} 750") == :no_route
}

test "a sofa that only just fits upright is kept upright, on the route that it has with no height" {
  routes = ["1222 800", "1222 800 100"].map(
    sofa => solve(Scenes.of(plan_from("sofa {sofa}\n{corner_stairs}")), ample())
  )
  expect routes[0].answer is :fits(_) and routes[1] == routes[0]
}

test "it starts in whichever stance the door needs" {
  expect stances_for(two_rooms("2000 900 750", 800, 1981)) == [:back, :upright]
  expect stances_for(two_rooms("700 900 950", 1000, 800)) == [:end, :upright]
  expect answer_to(two_rooms("2000 900 750", 800, 900)) == :no_route
}

test "an exact fit is undecided only if no other stance will do" {
  expect stances_for(two_rooms("2000 900 750", 900, 1981)) == [:back, :upright]
  expect answer_to(two_rooms("2000 900 750", 750, 1981)) == :too_tight
  expect answer_to(two_rooms("2000 900 750", 749, 1981)) == :no_route
}

test "an exact fit on its back doesn't matter if it can't be set upright afterward" {
  expect answer_to("{two_rooms("2000 900 750", 750, 1981)}\nceiling 0..3000 0..3000 1172")
    == :no_route
}

test "a change that fits exactly is undecided, and is named as the tight spot" {
  // It can only get in on its back, and the diagonal of 800 by 600 is 1000.
  hall = "sofa 2000 800 600\nroom -3000..0 0..700\nstart -1500 350\ngoal 1500 450\nceiling -3000..3000 0..2000 1500"
  expect stances_for("{hall}\nroom 0..3000 0..1005") == [:back, :upright]
  expect answer_to("{hall}\nroom 0..3000 0..995") == :no_route
  expect solve(Scenes.of(plan_from("{hall}\nroom 0..3000 0..1000")), ample()).answer
    is :too_tight(_, :upright_and_back)
}

test "a crossing that's too narrow to turn in is taken on end, if there's headroom" {
  // It comes in lengthways going east, and has to leave lengthways going north.
  halls = "room -3000..0 -250..250\nroom 0..500 -250..3000\nroom 500..1200 -250..250\nroom 0..500 -1000..-250"
  text =
    "sofa 1400 490 480\n{halls}\nstart -2000 0\ngoal 250 2000\nceiling -1000..-1000 -250..250 1000"
  expect stances_for(text).has(:end)
  expect answer_to("{text}\nceiling 0..500 -250..250 1400") == :no_route
}

test "the smallest and largest sofas are tried in every stance" {
  floor = "room -100000..100000 -100000..100000\nstart -20000 0\ngoal 20000 0"
  expect stances_for(
    "sofa 100000 99999 100000\n{floor}\nceiling -69000..-69000 -100000..100000 100000"
  ) == [:back, :upright]
  expect answer_to("sofa 100000 100000 100000\n{floor}\nceiling 0..0 -100000..100000 100000")
    == :no_route
  expect answer_to("sofa 1 1 1\n{floor}\nceiling 0..9 -100000..100000 1") == :no_route
}

// --- Margins ---

test "any route keeps its margin, and a margin never makes a sofa fit" (
  seed: u32,
  has_heights: Bool,
) {
  set_time_limit(120s)
  var rng = random.new(seed)
  text = if has_heights { random_plan_with_heights(edit rng) } else { random_plan(edit rng) }
  coarse = ample(2000)
  expect (answer_to(text, coarse, 1 + rng.below(60)), answer_to(text, coarse)) != (:fits, :no_route)
}

test "with no height or chaise, a margin gives just what a larger sofa does" {
  length = each(1182, 1195)
  expect solve(Scenes.of(plan_from("sofa {length} 760\n{corner_stairs}"), 20), ample())
    == solve(Scenes.of(plan_from("sofa {length + 40} 800\n{corner_stairs}")), ample())
}

test "it's kept upright for as long as that leaves the margin" {
  text = two_rooms("2000 900 750", 950, 1981)
  expect stances_for(text, 24) == [:upright]
  expect stances_for(text, each(26, 99)) == [:back, :upright]
  expect answer_to(text, margin: 100) == :too_tight
  expect answer_to(text, margin: 101) == :no_route
}

test "a change needs the margin once above its diagonal" {
  // To be stood on end, it needs 2194 mm.
  expect stances_for("sofa 2000 900 750\n{narrow_stairs(2215)}", 20).has(:end)
  expect answer_to("sofa 2000 900 750\n{narrow_stairs(2214)}", margin: 20) == :no_route
}

test "a partition between two chaises needs the margin from each" {
  sofa = "sofa 2000 500\nchaise left 950 1500\nchaise right 950 1500"
  text = "{sofa}\nroom -1200..1200 -1400..400\nobstacle 0..0 -1400..-400\nstart 0 0\ngoal 0 0"
  expect [49, 50, 51].map(margin => answer_to(text, margin: margin))
    == [:fits, :too_tight, :no_route]
}

test "the largest sofas can have the largest margin" {
  floor = "room -100000..100000 -100000..100000\nstart -20000 0\ngoal 20000 0"
  expect answer_to("sofa 100000 100000 100000\n{floor}", margin: max_margin) == :fits
  expect answer_to("sofa 1 1\nchaise left 1 100000\n{floor}", margin: max_margin) == :fits
  lintel = "ceiling 0..0 -100000..100000 100000"
  expect answer_to("sofa 99000 99000 99000\n{floor}\n{lintel}", margin: max_margin) == :no_route
}

// --- Against the plain search ---

fn expect_plain_outcome(text: Str, resolution: Int) {
  scenes = Scenes.of(plan_from(text))
  expect solve(scenes, ample(resolution)) == plain.solve(scenes, resolution)
}

test "each kind of answer at a corner is exactly the plain search's" {
  sofa = each(
    "1222 800",
    "1235 800",
    "1000 1000",
    "9000 9000",
    "1500 500\nchaise left 400 900",
    "1900 500\nchaise right 600 990",
  )

  expect_plain_outcome("sofa {sofa}\n{corner_stairs}", 300)
}

test "any plan's outcome is exactly the plain search's" (seed: u32) {
  set_time_limit(120s)
  var rng = random.new(seed)
  expect_plain_outcome(random_plan(edit rng), [2000, 6000, 30_000][rng.below(3)])
}

test "a symmetric sofa that has to turn past a half turn takes the plain search's route" {
  flights = "flight 0..1000 0..2500 north\nflight 1100..2100 0..2500 south"
  landings = "landing 0..2100 2500..3600\nlanding 1100..3200 -1100..0"
  last = "flight 2200..3200 0..2500 north\nstart 500 1000\ngoal {each(1600, 2700)} 1200"
  expect_plain_outcome("sofa {each("1600 650", "300 300")}\n{flights}\n{landings}\n{last}", 300)
}

test "any plan with heights has the plain search's outcome, or a safe route with as few changes" (
  seed: u32,
) {
  set_time_limit(120s)
  var rng = random.new(seed)
  plan = plan_from(random_plan_with_heights(edit rng))
  (scenes, resolution) = (Scenes.of(plan), [5000, 8000][rng.below(2)])
  (found, expected) = (solve(scenes, ample(resolution)), plain.solve(scenes, resolution))
  if expected.answer != :fits([]) {
    expect found == expected
    return
  }

  :fits(points) = found.answer else panic("the plain search found a route")
  expect not hits_anything_on(points, plan, walls_of(plan))
  expect changes.count_in(points) <= max(plain.fewest_changes(scenes, resolution), 1)
}

test "a barrier through every stance is exactly the plain search's" {
  set_time_limit(120s)
  expect_plain_outcome("sofa 2000 900 750\n{narrow_stairs(2194)}", 100)
}
