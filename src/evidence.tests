import ./helpers { ample, narrow_stairs, plan_from, upright }

fn hall_with(sofa: Str) -> Scenes {
  Scenes.of(plan_from("sofa {sofa}\nroom 0..5000 0..1000\nstart 1000 500\ngoal 4000 500"))
}

fn written(answer: Answer, has_height: Bool = false) -> List<u8> {
  var bytes = List<u8>()
  write(answer, has_height, piece => bytes.extend(piece))
  bytes
}

fn expect_rejection(text: Str, reason: Str, scenes: Scenes = hall_with("1500 800")) {
  _ = check(text, scenes) catch rejected {
    expect rejected.reason == reason
    return
  }

  panic("the evidence was accepted")
}

test "poses are read back exactly as they were written" (poses: List<Pose>) {
  text = written(:fits(upright(poses))).utf8_lossy()
  expect read_route(text.trim_prefix("route\n"), each(false, true)) == upright(poses)
}

test "so are their stances, given a height" (points: List<Waypoint>) {
  text = written(:fits(points), true).utf8_lossy()
  expect read_route(text.trim_prefix("route\n"), true) == points
}

test "a route can be written by hand" {
  text = "route\r\n1000 500 0  # pick it up\r\n\r\n4000 500.5 0.25\r\n4000 500 0"
  expect check(text, hall_with("1500 800")) == :route_holds
}

test "evidence may begin with a byte-order mark, as a plan may" {
  expect check("\u{feff}route\n1000 500 0\n4000 500 0", hall_with("1500 800")) == :route_holds
  expect check("\u{feff}barrier\nBBBB", hall_with("20000 20000")) == :barrier_holds
}

test "bad evidence is rejected with a reason" {
  expect_rejection(each("", "undecided\n"), "it's neither a route nor a barrier")
  expect_rejection("route", "the route doesn't begin on the start mark")
  expect_rejection("route\n1000 500 0", "the route doesn't end on the goal mark")
  expect_rejection("route\n1000 500 0\n4000 500 180", "move 1 may touch a wall")
  expect_rejection(
    "route\n{each("1 2", "1 2 360", "1 2 -1", "100001 2 3", "1.001 2 3")}",
    "line 2 isn't a pose",
  )
  expect_rejection("barrier\n", "the letters don't spell out this plan's boxes")
  expect_rejection("barrier\nBBBB", "the box around x 2500, y 500, angle 45 may have a legal pose")
  expect_rejection("barrier\nSSSS", "the box around x 2500, y 500, angle 45 is on the wrong side")
  expect_rejection(
    "barrier\nxSG",
    "the barrier has a hole beside the box around x 1250, y 500, angle 45",
  )
}

const carried = """
  route
  -500 -1750 90
  -500 -1750 90 back
  425 -1750 90 back
  425 2300 90 back
  425 2300 180 end
  425 2975 180 end
  1375 2975 180 end
  1375 2300 180 end
  1375 2300 90 back
  1375 -1750 90 back
  2800 -1750 90 back
  2800 -1750 90 upright
  """

fn stairs_under(headroom: Int, sofa: Str = "2000 900 750") -> Scenes {
  Scenes.of(plan_from("sofa {sofa}\n{narrow_stairs(headroom)}"))
}

test "a route may change stance, and start in any" {
  expect check(carried, stairs_under(each(2400, 2195))) == :route_holds
  expect check(carried.replace("-500 -1750 90\n", ""), stairs_under(2400)) == :route_holds
}

test "a move or a change needs room and headroom" {
  expect_rejection(
    carried.replace("425 2300", "425 2400"),
    "move 4 may touch a wall",
    stairs_under(2400),
  )
  expect_rejection(carried, "move 4 may touch a wall", stairs_under(each(2194, 1173)))
  expect_rejection(carried, "move 1 may touch a wall", stairs_under(1172))
  under_lintel =
    carried.replace("1375 2300 180 end\n1375 2300 90", "1375 -1750 180 end\n1375 -1750 90")
  expect_rejection(under_lintel, "move 7 may touch a wall", stairs_under(2400))
}

test "a change keeps its place, and its angle unless it's between back and end" {
  (line, wrong, number) = each(
    ("-500 -1750 90 back", "-500 -1750.01 90 back", 1),
    ("-500 -1750 90 back", "-500 -1750 270 back", 1),
    ("425 2300 180 end", "425 2300 90 end", 4),
    ("425 2300 180 end", "425 2300 0 end", 4),
    ("425 2300 180 end", "425 2300 180.001 end", 4),
    ("1375 2300 90 back", "1375 2300 270 back", 8),
  )

  expect_rejection(
    carried.replace(line, wrong),
    "move {number} isn't a change on the spot",
    stairs_under(2400),
  )
}

test "changing round all three stances turns the sofa a quarter turn, even past 0" {
  scenes =
    Scenes.of(plan_from("sofa 2000 900 750\nroom -2000..2000 -2000..2000\nstart 0 0\ngoal 0 0"))
  expect check("route\n0 0 300\n0 0 300 back\n0 0 30 end\n0 0 30", scenes) == :route_holds
  expect check("route\n0 0 30\n0 0 30 end\n0 0 300 back\n0 0 300", scenes) == :route_holds
  expect_rejection("route\n0 0 30 end\n0 0 300", "move 1 isn't a change on the spot", scenes)
}

test "a route ends upright, and only has stances that the sofa can take" {
  expect_rejection(
    carried.trim_suffix("2800 -1750 90 upright"),
    "the route doesn't end upright",
    stairs_under(2400),
  )
  expect_rejection(
    carried,
    "this sofa can't take the stance back",
    stairs_under(2400, "2000 900 750\nchaise left 1 901"),
  )
  expect_rejection(
    "route\n1 2 3 {each("side", "end end")}",
    "line 2 isn't a pose",
    stairs_under(2400),
  )
  expect_rejection("route\n1 2 3 {each("back", "upright")}", "line 2 isn't a pose")
}

const letters = "xyaBSG"

test "no edit of a proof makes it hold for a sofa that fits" (edits: List<(u16, u8)>) {
  var bytes = written(search.solve(hall_with("1500 1100"), ample()).answer)
  expect check(bytes.utf8_lossy(), hall_with("1500 1100")) == :barrier_holds

  for (position, letter) in edits { bytes[Int(position) % bytes.size] = letters[letter % 6] }
  expect check(bytes.utf8_lossy(), hall_with("1500 999")) fails Rejected { .. }
}
