import ./chart { Limits }
import ./helpers { plan_from }

fn hall_with(sofa: Str) -> Scene {
  Scene.of(plan_from("sofa {sofa}\nroom 0..5000 0..1000\nstart 1000 500\ngoal 4000 500"))
}

fn written(answer: Answer) -> List<u8> {
  var bytes = List<u8>()
  write(answer, piece => bytes.extend(piece))
  bytes
}

fn expect_rejection(text: Str, reason: Str) {
  _ = check(text, hall_with("1500 800")) catch rejected {
    expect rejected.reason == reason
    return
  }

  panic("the evidence was accepted")
}

test "poses are read back exactly as they were written" (poses: List<Pose>) {
  text = written(:fits(poses)).utf8_lossy()
  expect read_poses(text.trim_prefix("route\n")) == poses
}

test "a route can be written by hand" {
  text = "route\r\n1000 500 0  # pick it up\r\n\r\n4000 500.5 0.25\r\n4000 500 0"
  expect check(text, hall_with("1500 800")) == :route_holds
}

test "evidence may begin with a byte-order mark, as a plan may" {
  expect check("\u{feff}route\n1000 500 0\n4000 500 0", hall_with("1500 800")) == :route_holds
  expect check("\u{feff}barrier\nBBBB", hall_with("20000 20000")) == :barrier_holds
}

test "bad evidence is rejected with a reason" {
  expect_rejection(each("", "undecided\n"), "it's neither a route nor a barrier")
  expect_rejection("route", "the route doesn't begin on the start mark")
  expect_rejection("route\n1000 500 0", "the route doesn't end on the goal mark")
  expect_rejection("route\n1000 500 0\n4000 500 180", "move 1 may touch a wall")
  expect_rejection(
    "route\n{each("1 2", "1 2 360", "1 2 -1", "100001 2 3", "1.001 2 3")}",
    "line 2 isn't a pose",
  )
  expect_rejection("barrier\n", "the letters don't spell out this plan's boxes")
  expect_rejection("barrier\nBBBB", "the box around x 2500, y 500, angle 45 may have a legal pose")
  expect_rejection("barrier\nSSSS", "the box around x 2500, y 500, angle 45 is on the wrong side")
  expect_rejection(
    "barrier\nxSG",
    "the barrier has a hole beside the box around x 1250, y 500, angle 45",
  )
}

const letters = "xyaBSG"

test "no edit of a proof makes it hold for a sofa that fits" (edits: List<(u16, u8)>) {
  limits = Limits { resolution: 100, memory: 1 << 30 }
  var bytes = written(search.solve(hall_with("1500 1100"), limits).answer)
  expect check(bytes.utf8_lossy(), hall_with("1500 1100")) == :barrier_holds

  for (position, letter) in edits { bytes[Int(position) % bytes.size] = letters[letter % 6] }
  expect check(bytes.utf8_lossy(), hall_with("1500 999")) fails Rejected { .. }
}
