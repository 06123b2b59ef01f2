// These tests run the real main on a simulated machine.
import random
import server/scenarios { CommandResult, read_file, run_command, write_file }
import ./helpers {
  corner_stairs, exact_doors, narrow_stairs, open_narrow_stairs, random_plan_with_heights,
  study_house, with_insertions,
}

const hall = "room 0..5000 0..1000\nstart 1000 500\ngoal 4000 500"
const stool = "sofa 100 100\nroom 0..300 0..300\nstart 100 150\ngoal 200 150\n"

// Ten corners in a row, which take more boxes than the lowest memory cap has room for.
fn zigzag() -> Text {
  var text = "room -2000..3000 -5000..0\nstart 500 -2500\n"
  for at in 0..20_000 by 4000 {
    (west, south) = ("{at}..{at + 1000}", "{at + 3000}..{at + 4000}")
    text.add("flight {west} {at}..{at + 3000} north\nlanding {west} {south}\n")
    text.add("flight {at + 1000}..{at + 4000} {south} east\n")
    text.add("landing {at + 4000}..{at + 5000} {south}\n")
  }

  text + "room 20000..21000 20000..24000\ngoal 20500 22000"
}

fn with_tool(steps: fn()) {
  scenarios.run(
    main,
    autostart: false,
    files: [
      ("easy", "sofa 1500 800\n{hall}"),
      ("wide", "sofa 1500 1001\n{hall}"),
      ("exact", "sofa 1500 1000\n{hall}"),
      ("tight", "sofa 1229 800\n{corner_stairs}"),
      ("high", "sofa 2000 900 750\n{narrow_stairs(2195)}"),
      ("low", "sofa 2000 900 750\n{narrow_stairs(2194)}"),
      ("house", "sofa 2000 900 750\n{narrow_stairs(2400)}"),
      ("chaise", "sofa 2000 900 750\nchaise left 100 901\n{narrow_stairs(2400)}"),
      ("needle", "sofa 2825 1\n{zigzag()}"),
    ],
    steps,
  )
}

fn expect_answer(arguments: Str, exit_code: u8, headline: Str) {
  found = run_command(arguments)
  expect (found.exit_code, found.stderr) == (exit_code, "")
  expect found.stdout.lines()[0] == headline
}

fn trouble(message: Str) -> CommandResult {
  CommandResult { exit_code: 2, stderr: "sofa: {message}\n" }
}

const route_holds = CommandResult { exit_code: 0, stdout: "The route holds: the sofa fits.\n" }

// --- Plans and options ---

test "the plan can come from standard input" with scenarios {
  with_tool(() => {
    expect run_command("solve - --threads 1", input: "sofa 1500 800\n{hall}")
      == run_command("solve easy")
  })
}

test "a bad plan is reported, and isn't mistaken for an answer" with scenarios {
  with_tool(() => {
    expect run_command("solve x") == trouble("\"x\": no such file or folder")
    expect run_command("solve -", input: "\nsofa 1")
      == trouble("line 2 of the plan: expected sofa LENGTH DEPTH [HEIGHT]")
    expect run_command("solve -", input: hall) == trouble("in the plan: there's no sofa")
    expect run_command("solve -", input: "sofa 1500 800\n{hall}\nceiling 0..0 0..1000 1981")
      == trouble("in the plan: a ceiling needs the sofa's height, as in sofa LENGTH DEPTH HEIGHT")
  })
}

test "an option that's out of range is refused" with scenarios {
  with_tool(() => {
    for option in [
      "--threads 0",
      "--memory 15",
      "--memory 9999999999999",
      "--resolution 0",
      "--resolution 0.001",
    ] {
      found = run_command("solve easy {option}")
      expect (found.exit_code, found.stdout) == (2, "")
    }
  })
}

test "a margin is whole millimetres, from 0 to 1000" with scenarios {
  with_tool(() => {
    command = each("solve easy", "check easy easy")
    for value in [" 1001", " -1", " 1.5", " 20mm", " 99999999999999999999", "=", ""] {
      found = run_command("{command} --margin{value}")
      expect (found.exit_code, found.stdout) == (2, "")
      expect found.stderr.lines()[0].contains("margin")
    }
  })
}

// --- Answers ---

test "each answer has its own exit code" with scenarios {
  with_tool(() => {
    expect_answer("solve easy", 0, "The sofa fits.")
    expect_answer("solve wide", 1, "The sofa won't fit.")
    too_tight = "Undecided: the fit is too tight to call at this resolution."
    expect_answer("solve exact", 3, too_tight)
    expect_answer("solve tight", 1, "The sofa won't fit.")
    expect_answer("solve tight --resolution 20", 3, too_tight)
    expect_answer("solve needle --memory 16", 3, "Undecided: the search reached its memory cap.")
  })
}

test "each kind of answer can be drawn" with scenarios {
  with_tool(() => {
    (arguments, mark) = each(
      ("easy", "<polyline"),
      ("tight", "#f3b6b0"),
      ("exact", "#d80"),
      ("needle --memory 16", "memory cap"),
    )

    expect run_command("solve {arguments} --picture out.svg").stderr == ""
    svg = read_file("out.svg") else panic("there's no picture")
    expect svg.starts_with("<svg ") and svg.contains(mark) and svg.ends_with("</svg>\n")
  })
}

test "a millimetre at the door that's named gets it through, and 50 at the other doesn't"
    with scenarios {
  with_tool(() => {
    write_file("plan", study_house(exact_doors))
    found = run_command("solve plan")
    expect found.exit_code == 3 and found.stdout.contains("It's tight near x 3975, ")

    write_file("plan", study_house("room 1550..2300 -100..0\nroom 3600..4351 -100..0"))
    expect_answer("solve plan --evidence saved", 0, "The sofa fits.")

    write_file("plan", study_house("room 1550..2350 -100..0"))
    expect_answer("solve plan --evidence saved", 1, "The sofa won't fit.")
    expect_answer("check plan saved", 0, "The barrier holds: the sofa won't fit.")
  })
}

// --- Evidence ---

test "saved evidence holds for its own plan, and not for another" with scenarios {
  with_tool(() => {
    expect_answer("solve easy --evidence route", 0, "The sofa fits.")
    expect_answer("solve wide --evidence proof", 1, "The sofa won't fit.")
    expect_answer("check easy route", 0, "The route holds: the sofa fits.")
    expect_answer("check wide proof", 0, "The barrier holds: the sofa won't fit.")
    expect_answer("check wide route", 1, "The evidence doesn't hold: move 1 may touch a wall.")
    expect run_command("check easy proof").exit_code == 1
    expect run_command("check easy x") == trouble("\"x\": no such file or folder")
  })
}

test "a route is rejected for a half turn into a wall, or a stance or change that isn't allowed"
    with scenarios {
  with_chaise = "sofa 1000 400 700\nchaise left 300 1500\nroom -2000..1000 -2000..2000"
  (lines, poses, reason) = each(
    (with_chaise, "0 0 0\n0 0 180\n0 0 0", "move 2 may touch a wall"),
    (with_chaise, "0 0 0 back\n0 0 0 upright", "this sofa can't take the stance back"),
    (
      "sofa 2000 900 750\nroom -2000..2000 -2000..2000",
      "0 0 0 upright\n0 0 0 back\n0 0 0 end\n0 0 0 upright",
      "move 2 isn't a change on the spot",
    ),
  )

  with_tool(() => {
    write_file("plan", "{lines}\nstart 0 0\ngoal 0 0\n")
    write_file("route", "route\n{poses}\n")
    expect run_command("check plan route")
      == CommandResult { exit_code: 1, stdout: "The evidence doesn't hold: {reason}.\n" }
  })
}

test "an undecided run doesn't leave earlier evidence in place" with scenarios {
  with_tool(() => {
    expect run_command("solve easy --evidence saved").exit_code == 0
    expect run_command("solve exact --evidence saved").exit_code == 3
    expect read_file("saved") == "undecided\n"
  })
}

// --- Stances and ceilings ---

test "a millimetre of headroom decides whether it can be stood on end" with scenarios {
  with_tool(() => {
    expect_answer("solve high --evidence route", 0, "The sofa fits.")
    expect_answer("check high route", 0, "The route holds: the sofa fits.")
    expect_answer("solve low --evidence proof", 1, "The sofa won't fit.")
    expect_answer("check low proof", 0, "The barrier holds: the sofa won't fit.")
    expect run_command("check low route").exit_code == 1
    expect run_command("check high proof").exit_code == 1
  })
}

test "a sofa with a chaise is only tried upright, and its barrier holds for no other"
    with scenarios {
  with_tool(() => {
    found = run_command("solve chaise --evidence proof")
    expect found.exit_code == 1 and found.stdout.contains("only upright was tried")
    expect not run_command("solve low").stdout.contains("only upright")
    expect_answer("check chaise proof", 0, "The barrier holds: the sofa won't fit.")
    expect run_command("check low proof").exit_code == 1
  })
}

test "a route under a ceiling on the stairs comes with a warning, but its check doesn't"
    with scenarios {
  with_tool(() => {
    // Nothing but the headroom above the treads keeps it from going up on end.
    write_file("plan", "sofa 2000 900 750\n{open_narrow_stairs}\nceiling 0..1800 0..2500 2010")
    found = run_command("solve plan --evidence route")
    expect found.exit_code == 0
    expect found.stdout.contains(
      "\nFlights were taken as flat, so on the stairs it may need more headroom than this.\nSearched "
    )
    expect run_command("check plan route") == route_holds

    write_file(
      "route",
      """
        route
        -500 -1750 0 end
        425 -1750 0 end
        425 2975 0 end
        1375 2975 0 end
        1375 -1750 0 end
        2800 -1750 0 end
        2800 -1750 0 upright
        """,
    )
    expect run_command("check plan route") == route_holds
  })
}

// --- Margins ---

fn too_near(move: Int) -> CommandResult {
  CommandResult {
    exit_code: 1,
    stdout: "The evidence doesn't hold: move {move} may come too near a wall.\n",
  }
}

test "a margin of 0 is the same as none" with scenarios {
  with_tool(() => {
    plan = each("easy", "wide", "exact", "house", "chaise")
    expect run_command("solve {plan} --margin 0 --evidence a --picture a.svg")
      == run_command("solve {plan} --evidence b --picture b.svg")
    expect read_file("a") == read_file("b") and read_file("a.svg") == read_file("b.svg")
    expect run_command("check wide a --margin 0") == run_command("check wide a")
  })
}

test "a route that's found with a margin keeps it, and any smaller one" with scenarios {
  with_tool(() => {
    expect_answer("solve house --margin 20 --evidence route", 0, "The sofa fits.")
    for margin in [20, 19, 0] {
      expect run_command("check house route --margin {margin}") == route_holds
    }

    expect_answer("solve house --evidence route", 0, "The sofa fits.")
    expect run_command("check house route --margin 20").stdout.contains("too near a wall")
  })
}

fn stood_on_end_at(y: Int) -> Text {
  """
    route
    -500 -1750 90 back
    425 -1750 90 back
    425 {y} 90 back
    425 {y} 180 end
    425 2975 180 end
    1375 2975 180 end
    1375 2300 180 end
    1375 2300 90 back
    1375 -1750 90 back
    2800 -1750 90 back
    2800 -1750 90 upright
    """
}

test "a change keeps the margin beyond its diagonal" with scenarios {
  with_tool(() => {
    write_file("route", stood_on_end_at(2332))
    expect run_command("check house route --margin 20") == route_holds
    write_file("route", stood_on_end_at(2334))
    expect run_command("check house route --margin 20") == too_near(3)
  })
}

test "a route keeps the margin under a lintel, and beside a chaise" with scenarios {
  with_tool(() => {
    lines = each(
      "sofa 1500 600 800\nceiling 3000..3000 0..2000 820",
      "sofa 1500 600\nchaise left 500 900\nobstacle 2950..3050 780..880",
    )

    write_file("plan", "{lines}\nroom 0..6000 0..5000\nstart 1500 1500\ngoal 4500 1500")
    write_file("route", "route\n1500 1500 0\n4500 1500 0\n")
    expect run_command("check plan route --margin 19") == route_holds
    expect run_command("check plan route --margin {each(20, 21)}") == too_near(1)
  })
}

test "a sofa that only lacks the margin is never told that it won't fit" with scenarios {
  with_tool(() => {
    found = run_command("solve easy --margin 101 --evidence proof")
    expect found.exit_code == 1 and not found.stdout.contains("won't fit")
    expect found.stdout.starts_with("No route keeps a margin of 101 mm.\n")
    expect found.stdout.contains("\nA smaller margin wasn't tried.\n")
    expect_answer(
      "check easy proof --margin 101",
      0,
      "The barrier holds: no route keeps a margin of 101 mm.",
    )
    expect run_command("check easy proof {each("--margin 99", "--margin 0")}").exit_code == 1
  })
}

test "a barrier that needs no margin still shows that the sofa won't fit" with scenarios {
  with_tool(() => {
    expect_answer("solve wide --evidence proof", 1, "The sofa won't fit.")
    expect_answer("check wide proof --margin 1000", 0, "The barrier holds: the sofa won't fit.")
  })
}

test "a margin that's larger than the room is ruled out by the first four boxes" with scenarios {
  with_tool(() => {
    write_file("plan", stool)
    write_file("proof", "barrier\nBBBB\n")
    expect run_command("check plan proof --margin 1000") == CommandResult {
      exit_code: 0,
      stdout: "The barrier holds: no route keeps a margin of 1000 mm.\n",
    }
  })
}

// --- What an output may replace ---

test "an output never overwrites the plan or the other output" with scenarios {
  with_tool(() => {
    expect run_command("solve easy --evidence ./easy") == trouble("an output would overwrite easy")
    expect run_command("solve easy --picture easy") == trouble("an output would overwrite easy")
    expect run_command("solve easy --evidence a --picture a")
      == trouble("an output would overwrite a")
    expect read_file("easy") == "sofa 1500 800\n{hall}"
  })
}

test "a file that's named as both outputs is left as it was" with scenarios {
  with_tool(() => {
    expect run_command("solve easy --evidence wide --picture wide")
      == trouble("an output would overwrite wide")
    expect read_file("wide") == "sofa 1500 1001\n{hall}"
  })
}

test "two names for one new file are refused as outputs" with scenarios {
  with_tool(() => {
    write_file("plan", stool)
    expect run_command("solve plan --evidence out --picture ./out")
      == trouble("an output would overwrite out")
  })
}

test "an output doesn't replace a plan that's piped in, or another plan" with scenarios {
  with_tool(() => {
    text = "sofa 1500 800\n{hall}"
    expect run_command(
      each("solve - --evidence easy", "solve wide --evidence new --picture easy"),
      input: text,
    ) == trouble("an output would overwrite easy")
    expect read_file("easy") == text and read_file("new") is none
  })
}

test "an output may replace a plan that's unfinished" with scenarios {
  with_tool(() => {
    write_file("plan", stool)
    write_file("draft", stool.trim_suffix("goal 200 150\n"))
    expect_answer("solve plan --evidence draft", 0, "The sofa fits.")
    expect run_command("check plan draft") == route_holds
  })
}

test "an output is refused just when it holds a valid plan, however that's written" (seed: u32)
    with scenarios {
  var rng = random.new(seed)
  text = with_insertions(random_plan_with_heights(edit rng), 70_000, edit rng)
  with_tool(() => {
    write_file("output", text)
    is_valid = run_command("check output easy").exit_code != 2
    found = run_command("solve easy {["--evidence", "--picture"][rng.below(2)]} output")
    expect found
      == if is_valid {
        trouble("an output would overwrite output")
      } else {
        run_command("solve easy")
      }

    expect (read_file("output") == text) == is_valid
  })
}

test "a byte-order mark is only allowed for at the very start of an output" with scenarios {
  with_tool(() => {
    (beginning, exit_code): (Str, u8) = each(("\u{feff} ", 2), (" \u{feff}", 0), ("\n\u{feff}", 0))
    write_file("output", "{beginning}sofa 1500 800\n{hall}")
    expect run_command("solve easy --evidence output").exit_code == exit_code
  })
}
