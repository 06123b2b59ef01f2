// These tests run the real main on a simulated machine.
import server/scenarios { CommandResult, read_file, run_command }
import ./helpers { corner_stairs, narrow_stairs }

const hall = "room 0..5000 0..1000\nstart 1000 500\ngoal 4000 500"

// Ten corners in a row, which take more boxes than the lowest memory cap has room for.
fn zigzag() -> Text {
  var text = "room -2000..3000 -5000..0\nstart 500 -2500\n"
  for at in 0..20_000 by 4000 {
    (west, south) = ("{at}..{at + 1000}", "{at + 3000}..{at + 4000}")
    text.add("flight {west} {at}..{at + 3000} north\nlanding {west} {south}\n")
    text.add("flight {at + 1000}..{at + 4000} {south} east\n")
    text.add("landing {at + 4000}..{at + 5000} {south}\n")
  }

  text + "room 20000..21000 20000..24000\ngoal 20500 22000"
}

fn with_tool(scene: fn()) {
  scenarios.run(
    main,
    autostart: false,
    files: [
      ("easy", "sofa 1500 800\n{hall}"),
      ("wide", "sofa 1500 1001\n{hall}"),
      ("exact", "sofa 1500 1000\n{hall}"),
      ("tight", "sofa 1229 800\n{corner_stairs}"),
      ("high", "sofa 2000 900 750\n{narrow_stairs(2195)}"),
      ("low", "sofa 2000 900 750\n{narrow_stairs(2194)}"),
      ("chaise", "sofa 2000 900 750\nchaise left 100 901\n{narrow_stairs(2400)}"),
      ("needle", "sofa 2825 1\n{zigzag()}"),
    ],
    scene,
  )
}

fn expect_answer(arguments: Str, exit_code: u8, headline: Str) {
  found = run_command(arguments)
  expect (found.exit_code, found.stderr) == (exit_code, "")
  expect found.stdout.lines()[0] == headline
}

fn trouble(message: Str) -> CommandResult {
  CommandResult { exit_code: 2, stderr: "sofa: {message}\n" }
}

test "each answer has its own exit code" with scenarios {
  with_tool(() => {
    expect_answer("solve easy", 0, "The sofa fits.")
    expect_answer("solve wide", 1, "The sofa won't fit.")
    too_tight = "Undecided: the fit is too tight to call at this resolution."
    expect_answer("solve exact", 3, too_tight)
    expect_answer("solve tight", 1, "The sofa won't fit.")
    expect_answer("solve tight --resolution 20", 3, too_tight)
    expect_answer("solve needle --memory 16", 3, "Undecided: the search reached its memory cap.")
  })
}

test "the plan can come from standard input" with scenarios {
  with_tool(() => {
    expect run_command("solve - --threads 1", input: "sofa 1500 800\n{hall}")
      == run_command("solve easy")
  })
}

test "a bad plan is reported, and isn't mistaken for an answer" with scenarios {
  with_tool(() => {
    expect run_command("solve x") == trouble("\"x\": no such file or folder")
    expect run_command("solve -", input: "\nsofa 1")
      == trouble("line 2 of the plan: expected sofa LENGTH DEPTH [HEIGHT]")
    expect run_command("solve -", input: hall) == trouble("in the plan: there's no sofa")
    expect run_command("solve -", input: "sofa 1500 800\n{hall}\nceiling 0..0 0..1000 1981")
      == trouble("in the plan: a ceiling needs the sofa's height, as in sofa LENGTH DEPTH HEIGHT")
  })
}

test "an option that's out of range is refused" with scenarios {
  with_tool(() => {
    for option in [
      "--threads 0",
      "--memory 15",
      "--memory 9999999999999",
      "--resolution 0",
      "--resolution 0.001",
    ] {
      found = run_command("solve easy {option}")
      expect (found.exit_code, found.stdout) == (2, "")
    }
  })
}

test "saved evidence holds for its own plan, and not for another" with scenarios {
  with_tool(() => {
    expect_answer("solve easy --evidence route", 0, "The sofa fits.")
    expect_answer("solve wide --evidence proof", 1, "The sofa won't fit.")
    expect_answer("check easy route", 0, "The route holds: the sofa fits.")
    expect_answer("check wide proof", 0, "The barrier holds: the sofa won't fit.")
    expect_answer("check wide route", 1, "The evidence doesn't hold: move 1 may touch a wall.")
    expect run_command("check easy proof").exit_code == 1
    expect run_command("check easy x") == trouble("\"x\": no such file or folder")
  })
}

test "a millimetre of headroom decides whether it can be stood on end" with scenarios {
  with_tool(() => {
    expect_answer("solve high --evidence route", 0, "The sofa fits.")
    expect_answer("check high route", 0, "The route holds: the sofa fits.")
    expect_answer("solve low --evidence proof", 1, "The sofa won't fit.")
    expect_answer("check low proof", 0, "The barrier holds: the sofa won't fit.")
    expect run_command("check low route").exit_code == 1
    expect run_command("check high proof").exit_code == 1
  })
}

test "a sofa with a chaise is only tried upright, and its barrier holds for no other"
    with scenarios {
  with_tool(() => {
    found = run_command("solve chaise --evidence proof")
    expect found.exit_code == 1 and found.stdout.contains("only upright was tried")
    expect not run_command("solve low").stdout.contains("only upright")
    expect_answer("check chaise proof", 0, "The barrier holds: the sofa won't fit.")
    expect run_command("check low proof").exit_code == 1
  })
}

test "an undecided run doesn't leave earlier evidence in place" with scenarios {
  with_tool(() => {
    expect run_command("solve easy --evidence saved").exit_code == 0
    expect run_command("solve exact --evidence saved").exit_code == 3
    expect read_file("saved") == "undecided\n"
  })
}

test "an output never overwrites the plan or the other output" with scenarios {
  with_tool(() => {
    expect run_command("solve easy --evidence ./easy") == trouble("an output would overwrite easy")
    expect run_command("solve easy --picture easy") == trouble("an output would overwrite easy")
    expect run_command("solve easy --evidence a --picture a")
      == trouble("an output would overwrite a")
    expect read_file("easy") == "sofa 1500 800\n{hall}"
  })
}

test "a file that's named as both outputs is left as it was" with scenarios {
  with_tool(() => {
    expect run_command("solve easy --evidence wide --picture wide")
      == trouble("an output would overwrite wide")
    expect read_file("wide") == "sofa 1500 1001\n{hall}"
  })
}

test "each kind of answer can be drawn" with scenarios {
  with_tool(() => {
    (arguments, mark) = each(
      ("easy", "<polyline"),
      ("tight", "#f3b6b0"),
      ("exact", "#d80"),
      ("needle --memory 16", "memory cap"),
    )

    expect run_command("solve {arguments} --picture out.svg").stderr == ""
    svg = read_file("out.svg") else panic("there's no picture")
    expect svg.starts_with("<svg ") and svg.contains(mark) and svg.ends_with("</svg>\n")
  })
}
