// The command line. README.md describes it.
import cli
import cores
import io
import system
import unix { Stderr }
import ./budget { Budget, Mebibytes }
import ./chart { Limits }
import ./evidence
import ./picture
import ./plan { Plan }
import ./report { Millimetres }
import ./scenes { Scenes }
import ./search { Answer }
import ./space { Margin }

// Finds a sofa's route up a staircase, or proves that there's none.
type Command =
  // search for a route or a proof
  | solve(plan: cli.FileOrDash, Solve)
  // check a saved route or proof against a plan
  | check(plan: cli.FileOrDash, evidence: cli.File, Check)

data Solve {
  evidence: cli.File?,           // save the route or the proof here
  picture: cli.File?,            // draw the answer here, as SVG
  margin: Margin = 0,            // keep this much room all round the sofa
  resolution: Resolution = 0.1,  // stop splitting once a gap is known this well
  memory: Mebibytes = 1024,      // stop before using more than this
  threads: Threads?,             // use at most this many (default: as cores and memory allow)
}

data Check {
  margin: Margin = 0,  // accept a route only if it keeps this much room all round
}

type Resolution = Millimetres where 0.01 <= it <= 100_000, "has to be from 0.01 to 100000"
type Threads = Int where it >= 1, "has to be at least 1"

Command is cli.Cli

Solve is cli.Cli {
  evidence as "--evidence FILE",
  picture as "--picture FILE",
  margin as "--margin MM",
  resolution as "--resolution MM",
  memory as "--memory MIB",
  threads as "--threads N"
}

Check is cli.Cli { margin as "--margin MM" }

// Rule 10: no file is saved without first looking for a plan in it.
claim before io.save_or_print(output, _) { ensure_no_plan_in(output) returned _ }
claim never uses files except [files.read, io.save_or_print]

const exit_rejected = 1
const exit_trouble = 2

table exit_code(answer: Answer) -> u8 {
  :fits(_)                           => 0
  :no_route(_)                       => 1
  :too_tight(_, _) or :out_of_memory => 3
}

// Bad input, or a file that couldn't be read or written.
type Trouble { message: Text }

fn main() -> u8 {
  command = cli.read<Command>("sofa") catch e { return cli.report(e) }
  run(command) catch e {
    message = match e {
      Trouble(trouble) => trouble.message
      io.Error(reason) => "{reason}"
    }

    io.report(exit_trouble, "sofa: {system.unquoted_line(message)}")
  }
}

fn run(command: Command) -> u8 {
  match command {
    :solve(plan_file, options) => solve(plan_file.path(), options)
    :check(plan_file, evidence_file, options) =>
      check(plan_file.path(), evidence_file.path(), options.margin)
  }
}

fn solve(plan_file: Path?, options: Solve) -> u8 {
  layout = read_plan(plan_file)
  evidence_file = options.evidence?.path()
  picture_file = options.picture?.path()
  for output in [evidence_file, picture_file] {
    ensure_different(plan_file, output)
    if output is some(path) { ensure_no_plan_in(path) }
  }

  ensure_different(evidence_file, picture_file)
  is_stdout_taken =
    [evidence_file, picture_file].any(output => output is some(path) and is_stdout(path))

  allowed = Budget.within(options.memory)
  cores.at_most(allowed.threads)
  if options.threads is some(count) { cores.at_most(count) }
  limits = Limits { resolution: options.resolution.units, memory: allowed.search_bytes }

  scenes = Scenes.of(layout, options.margin)
  outcome = search.solve(scenes, limits)

  if evidence_file is some(path) {
    save(path, add => evidence.write(outcome.answer, scenes.has_height, add))
  }

  if picture_file is some(path) {
    // Some names, such as a link to a new file, only turn out to be the same once it exists.
    ensure_different(evidence_file, picture_file)
    save(path, add => picture.draw(outcome, layout, scenes, add))
  }

  words = report.describe(outcome, layout, scenes)
  if is_stdout_taken { write_stderr(words) } else { io.write_stdout(words) }
  exit_code(outcome.answer)
}

fn check(plan_file: Path?, evidence_file: Path, margin: Margin) -> u8 {
  layout = read_plan(plan_file)
  scenes = Scenes.of(layout, margin)
  text = io.reader(evidence_file).read_all().into_text_lossy()
  finding = evidence.check(text, scenes) catch rejected {
    io.write_stdout("The evidence doesn't hold: {rejected.reason}.\n")
    return exit_rejected
  }

  io.write_stdout(match finding {
    :route_holds => "The route holds: the sofa fits.\n"
    :barrier_holds if margin > 0 and not holds_with_no_margin(text, layout) =>
      "The barrier holds: no route keeps a margin of {margin} mm.\n"
    :barrier_holds => "The barrier holds: the sofa won't fit.\n"
  })

  0
}

// Rule 2: only then does a barrier show that the sofa itself won't fit.
fn holds_with_no_margin(text: Str, layout: Plan) -> Bool {
  _ = evidence.check(text, Scenes.of(layout)) catch _ { return false }
  true
}

fn save(output: Path, fill: fn(fn([u8]) fails io.Error) fails io.Error) {
  // A search can take minutes, so a plan may have been put there since the run began.
  ensure_no_plan_in(output)

  // Saving replaces a file, which would leave standard output with nothing. That's only wanted if
  // the file has something older in it, or is about to get the report.
  if is_stdout(output)
      and io.stat(output)?.size == 0
      and not io.is_same_file(output, "/dev/stderr") {
    io.with_stdout(fill)
  } else {
    io.save_or_print(output, fill)
  }
}

// Whether it's the file or pipe that standard output goes to. Nothing can be spoiled in /dev/null.
fn is_stdout(output: Path) -> Bool {
  io.is_same_file(output, "/dev/stdout") and not io.is_same_file(output, "/dev/null")
}

// Unlike `io.print_error`, this fails if the text is lost.
fn write_stderr(text: Str) {
  if Stderr.write(text) is :failed(_) { fail Trouble { message: "the report couldn't be written" } }
}

fn ensure_no_plan_in(output: Path) {
  if io.stat(output)?.kind is not some(:file) { return }
  var parser = plan.Parser()
  {
    io.open(output).read_with(piece => parser.add(piece))
    _ = parser.finish()
  } catch plan.PlanError(_) {
    return
  }

  fail would_overwrite(output)
}

// Neither file has to exist yet.
fn ensure_different(first: Path?, second: Path?) {
  (some(a), some(b)) = (first, second) else return
  are_new = io.stat(a) is none and io.stat(b) is none
  is_same = if are_new { io.is_within(a, b) and io.is_within(b, a) } else { io.is_same_file(a, b) }
  if is_same { fail would_overwrite(a) }
}

fn would_overwrite(file: Path) -> Trouble {
  Trouble { message: "an output would overwrite {file}" }
}

fn read_plan(file: Path?) -> Plan {
  bytes = io.reader_or_stdin(file).read_all()
  plan.parse(bytes) catch e {
    place = if e.line_number is some(number) { "line {number} of the plan" } else { "in the plan" }
    fail Trouble { message: "{place}: {e.problem.message}" }
  }
}
