// The command line. README.md describes it.
import cli
import cores
import io
import system
import ./budget { Budget, Mebibytes }
import ./chart { Limits }
import ./evidence
import ./outputs { OutputError, Outputs, ensure_no_plan_in }
import ./picture
import ./plan { Plan, PlanError }
import ./report { Millimetres }
import ./scenes { Scenes }
import ./search { Answer }
import ./space { Margin }

// Finds a sofa's route up a staircase, or proves that there's none.
type Command =
  // search for a route or a proof
  | solve(plan: cli.FileOrDash, Solve)
  // check a saved route or proof against a plan
  | check(plan: cli.FileOrDash, evidence: cli.File, Check)

data Solve {
  evidence: cli.File?,           // save the route or the proof here
  picture: cli.File?,            // draw the answer here, as SVG
  margin: Margin = 0,            // keep this much room all round the sofa
  resolution: Resolution = 0.1,  // stop splitting once a gap is known this well
  memory: Mebibytes = 1024,      // stop before using more than this
  threads: Threads?,             // use at most this many (default: as cores and memory allow)
}

data Check {
  margin: Margin = 0,  // accept a route only if it keeps this much room all round
}

type Resolution = Millimetres where 0.01 <= it <= 100_000, "has to be from 0.01 to 100000"
type Threads = Int where it >= 1, "has to be at least 1"

Command is cli.Cli

Solve is cli.Cli {
  evidence as "--evidence FILE",
  picture as "--picture FILE",
  margin as "--margin MM",
  resolution as "--resolution MM",
  memory as "--memory MIB",
  threads as "--threads N"
}

Check is cli.Cli { margin as "--margin MM" }

// Rule 10: no file is saved without first looking for a plan in it.
claim before io.save_or_print(output, _) { ensure_no_plan_in(output) returned _ }
claim never uses files except [files.read, io.save_or_print]

const exit_rejected = 1
const exit_trouble = 2

table exit_code(answer: Answer) -> u8 {
  :fits(_)                           => 0
  :no_route(_)                       => 1
  :too_tight(_, _) or :out_of_memory => 3
}

fn main() -> u8 {
  command = cli.read<Command>("sofa") catch e { return cli.report(e) }
  run(command) catch e {
    message = match e {
      PlanError(mistake) => mistake.message()
      OutputError(refusal) => refusal.message()
      io.Error(reason) => "{reason}"
    }

    io.report(exit_trouble, "sofa: {system.unquoted_line(message)}")
  }
}

fn run(command: Command) -> u8 {
  match command {
    :solve(plan_file, options) => solve(plan_file.path(), options)
    :check(plan_file, evidence_file, options) =>
      check(plan_file.path(), evidence_file.path(), options.margin)
  }
}

fn solve(plan_file: Path?, options: Solve) -> u8 {
  layout = read_plan(plan_file)
  destinations = Outputs.checked(plan_file, options.evidence?.path(), options.picture?.path())

  allowed = Budget.within(options.memory)
  cores.at_most(allowed.threads)
  if options.threads is some(count) { cores.at_most(count) }
  limits = Limits { resolution: options.resolution.units, memory: allowed.search_bytes }

  scenes = Scenes.of(layout, options.margin)
  outcome = search.solve(scenes, limits)

  destinations.save_evidence(add => evidence.write(outcome.answer, scenes.has_height, add))
  destinations.save_picture(add => picture.draw(outcome, layout, scenes, add))
  destinations.print_report(report.describe(outcome, layout, scenes))
  exit_code(outcome.answer)
}

fn check(plan_file: Path?, evidence_file: Path, margin: Margin) -> u8 {
  layout = read_plan(plan_file)
  scenes = Scenes.of(layout, margin)
  text = io.reader(evidence_file).read_all().into_text_lossy()
  finding = evidence.check(text, scenes) catch rejected {
    io.write_stdout("The evidence doesn't hold: {rejected.reason}.\n")
    return exit_rejected
  }

  io.write_stdout(match finding {
    :route_holds => "The route holds: the sofa fits.\n"
    :barrier_holds if margin > 0 and not holds_with_no_margin(text, layout) =>
      "The barrier holds: no route keeps a margin of {margin} mm.\n"
    :barrier_holds => "The barrier holds: the sofa won't fit.\n"
  })

  0
}

// Rule 2: only then does a barrier show that the sofa itself won't fit.
fn holds_with_no_margin(text: Str, layout: Plan) -> Bool {
  _ = evidence.check(text, Scenes.of(layout)) catch _ { return false }
  true
}

fn read_plan(file: Path?) -> Plan { plan.parse(io.reader_or_stdin(file).read_all()) }
