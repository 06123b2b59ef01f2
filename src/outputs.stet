// Where `solve` writes its evidence, its picture and its report, so that none of them spoils a plan
// or another (rules 10 and 11).
import io
import unix { Stderr }
import ./plan { Parser, PlanError }

pub type Outputs { evidence: Path?, picture: Path?, is_stdout_taken: Bool }

pub type OutputError = would_overwrite(Path) | report_lost

pub fn OutputError.message(self) -> Text {
  match self {
    :would_overwrite(file) => "an output would overwrite {file}"
    :report_lost => "the report couldn't be written"
  }
}

// Refuses what it can before the search, so that a mistake costs no time and writes nothing.
pub fn Outputs.checked(plan_file: Path?, evidence: Path?, picture: Path?) -> Outputs {
  for output in [evidence, picture] {
    // Only an ordinary file can be looked into for a plan. Comparing also protects a plan that came
    // through a named pipe, and calls the plan by the name that it was given.
    ensure_different(plan_file, output)
    if output is some(path) { ensure_no_plan_in(path) }
  }

  ensure_different(evidence, picture)
  is_stdout_taken = [evidence, picture].any(output => output is some(path) and is_stdout(path))
  Outputs { evidence, picture, is_stdout_taken }
}

pub fn Outputs.save_evidence(self, fill: fn(fn([u8]) fails io.Error) fails io.Error) {
  if @evidence is some(path) { save(path, fill) }
}

// This has to come after the evidence.
pub fn Outputs.save_picture(self, fill: fn(fn([u8]) fails io.Error) fails io.Error) {
  path = @picture else return

  // Some names, such as a link to a new file, only turn out to be the same once it exists.
  ensure_different(@evidence, path)
  save(path, fill)
}

pub fn Outputs.print_report(self, text: Str) {
  if not @is_stdout_taken { return io.write_stdout(text) }

  // `io.print_error` wouldn't fail if the text were lost.
  if Stderr.write(text) is :failed(_) { fail OutputError.report_lost }
}

fn save(output: Path, fill: fn(fn([u8]) fails io.Error) fails io.Error) {
  // A search can take minutes, so a plan may have been put there since the run began.
  ensure_no_plan_in(output)
  if goes_through_stdout(output) { io.with_stdout(fill) } else { io.save_or_print(output, fill) }
}

// Saving puts a new file in the old one's place, and leaves any stream writing to the old one. The
// examples are for `--evidence out`. The name /dev/stdout is printed to, whatever this says.
fn goes_through_stdout(output: Path) -> Bool {
  if not is_stdout(output) { return false }

  // After `>> out`, the file may hold an earlier answer, which has to be replaced.
  if io.stat(output)?.size != 0 { return false }

  // After `> out 2>&1`, replacing the file keeps the report out of it.
  if io.is_same_file(output, "/dev/stderr") { return false }

  // After `> out`, whoever opened the file would get nothing if it were replaced.
  true
}

// Whether it's the file or pipe that standard output goes to. Nothing can be spoiled in /dev/null.
fn is_stdout(output: Path) -> Bool {
  io.is_same_file(output, "/dev/stdout") and not io.is_same_file(output, "/dev/null")
}

// This is public for the claim in src/main.stet, which covers the whole program.
pub fn ensure_no_plan_in(output: Path) {
  if io.stat(output)?.kind is not some(:file) { return }
  var parser = Parser()
  {
    io.open(output).read_with(piece => parser.add(piece))
    _ = parser.finish()
  } catch PlanError(_) {
    return
  }

  fail OutputError.would_overwrite(output)
}

// Neither file has to exist yet.
fn ensure_different(first: Path?, second: Path?) {
  (some(a), some(b)) = (first, second) else return
  are_new = io.stat(a) is none and io.stat(b) is none
  is_same = if are_new { io.is_within(a, b) and io.is_within(b, a) } else { io.is_same_file(a, b) }
  if is_same { fail OutputError.would_overwrite(a) }
}
