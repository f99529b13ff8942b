// drill-robot [--plan] [FILE]
//
// Reads a drill from the named file, or from standard input if there's none. It prints the plan,
// and then runs the drill and prints where each ball landed.
import cli
import io
import system
import ./drill { Shot }
import ./planner { Step }
import ./report
import ./session

// A drill never starts until its plan, which names each shot that has no setting, has been written.
claim before session.run(steps) { print_plan(steps) returned _ }

// Plans a table tennis drill, and runs it on a simulated ball machine.
data Options {
  file: cli.File?,  // the drill, with ACROSS DEPTH SPIN INTERVAL on each line
  plan: Bool,       // only print the plan, and don't run the drill
}

Options is cli.Cli { file as "FILE" }

// The ways that a run can fail. Each one holds the message for the user.
type Failure = bad_input(Text) | write_failed(Text)

fn read_drill(file: cli.File?) -> List<Shot> {
  input = io.reader_or_stdin(file?.path()).read_all() catch e { fail Failure.bad_input("{e}") }
  shots = drill.parse(input) catch bad {
    fail Failure.bad_input("line {bad.number}: {bad.mistake.message}")
  }

  if shots.is_empty() { fail Failure.bad_input("the drill has no shots") }
  shots
}

fn print(text: Str) {
  io.write_stdout(text) catch e { fail Failure.write_failed("the output is incomplete: {e}") }
}

fn print_plan(steps: [Step]) {
  claim if succeeds { io.printed() == report.plan_text(steps).bytes }

  print(report.plan_text(steps))
}

fn run(options: Options) -> u8 {
  steps = planner.plan(read_drill(options.file))
  print_plan(steps)
  if not options.plan { print("\n{report.drill_text(session.run(steps))}") }
  if steps.any(step => step.action is :skip(_)) { 1 } else { 0 }
}

// Prints the message on standard error, with any control characters escaped, and returns the code.
fn report_error(exit_code: u8, message: Str) -> u8 {
  io.report(exit_code, "drill-robot: {system.unquoted_line(message)}")
}

fn main() -> u8 {
  options = cli.read<Options>("drill-robot") catch e { return cli.report(e) }
  run(options) catch failure {
    match failure {
      :bad_input(message) => report_error(2, message)
      :write_failed(message) => report_error(3, message)
    }
  }
}
