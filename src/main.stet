// drill-robot [FILE]
//
// Reads a drill from the named file, or from standard input if there's none.
import cli
import io
import system
import ./drill { Shot }

// Plans a table tennis drill, and runs it on a simulated ball machine.
data Options {
  file: cli.File?,  // the drill, with ACROSS DEPTH SPIN INTERVAL on each line
}

Options is cli.Cli { file as "FILE" }

// The ways that a run can fail. Each one holds the message for the user.
type Failure = bad_input(Text) | write_failed(Text)

fn read_drill(file: cli.File?) -> List<Shot> {
  input = io.reader_or_stdin(file?.path()).read_all() catch e { fail Failure.bad_input("{e}") }
  shots = drill.parse(input) catch bad {
    fail Failure.bad_input("line {bad.number}: {bad.mistake.message}")
  }

  if shots.is_empty() { fail Failure.bad_input("the drill has no shots") }
  shots
}

fn print(text: Str) {
  io.write_stdout(text) catch e { fail Failure.write_failed("the output is incomplete: {e}") }
}

fn run(options: Options) -> u8 {
  shots = read_drill(options.file)
  print("{shots.size.with_noun("shot")}\n")
  0
}

// Prints the message on standard error, with any control characters escaped, and returns the code.
fn report_error(exit_code: u8, message: Str) -> u8 {
  io.report(exit_code, "drill-robot: {system.unquoted_line(message)}")
}

fn main() -> u8 {
  options = cli.read<Options>("drill-robot") catch e { return cli.report(e) }
  run(options) catch failure {
    match failure {
      :bad_input(message) => report_error(2, message)
      :write_failed(message) => report_error(3, message)
    }
  }
}
