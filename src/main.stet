// drill-robot [--plan] [--max-speed SPEED] [FILE]
//
// Reads a drill from the named file, or from standard input if there's none. It prints the plan,
// and then runs the drill and prints where each ball landed.
import cli
import io
import system
import tasks
import ./drill { Drill }
import ./machine
import ./planner { Plan }
import ./pose { Pose, SpeedLimit }
import ./report
import ./session
import ./solver

// A drill never starts until its plan, which names each shot that has no setting, has been written.
claim before session.run(plan) { print_plan(plan) returned _ }

// There's no other way to throw a ball.
claim never uses machine.Machine.release except [session.run]

// Plans a table tennis drill, and runs it on a simulated ball machine.
data Options {
  file: cli.File?,         // the drill, or standard input if no file is named
  plan: Bool,              // only print the plan, and don't run the drill
  max_speed: SpeedLimit?,  // let no ball leave faster than this, from 1 to 20 m/s
}

Options is cli.Cli { file as "FILE", max_speed as "--max-speed SPEED" }

// The ways that a run can fail. Each one holds the message for the user.
type Failure = bad_input(Text) | write_failed(Text)

fn read_drill(file: cli.File?) -> Drill {
  claim if succeeds {
    any io.Reader.read_all(_, _) returned input { drill.spells_drill(input, result) }
  }

  input = io.reader_or_stdin(file?.path()).read_all() catch e { fail Failure.bad_input("{e}") }
  parsed = drill.parse(input) catch e {
    fail Failure.bad_input(match e {
      drill.BadLine(bad) => "line {bad.number}: {bad.mistake.message}"
      drill.TooLarge(limit) => limit.message
    })
  }

  if parsed.shots.is_empty() { fail Failure.bad_input("the drill has no shots") }
  parsed
}

fn print(text: Str) {
  claim if succeeds { io.printed() == text.bytes }

  io.write_stdout(text) catch e { fail Failure.write_failed("the output is incomplete: {e}") }
}

fn print_plan(plan: Plan) {
  claim if succeeds { io.printed() == report.plan_text(plan).bytes }

  print(report.plan_text(plan))
}

const drill_help = """
  Each line of a drill is blank, or has one of these forms:
    ACROSS DEPTH SPIN INTERVAL      a shot, as in -400 1100 top:40 1.2
    ACROSS DEPTH SPIN INTERVAL ARC  a shot that only goes over on this arc
    rest SECONDS                    add this time to the next ball's
    repeat N                        run the lines up to its end N times, from 1 to 1000
    end                             close the last repeat that's still open
    # COMMENT                       ignored, and may also follow any other line

  ACROSS is millimeters to the player's right, and DEPTH is millimeters past the net.
  SPIN is none, or a kind and its turns per second. The kinds are top, back, left,
  right, top-left, top-right, back-left and back-right.
  INTERVAL is seconds since the last ball, and ARC is low, medium or high.
  """

fn print_help(lines: [LogLine]) {
  usage = lines.map(line => "{line}\n").join("")
  print("{usage}\n{drill_help}\n")
}

// Whether the output is just this plan, followed by the record of running it if that was wanted.
spec fn has_printed(plan: Plan, is_plan_only: Bool) -> Bool {
  plan_text = report.plan_text(plan).bytes
  if is_plan_only {
    io.printed() == plan_text
  } else {
    any session.run(ran) returned entries {
      ran == plan
        and io.printed() == plan_text + "\n" + report.drill_text(entries, plan.has_repeat).bytes
    }
  }
}

fn run(options: Options) -> u8 {
  // There's one plan, for the drill and the limit that were given, and it's run once at most.
  claim before planner.plan(planned, max_speed) {
    max_speed == options.max_speed and any read_drill(_) returned parsed { parsed == planned }
  }

  claim planner.plan.calls.size <= 1
  claim session.run.calls.size <= if options.plan { 0 } else { 1 }

  claim if succeeds {
    any planner.plan(_, _) returned plan { has_printed(plan, options.plan) }
  }

  claim if succeeds {
    any planner.plan(_, _) returned plan {
      result == Int(plan.rows.any(row => row.action is :skip(_, _)))
    }
  }

  // No ball leaves faster than the limit, from the pose that it really leaves with.
  claim every session.run(_) returned entries {
    every entry in entries {
      if entry.outcome is :thrown(throw) and options.max_speed is some(limit) {
        throw.pose.launch().speed <= limit.units * 10_000
      }
    }
  }

  // Slowed or not, it lands near its spot, and is within tolerance of a target for its spin.
  claim every session.run(_) returned entries {
    every entry in entries {
      if entry.outcome is :thrown(throw) {
        session.lands_near(throw.flight, entry.shot.spot) and any target: Pose {
          machine.is_within_tolerance(throw.pose, target)
            and solver.delivers(target, entry.shot.spot, entry.shot.spin)
        }
      }
    }
  }

  plan = planner.plan(read_drill(options.file), options.max_speed)
  print_plan(plan)
  if not options.plan {
    print("\n{report.drill_text(session.run(plan), plan.has_repeat)}")
  }

  if plan.rows.any(row => row.action is :skip(_, _)) { 1 } else { 0 }
}

// Prints the message on standard error, with any control characters escaped, and returns the code.
fn report_error(exit_code: u8, message: Str) -> u8 {
  io.report(exit_code, "drill-robot: {system.unquoted_line(message)}")
}

fn report_failure(failure: Failure) -> u8 {
  match failure {
    :bad_input(message) => report_error(2, message)
    :write_failed(message) => report_error(3, message)
  }
}

fn main() -> u8 {
  claim cli.read<Options> called
  claim after cli.read<Options>(_, _, _, _, _) returned asked { run(asked) called }

  // A drill that fails never ends with an exit code that means it was run.
  claim if run failed _ { result == 2 or result == 3 }
  claim every run(_) returned exit_code { result == exit_code }

  // Whatever was asked for, the tool only reports success once its output has been written.
  claim tasks.Exit.quit never called
  claim if result <= 1 { print returned _ }
  claim if print failed _ { result == 3 }

  // A later option mustn't replace a speed limit that a script put first.
  options = cli.read<Options>("drill-robot", reject_repeats: true, prints_help: false) catch e {
    if e.reason is not :help { return cli.report(e) }
    print_help(e.help) catch failure { return report_failure(failure) }
    return 0
  }

  run(options) catch failure { report_failure(failure) }
}
