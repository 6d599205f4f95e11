// The command: reads a cluster's description, and draws the plan to repair it.
import cli
import io
import system
import ./description
import ./picture
import ./plan { Plan }
import ./report

// Draws, as SVG, the order in which the blocks of failed racks can be repaired.
data Options {
  file: cli.FileOrDash,  // the racks, groups and failures, or - for standard input
  text: Bool,            // write the plan as text, in place of the picture
}

Options is cli.Cli { file as "FILE" }

// The ways that a run can fail. Each one holds the message for the user.
type Failure = bad_description(Text) | read_failed(Text) | write_failed(Text)

fn run(options: Options) {
  input = io.reader_or_stdin(options.file.path()).read_all() catch e {
    fail Failure.read_failed("{e}")
  }

  cluster = description.parse(input) catch mistake {
    fail Failure.bad_description("line {mistake.line_number}: {mistake.problem.message()}")
  }

  plan = Plan(cluster)
  output = if options.text { report.text_of(plan) } else { picture.svg_of(plan) }
  io.with_stdout(add => add(output)) catch e { fail Failure.write_failed("{e}") }
}

fn report_error(exit_code: u8, message: Str) -> u8 {
  io.report(exit_code, "repair-cascade: {system.unquoted_line(message)}")
}

fn main() -> u8 {
  options = cli.read<Options>("repair-cascade") catch e { return cli.report(e) }
  run(options) catch failure {
    return match failure {
      :bad_description(message) => report_error(1, message)
      :read_failed(message) => report_error(2, message)
      :write_failed(message) => report_error(3, message)
    }
  }

  0
}
