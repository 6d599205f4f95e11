// The command: reads a cluster's description, and draws the plan to repair it.
part input_protection

import cli
import io
import system { Stdin }
import unicode
import ./cluster { Cluster, has_rack, has_standby, is_with_failed }
import ./description
import ./picture
import ./plan { Plan }
import ./report

// Draws, as SVG, the order in which the blocks of failed racks can be repaired.
data Options {
  // lines of `rack A: BLOCKS`, `group G: BLOCKS`, `spare A: COUNT` and `failed: RACKS`
  file: cli.FileOrDash,
  failed: List<Text>,  // racks that failed, in place of those that FILE gives
  standby: Text?,      // fill this rack's spare room first, unless another rack is less crowded
  out: cli.File?,      // save to this file, in place of printing
  text: Bool,          // write the plan as text, in place of the picture
}

Options is cli.Cli {
  file as "FILE", failed as "-f --failed RACK,...", standby as "--standby RACK", out as "-o --out"
}

// The ways that a run can fail. Each one holds the message for the user.
type Failure = bad_description(Text) | bad_option(Text) | read_failed(Text) | write_failed(Text)

// Nothing is printed or saved unless the input was accepted, and described at least one rack.
claim before io.save_or_print(_, _) {
  any cluster_for(_, _, _) returned cluster { not cluster.racks.is_empty() }
}

claim never uses files except [files.read, io.save_or_print]
claim never uses Stdout except [cli.read, cli.report, io.save_or_print]

fn run(options: Options) {
  // What is written is the text or the picture of the plan for this input and these options.
  claim before write_output(_, written) {
    any read_input(_) returned input {
      cluster_for(input, options.failed, options.standby) returns cluster
        and written
          == if options.text {
            report.text_of(Plan(cluster))
          } else {
            picture.svg_of(Plan(cluster))
          }
    }
  }

  protect_input_before_reading(options)
  described = read_input(options.file)
  plan = Plan(cluster_for(described, options.failed, options.standby))
  output = if options.text { report.text_of(plan) } else { picture.svg_of(plan) }
  protect_input_before_writing(options, described)
  write_output(options, output)
}

fn read_input(file: cli.FileOrDash) -> List<u8> {
  io.reader_or_stdin(file.path()).read_all() catch e { fail Failure.read_failed("{e}") }
}

fn write_output(options: Options, output: Str) {
  out = options.out?.path()
  io.save_or_print(out, add => add(output)) catch e { fail Failure.write_failed("{e}") }
}

// `failed` has the value of each --failed.
fn cluster_for(input: [u8], failed: [Text], standby: Text? = none) -> Cluster {
  claim if succeeds {
    rest = Cluster { ..result, standby: none }
    if failed.is_empty() {
      rest == description.parse(input)
    } else {
      is_with_failed(rest, description.parse(input), rack_names(failed))
    }
  }

  claim if succeeds {
    if standby is some(name) {
      has_standby(result, rack_name(name))
    } else {
      result.standby is none
    }
  }

  // It's refused only for a mistake in the input, or for a rack that isn't there.
  claim succeeds
    == (description.parse(input) returns described
      and (every name in rack_names(failed) { has_rack(described, name) })
      and if standby is some(name) { has_rack(described, rack_name(name)) })

  var cluster = description.parse(input) catch mistake {
    fail Failure.bad_description(mistake.message())
  }

  if not failed.is_empty() {
    cluster.set_failed(rack_names(failed)) catch unknown {
      fail Failure.bad_option("--failed: there is no rack \"{unknown.name}\"")
    }
  }

  if standby is some(name) {
    cluster.set_standby(rack_name(name)) catch unknown {
      fail Failure.bad_option("--standby: there is no rack \"{unknown.name}\"")
    }
  }

  cluster
}

fn rack_names(lists: [Text]) -> List<Text> {
  lists.flat_map(list => list.split(',').map(name => rack_name(name)))
}

// Accents are spelled as they are in a cluster that has been read.
fn rack_name(typed: Str) -> Text { unicode.nfc(typed.trim()) }

fn report_error(exit_code: u8, message: Str) -> u8 {
  io.report(exit_code, "repair-cascade: {system.unquoted_line(message)}")
}

fn main() -> u8 {
  options = cli.read<Options>("repair-cascade") catch e { return cli.report(e) }
  run(options) catch failure {
    return match failure {
      :bad_description(message) => report_error(1, message)
      :bad_option(message) | :read_failed(message) => report_error(2, message)
      :write_failed(message) => report_error(3, message)
    }
  }

  0
}
