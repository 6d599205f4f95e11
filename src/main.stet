// The command: reads a cluster's description, and draws the plan to repair it.
import cli
import io
import system { Stdin }
import unicode
import ./cluster { Cluster, has_rack, has_standby, is_with_failed }
import ./description
import ./picture
import ./plan { Plan }
import ./report

// Draws, as SVG, the order in which the blocks of failed racks can be repaired.
data Options {
  // lines of `rack A: BLOCKS`, `group G: BLOCKS`, `spare A: COUNT` and `failed: RACKS`
  file: cli.FileOrDash,
  failed: List<Text>,  // racks that failed, in place of those that FILE gives
  standby: Text?,      // fill this rack's spare room first, unless another rack is less crowded
  out: cli.File?,      // save to this file, in place of printing
  text: Bool,          // write the plan as text, in place of the picture
}

Options is cli.Cli {
  file as "FILE", failed as "-f --failed RACK,...", standby as "--standby RACK", out as "-o --out"
}

// The ways that a run can fail. Each one holds the message for the user.
type Failure = bad_description(Text) | bad_option(Text) | read_failed(Text) | write_failed(Text)

const would_overwrite = "--out would overwrite the input"

// Nothing is printed or saved unless the input was accepted, and described at least one rack.
claim before io.save_or_print(_, _) {
  any cluster_for(_, _, _) returned cluster { not cluster.racks.is_empty() }
}

claim never uses files except [files.read, io.save_or_print]
claim never uses Stdout except [cli.read, cli.report, io.save_or_print]

fn run(options: Options) {
  // What is written is the text or the picture of the plan for this input and these options.
  claim before write_output(_, _, written) {
    any read_input(_) returned input {
      cluster_for(input, options.failed, options.standby) returns cluster
        and written
          == if options.text {
            report.text_of(Plan(cluster))
          } else {
            picture.svg_of(Plan(cluster))
          }
    }
  }

  // This goes first, since what is left of a file that was partly read may not be a description.
  if options.file.path() is none and options.out is some(out) and is_on_stdin(out.path()) {
    fail Failure.bad_option(would_overwrite)
  }

  described = read_input(options.file)
  plan = Plan(cluster_for(described, options.failed, options.standby))
  output = if options.text { report.text_of(plan) } else { picture.svg_of(plan) }
  write_output(options, described, output) catch io.Error(e) { fail Failure.write_failed("{e}") }
}

// Returns true if `target` is a regular file, and standard input is redirected from it.
fn is_on_stdin(target: Path) -> Bool {
  // A target that can't be looked at is reported by write_output, after any mistake in the input.
  found = io.stat(target) catch _ { none }
  some(stat) = found else return false
  if stat.kind is not :file { return false }

  // This needs no access to the file's folder, but only answers while none of it has been read.
  if Stdin.stat_file() is :ok(source) { return source.is_same_file(stat) }
  io.is_same_file(target, "/dev/stdin") catch e { fail Failure.read_failed("{e}") }
}

fn read_input(file: cli.FileOrDash) -> List<u8> {
  io.reader_or_stdin(file.path()).read_all() catch e { fail Failure.read_failed("{e}") }
}

// `failed` has the value of each --failed.
fn cluster_for(input: [u8], failed: [Text], standby: Text? = none) -> Cluster {
  claim if succeeds {
    rest = Cluster { ..result, standby: none }
    if failed.is_empty() {
      rest == description.parse(input)
    } else {
      is_with_failed(rest, description.parse(input), rack_names(failed))
    }
  }

  claim if succeeds {
    if standby is some(name) {
      has_standby(result, rack_name(name))
    } else {
      result.standby is none
    }
  }

  // It's refused only for a mistake in the input, or for a rack that isn't there.
  claim succeeds
    == (description.parse(input) returns described
      and (every name in rack_names(failed) { has_rack(described, name) })
      and if standby is some(name) { has_rack(described, rack_name(name)) })

  var cluster = description.parse(input) catch mistake {
    fail Failure.bad_description(mistake.message())
  }

  if not failed.is_empty() {
    cluster.set_failed(rack_names(failed)) catch unknown {
      fail Failure.bad_option("--failed: there is no rack \"{unknown.name}\"")
    }
  }

  if standby is some(name) {
    cluster.set_standby(rack_name(name)) catch unknown {
      fail Failure.bad_option("--standby: there is no rack \"{unknown.name}\"")
    }
  }

  cluster
}

fn rack_names(lists: [Text]) -> List<Text> {
  lists.flat_map(list => list.split(',').map(name => rack_name(name)))
}

// Accents are spelled as they are in a cluster that has been read.
fn rack_name(typed: Str) -> Text { unicode.nfc(typed.trim()) }

fn write_output(options: Options, input: [u8], output: Str) {
  out = options.out?.path()
  if out is some(target) and is_the_input(target, options.file, input) {
    fail Failure.bad_option(would_overwrite)
  }

  io.save_or_print(out, add => add(output))
}

fn is_the_input(target: Path, file: cli.FileOrDash, input: [u8]) -> Bool {
  if file.path() is some(source) and io.is_same_file(target, source) { return true }

  // A pipe doesn't say which file fed it, so that file is known only by what it holds.
  stat = io.stat(target) else return false
  stat.kind is :file and stat.size == input.size and io.read(target) == input
}

fn report_error(exit_code: u8, message: Str) -> u8 {
  io.report(exit_code, "repair-cascade: {system.unquoted_line(message)}")
}

fn main() -> u8 {
  options = cli.read<Options>("repair-cascade") catch e { return cli.report(e) }
  run(options) catch failure {
    return match failure {
      :bad_description(message) => report_error(1, message)
      :bad_option(message) | :read_failed(message) => report_error(2, message)
      :write_failed(message) => report_error(3, message)
    }
  }

  0
}
