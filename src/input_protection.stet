// --out may not name the file on standard input, FILE itself, or a file that holds just the input.
//
// The first is refused before anything is read, since what is left of a file that was partly read
// may not be a description. The other two are refused last, after any other mistake.
part of main

const would_overwrite = "--out would overwrite the input"

fn protect_input_before_reading(options: Options) {
  target = options.out?.path() else return
  is_input = (options.file.path() is none and is_the_file_on_stdin(target)) catch e {
    fail Failure.read_failed("{e}")
  }

  if is_input { fail Failure.bad_option(would_overwrite) }
}

fn protect_input_before_writing(options: Options, input: [u8]) {
  target = options.out?.path() else return
  is_input = (is_the_named_file(target, options.file) or holds_exactly(target, input)) catch e {
    fail Failure.write_failed("{e}")
  }

  if is_input { fail Failure.bad_option(would_overwrite) }
}

fn is_the_file_on_stdin(target: Path) -> Bool {
  // A target that can't be looked at is a failure to write, which the later check reports.
  stat = (regular_file_at(target) catch _ { none }) else return false

  // This needs no access to the file's folder, but only answers while none of it has been read.
  if Stdin.stat_file() is :ok(source) { return source.is_same_file(stat) }
  io.is_same_file(target, "/dev/stdin")
}

fn is_the_named_file(target: Path, file: cli.FileOrDash) -> Bool {
  file.path() is some(source) and io.is_same_file(target, source)
}

// A pipe doesn't say which file fed it, so that file is known only by what it holds.
fn holds_exactly(target: Path, input: [u8]) -> Bool {
  regular_file_at(target) is some(stat) and stat.size == input.size and io.read(target) == input
}

// A terminal or a pipe has nothing to overwrite.
fn regular_file_at(target: Path) -> io.Stat? {
  stat = try io.stat(target)
  if stat.kind is :file { stat } else { none }
}
