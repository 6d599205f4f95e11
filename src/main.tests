// These tests run the real main on a simulated machine. This file has the helpers, and the tests of
// the command line. Those of each other subject are in a file of command/.
import server/scenarios { CommandResult, run_command }
import ./expected { Expected }
import ./samples { description_of, random_cluster }

pub const mirror = "rack A: a\nrack B: b\ngroup g: a b\nfailed: A\n"

// The machine has `mirror` in a file called `in`.
pub fn with_tool(scene: fn()) {
  scenarios.run(main, autostart: false, files: [("in", mirror)], scene)
}

pub fn refusal(exit_code: u8, message: Str) -> CommandResult {
  CommandResult { exit_code, stderr: "repair-cascade: {message}\n" }
}

// Expects `--text` to print just this for the input, and to exit with 0.
pub fn expect_text(input: Str, stdout: Str, options: Str = "") {
  expect_result(input, options, CommandResult { stdout })
}

pub fn expect_mistake(input: Str, message: Str, options: Str = "") {
  expect_result(input, options, refusal(1, message))
}

fn expect_result(input: Str, options: Str, wanted: CommandResult) {
  with_tool(() => {
    expect run_command("- --text {options}", input: input) == wanted
  })
}

const mirror_report = """
  Failed: rack A
  1 block missing: 1 rebuilt in 1 wave, 0 stuck under this method
  1 block fetched, 1 across racks (each block counts once)

  Wave 1: 1 repair, 1 new fetch
    a in rack A, by group g
      from other racks: b

  """

test "reads a file or standard input" with scenarios {
  with_tool(() => {
    expect run_command("in --text") == CommandResult { stdout: mirror_report }
    expect run_command("in").stdout.starts_with("<svg ")
    expect run_command("-", input: mirror) == run_command("in")
  })
}

test "a mistake in the description exits with 1, and an unreadable file with 2" with scenarios {
  with_tool(() => {
    expect run_command("-", input: "rack A: a\nfailed: B")
      == refusal(1, "line 2: there is no rack B")
    expect run_command("x") == refusal(2, "\"x\": no such file or folder")
  })
}

test "a wrong option exits with 2, and draws nothing" with scenarios {
  with_tool(() => {
    refused = run_command(each("in --fail-rack A", "in --failed", "in --standby", "--text"))
    expect refused.exit_code == 2 and refused.stdout == "" and refused.stderr != ""
  })
}

test "--failed replaces the failures in the file" with scenarios {
  with_tool(() => {
    expect run_command("in --text --failed B").stdout.contains("b in rack B, by group g")

    both = run_command("in --text -f B,A")
    expect both.exit_code == 0 and both.stdout.contains("0 rebuilt in 0 waves, 2 stuck")
    expect run_command("in --text -f A -f B") == both
    expect run_command("in -f A,C") == refusal(2, "--failed: there is no rack \"C\"")
  })
}

test "the plan is for just the racks that --failed names, whichever the file does" with scenarios {
  var cluster = random_cluster(u64(each(0..8)))
  input = description_of(cluster)
  failed = each([1, 1], [0, 1])
  for id, edit rack in cluster.racks { rack.has_failed = failed.has(id) }

  names = cluster.racks.filter(rack => rack.has_failed).map(rack => rack.name)
  with_tool(() => {
    expect run_command("- --text --failed {names.join(",")}", input: input)
      == CommandResult { stdout: Expected(cluster).report() }
    expect run_command("- -f {names.join(" -f ")}", input: input)
      == CommandResult { stdout: picture.svg_of(Plan(cluster)) }
  })
}

test "--failed ignores spaces and repeats, but not case or an empty name" {
  both = cluster_for(mirror, ["A , B", "A"])
  expect both.racks.all(rack => rack.has_failed)
  expect cluster_for(mirror, [each("a", "", "A,", "A B")]) fails :bad_option(_)
}

test "--failed finds a rack however its accent is spelled" {
  spellings = ["\u{e9}", "e\u{301}"]
  expect cluster_for("rack {spellings[each(0, 1)]}:", [spellings[each(0, 1)]]).racks[0].has_failed
}

test "--failed finds a rack that a file with a byte-order mark spells in two ways" with scenarios {
  input = "\u{feff}rack e\u{301}: x\r\nrack \u{e9}: y\r\nrack B: s,t\r\n"
    + "group g: x, s\r\ngroup h: y x t\r\nfailed: B\r\n"

  stdout = """
    Failed: rack \u{e9}
    2 blocks missing: 2 rebuilt in 2 waves, 0 stuck under this method
    3 blocks fetched, 2 across racks (each block counts once)

    Wave 1: 1 repair, 1 new fetch
      x in rack \u{e9}, by group g
        from other racks: s

    Wave 2: 1 repair, 2 new fetches
      y in rack \u{e9}, by group h
        from other racks: t
        from the same rack: x

    """

  expect_text(input, stdout, options: "--failed ' \u{e9} '")
}

test "--standby reads a name as --failed does, but takes just one" {
  expect cluster_for(mirror, [], each("B", " B\t")).standby == 1
  expect cluster_for(mirror, [], each("b", "", "B,", "A,B", "A B")) fails :bad_option(_)

  spellings = ["\u{e9}", "e\u{301}"]
  expect cluster_for("rack {spellings[each(0, 1)]}:", [], spellings[each(0, 1)]).standby == 0
}
