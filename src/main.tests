// These tests run the real main on a simulated machine.
import server/scenarios { CommandResult, read_file, run_command }
import ./expected { Expected }
import ./samples { description_of, random_cluster, random_cluster_with_standby }

const mirror = "rack A: a\nrack B: b\ngroup g: a b\nfailed: A\n"
const mirror_report = """
  Failed: rack A
  1 block missing: 1 rebuilt in 1 wave, 0 stuck under this method
  1 block fetched, 1 across racks (each block counts once)

  Wave 1: 1 repair, 1 new fetch
    a in rack A, by group g
      from other racks: b

  """

fn with_tool(scene: fn()) {
  scenarios.run(main, autostart: false, files: [("in", mirror)], scene)
}

fn refusal(exit_code: u8, message: Str) -> CommandResult {
  CommandResult { exit_code, stderr: "repair-cascade: {message}\n" }
}

// Expects `--text` to print just this for the input, and to exit with 0.
fn expect_text(input: Str, stdout: Str, options: Str = "") {
  expect_result(input, options, CommandResult { stdout })
}

fn expect_mistake(input: Str, message: Str, options: Str = "") {
  expect_result(input, options, refusal(1, message))
}

fn expect_result(input: Str, options: Str, wanted: CommandResult) {
  with_tool(() => {
    expect run_command("- --text {options}", input: input) == wanted
  })
}

test "reads a file or standard input" with scenarios {
  with_tool(() => {
    expect run_command("in --text") == CommandResult { stdout: mirror_report }
    expect run_command("in").stdout.starts_with("<svg ")
    expect run_command("-", input: mirror) == run_command("in")
  })
}

test "a mistake in the description exits with 1, and an unreadable file with 2" with scenarios {
  with_tool(() => {
    expect run_command("-", input: "rack A: a\nfailed: B")
      == refusal(1, "line 2: there is no rack B")
    expect run_command("x") == refusal(2, "\"x\": no such file or folder")
  })
}

test "an input with no racks is refused, with or without --failed" with scenarios {
  input = each("", "\u{feff}", " \r\n\n", "# rack A: a", "# exported inventory\n\nfailed:\n")
  options = each("", "--text", "--text --failed A")
  scenarios.run(main, autostart: false, files: [("cluster.txt", input)], () => {
    expect run_command("- {options}", input: input) == refusal(1, "the input has no racks")
    expect run_command("cluster.txt {options}") == refusal(1, "the input has no racks")
  })
}

test "a mistake on a line is reported ahead of the lack of racks" with scenarios {
  with_tool(() => {
    expect run_command("- --text", input: "failed: A\n") == refusal(1, "line 1: there is no rack A")
    expect run_command("-", input: "\ngroup g: a b")
      == refusal(1, "line 2: block a isn't in any rack")
  })
}

test "a rack with no blocks and no failure is enough for a plan" with scenarios {
  all_clear = """
    No rack has failed
    0 blocks missing: 0 rebuilt in 0 waves, 0 stuck under this method
    0 blocks fetched, 0 across racks (each block counts once)

    """

  expect_text("rack A:\n", all_clear)
}

test "a rack that is typed in two cases is refused at its later spelling" with scenarios {
  (input, message) = each(
    (
      "rack A: x\nrack a: y\ngroup g: x y\nfailed: A\n",
      "line 2: rack a differs from rack A only in case",
    ),
    (
      "group g: x y\nrack Hall-1: x\nrack B: y\nrack Hall-1: z\nrack hALL-1:\nrack hALL-1: w\n",
      "line 5: rack hALL-1 differs from rack Hall-1 only in case",
    ),
  )

  expect_mistake(input, message)
}

test "a failure that ran into a rack's line isn't read as a block" with scenarios {
  forms = "`rack NAME: BLOCKS`, `group NAME: BLOCKS`, `spare RACK: COUNT` or `failed: RACKS`"
  expect_mistake("rack B: b\nrack A: a failed:A\ngroup g: a b\n", "line 2: expected {forms}")
}

test "a number that is written with a # isn't read as a comment" with scenarios {
  (input, options, line_number) = each(
    ("rack 1: x\nrack 2: y\ngroup g: x y\nfailed: 1, #2\n", "", 4),
    ("rack 1: x\nrack 2: y\ngroup g: x y\nfailed: #2\n", "", 4),
    ("failed:#2\nrack 1: x\nrack 2: y\ngroup g: x y\n", "--failed 1", 1),
    ("rack A: 1\nrack B: 2\nrack C: 3\n\ngroup g: 1 2 #3\nfailed: A\n", "", 5),
  )

  advice = "write a number without #, or put a space after # to begin a comment"
  expect_mistake(input, "line {line_number}: {advice}", options)
}

test "comments and names that only resemble a number with a # still get a plan" with scenarios {
  input = "#2 is back\n  #3 too\nrack A: disk#3 #old\r\nrack B: osd:#7 # 2\tshelves\n"
    + "group g: disk#3 osd:#7\nfailed: A #B"

  stdout = """
    Failed: rack A
    1 block missing: 1 rebuilt in 1 wave, 0 stuck under this method
    1 block fetched, 1 across racks (each block counts once)

    Wave 1: 1 repair, 1 new fetch
      disk#3 in rack A, by group g
        from other racks: osd:#7

    """

  expect_text(input, stdout)
}

test "a wrong spare line is refused with its number" with scenarios {
  (input, message) = each(
    (
      "rack A: a\nrack B: b\nspare B: 1,000\n",
      "line 3: spare room must be one number from 0 to 1000000000",
    ),
    ("spare B: 2\nrack A: a\nrack B: b\nspare B: 2\n", "line 4: rack B already has a spare line"),
    ("rack A: a\nrack B: b\nspare b: 2\nfailed: A\n", "line 3: there is no rack b"),
  )

  expect_mistake(input, message)
}

test "names that only resemble a failure or each other still get a plan" with scenarios {
  input = """
    rack r1: x failed
    rack r01: X osd:7 unfailed:1
    group g: x X
    group G: failed osd:7 unfailed:1
    failed: r1

    """

  stdout = """
    Failed: rack r1
    2 blocks missing: 2 rebuilt in 1 wave, 0 stuck under this method
    3 blocks fetched, 3 across racks (each block counts once)

    Wave 1: 2 repairs, 3 new fetches
      x in rack r1, by group g
        from other racks: X
      failed in rack r1, by group G
        from other racks: osd:7 unfailed:1

    """

  expect_text(input, stdout)
}

test "a block moves to the least crowded rack, however little room that has" with scenarios {
  input = """
    rack A: x
    rack B: b1 b2
    rack C: c
    rack D: d1 d2 d3
    rack E:
    group g: x b1 b2
    group h: x c d1 d2 d3
    spare B: 5000
    spare C: 9
    spare E: 1
    failed: A

    """

  stdout = """
    Failed: rack A
    1 block missing: 1 rebuilt in 1 wave, 0 stuck under this method
    2 blocks fetched, 2 across racks (each block counts once)
    Spare room: 1 moved, 0 of them crowded, 0 with no room

    Wave 1: 1 repair, 2 new fetches
      x from rack A to rack E, by group g
        from other racks: b1 b2

    Spare room used
      rack B: 0 of 5,000
      rack C: 0 of 9
      rack E: 1 of 1

    """

  expect_text(input, stdout)
}

test "blocks go to the most room left and then the first rack, but keep away from their groups"
    with scenarios {
  input = """
    spare E: 2
    spare D: 2
    spare F: 1
    rack A: x y z w
    rack B: p q r s
    rack F:
    rack D:
    rack E:
    group gx: x p
    group gy: y q
    group gz: z r
    group gw: w s
    group pair: x w
    failed: A

    """

  stdout = """
    Failed: rack A
    4 blocks missing: 4 rebuilt in 1 wave, 0 stuck under this method
    4 blocks fetched, 4 across racks (each block counts once)
    Spare room: 4 moved, 0 of them crowded, 0 with no room

    Wave 1: 4 repairs, 4 new fetches
      x from rack A to rack D, by group gx
        from other racks: p
      y from rack A to rack E, by group gy
        from other racks: q
      z from rack A to rack F, by group gz
        from other racks: r
      w from rack A to rack E, by group gw
        from other racks: s

    Spare room used
      rack F: 1 of 1
      rack D: 1 of 2
      rack E: 2 of 2

    """

  expect_text(input, stdout)
}

test "between equally crowded racks, a block moves to the one with the fewest reads"
    with scenarios {
  input = """
    rack A: x
    rack B: b1
    rack C: c1
    rack D: d1 d2 d3 d4 d5
    group wide: x b1 d1 d2 d3
    group far: x d4 d5
    group near: x c1 d1
    spare B: 7
    spare C: 1
    failed: A

    """

  stdout = """
    Failed: rack A
    1 block missing: 1 rebuilt in 1 wave, 0 stuck under this method
    2 blocks fetched, 1 across racks (each block counts once)
    Spare room: 1 moved, 1 of them crowded, 0 with no room

    Wave 1: 1 repair, 2 new fetches
      x from rack A to rack C, by group near
        from other racks: d1
        from the same rack: c1
        crowds: near

    Spare room used
      rack B: 0 of 7
      rack C: 1 of 1

    """

  expect_text(input, stdout)
}

test "once the room runs out, a block is rebuilt in its own rack, and stuck blocks use none"
    with scenarios {
  input = """
    rack A: k1 k2 z y x tmp
    rack B: s t
    rack C:
    group g1: x s
    group g2: y x t
    group g3: z y
    group knot: k1 k2 s
    spare A: 10
    spare B: 0
    spare C: 2
    failed: A

    """

  stdout = """
    Failed: rack A
    6 blocks missing: 3 rebuilt in 3 waves, 3 stuck under this method
    4 blocks fetched, 3 across racks (each block counts once)
    Spare room: 2 moved, 1 of them crowded, 1 with no room

    Wave 1: 1 repair, 1 new fetch
      x from rack A to rack C, by group g1
        from other racks: s

    Wave 2: 1 repair, 2 new fetches
      y from rack A to rack C, by group g2
        from other racks: t
        from the same rack: x
        crowds: g2

    Wave 3: 1 repair, 1 new fetch
      z in rack A, by group g3
        from other racks: y

    Spare room used
      rack B: 0 of 0
      rack C: 2 of 2

    Stuck under this method
      No group here has exactly one member missing, so repair from one group at a time stops.
      Solving several groups together, or another copy, may still recover these blocks.

    Knot 1: 2 blocks bound by 1 group
      k1 in rack A
      k2 in rack A
      group knot has 2 of 3 missing: k1 k2

    In no parity group
      tmp in rack A

    """

  expect_text(input, stdout)
}

test "--failed decides whose spare room is ignored" with scenarios {
  input = """
    rack A: a1
    rack B: b1 b2
    rack C: c1
    group g: a1 b1
    group h: b2 c1
    group both: a1 b1 c1
    spare A: 1
    spare B: 4
    failed: A

    """

  stdout = """
    Failed: rack B
    2 blocks missing: 2 rebuilt in 1 wave, 0 stuck under this method
    2 blocks fetched, 1 across racks (each block counts once)
    Spare room: 1 moved, 1 of them crowded, 1 with no room

    Wave 1: 2 repairs, 2 new fetches
      b1 from rack B to rack A, by group g
        from the same rack: a1
        crowds: g both
      b2 in rack B, by group h
        from other racks: c1

    Spare room used
      rack A: 1 of 1

    """

  expect_text(input, stdout, options: "--failed B")
}

test "--failed replaces the failures in the file" with scenarios {
  with_tool(() => {
    expect run_command("in --text --failed B").stdout.contains("b in rack B, by group g")

    both = run_command("in --text -f B,A")
    expect both.exit_code == 0 and both.stdout.contains("0 rebuilt in 0 waves, 2 stuck")
    expect run_command("in --text -f A -f B") == both
    expect run_command("in -f A,C") == refusal(2, "--failed: there is no rack \"C\"")
  })
}

test "the plan is for just the racks that --failed names, whichever the file does" with scenarios {
  var cluster = random_cluster(u64(each(0..8)))
  input = description_of(cluster)
  failed = each([1, 1], [0, 1])
  for id, edit rack in cluster.racks { rack.has_failed = failed.has(id) }

  names = cluster.racks.filter(rack => rack.has_failed).map(rack => rack.name)
  with_tool(() => {
    expect run_command("- --text --failed {names.join(",")}", input: input)
      == CommandResult { stdout: Expected(cluster).report() }
    expect run_command("- -f {names.join(" -f ")}", input: input)
      == CommandResult { stdout: picture.svg_of(Plan(cluster)) }
  })
}

test "--failed ignores spaces and repeats, but not case or an empty name" {
  both = cluster_for(mirror, ["A , B", "A"])
  expect both.racks.all(rack => rack.has_failed)
  expect cluster_for(mirror, [each("a", "", "A,", "A B")]) fails :bad_option(_)
}

test "--failed finds a rack however its accent is spelled" {
  spellings = ["\u{e9}", "e\u{301}"]
  expect cluster_for("rack {spellings[each(0, 1)]}:", [spellings[each(0, 1)]]).racks[0].has_failed
}

const hall = """
  rack A: a1 a2
  rack B: b1 b2
  rack C: c1 c2
  rack D: d1
  rack S:
  group g: a1 b1 c1
  group h: a2 b2 c2
  spare D: 9
  spare S: 3
  failed: A

  """

test "blocks go to the standby rack first, and the last --standby counts" with scenarios {
  stdout = """
    Failed: rack A
    2 blocks missing: 2 rebuilt in 1 wave, 0 stuck under this method
    4 blocks fetched, 4 across racks (each block counts once)
    Spare room: 2 moved, 0 of them crowded, 0 with no room

    Wave 1: 2 repairs, 4 new fetches
      a1 from rack A to rack S, by group g
        from other racks: b1 c1
      a2 from rack A to rack S, by group h
        from other racks: b2 c2

    Spare room used
      rack D: 0 of 9
      rack S: 2 of 3

    """

  options = each("--standby S", "--standby D --standby S", "--standby nowhere --standby S")
  expect_text(hall, stdout, options)
}

test "once the standby rack is full, blocks choose among the others" with scenarios {
  input = """
    rack A: a1 a2 a3 a4
    rack B: b1 b2
    rack C: c1 c2
    rack D:
    rack S:
    group g: a1 a3 b1
    group h: a2 b2 c1
    group i: a3 c2
    group j: a4 b1 c1
    spare D: 5
    spare S: 2
    failed: A

    """

  stdout = """
    Failed: rack A
    4 blocks missing: 4 rebuilt in 2 waves, 0 stuck under this method
    5 blocks fetched, 5 across racks (each block counts once)
    Spare room: 4 moved, 0 of them crowded, 0 with no room

    Wave 1: 3 repairs, 4 new fetches
      a2 from rack A to rack S, by group h
        from other racks: b2 c1
      a3 from rack A to rack S, by group i
        from other racks: c2
      a4 from rack A to rack D, by group j
        from other racks: b1 c1

    Wave 2: 1 repair, 1 new fetch
      a1 from rack A to rack D, by group g
        from other racks: a3 b1

    Spare room used
      rack D: 2 of 5
      rack S: 2 of 2

    """

  expect_text(input, stdout, options: "--standby S")
}

test "a block moves to an equally crowded standby rack, though that takes more reads"
    with scenarios {
  input = """
    rack A: x
    rack B: b1
    rack C: c1 c2
    rack S: s1
    group g: x b1
    group h: x s1 c1 c2
    spare B: 1
    spare S: 1
    failed: A

    """

  stdout = """
    Failed: rack A
    1 block missing: 1 rebuilt in 1 wave, 0 stuck under this method
    1 block fetched, 1 across racks (each block counts once)
    Spare room: 1 moved, 1 of them crowded, 0 with no room

    Wave 1: 1 repair, 1 new fetch
      x from rack A to rack S, by group g
        from other racks: b1
        crowds: h

    Spare room used
      rack B: 0 of 1
      rack S: 1 of 1

    """

  expect_text(input, stdout, options: "--standby S")
}

test "a block passes over the standby rack for a less crowded one" with scenarios {
  input = """
    rack A: x y z
    rack B: p q r
    rack D:
    rack S:
    group gx: x p
    group gy: y q
    group gz: z r
    group pair: x y
    spare D: 9
    spare S: 3
    failed: A

    """

  stdout = """
    Failed: rack A
    3 blocks missing: 3 rebuilt in 1 wave, 0 stuck under this method
    3 blocks fetched, 3 across racks (each block counts once)
    Spare room: 3 moved, 0 of them crowded, 0 with no room

    Wave 1: 3 repairs, 3 new fetches
      x from rack A to rack S, by group gx
        from other racks: p
      y from rack A to rack D, by group gy
        from other racks: q
      z from rack A to rack S, by group gz
        from other racks: r

    Spare room used
      rack D: 1 of 9
      rack S: 2 of 3

    """

  expect_text(input, stdout, options: "--standby S")
}

test "--standby gives a rack no room" with scenarios {
  input = """
    rack A: a1
    rack B: b1
    rack S:
    group g: a1 b1
    failed: A

    """

  stdout = """
    Failed: rack A
    1 block missing: 1 rebuilt in 1 wave, 0 stuck under this method
    1 block fetched, 1 across racks (each block counts once)

    Wave 1: 1 repair, 1 new fetch
      a1 in rack A, by group g
        from other racks: b1

    """

  expect_text(input, stdout, options: "--standby S")
}

test "a standby rack that has failed takes no block" with scenarios {
  stdout = """
    Failed: racks A, S
    2 blocks missing: 2 rebuilt in 1 wave, 0 stuck under this method
    4 blocks fetched, 4 across racks (each block counts once)
    Spare room: 2 moved, 0 of them crowded, 0 with no room

    Wave 1: 2 repairs, 4 new fetches
      a1 from rack A to rack D, by group g
        from other racks: b1 c1
      a2 from rack A to rack D, by group h
        from other racks: b2 c2

    Spare room used
      rack D: 2 of 9

    """

  expect_text(hall, stdout, options: "--standby S --failed A,S")
}

test "an unknown standby rack is reported after a mistake in the input or in --failed"
    with scenarios {
  mistaken = "rack A: a1\nrack B: b1\nrack S:\ngroup g: a1 b1\nfailed: A\nspare Q: 1\n"
  with_tool(() => {
    expect run_command("- --text --standby Z", input: mistaken)
      == refusal(1, "line 6: there is no rack Q")
    expect run_command("- --text --standby s --failed Z", input: hall)
      == refusal(2, "--failed: there is no rack \"Z\"")

    for options in ["--text", "--failed B", "-o new"] {
      expect run_command("- {options} --standby s", input: hall)
        == refusal(2, "--standby: there is no rack \"s\"")
    }

    expect read_file("new") is none
  })
}

test "--standby reads a name as --failed does, but takes just one" {
  expect cluster_for(mirror, [], each("B", " B\t")).standby == 1
  expect cluster_for(mirror, [], each("b", "", "B,", "A,B", "A B")) fails :bad_option(_)

  spellings = ["\u{e9}", "e\u{301}"]
  expect cluster_for("rack {spellings[each(0, 1)]}:", [], spellings[each(0, 1)]).standby == 0
}

test "the text and the picture are of the plan with the standby rack that is named" with scenarios {
  cluster = random_cluster_with_standby(u64(each(0..30)))
  standby = cluster.racks[cluster.standby else panic("the sample has a standby")].name
  input = description_of(cluster)
  with_tool(() => {
    expect run_command("- --text --standby {standby}", input: input)
      == CommandResult { stdout: Expected(cluster).report() }
    expect run_command("- --standby {standby}", input: input)
      == CommandResult { stdout: picture.svg_of(Plan(cluster)) }
  })
}

test "the picture shows a move to the standby rack like any other" with scenarios {
  with_tool(() => {
    // With no room in the standby, rack D takes both blocks whether or not it's named.
    full = hall.replace("spare S: 3", "spare S: 0")
    expect run_command("- --standby {each("D", "S")}", input: full) == run_command("-", input: full)
    expect run_command("- --standby S", input: hall).stdout.count(">A → S<") == 2
  })
}

test "a no-break space after a rack's name doesn't hide its blocks from a failure" {
  pasted = "rack A: a\nrack A\u{a0}: c\nrack B: b\ngroup g: a b c\nfailed: A\n"
  expect cluster_for(pasted, []) fails :bad_description(_)
}

test "a blank character in a name is refused with its code" with scenarios {
  code = each("FFFC", "2800", "FFF9", "FFFA", "FFFB", "1D159")
  blank = Char(u32(code.parse_digits(16) else panic("{code}")))
  split = "rack A: x\nrack A{blank}: y\ngroup g: x y\nfailed: A\n"
  in_group = "rack A: x # \u{fffc} is fine here\nrack B: y\ngroup g{blank}: x y\nfailed: A\n"
  problem = "a name has U+{code}, which can't be seen"
  with_tool(() => {
    expect run_command("- --text", input: split) == refusal(1, "line 2: {problem}")
    expect run_command("-", input: in_group) == refusal(1, "line 3: {problem}")
  })
}

test "a comment can't pass for a failure by rubbing out its #" with scenarios {
  expect_mistake(
    "rack A: a\nrack B: b\ngroup g: a b\n#\u{8}failed: A\n",
    "line 4: a comment has a character that can't be printed",
  )
}

test "the text has a right-to-left name just as it was written" with scenarios {
  alef = "\u{5d0}"
  input = "rack {alef}: x\nrack 2: b\nrack 3:\ngroup g: x b\nspare 3: 1\nfailed: {alef}\n"
  stdout = """
    Failed: rack {alef}
    1 block missing: 1 rebuilt in 1 wave, 0 stuck under this method
    1 block fetched, 1 across racks (each block counts once)
    Spare room: 1 moved, 0 of them crowded, 0 with no room

    Wave 1: 1 repair, 1 new fetch
      x from rack {alef} to rack 3, by group g
        from other racks: b

    Spare room used
      rack 3: 1 of 1

    """

  expect_text(input, stdout)
}

test "a wrong option exits with 2, and draws nothing" with scenarios {
  with_tool(() => {
    refused = run_command(each("in --fail-rack A", "in --failed", "in --standby", "--text"))
    expect refused.exit_code == 2 and refused.stdout == "" and refused.stderr != ""
  })
}

test "--out saves what would have been printed" with scenarios {
  with_tool(() => {
    expect run_command("in -o plan.svg") == CommandResult {}
    expect read_file("plan.svg") == run_command("in").stdout
    expect run_command("in -o nowhere/plan.svg").exit_code == 3
  })
}

test "--out may not name FILE, and a run that fails saves nothing" with scenarios {
  with_tool(() => {
    expect run_command("in -o ./in") == refusal(2, "--out would overwrite the input")
    expect run_command("- -o in", input: "nonsense").exit_code == 1
    expect read_file("in") == mirror
  })
}

test "an input that is refused neither makes nor changes the file that --out names" with scenarios {
  input = each("", "rack A: x\nrack a: y", "rack A: a failed:A")
  options = each("", "--text", "--failed A")
  scenarios.run(main, autostart: false, files: [("last", "the last plan")], () => {
    for out in ["last", "new"] {
      refused = run_command("- -o {out} {options}", input: input)
      expect refused.exit_code == 1 and refused.stdout == ""
    }

    expect read_file("last") == "the last plan"
    expect read_file("new") is none
  })
}

test "--out may not name the file that standard input came from" with scenarios {
  with_tool(() => {
    expect run_command("- -o in", input: mirror) == refusal(2, "--out would overwrite the input")
    expect read_file("in") == mirror
  })
}

const example: [u8] = embed "../examples/two-racks.txt"
const example_picture: [u8] = embed "../examples/two-racks.svg"
const spare_example: [u8] = embed "../examples/spare-room.txt"
const spare_picture: [u8] = embed "../examples/spare-room.svg"

// After a change to the drawing, save the examples' pictures again, and look at them.
test "the pictures in README.md are the ones that its examples make" with scenarios {
  with_tool(() => {
    expect run_command("-", input: example.utf8_lossy()).stdout.bytes == example_picture
    expect run_command("-", input: spare_example.utf8_lossy()).stdout.bytes == spare_picture
  })
}
