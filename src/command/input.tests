// Which inputs the command refuses, and the ones like them that it accepts.
import server/scenarios { run_command, write_file }
import /src/main { expect_mistake, expect_text, refusal, with_tool }

test "an input with no racks is refused, with or without --failed" with scenarios {
  input = each("", "\u{feff}", " \r\n\n", "# rack A: a", "# exported inventory\n\nfailed:\n")
  options = each("", "--text", "--text --failed A")
  with_tool(() => {
    write_file("cluster.txt", input)
    expect run_command("- {options}", input: input) == refusal(1, "the input has no racks")
    expect run_command("cluster.txt {options}") == refusal(1, "the input has no racks")
  })
}

test "a mistake on a line is reported ahead of the lack of racks" with scenarios {
  with_tool(() => {
    expect run_command("- --text", input: "failed: A\n") == refusal(1, "line 1: there is no rack A")
    expect run_command("-", input: "\ngroup g: a b")
      == refusal(1, "line 2: block a isn't in any rack")
  })
}

test "a line that can't be read is reported first, then a rack's line, and then any other"
    with scenarios {
  (input, message) = each(
    (
      "rack A: a a\nshelf B: b #2\u{8}\n",
      "line 2: a comment has a character that can't be printed",
    ),
    ("group g: a nowhere\nrack A: a\nrack B: a\n", "line 3: block a is already in rack A"),
  )

  expect_mistake(input, message)
}

test "a rack with no blocks and no failure is enough for a plan" with scenarios {
  all_clear = """
    No rack has failed
    0 blocks missing: 0 rebuilt in 0 waves, 0 stuck under this method
    0 blocks fetched, 0 across racks (each block counts once)

    """

  expect_text("rack A:\n", all_clear)
}

test "a rack that is typed in two cases is refused at its later spelling" with scenarios {
  (input, message) = each(
    (
      "rack A: x\nrack a: y\ngroup g: x y\nfailed: A\n",
      "line 2: rack a differs from rack A only in case",
    ),
    (
      "group g: x y\nrack Hall-1: x\nrack B: y\nrack Hall-1: z\nrack hALL-1:\nrack hALL-1: w\n",
      "line 5: rack hALL-1 differs from rack Hall-1 only in case",
    ),
  )

  expect_mistake(input, message)
}

test "a failure that ran into a rack's line isn't read as a block" with scenarios {
  forms = "`rack NAME: BLOCKS`, `group NAME: BLOCKS`, `spare RACK: COUNT` or `failed: RACKS`"
  expect_mistake("rack B: b\nrack A: a failed:A\ngroup g: a b\n", "line 2: expected {forms}")
}

test "names that only resemble a failure or each other still get a plan" with scenarios {
  input = """
    rack r1: x failed
    rack r01: X osd:7 unfailed:1
    group g: x X
    group G: failed osd:7 unfailed:1
    failed: r1

    """

  stdout = """
    Failed: rack r1
    2 blocks missing: 2 rebuilt in 1 wave, 0 stuck under this method
    3 blocks fetched, 3 across racks (each block counts once)

    Wave 1: 2 repairs, 3 new fetches
      x in rack r1, by group g
        from other racks: X
      failed in rack r1, by group G
        from other racks: osd:7 unfailed:1

    """

  expect_text(input, stdout)
}

test "a no-break space after a rack's name doesn't hide its blocks from a failure" with scenarios {
  pasted = "rack A: a\nrack A\u{a0}: c\nrack B: b\ngroup g: a b c\nfailed: A\n"
  expect_mistake(pasted, "line 2: a name has U+00A0, which can't be seen")
}

test "a blank character in a name is refused with its code" with scenarios {
  code = each("FFFC", "2800", "FFF9", "FFFA", "FFFB", "1D159")
  blank = Char(u32(code.parse_digits(16) else panic("{code}")))
  split = "rack A: x\nrack A{blank}: y\ngroup g: x y\nfailed: A\n"
  in_group = "rack A: x # \u{fffc} is fine here\nrack B: y\ngroup g{blank}: x y\nfailed: A\n"
  problem = "a name has U+{code}, which can't be seen"
  with_tool(() => {
    expect run_command("- --text", input: split) == refusal(1, "line 2: {problem}")
    expect run_command("-", input: in_group) == refusal(1, "line 3: {problem}")
  })
}

test "a number that is written with a # isn't read as a comment" with scenarios {
  (input, options, line_number) = each(
    ("rack 1: x\nrack 2: y\ngroup g: x y\nfailed: 1, #2\n", "", 4),
    ("rack 1: x\nrack 2: y\ngroup g: x y\nfailed: #2\n", "", 4),
    ("failed:#2\nrack 1: x\nrack 2: y\ngroup g: x y\n", "--failed 1", 1),
    ("rack A: 1\nrack B: 2\nrack C: 3\n\ngroup g: 1 2 #3\nfailed: A\n", "", 5),
  )

  advice = "write a number without #, or put a space after # to begin a comment"
  expect_mistake(input, "line {line_number}: {advice}", options)
}

test "a comment can't pass for a failure by rubbing out its #" with scenarios {
  expect_mistake(
    "rack A: a\nrack B: b\ngroup g: a b\n#\u{8}failed: A\n",
    "line 4: a comment has a character that can't be printed",
  )
}

test "comments and names that only resemble a number with a # still get a plan" with scenarios {
  input = "#2 is back\n  #3 too\nrack A: disk#3 #old\r\nrack B: osd:#7 # 2\tshelves\n"
    + "group g: disk#3 osd:#7\nfailed: A #B"

  stdout = """
    Failed: rack A
    1 block missing: 1 rebuilt in 1 wave, 0 stuck under this method
    1 block fetched, 1 across racks (each block counts once)

    Wave 1: 1 repair, 1 new fetch
      disk#3 in rack A, by group g
        from other racks: osd:#7

    """

  expect_text(input, stdout)
}

test "a wrong spare line is refused with its number" with scenarios {
  (input, message) = each(
    (
      "rack A: a\nrack B: b\nspare B: 1,000\n",
      "line 3: spare room must be one number from 0 to 1000000000",
    ),
    ("spare B: 2\nrack A: a\nrack B: b\nspare B: 2\n", "line 4: rack B already has a spare line"),
    ("rack A: a\nrack B: b\nspare b: 2\nfailed: A\n", "line 3: there is no rack b"),
  )

  expect_mistake(input, message)
}
