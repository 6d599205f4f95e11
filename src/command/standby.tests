// How --standby changes the choice of rack.
import server/scenarios { CommandResult, read_file, run_command }
import /src/expected { Expected }
import /src/main { expect_text, refusal, with_tool }
import /src/picture
import /src/plan { Plan }
import /src/samples { description_of, random_cluster_with_standby }

const hall = """
  rack A: a1 a2
  rack B: b1 b2
  rack C: c1 c2
  rack D: d1
  rack S:
  group g: a1 b1 c1
  group h: a2 b2 c2
  spare D: 9
  spare S: 3
  failed: A

  """

test "blocks go to the standby rack first, and the last --standby counts" with scenarios {
  stdout = """
    Failed: rack A
    2 blocks missing: 2 rebuilt in 1 wave, 0 stuck under this method
    4 blocks fetched, 4 across racks (each block counts once)
    Spare room: 2 moved, 0 of them crowded, 0 with no room

    Wave 1: 2 repairs, 4 new fetches
      a1 from rack A to rack S, by group g
        from other racks: b1 c1
      a2 from rack A to rack S, by group h
        from other racks: b2 c2

    Spare room used
      rack D: 0 of 9
      rack S: 2 of 3

    """

  options = each("--standby S", "--standby D --standby S", "--standby nowhere --standby S")
  expect_text(hall, stdout, options)
}

test "once the standby rack is full, blocks choose among the others" with scenarios {
  input = """
    rack A: a1 a2 a3 a4
    rack B: b1 b2
    rack C: c1 c2
    rack D:
    rack S:
    group g: a1 a3 b1
    group h: a2 b2 c1
    group i: a3 c2
    group j: a4 b1 c1
    spare D: 5
    spare S: 2
    failed: A

    """

  stdout = """
    Failed: rack A
    4 blocks missing: 4 rebuilt in 2 waves, 0 stuck under this method
    5 blocks fetched, 5 across racks (each block counts once)
    Spare room: 4 moved, 0 of them crowded, 0 with no room

    Wave 1: 3 repairs, 4 new fetches
      a2 from rack A to rack S, by group h
        from other racks: b2 c1
      a3 from rack A to rack S, by group i
        from other racks: c2
      a4 from rack A to rack D, by group j
        from other racks: b1 c1

    Wave 2: 1 repair, 1 new fetch
      a1 from rack A to rack D, by group g
        from other racks: a3 b1

    Spare room used
      rack D: 2 of 5
      rack S: 2 of 2

    """

  expect_text(input, stdout, options: "--standby S")
}

test "a block moves to an equally crowded standby rack, though that takes more reads"
    with scenarios {
  input = """
    rack A: x
    rack B: b1
    rack C: c1 c2
    rack S: s1
    group g: x b1
    group h: x s1 c1 c2
    spare B: 1
    spare S: 1
    failed: A

    """

  stdout = """
    Failed: rack A
    1 block missing: 1 rebuilt in 1 wave, 0 stuck under this method
    1 block fetched, 1 across racks (each block counts once)
    Spare room: 1 moved, 1 of them crowded, 0 with no room

    Wave 1: 1 repair, 1 new fetch
      x from rack A to rack S, by group g
        from other racks: b1
        crowds: h

    Spare room used
      rack B: 0 of 1
      rack S: 1 of 1

    """

  expect_text(input, stdout, options: "--standby S")
}

test "a block passes over the standby rack for a less crowded one" with scenarios {
  input = """
    rack A: x y z
    rack B: p q r
    rack D:
    rack S:
    group gx: x p
    group gy: y q
    group gz: z r
    group pair: x y
    spare D: 9
    spare S: 3
    failed: A

    """

  stdout = """
    Failed: rack A
    3 blocks missing: 3 rebuilt in 1 wave, 0 stuck under this method
    3 blocks fetched, 3 across racks (each block counts once)
    Spare room: 3 moved, 0 of them crowded, 0 with no room

    Wave 1: 3 repairs, 3 new fetches
      x from rack A to rack S, by group gx
        from other racks: p
      y from rack A to rack D, by group gy
        from other racks: q
      z from rack A to rack S, by group gz
        from other racks: r

    Spare room used
      rack D: 1 of 9
      rack S: 2 of 3

    """

  expect_text(input, stdout, options: "--standby S")
}

test "a block that moved to the standby rack in an earlier wave crowds it" with scenarios {
  input = """
    rack A: x y
    rack B: b
    rack C: c
    rack D:
    rack S:
    group g: x b
    group h: x y c
    spare D: 9
    spare S: 9
    failed: A

    """

  stdout = """
    Failed: rack A
    2 blocks missing: 2 rebuilt in 2 waves, 0 stuck under this method
    3 blocks fetched, 3 across racks (each block counts once)
    Spare room: 2 moved, 0 of them crowded, 0 with no room

    Wave 1: 1 repair, 1 new fetch
      x from rack A to rack S, by group g
        from other racks: b

    Wave 2: 1 repair, 2 new fetches
      y from rack A to rack D, by group h
        from other racks: x c

    Spare room used
      rack D: 1 of 9
      rack S: 1 of 9

    """

  expect_text(input, stdout, options: "--standby S")
}

test "--standby gives a rack no room" with scenarios {
  input = """
    rack A: a1
    rack B: b1
    rack S:
    group g: a1 b1
    failed: A

    """

  stdout = """
    Failed: rack A
    1 block missing: 1 rebuilt in 1 wave, 0 stuck under this method
    1 block fetched, 1 across racks (each block counts once)

    Wave 1: 1 repair, 1 new fetch
      a1 in rack A, by group g
        from other racks: b1

    """

  expect_text(input, stdout, options: "--standby S")
}

test "a standby rack that has failed takes no block" with scenarios {
  stdout = """
    Failed: racks A, S
    2 blocks missing: 2 rebuilt in 1 wave, 0 stuck under this method
    4 blocks fetched, 4 across racks (each block counts once)
    Spare room: 2 moved, 0 of them crowded, 0 with no room

    Wave 1: 2 repairs, 4 new fetches
      a1 from rack A to rack D, by group g
        from other racks: b1 c1
      a2 from rack A to rack D, by group h
        from other racks: b2 c2

    Spare room used
      rack D: 2 of 9

    """

  expect_text(hall, stdout, options: "--standby S --failed A,S")
}

test "an unknown standby rack is reported after a mistake in the input or in --failed"
    with scenarios {
  mistaken = "rack A: a1\nrack B: b1\nrack S:\ngroup g: a1 b1\nfailed: A\nspare Q: 1\n"
  with_tool(() => {
    expect run_command("- --text --standby Z", input: mistaken)
      == refusal(1, "line 6: there is no rack Q")
    expect run_command("- --text --standby s --failed Z", input: hall)
      == refusal(2, "--failed: there is no rack \"Z\"")

    for options in ["--text", "--failed B", "-o new"] {
      expect run_command("- {options} --standby s", input: hall)
        == refusal(2, "--standby: there is no rack \"s\"")
    }

    expect read_file("new") is none
  })
}

test "the text and the picture are of the plan with the standby rack that is named" with scenarios {
  cluster = random_cluster_with_standby(u64(each(0..30)))
  standby = cluster.racks[cluster.standby else panic("the sample has a standby")].name
  input = description_of(cluster)
  with_tool(() => {
    expect run_command("- --text --standby {standby}", input: input)
      == CommandResult { stdout: Expected(cluster).report() }
    expect run_command("- --standby {standby}", input: input)
      == CommandResult { stdout: picture.svg_of(Plan(cluster)) }
  })
}

test "the picture shows a move to the standby rack like any other" with scenarios {
  with_tool(() => {
    // With no room in the standby, rack D takes both blocks whether or not it's named.
    full = hall.replace("spare S: 3", "spare S: 0")
    expect run_command("- --standby {each("D", "S")}", input: full) == run_command("-", input: full)
    expect run_command("- --standby S", input: hall).stdout.count(">A → S<") == 2
  })
}
