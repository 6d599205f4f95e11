// Which rack the command moves a block to, when racks have spare room.
import server/scenarios
import /src/main { expect_text }

test "a block moves to the least crowded rack, however little room that has" with scenarios {
  input = """
    rack A: x
    rack B: b1 b2
    rack C: c
    rack D: d1 d2 d3
    rack E:
    group g: x b1 b2
    group h: x c d1 d2 d3
    spare B: 5000
    spare C: 9
    spare E: 1
    failed: A

    """

  stdout = """
    Failed: rack A
    1 block missing: 1 rebuilt in 1 wave, 0 stuck under this method
    2 blocks fetched, 2 across racks (each block counts once)
    Spare room: 1 moved, 0 of them crowded, 0 with no room

    Wave 1: 1 repair, 2 new fetches
      x from rack A to rack E, by group g
        from other racks: b1 b2

    Spare room used
      rack B: 0 of 5,000
      rack C: 0 of 9
      rack E: 1 of 1

    """

  expect_text(input, stdout)
}

test "between equally crowded racks, a block moves to the one with the fewest reads"
    with scenarios {
  input = """
    rack A: x
    rack B: b1
    rack C: c1
    rack D: d1 d2 d3 d4 d5
    group wide: x b1 d1 d2 d3
    group far: x d4 d5
    group near: x c1 d1
    spare B: 7
    spare C: 1
    failed: A

    """

  stdout = """
    Failed: rack A
    1 block missing: 1 rebuilt in 1 wave, 0 stuck under this method
    2 blocks fetched, 1 across racks (each block counts once)
    Spare room: 1 moved, 1 of them crowded, 0 with no room

    Wave 1: 1 repair, 2 new fetches
      x from rack A to rack C, by group near
        from other racks: d1
        from the same rack: c1
        crowds: near

    Spare room used
      rack B: 0 of 7
      rack C: 1 of 1

    """

  expect_text(input, stdout)
}

test "blocks go to the most room left and then the first rack, but keep away from their groups"
    with scenarios {
  input = """
    spare E: 2
    spare D: 2
    spare F: 1
    rack A: x y z w
    rack B: p q r s
    rack F:
    rack D:
    rack E:
    group gx: x p
    group gy: y q
    group gz: z r
    group gw: w s
    group pair: x w
    failed: A

    """

  stdout = """
    Failed: rack A
    4 blocks missing: 4 rebuilt in 1 wave, 0 stuck under this method
    4 blocks fetched, 4 across racks (each block counts once)
    Spare room: 4 moved, 0 of them crowded, 0 with no room

    Wave 1: 4 repairs, 4 new fetches
      x from rack A to rack D, by group gx
        from other racks: p
      y from rack A to rack E, by group gy
        from other racks: q
      z from rack A to rack F, by group gz
        from other racks: r
      w from rack A to rack E, by group gw
        from other racks: s

    Spare room used
      rack F: 1 of 1
      rack D: 1 of 2
      rack E: 2 of 2

    """

  expect_text(input, stdout)
}

test "once the room runs out, a block is rebuilt in its own rack, and stuck blocks use none"
    with scenarios {
  input = """
    rack A: k1 k2 z y x tmp
    rack B: s t
    rack C:
    group g1: x s
    group g2: y x t
    group g3: z y
    group knot: k1 k2 s
    spare A: 10
    spare B: 0
    spare C: 2
    failed: A

    """

  stdout = """
    Failed: rack A
    6 blocks missing: 3 rebuilt in 3 waves, 3 stuck under this method
    4 blocks fetched, 3 across racks (each block counts once)
    Spare room: 2 moved, 1 of them crowded, 1 with no room

    Wave 1: 1 repair, 1 new fetch
      x from rack A to rack C, by group g1
        from other racks: s

    Wave 2: 1 repair, 2 new fetches
      y from rack A to rack C, by group g2
        from other racks: t
        from the same rack: x
        crowds: g2

    Wave 3: 1 repair, 1 new fetch
      z in rack A, by group g3
        from other racks: y

    Spare room used
      rack B: 0 of 0
      rack C: 2 of 2

    Stuck under this method
      No group here has exactly one member missing, so repair from one group at a time stops.
      Solving several groups together, or another copy, may still recover these blocks.

    Knot 1: 2 blocks bound by 1 group
      k1 in rack A
      k2 in rack A
      group knot has 2 of 3 missing: k1 k2

    In no parity group
      tmp in rack A

    """

  expect_text(input, stdout)
}

test "--failed decides whose spare room is ignored" with scenarios {
  input = """
    rack A: a1
    rack B: b1 b2
    rack C: c1
    group g: a1 b1
    group h: b2 c1
    group both: a1 b1 c1
    spare A: 1
    spare B: 4
    failed: A

    """

  stdout = """
    Failed: rack B
    2 blocks missing: 2 rebuilt in 1 wave, 0 stuck under this method
    2 blocks fetched, 1 across racks (each block counts once)
    Spare room: 1 moved, 1 of them crowded, 1 with no room

    Wave 1: 2 repairs, 2 new fetches
      b1 from rack B to rack A, by group g
        from the same rack: a1
        crowds: g both
      b2 in rack B, by group h
        from other racks: c1

    Spare room used
      rack A: 1 of 1

    """

  expect_text(input, stdout, options: "--failed B")
}

test "the text has a right-to-left name just as it was written" with scenarios {
  alef = "\u{5d0}"
  input = "rack {alef}: x\nrack 2: b\nrack 3:\ngroup g: x b\nspare 3: 1\nfailed: {alef}\n"
  stdout = """
    Failed: rack {alef}
    1 block missing: 1 rebuilt in 1 wave, 0 stuck under this method
    1 block fetched, 1 across racks (each block counts once)
    Spare room: 1 moved, 0 of them crowded, 0 with no room

    Wave 1: 1 repair, 1 new fetch
      x from rack {alef} to rack 3, by group g
        from other racks: b

    Spare room used
      rack 3: 1 of 1

    """

  expect_text(input, stdout)
}
