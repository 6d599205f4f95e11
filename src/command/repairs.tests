// Which group the command rebuilds a block from, and how it lists the blocks that are stuck.
import server/scenarios
import /src/main { expect_text }

test "a repair prefers few cross-rack reads, then few new fetches, then the first group"
    with scenarios {
  input = """
    rack A: a b c
    rack B: d
    rack S: s t u
    group at: a t
    group au: a u
    group bs: b s
    group bt: b t
    group small: c a s
    group local: c a b
    group last: d c
    failed: A B

    """

  stdout = """
    Failed: racks A, B
    4 blocks missing: 4 rebuilt in 3 waves, 0 stuck under this method
    4 blocks fetched, 2 across racks (each block counts once)

    Wave 1: 2 repairs, 1 new fetch
      a in rack A, by group at
        from other racks: t
      b in rack A, by group bt
        from other racks: t

    Wave 2: 1 repair, 2 new fetches
      c in rack A, by group local
        from the same rack: a b

    Wave 3: 1 repair, 1 new fetch
      d in rack B, by group last
        from other racks: c

    """

  expect_text(input, stdout)
}

test "knots follow the order of their blocks, and a group's members keep their own" with scenarios {
  input = """
    rack A: c a b d r lone
    rack S: s
    group f: a b r s
    group g: d c r s
    group h: r s
    group i: b a
    failed: A

    """

  stdout = """
    Failed: rack A
    6 blocks missing: 1 rebuilt in 1 wave, 5 stuck under this method
    1 block fetched, 1 across racks (each block counts once)

    Wave 1: 1 repair, 1 new fetch
      r in rack A, by group h
        from other racks: s

    Stuck under this method
      No group here has exactly one member missing, so repair from one group at a time stops.
      Solving several groups together, or another copy, may still recover these blocks.

    Knot 1: 2 blocks bound by 1 group
      c in rack A
      d in rack A
      group g has 2 of 4 missing: d c

    Knot 2: 2 blocks bound by 2 groups
      a in rack A
      b in rack A
      group f has 2 of 4 missing: a b
      group i has 2 of 2 missing: b a

    In no parity group
      lone in rack A

    """

  expect_text(input, stdout)
}
