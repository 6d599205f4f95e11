import ./expected { Expected }
import ./samples { cluster_of, each_cluster }

test "lists each wave's repairs and what they read" {
  cluster = cluster_of("""
    rack A: a b; rack B: c; rack S: s t; failed: A B
    group f: a s t; group g: a b s; group h: b c
    """)

  expect text_of(Plan(cluster)) == """
    Failed: racks A, B
    3 blocks missing: 3 rebuilt in 3 waves, 0 stuck under this method
    4 blocks fetched, 3 across racks (each block counts once)

    Wave 1: 1 repair, 2 new fetches
      a in rack A, by group f
        from other racks: s t

    Wave 2: 1 repair, 1 new fetch
      b in rack A, by group g
        from other racks: s
        from the same rack: a

    Wave 3: 1 repair, 1 new fetch
      c in rack B, by group h
        from other racks: b

    """
}

test "a move gives both racks and the groups that it crowds, and is read from its new rack" {
  cluster = cluster_of("""
    rack A: a b c; rack S: s; failed: A; spare S: 2
    group f: a s; group g: b a; group h: c b a
    """)

  expect text_of(Plan(cluster)).contains("""
    Wave 1: 1 repair, 1 new fetch
      a from rack A to rack S, by group f
        from the same rack: s
        crowds: f

    Wave 2: 1 repair, 1 new fetch
      b from rack A to rack S, by group g
        from the same rack: a
        crowds: g h

    Wave 3: 1 repair, 1 new fetch
      c in rack A, by group h
        from other racks: b a

    """)
}

test "a spare line on a failed rack gives the fourth line, but no list of room" {
  text = text_of(Plan(cluster_of("rack A: a; rack S: s; failed: A; group g: a s; spare A: 5")))
  expect text.lines()[3] == "Spare room: 0 moved, 0 of them crowded, 1 with no room"
  expect text.ends_with("  a in rack A, by group g\n    from other racks: s\n")
}

test "the numbers of spare room have commas" {
  var input = "rack S: s; failed: A; spare S: 1001"
  for id in 0..2_003 { input.add("; rack A: b{id}; group g{id}: b{id} s") }

  text = text_of(Plan(cluster_of(input)))
  expect text.lines()[3] == "Spare room: 1,001 moved, 1,001 of them crowded, 1,002 with no room"
  expect text.ends_with("\nSpare room used\n  rack S: 1,001 of 1,001\n")
}

test "says so if nothing failed" {
  expect text_of(Plan(cluster_of("rack A: a"))) == """
    No rack has failed
    0 blocks missing: 0 rebuilt in 0 waves, 0 stuck under this method
    0 blocks fetched, 0 across racks (each block counts once)

    """
}

test "lists what is stuck, without calling it lost" {
  cluster = cluster_of("rack A: a b c; rack S: s; failed: A; group f: a b s; group g: b a")
  expect text_of(Plan(cluster)) == """
    Failed: rack A
    3 blocks missing: 0 rebuilt in 0 waves, 3 stuck under this method
    0 blocks fetched, 0 across racks (each block counts once)

    Stuck under this method
      No group here has exactly one member missing, so repair from one group at a time stops.
      Solving several groups together, or another copy, may still recover these blocks.

    Knot 1: 2 blocks bound by 2 groups
      a in rack A
      b in rack A
      group f has 2 of 3 missing: a b
      group g has 2 of 2 missing: b a

    In no parity group
      c in rack A

    """
}

test "every line agrees with the fates" {
  cluster = each_cluster(300)
  expect text_of(Plan(cluster)) == Expected(cluster).report()
}
