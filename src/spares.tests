import ./samples { cluster_of }

// Finds a place for each block of rack A in turn, and describes it, as in "C crowds g". Any group
// counts as usable unless its name begins with "late".
fn places(text: Str) -> List<Text> {
  cluster = cluster_of("failed: A; {text}")
  groups_of = cluster.groups_by_block()
  var spares = Spares(cluster, groups_of), found = List<Text>()
  for block, groups in groups_of {
    if cluster.rack_of(block).name != "A" { continue }
    usable = groups.filter(group => not cluster.groups[group].name.starts_with("late"))
    found.push(match spares.take_place(groups, usable, cluster) {
      some(move) => {
        crowds = move.crowds.map(group => " crowds {cluster.groups[group].name}")
        cluster.racks[move.rack].name + crowds.join("")
      }
      none => "no room"
    })
  }

  found
}

test "only a live rack with room left takes a block" {
  racks = "rack A: x y; rack B:; rack C:; rack S: s; group g: x s; group h: y s"
  expect places(racks) == ["no room", "no room"]
  expect places("{racks}; spare A: 9; spare B: 0") == ["no room", "no room"]
  expect places("{racks}; spare B: 9; spare C: 1; failed: B") == ["C", "no room"]
}

test "crowding comes first, and counts every member of every group" {
  expect places("""
    rack A: x; rack B: b1 b2 b3; rack C: c1 c2; spare B: 9; spare C: 1
    group late: x c1; group g: x b1 b2 b3 c2
    """)
    == ["C crowds late crowds g"]
}

test "a block that shares two groups with the missing one counts twice" {
  expect places("""
    rack A: x; rack B: b; rack C: c; spare B: 9; spare C: 1
    group g: x b c; group late: x b
    """)
    == ["C crowds g"]
}

test "a block that has moved crowds its new rack" {
  expect places("""
    rack A: x y z; rack B:; rack C:; rack S: s; spare B: 9; spare C: 1
    group f: x s; group g: y s; group h: z s; group late: x y z
    """)
    == ["B", "C", "B crowds late"]
}

test "between equally crowded racks, the reads of a group that is usable now decide" {
  expect places("""
    rack A: x; rack B: b; rack C: c; rack S: s; spare B: 9; spare C: 1
    group late: x b; group g: x c s
    """)
    == ["C crowds g"]
}

test "then the most room left decides, and then the order of the rack lines" {
  expect places("""
    spare B: 2; spare C: 1; spare D: 2; rack A: w x y z; rack C:; rack D:; rack B:; rack S: s
    group e: w s; group f: x s; group g: y s; group h: z s
    """)
    == ["D", "B", "C", "D"]
}
