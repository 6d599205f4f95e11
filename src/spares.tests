import ./samples { cluster_of }

// Finds a place for each block of rack A in turn, and describes it, as in "C crowds g". Any group
// counts as usable unless its name begins with "late".
fn places(text: Str, standby: Str? = none) -> List<Text> {
  var cluster = cluster_of("failed: A; {text}")
  if standby is some(name) { cluster.set_standby(name) }
  groups_of = cluster.groups_by_block()
  var spares = Spares(cluster, groups_of), found = List<Text>()
  for block, groups in groups_of {
    if cluster.rack_of(block).name != "A" { continue }
    usable = groups.filter(group => not cluster.groups[group].name.starts_with("late"))
    found.push(match spares.take_place(groups, usable, cluster) {
      some(move) => {
        crowds = move.crowds.map(group => " crowds {cluster.groups[group].name}")
        cluster.racks[move.rack].name + crowds.join("")
      }
      none => "no room"
    })
  }

  found
}

test "only a live rack with room left takes a block" {
  racks = "rack A: x y; rack B:; rack C:; rack S: s; group g: x s; group h: y s"
  expect places(racks) == ["no room", "no room"]
  expect places("{racks}; spare A: 9; spare B: 0") == ["no room", "no room"]
  expect places("{racks}; spare B: 9; spare C: 1; failed: B") == ["C", "no room"]
}

test "crowding comes first, and counts every member of every group" {
  expect places("""
    rack A: x; rack B: b1 b2 b3; rack C: c1 c2; spare B: 9; spare C: 1
    group late: x c1; group g: x b1 b2 b3 c2
    """)
    == ["C crowds late crowds g"]
}

test "a block that shares two groups with the missing one counts twice" {
  expect places("""
    rack A: x; rack B: b; rack C: c; spare B: 9; spare C: 1
    group g: x b c; group late: x b
    """)
    == ["C crowds g"]
}

test "a block that has moved crowds its new rack" {
  expect places("""
    rack A: x y z; rack B:; rack C:; rack S: s; spare B: 9; spare C: 1
    group f: x s; group g: y s; group h: z s; group late: x y z
    """)
    == ["B", "C", "B crowds late"]
}

test "between equally crowded racks, the reads of a group that is usable now decide" {
  expect places("""
    rack A: x; rack B: b; rack C: c; rack S: s; spare B: 9; spare C: 1
    group late: x b; group g: x c s
    """)
    == ["C crowds g"]
}

test "then the most room left decides, and then the order of the rack lines" {
  expect places("""
    spare B: 2; spare C: 1; spare D: 2; rack A: w x y z; rack C:; rack D:; rack B:; rack S: s
    group e: w s; group f: x s; group g: y s; group h: z s
    """)
    == ["D", "B", "C", "D"]
}

test "the standby rack is filled first, though it comes last and has the least room" {
  text = """
    rack A: w x y z; rack B:; rack C:; rack S: s; rack T:; spare B: 8; spare C: 9; spare T: 2
    group e: w s; group f: x s; group g: y s; group h: z s
    """
  expect places(text) == ["C", "B", "C", "B"]
  expect places(text, standby: "T") == ["T", "T", "C", "B"]
}

test "the standby rack wins over an equally crowded one with fewer reads" {
  text = """
    rack A: x; rack B: b; rack S: s; rack T: t; spare B: 1; spare T: 1
    group g: x b s; group late: x t
    """
  expect places(text) == ["B crowds g"]
  expect places(text, standby: "T") == ["T crowds late"]
}

test "a block passes over the standby rack only while another with room is less crowded" {
  text = """
    rack A: w x y z; rack B:; rack S: s; rack T:; spare B: 1; spare T: 9
    group e: w s; group f: x s; group g: y s; group h: z s; group late: w x z
    """
  expect places(text, standby: "T") == ["T", "B", "T", "T crowds late"]
}
