import ./samples { cluster_of, random_cluster }

// Describes what happens to each missing block, as in "a: g in 1".
fn outcome(text: Str) -> List<Text> {
  cluster = cluster_of(text)
  var lines = List<Text>()
  for block, fate in fates_of(cluster) {
    name = cluster.blocks[block].name
    match fate {
      :survived => {}
      :rebuilt(wave, group) => lines.push("{name}: {cluster.groups[group].name} in {wave}")
      :stuck => lines.push("{name}: stuck")
    }
  }

  lines
}

test "one repair unlocks the next, a wave later" {
  expect outcome("rack A: a b c; rack S: s; failed: A; group f: s a; group g: a b; group h: b c")
    == ["a: f in 1", "b: g in 2", "c: h in 3"]
}

test "a group with two members missing repairs neither" {
  expect outcome("rack A: a b; rack S: s; failed: A; group g: a b s") == ["a: stuck", "b: stuck"]
}

test "a missing block that is in no group is stuck" {
  expect outcome("rack A: a; failed: A") == ["a: stuck"]
}

test "with no failure, or no blocks, there is nothing to do" {
  expect outcome(each("rack A: a b; group g: a b", "rack A:; failed: A", "rack A:")).is_empty()
}

test "a larger group wins if fewer of its members are in other racks" {
  text = """
    rack A: a b c; rack S: s t; failed: A; group ma: a s; group mb: b s
    group small: c a t; group large: c a b t; group local: c a b
    """
  expect outcome(text).last() == "c: local in 2"
  expect outcome(text.replace("small: c a t", "small: c a s t").replace("local: c", "other: s"))
      .last()
    == "c: large in 2"
}

test "a tie goes to blocks that are already fetched, and then to the first group" {
  expect outcome("""
    rack A: a b; rack S: s t u; failed: A
    group at: a t; group au: a u; group bs: b s; group bt: b t
    """)
    == ["a: at in 1", "b: bt in 1"]
}

test "a block doesn't wait for a cheaper group" {
  expect outcome("rack A: a b; rack S: s t; failed: A; group f: a s; group g: a b; group h: b s t")
    == ["a: f in 1", "b: h in 1"]
}

// The spec's method done the slow way: every wave tries every group for every missing block.
fn model(cluster: Cluster) -> List<Fate> {
  var fates = List.filled(cluster.blocks.size, Fate.survived), reads = List<BlockId>()
  for id, block in cluster.blocks {
    if cluster.racks[block.rack].has_failed { fates[id] = :stuck }
  }

  for wave in 1..=cluster.blocks.size {
    at_start = copy fates
    for id, block in cluster.blocks {
      var choices = List<(Int, Int, GroupId)>()
      for group_id, group in cluster.groups {
        if group.members.filter(member => at_start[member] == :stuck) != [id] { continue }
        others = group.members.filter(member => member != id)
        far = others.filter(member => cluster.blocks[member].rack != block.rack)
        choices.push((far.size, others.count(member => not reads.has(member)), group_id))
      }

      (_, _, best) = choices.sorted().first() else continue
      fates[id] = :rebuilt(wave, best)
      reads += cluster.groups[best].members.filter(member => member != id)
    }
  }

  fates
}

test "matches a slow model" {
  var deepest = 0, stuck_count = 0
  for seed in 0..2_000 {
    cluster = random_cluster(u64(seed))
    fates = fates_of(cluster)
    expect fates == model(cluster)

    for fate in fates {
      if fate is :rebuilt(wave, _) { deepest = max(deepest, wave) }
      if fate is :stuck { stuck_count += 1 }
    }
  }

  // The samples have to reach the cases that matter.
  expect deepest >= 6 and stuck_count >= 1_000
}
