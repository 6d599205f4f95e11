import ./samples {
  cluster_of, random_cluster, random_cluster_with_room, random_cluster_with_standby,
}

// Describes what happens to each missing block, as in "a: g in 1".
fn outcome(text: Str) -> List<Text> {
  cluster = cluster_of(text)
  var lines = List<Text>()
  for block, fate in fates_of(cluster) {
    name = cluster.blocks[block].name
    match fate {
      :survived => {}
      :rebuilt(wave, group, _) => lines.push("{name}: {cluster.groups[group].name} in {wave}")
      :stuck => lines.push("{name}: stuck")
    }
  }

  lines
}

test "one repair unlocks the next, a wave later" {
  expect outcome("rack A: a b c; rack S: s; failed: A; group f: s a; group g: a b; group h: b c")
    == ["a: f in 1", "b: g in 2", "c: h in 3"]
}

test "a group with two members missing repairs neither" {
  expect outcome("rack A: a b; rack S: s; failed: A; group g: a b s") == ["a: stuck", "b: stuck"]
}

test "a missing block that is in no group is stuck" {
  expect outcome("rack A: a; failed: A") == ["a: stuck"]
}

test "with no failure, or no blocks, there is nothing to do" {
  expect outcome(each("rack A: a b; group g: a b", "rack A:; failed: A", "rack A:")).is_empty()
}

test "a larger group wins if fewer of its members are in other racks" {
  text = """
    rack A: a b c; rack S: s t; failed: A; group ma: a s; group mb: b s
    group small: c a t; group large: c a b t; group local: c a b
    """
  expect outcome(text).last() == "c: local in 2"
  expect outcome(text.replace("small: c a t", "small: c a s t").replace("local: c", "other: s"))
      .last()
    == "c: large in 2"
}

test "a tie goes to blocks that are already fetched, and then to the first group" {
  expect outcome("""
    rack A: a b; rack S: s t u; failed: A
    group at: a t; group au: a u; group bs: b s; group bt: b t
    """)
    == ["a: at in 1", "b: bt in 1"]
}

test "a block doesn't wait for a cheaper group" {
  expect outcome("rack A: a b; rack S: s t; failed: A; group f: a s; group g: a b; group h: b s t")
    == ["a: f in 1", "b: h in 1"]
}

// The spec's method done the slow way: every wave tries every rack and every group for every
// missing block. `racks` says where each block is.
fn model(cluster: Cluster) -> List<Fate> {
  var fates = List.filled(cluster.blocks.size, Fate.survived), reads = List<BlockId>()
  var racks = cluster.blocks.map(block => block.rack)
  for id, block in cluster.blocks {
    if cluster.racks[block.rack].has_failed { fates[id] = :stuck }
  }

  for wave in 1..=cluster.blocks.size {
    at_start = copy fates
    for id in 0..cluster.blocks.size {
      usable = groups_where(cluster, members => {
        members.filter(member => at_start[member] == :stuck) == [id]
      })

      if usable.is_empty() { continue }
      move = model_move(cluster, id, usable, racks)
      if move is some(made) { racks[id] = made.rack }

      var choices = List<(Int, Int, GroupId)>()
      for group in usable {
        others = cluster.groups[group].members.filter(member => member != id)
        far = others.filter(member => racks[member] != racks[id])
        choices.push((far.size, others.count(member => not reads.has(member)), group))
      }

      (_, _, best) = choices.sorted()[0]
      fates[id] = :rebuilt(wave, best, move)
      reads += cluster.groups[best].members.filter(member => member != id)
    }
  }

  fates
}

fn groups_where(cluster: Cluster, is_wanted: fn([BlockId]) -> Bool) -> List<GroupId> {
  ids = List.filled_by(cluster.groups.size, id => GroupId(id))
  ids.filter(id => is_wanted(cluster.groups[id].members))
}

fn model_move(cluster: Cluster, block: BlockId, usable: [GroupId], racks: [RackId]) -> Move? {
  var choices = List<(Int, Int, Int, RackId)>()
  for id, rack in cluster.racks {
    arrivals = racks.count(other => other == id) - cluster.blocks.count(other => other.rack == id)
    room_left = (rack.spare else 0) - arrivals
    if rack.has_failed or room_left == 0 { continue }

    own_groups = cluster.groups.filter(group => group.members.has(block))
    crowding = own_groups.flat_map(group => group.members).count(member => racks[member] == id)
    costs = usable.map(group => {
      cluster.groups[group].members.count(member => member != block and racks[member] != id)
    })

    choices.push((crowding, costs.sorted()[0], -room_left, id))
  }

  // The standby rack comes ahead of every other that is as crowded.
  (least, _, _, usual) = try choices.sorted().first()
  standby = choices.first_where(choice => cluster.standby == choice.3 and choice.0 == least)
  rack = if standby is some(choice) { choice.3 } else { usual }
  crowds = groups_where(cluster, members => {
    members.has(block) and members.any(member => racks[member] == rack)
  })

  Move { rack, crowds }
}

fn fates_checked_by_model(cluster: Cluster) -> List<Fate> {
  fates = fates_of(cluster)
  expect fates == model(cluster)
  fates
}

test "matches a slow model, with and without spare room and a standby rack" {
  set_time_limit(120s)
  var plain = List<Fate>(), roomy = List<Fate>(), changed_by_standby = 0
  for index in 0..2_000 {
    seed = u64(index)
    plain += fates_checked_by_model(random_cluster(seed))
    with_room = fates_checked_by_model(random_cluster_with_room(seed))
    with_standby = fates_checked_by_model(random_cluster_with_standby(seed))
    if with_standby != with_room { changed_by_standby += 1 }
    roomy += with_room
  }

  // The samples have to reach the cases that matter.
  expect plain.any(fate => fate is :rebuilt(wave, _, _) and wave >= 6)
  expect plain.count(fate => fate is :stuck) >= 1_000
  expect roomy.count(fate => fate is :rebuilt(_, _, some(move)) and move.crowds.is_empty()) >= 1_000
  expect roomy.count(fate => fate is :rebuilt(_, _, some(move)) and move.crowds.size > 0) >= 1_000
  expect roomy.count(fate => fate is :rebuilt(_, _, none)) >= 1_000
  expect changed_by_standby >= 100
}

test "a standby rack that has failed, or has no room, changes nothing" {
  cluster = random_cluster_with_room(u64(each(0..300)))
  for id, rack in cluster.racks {
    if rack.has_failed or (rack.spare else 0) == 0 {
      expect fates_of(Cluster { ..cluster, standby: id }) == fates_of(cluster)
    }
  }
}
