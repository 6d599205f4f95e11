import ./samples {
  cluster_of, random_cluster, random_cluster_with_room, random_cluster_with_standby,
}

test "a block that feeds several repairs is counted once" {
  plan = Plan(cluster_of("""
    rack A: a b; rack B: c; rack S: s unread; failed: A B
    group f: a s; group g: b s; group h: c s
    """))

  expect plan.fetched.blocks.size == 1 and plan.fetched.across_racks.size == 1
  expect plan.waves[0].repairs.map(repair => repair.reads[0].is_repeat) == [false, true, true]
}

test "a block that is read in its own rack, and then from another, has crossed racks" {
  plan = Plan(cluster_of("""
    rack A: a b; rack B: c; rack S: s; failed: A B
    group f: a s; group g: a b; group h: a c
    """))

  expect plan.fetched.blocks.size == 2 and plan.fetched.across_racks.size == 2
}

// Gives the blocks real contents, with each group's parity kept beside it, and follows the plan.
test "following the plan restores the right contents, with the reads that it counts" {
  seed = u64(each(0..300))
  cluster =
    each(random_cluster(seed), random_cluster_with_room(seed), random_cluster_with_standby(seed))
  plan = Plan(cluster)
  contents = List.filled_by(cluster.blocks.size, block => u64(1) << block)
  parities = cluster.groups.map(group => group.members.sum(member => contents[member]))
  var disks = Map<BlockId, u64>(), reads = List<BlockId>(), far_reads = List<BlockId>()
  var racks = cluster.blocks.map(block => block.rack)
  for id, block in cluster.blocks {
    if not cluster.racks[block.rack].has_failed { disks[id] = contents[id] }
  }

  for wave in plan.waves {
    expect not wave.repairs.is_empty()
    at_start = copy disks
    for repair in wave.repairs {
      if plan.move_of(repair.block) is some(move) { racks[repair.block] = move.rack }
      var value = parities[repair.group]
      for source in repair.reads {
        is_far = racks[source.block] != racks[repair.block]
        expect source.is_cross_rack == is_far and source.is_repeat == reads.has(source.block)
        value ^= at_start[source.block]
        reads.push_unique(source.block)
        if is_far { far_reads.push_unique(source.block) }
      }

      expect value == contents[repair.block] and not disks.has(repair.block)
      disks[repair.block] = value
    }
  }

  expect disks.size + plan.stuck_count() == cluster.blocks.size
  expect plan.rebuilt_count() == plan.waves.sum(wave => wave.repairs.size)
  expect plan.fetched.blocks.size == reads.size
  expect plan.fetched.across_racks.size == far_reads.size
}

test "neither spare room nor a standby rack changes the waves or the knots" {
  seed = u64(each(0..300))
  plain = Plan(random_cluster(seed))
  other = Plan(each(random_cluster_with_room(seed), random_cluster_with_standby(seed)))
  expect other.leftovers == plain.leftovers
  expect other.waves.map(wave => wave.repairs.map(repair => repair.block))
    == plain.waves.map(wave => wave.repairs.map(repair => repair.block))
}
