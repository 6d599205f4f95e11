// What a plan has to say, as the terms of its claims. They share no code with it.
part of plan

spec fn knows_its_route(source: Read, target: BlockId, cluster: Cluster, fates: [Fate]) -> Bool {
  source.is_cross_rack == (site_of(source.block, cluster, fates) != site_of(target, cluster, fates))
}

spec fn reads_the_other_members(repair: Repair, cluster: Cluster, fates: [Fate]) -> Bool {
  group = cluster.groups.get(repair.group) else return false
  others = group.members.filter(member => member != repair.block)
  repair.reads.size == others.size and every at, source in repair.reads {
    source.block == others[at] and knows_its_route(source, repair.block, cluster, fates)
  }
}

spec fn follows_its_fate(repair: Repair, wave: Int, cluster: Cluster, fates: [Fate]) -> Bool {
  fates.get(repair.block) is some(:rebuilt(own_wave, group, _))
    and own_wave == wave
    and group == repair.group
    and reads_the_other_members(repair, cluster, fates)
}

// A wave's repairs are in the order of their blocks, so none of them is listed twice.
spec fn lists_only_the_repairs(waves: [Wave], cluster: Cluster, fates: [Fate]) -> Bool {
  every index, wave in waves {
    wave.number == index + 1 and every at, repair in wave.repairs {
      follows_its_fate(repair, wave.number, cluster, fates)
        and every earlier in 0..at { wave.repairs[earlier].block < repair.block }
    }
  }
}

spec fn lists_every_repair(waves: [Wave], fates: [Fate]) -> Bool {
  every block, fate in fates {
    if fate is :rebuilt(number, _, _) {
      1 <= number <= waves.size
        and any repair in waves[number - 1].repairs { repair.block == block }
    }
  }
}

// Whether `source` is read to rebuild `target`.
spec fn feeds(source: BlockId, target: Int, cluster: Cluster, fates: [Fate]) -> Bool {
  source != target
    and fates.get(target) is some(:rebuilt(_, id, _))
    and cluster.groups.get(id) is some(group)
    and group.members.has(source)
}

spec fn feeds_across_racks(source: BlockId, target: Int, cluster: Cluster, fates: [Fate]) -> Bool {
  feeds(source, target, cluster, fates)
    and site_of(source, cluster, fates) != site_of(target, cluster, fates)
}

spec fn holds_what_is_read(fetched: Fetched, cluster: Cluster, fates: [Fate]) -> Bool {
  (every source: BlockId {
    fetched.blocks.has(source)
      == any target in 0..fates.size { feeds(source, target, cluster, fates) }
  })
    and every source: BlockId {
      fetched.across_racks.has(source)
        == any target in 0..fates.size { feeds_across_racks(source, target, cluster, fates) }
    }
}

spec fn reads_of(repairs: [Repair]) -> [Read] { repairs.flat_map(repair => repair.reads) }
spec fn all_reads(waves: [Wave]) -> [Read] { waves.flat_map(wave => reads_of(wave.repairs)) }

// The first read of each block is its one new fetch.
spec fn marks_the_repeats(reads: [Read]) -> Bool {
  every at, source in reads {
    source.is_repeat == any earlier in 0..at { reads[earlier].block == source.block }
  }
}

spec fn new_fetches_in(wave: Wave) -> Int {
  wave.repairs.sum(repair => repair.reads.count(source => not source.is_repeat))
}

spec fn missing_count(cluster: Cluster) -> Int {
  cluster.blocks.count(block => cluster.racks.get(block.rack) is some(rack) and rack.has_failed)
}

// The harm to rule out is sending someone to read a block that isn't there yet.
pub proof fn every_read_finds_its_block(plan: Plan, index: Size, repair: Repair, source: Read) {
  require index < plan.waves.size, plan.waves[index].repairs.has(repair), repair.reads.has(source)
  claim not plan.cluster.racks[plan.cluster.blocks[source.block].rack].has_failed
    or any earlier in 0..index {
      any other in plan.waves[earlier].repairs { other.block == source.block }
    }

  // The source is another member of the repair's group, so it wasn't missing as the wave began.
  prove follows_its_fate(repair, index + 1, plan.cluster, plan.fates)
  prove feeds(source.block, repair.block, plan.cluster, plan.fates)
  prove plan.fates[source.block] is :survived
    or (plan.fates[source.block] is :rebuilt(wave, _, _) and 1 <= wave <= index)
}

// The number on a card is the one that the cascade's claims show to be the least.
pub proof fn cards_give_the_true_cost(plan: Plan, index: Size, repair: Repair) {
  require index < plan.waves.size, plan.waves[index].repairs.has(repair)
  claim repair.cross_rack_count() == cascade.reads_from_other_racks(
    repair.group,
    repair.block,
    site_of(repair.block, plan.cluster, plan.fates),
    plan.cluster,
    plan.fates,
  )

  cost_follows_the_routes(repair, plan.cluster, plan.fates)
}

// The harm to rule out is that adding room, or naming a standby rack, delays a repair or leaves
// more to untangle. It holds both ways round, since the two plans can be swapped.
pub proof fn room_and_standby_change_no_wave_or_knot(a: Plan, b: Plan) {
  require share_blocks_groups_and_failures(a.cluster, b.cluster)
  claim cascade.have_the_same_waves(a.fates, b.fates)
  claim every knot in a.leftovers.knots {
    any other in b.leftovers.knots { knots.have_the_same_blocks(knot, other) }
  }

  cascade.room_and_standby_change_no_wave(a.cluster, a.fates, b.cluster, b.fates)
  prove every knot in a.leftovers.knots {
    any other in b.leftovers.knots { knots.have_the_same_blocks(knot, other) }
  } by {
    knots.knot_is_in_both(knot, a.leftovers, a.cluster, a.fates, b.leftovers, b.cluster, b.fates)
  }
}
