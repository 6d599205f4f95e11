// Why a plan says what the fates do.
part of plan

spec fn fits(fates: [Fate], cluster: Cluster) -> Bool {
  fates.size == cluster.blocks.size and every fate in fates {
    if fate is :rebuilt(wave, group, _) { wave >= 1 and group < cluster.groups.size }
  }
}

spec fn is_rebuilt_in(wave: Int, block: Int, fates: [Fate]) -> Bool {
  fates.get(block) is some(:rebuilt(own_wave, _, _)) and own_wave == wave
}

// The schedule has each rebuilt block below `end`, in its wave and in order, and no other block.
spec fn is_schedule_up_to(end: Int, schedule: [List<BlockId>], fates: [Fate]) -> Bool {
  (every index, blocks in schedule {
    every at, block in blocks {
      block < end
        and is_rebuilt_in(index + 1, block, fates)
        and every earlier in 0..at { blocks[earlier] < block }
    }
  })
    and every block, fate in fates {
      if block < end and fate is :rebuilt(wave, _, _) {
        1 <= wave <= schedule.size and any other in schedule[wave - 1] { other == block }
      }
    }
}

spec fn is_wave_of(
  wave: Wave,
  number: Int,
  blocks: [BlockId],
  cluster: Cluster,
  fates: [Fate],
) -> Bool {
  wave.number == number and wave.repairs.size == blocks.size and every at, repair in wave.repairs {
    repair.block == blocks[at] and follows_its_fate(repair, number, cluster, fates)
  }
}

spec fn holds_the_blocks_of(blocks: Set<BlockId>, reads: [Read]) -> Bool {
  every block: BlockId {
    blocks.has(block) == any source in reads { source.block == block }
  }
}

spec fn has_seen(seen: Set<BlockId>, reads: [Read]) -> Bool {
  marks_the_repeats(reads) and holds_the_blocks_of(seen, reads)
}

spec fn is_tally_of(fetched: Fetched, reads: [Read]) -> Bool {
  has_seen(fetched.blocks, reads) and every block: BlockId {
    fetched.across_racks.has(block)
      == any source in reads { source.block == block and source.is_cross_rack }
  }
}

proof fn totals_follow_the_fates(waves: [Wave], fetched: Fetched, cluster: Cluster, fates: [Fate]) {
  require lists_only_the_repairs(waves, cluster, fates), lists_every_repair(waves, fates)
  require is_tally_of(fetched, all_reads(waves))
  claim holds_what_is_read(fetched, cluster, fates)

  prove every block: BlockId {
    fetched.blocks.has(block)
      == any target in 0..fates.size { feeds(block, target, cluster, fates) }
  } by {
    reads_are_what_feeds(block, waves, cluster, fates)
    all_reads_has(block, :any_rack, waves)
  }

  // The cross-rack total follows in the same way, from just the reads that cross racks.
  prove every block: BlockId {
    fetched.across_racks.has(block)
      == any target in 0..fates.size { feeds_across_racks(block, target, cluster, fates) }
  } by {
    reads_are_what_feeds(block, waves, cluster, fates)
    all_reads_has(block, :another_rack, waves)
  }
}

// Which reads a total counts.
type Origin = any_rack | another_rack

spec fn has_read(block: BlockId, origin: Origin, reads: [Read]) -> Bool {
  any source in reads {
    source.block == block and (origin is :any_rack or source.is_cross_rack)
  }
}

spec fn is_read_by(block: BlockId, origin: Origin, repair: Repair) -> Bool {
  opaque
  has_read(block, origin, repair.reads)
}

spec fn is_read_in(block: BlockId, origin: Origin, waves: [Wave]) -> Bool {
  any wave in waves {
    any repair in wave.repairs { is_read_by(block, origin, repair) }
  }
}

proof fn reads_are_what_feeds(block: BlockId, waves: [Wave], cluster: Cluster, fates: [Fate]) {
  require lists_only_the_repairs(waves, cluster, fates), lists_every_repair(waves, fates)
  claim is_read_in(block, :any_rack, waves)
    == any target in 0..fates.size { feeds(block, target, cluster, fates) }
  claim is_read_in(block, :another_rack, waves)
    == any target in 0..fates.size { feeds_across_racks(block, target, cluster, fates) }
}

proof fn reads_of_has(block: BlockId, origin: Origin, repairs: [Repair]) {
  claim has_read(block, origin, reads_of(repairs))
    == any repair in repairs { is_read_by(block, origin, repair) }
}

proof fn all_reads_has(block: BlockId, origin: Origin, waves: [Wave]) {
  claim has_read(block, origin, all_reads(waves)) == is_read_in(block, origin, waves)

  if waves.last() is some(last) {
    all_reads_has(block, origin, waves[..waves.size - 1])
    reads_of_has(block, origin, last.repairs)
  }
}

proof fn new_fetches_add_up(waves: [Wave], fetched: Fetched) {
  require is_tally_of(fetched, all_reads(waves))
  claim waves.sum(wave => new_fetches_in(wave)) == fetched.blocks.size

  one_new_fetch_each(fetched.blocks, all_reads(waves))
  sum_of_waves(waves)
}

proof fn one_new_fetch_each(blocks: Set<BlockId>, reads: [Read]) {
  require has_seen(blocks, reads)
  claim reads.count(source => not source.is_repeat) == blocks.size

  firsts = first_reads(reads)
  pigeonhole(firsts, block => block, blocks.keys())
  pigeonhole(blocks.keys(), block => block, firsts)
}

spec fn first_reads(reads: [Read]) -> [BlockId] {
  require marks_the_repeats(reads)
  claim result.size == reads.count(source => not source.is_repeat)
  claim result.all_distinct(block => block)
  claim every block in result {
    any source in reads { source.block == block }
  }

  claim every source in reads { result.has(source.block) }

  last = reads.last() else return []
  before = first_reads(reads[..reads.size - 1])
  if last.is_repeat { before } else { before + [last.block] }
}

proof fn sum_of_repairs(repairs: [Repair]) {
  claim repairs.sum(repair => repair.reads.count(source => not source.is_repeat))
    == reads_of(repairs).count(source => not source.is_repeat)
}

proof fn sum_of_waves(waves: [Wave]) {
  claim waves.sum(wave => new_fetches_in(wave))
    == all_reads(waves).count(source => not source.is_repeat)

  if waves.last() is some(last) {
    sum_of_waves(waves[..waves.size - 1])
    sum_of_repairs(last.repairs)
  }
}

proof fn no_wave_is_empty(waves: [Wave], cluster: Cluster, fates: [Fate]) {
  require cascade.leaves_no_gap(fates)
  require lists_only_the_repairs(waves, cluster, fates), lists_every_repair(waves, fates)
  require if waves.last() is some(last) { last.repairs.size > 0 }
  claim every wave in waves { wave.repairs.size > 0 }

  prove every index in 1..waves.size {
    if waves[index].repairs.size > 0 {
      is_rebuilt_in(index + 1, waves[index].repairs[0].block, fates)
        and waves[index - 1].repairs.size > 0
    }
  }
}

proof fn cost_follows_the_routes(repair: Repair, cluster: Cluster, fates: [Fate]) {
  require reads_the_other_members(repair, cluster, fates)
  claim repair.reads.count(source => source.is_cross_rack) == cascade.reads_from_other_racks(
    repair.group,
    repair.block,
    site_of(repair.block, cluster, fates),
    cluster,
    fates,
  )

  members = cluster.groups[repair.group].members
  rack = site_of(repair.block, cluster, fates)
  others = members.filter(member => member != repair.block)
  prove every end in 0..=others.size {
    repair.reads[..end].count(source => source.is_cross_rack)
      == others[..end].count(member => site_of(member, cluster, fates) != rack)
  }

  prove every end in 0..=members.size {
    members[..end]
        .filter(member => member != repair.block)
        .count(member => site_of(member, cluster, fates) != rack)
      == members[..end].count(
        member => member != repair.block and site_of(member, cluster, fates) != rack
      )
  }
}
