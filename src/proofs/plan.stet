// Why a plan says what the fates do.
part of plan

spec fn fits(fates: [Fate], cluster: Cluster) -> Bool {
  fates.size == cluster.blocks.size and every fate in fates {
    if fate is :rebuilt(wave, group) { wave >= 1 and group < cluster.groups.size }
  }
}

spec fn is_rebuilt_in(wave: Int, block: Int, fates: [Fate]) -> Bool {
  fates.get(block) is some(:rebuilt(own_wave, _)) and own_wave == wave
}

// The schedule has each rebuilt block below `end`, in its wave and in order, and no other block.
spec fn is_schedule_up_to(end: Int, schedule: [List<BlockId>], fates: [Fate]) -> Bool {
  (every index, blocks in schedule {
    every at, block in blocks {
      block < end
        and is_rebuilt_in(index + 1, block, fates)
        and every earlier in 0..at { blocks[earlier] < block }
    }
  })
    and every block, fate in fates {
      if block < end and fate is :rebuilt(wave, _) {
        1 <= wave <= schedule.size and any other in schedule[wave - 1] { other == block }
      }
    }
}

spec fn is_wave_of(
  wave: Wave,
  number: Int,
  blocks: [BlockId],
  cluster: Cluster,
  fates: [Fate],
) -> Bool {
  wave.number == number and wave.repairs.size == blocks.size and every at, repair in wave.repairs {
    repair.block == blocks[at] and follows_its_fate(repair, number, cluster, fates)
  }
}
