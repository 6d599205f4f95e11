// The spec's rules for repair, as the terms of the cascade's claims. They share no code with it.
part of cascade

// Whether the block is missing as the wave begins.
spec fn is_missing(block: Int, fates: [Fate], wave: Int) -> Bool {
  fate = fates.get(block) else return true
  fate is :stuck or (fate is :rebuilt(own_wave, _, _) and own_wave >= wave)
}

spec fn is_only_missing(block: Int, members: [BlockId], fates: [Fate], wave: Int) -> Bool {
  (any member in members { member == block })
    and is_missing(block, fates, wave)
    and every member in members { member == block or not is_missing(member, fates, wave) }
}

// A repair uses a group only when exactly one member is still missing.
spec fn can_rebuild(group: Int, block: Int, cluster: Cluster, fates: [Fate], wave: Int) -> Bool {
  0 <= group < cluster.groups.size
    and is_only_missing(block, cluster.groups[group].members, fates, wave)
}

// A block that has moved is in its new rack, and any other is in its own.
pub spec fn site_of(block: Int, cluster: Cluster, fates: [Fate]) -> Int {
  if fates.get(block) is some(:rebuilt(_, _, some(move))) { return move.rack }
  if cluster.blocks.get(block) is some(listed) { listed.rack } else { -1 }
}

// What it costs to rebuild the block in this rack.
pub spec fn reads_from_other_racks(
  group: Int,
  block: Int,
  rack: Int,
  cluster: Cluster,
  fates: [Fate],
) -> Int {
  if not (0 <= group < cluster.groups.size) { return 0 }
  cluster.groups[group].members.count(member => {
    member != block and site_of(member, cluster, fates) != rack
  })
}

// The group can rebuild the block, and no other that can needs fewer reads from outside the rack.
spec fn is_best_group(
  group: Int,
  block: Int,
  rack: Int,
  cluster: Cluster,
  fates: [Fate],
  wave: Int,
) -> Bool {
  can_rebuild(group, block, cluster, fates, wave) and every other in 0..cluster.groups.size {
    if can_rebuild(other, block, cluster, fates, wave) {
      reads_from_other_racks(group, block, rack, cluster, fates)
        <= reads_from_other_racks(other, block, rack, cluster, fates)
    }
  }
}

spec fn only_failed_racks_are_missing(cluster: Cluster, fates: [Fate]) -> Bool {
  fates.size == cluster.blocks.size and every id, block in cluster.blocks {
    (fates[id] is not :survived) == cluster.racks[block.rack].has_failed
  }
}

spec fn repairs_use_best_groups(cluster: Cluster, fates: [Fate]) -> Bool {
  every block, fate in fates {
    if fate is :rebuilt(wave, group, _) {
      wave >= 1
        and is_best_group(group, block, site_of(block, cluster, fates), cluster, fates, wave)
    }
  }
}

// Each block that some group can rebuild in this wave is rebuilt in it.
spec fn misses_no_repair(cluster: Cluster, fates: [Fate], wave: Int) -> Bool {
  every group in 0..cluster.groups.size {
    every block, fate in fates {
      if can_rebuild(group, block, cluster, fates, wave) {
        fate is :rebuilt(own_wave, _, _) and own_wave == wave
      }
    }
  }
}

// A block only waits for a wave if the wave before it rebuilds something.
pub spec fn leaves_no_gap(fates: [Fate]) -> Bool {
  every fate in fates {
    if fate is :rebuilt(wave, _, _) and wave > 1 {
      any other in fates { other is :rebuilt(earlier, _, _) and earlier == wave - 1 }
    }
  }
}

// Every group of a stuck block has another member that is stuck.
spec fn stuck_blocks_hold_each_other(cluster: Cluster, fates: [Fate]) -> Bool {
  every group in cluster.groups {
    every block in group.members {
      if fates.get(block) is some(:stuck) {
        any other in group.members { other != block and fates.get(other) is some(:stuck) }
      }
    }
  }
}

// The rules above, together, for the types that hold some fates.
pub spec fn keeps_the_rules(cluster: Cluster, fates: [Fate]) -> Bool {
  only_failed_racks_are_missing(cluster, fates)
    and repairs_use_best_groups(cluster, fates)
    and stuck_blocks_hold_each_other(cluster, fates)
    and keeps_within_the_room(cluster, fates)
    and moves_avoid_crowding(cluster, fates)
    and moves_favor_the_standby(cluster, fates)
    and every wave: Int {
      if wave >= 1 { misses_no_repair(cluster, fates, wave) }
    }
}

// Someone could rebuild these blocks by hand, one at a time and in this order, each from a group
// whose other members survived or came earlier.
spec fn is_workable_order(order: [BlockId], cluster: Cluster) -> Bool {
  every step, block in order {
    any group in cluster.groups {
      group.members.has(block) and every member in group.members {
        member == block
          or not cluster.racks[cluster.blocks[member].rack].has_failed
          or order[..step].has(member)
      }
    }
  }
}

// The harm to rule out is giving up on a block that a cleverer order would have reached.
pub proof fn no_order_frees_a_stuck_block(cluster: Cluster, order: [BlockId]) {
  require is_workable_order(order, cluster)
  claim every block in order { fates_of(cluster).get(block) is not some(:stuck) }

  if fates_of(cluster) returns fates {
    first_steps_avoid_stuck_blocks(cluster, fates, order, order.size)
  }
}

// Each block survives in both, is stuck in both, or is rebuilt in the same wave in both.
pub spec fn have_the_same_waves(a: [Fate], b: [Fate]) -> Bool {
  a.size == b.size and every block, fate in a {
    if fate is :rebuilt(wave, _, _) {
      b[block] is :rebuilt(other_wave, _, _) and other_wave == wave
    } else {
      b[block] == fate
    }
  }
}

pub proof fn room_and_standby_change_no_wave(a: Cluster, in_a: [Fate], b: Cluster, in_b: [Fate]) {
  require share_blocks_groups_and_failures(a, b), keeps_the_rules(a, in_a), keeps_the_rules(b, in_b)
  claim have_the_same_waves(in_a, in_b)

  prove every wave: Int {
    if wave >= 1 { are_missing_alike(in_a, in_b, wave) }
  } by {
    if wave >= 1 { waves_begin_alike(wave, a, in_a, b, in_b) }
  }

  prove every fate in in_a {
    if fate is :rebuilt(wave, _, _) {
      are_missing_alike(in_a, in_b, wave) and are_missing_alike(in_a, in_b, wave + 1)
    }
  }
}
