// Why the waves keep the rules.
part of cascade

spec fn has_every_usable_group(
  groups: Set<GroupId>,
  cluster: Cluster,
  fates: [Fate],
  wave: Int,
) -> Bool {
  every group in 0..cluster.groups.size {
    every block in 0..fates.size {
      if can_rebuild(group, block, cluster, fates, wave) { groups.has(group) }
    }
  }
}

spec fn ends_before(wave: Int, fates: [Fate]) -> Bool {
  every fate in fates {
    if fate is :rebuilt(own_wave, _, _) { own_wave < wave }
  }
}

// What holds as each wave begins.
spec fn is_ready_for(wave: Int, cluster: Cluster, fates: [Fate], changed: Set<GroupId>) -> Bool {
  wave >= 1
    and ends_before(wave, fates)
    and only_failed_racks_are_missing(cluster, fates)
    and repairs_use_best_groups(cluster, fates)
    and has_every_usable_group(changed, cluster, fates, wave)
    and every earlier in 1..wave { misses_no_repair(cluster, fates, earlier) }
}

spec fn is_best_repair(fate: Fate, block: Int, cluster: Cluster, fates: [Fate], wave: Int) -> Bool {
  fate is :rebuilt(own_wave, group, move)
    and own_wave == wave
    and cluster.blocks.get(block) is some(listed)
    and is_best_group(group, block, move?.rack else listed.rack, cluster, fates, wave)
}

// `after` is `before` with every repair that the wave allows, and with nothing else changed.
spec fn is_next_wave(wave: Int, cluster: Cluster, before: [Fate], after: [Fate]) -> Bool {
  after.size == before.size and every block in 0..after.size {
    is_best_repair(after[block], block, cluster, before, wave)
      or (after[block] == before[block] and every group in 0..cluster.groups.size {
        not can_rebuild(group, block, cluster, before, wave)
      })
  }
}

// A block that a wave can read is already in its last rack, so nothing that happens from then on
// changes what that wave's repairs cost.
proof fn costs_are_settled(wave: Int, cluster: Cluster, before: [Fate], after: [Fate]) {
  require after.size == before.size and every block in 0..after.size {
    after[block] == before[block] or is_missing(block, before, wave)
  }

  claim every group: Int {
    every block: Int {
      every rack: Int {
        if can_rebuild(group, block, cluster, before, wave) {
          reads_from_other_racks(group, block, rack, cluster, before)
            == reads_from_other_racks(group, block, rack, cluster, after)
        }
      }
    }
  }
}

proof fn wave_keeps_the_rules(
  wave: Int,
  cluster: Cluster,
  before: [Fate],
  changed: Set<GroupId>,
  after: [Fate],
  next: Set<GroupId>,
) {
  require is_ready_for(wave, cluster, before, changed), is_next_wave(wave, cluster, before, after)
  require every id, group in cluster.groups {
    every member in group.members { after[member] == before[member] or next.has(id) }
  }

  claim is_ready_for(wave + 1, cluster, after, next)

  prove every earlier in 1..=wave {
    every group: Int {
      every block: Int {
        can_rebuild(group, block, cluster, before, earlier)
          == can_rebuild(group, block, cluster, after, earlier)
      }
    }
  }

  prove every block, fate in after {
    if fate is :rebuilt(own_wave, group, _) {
      is_best_group(group, block, site_of(block, cluster, after), cluster, after, own_wave)
    }
  } by {
    if after[block] is :rebuilt(own_wave, _, _) {
      costs_are_settled(own_wave, cluster, before, after)
    }
  }
}

// Each wave but the last rebuilds a stuck block, and the last leaves no group to look at.
spec fn waves_left(fates: [Fate], changed: Set<GroupId>) -> Int {
  fates.count(fate => fate is :stuck) + if changed.is_empty() { 0 } else { 1 }
}

proof fn wave_makes_progress(
  wave: Int,
  cluster: Cluster,
  before: [Fate],
  after: [Fate],
  rebuilt: [BlockId],
) {
  require ends_before(wave, before), is_next_wave(wave, cluster, before, after)
  require every block in rebuilt {
    block < after.size and is_best_repair(after[block], block, cluster, before, wave)
  }

  claim after.count(fate => fate is :stuck) + min(rebuilt.size, 1)
    <= before.count(fate => fate is :stuck)
}

proof fn later_waves_are_empty(wave: Int, cluster: Cluster, fates: [Fate], changed: Set<GroupId>) {
  require is_ready_for(wave, cluster, fates, changed), changed.is_empty()
  claim stuck_blocks_hold_each_other(cluster, fates)
  claim every later: Int {
    if later >= wave { misses_no_repair(cluster, fates, later) }
  }
}

proof fn waves_follow_each_other(
  wave: Int,
  cluster: Cluster,
  fates: [Fate],
  changed: Set<GroupId>,
) {
  require is_ready_for(wave, cluster, fates, changed)
  claim leaves_no_gap(fates)

  prove every block, fate in fates {
    if fate is :rebuilt(own_wave, group, _) and own_wave > 1 {
      misses_no_repair(cluster, fates, own_wave - 1)
        and can_rebuild(group, block, cluster, fates, own_wave)
        and not can_rebuild(group, block, cluster, fates, own_wave - 1)
    }
  }
}

proof fn first_steps_avoid_stuck_blocks(
  cluster: Cluster,
  fates: [Fate],
  order: [BlockId],
  count: Int,
) {
  require only_failed_racks_are_missing(cluster, fates),
    stuck_blocks_hold_each_other(cluster, fates)
  require is_workable_order(order, cluster), 0 <= count <= order.size
  claim every step in 0..count { fates.get(order[step]) is not some(:stuck) }

  if count > 0 {
    first_steps_avoid_stuck_blocks(cluster, fates, order, count - 1)
  }
}

spec fn are_missing_alike(a: [Fate], b: [Fate], wave: Int) -> Bool {
  every block: Int { is_missing(block, a, wave) == is_missing(block, b, wave) }
}

proof fn waves_begin_alike(wave: Int, a: Cluster, in_a: [Fate], b: Cluster, in_b: [Fate]) {
  require share_blocks_groups_and_failures(a, b),
    keeps_the_rules(a, in_a),
    keeps_the_rules(b, in_b),
    wave >= 1
  claim are_missing_alike(in_a, in_b, wave)

  if wave > 1 {
    waves_begin_alike(wave - 1, a, in_a, b, in_b)
    prove every group: Int {
      every block: Int {
        can_rebuild(group, block, a, in_a, wave - 1) == can_rebuild(group, block, b, in_b, wave - 1)
      }
    }

    prove misses_no_repair(a, in_a, wave - 1) and misses_no_repair(b, in_b, wave - 1)
  }
}
