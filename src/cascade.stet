// Decides which missing blocks are rebuilt, in which wave, in which rack and from which group.
part rules, proofs/cascade

import ./cluster {
  BlockId, Cluster, GroupId, RackId, share_blocks_groups_and_failures, groups_with,
}
import ./spares {
  Move, Spares, agree_after_repair, agree_at_first, agreement_keeps_the_rules, is_turn_of,
  keeps_within_the_room, moves_avoid_crowding, moves_favor_the_standby,
}

// Waves count from 1. A block is `stuck` until a wave rebuilds it, in its own rack unless it has
// a move.
pub type Fate = survived | rebuilt(wave: Int, group: GroupId, move: Move?) | stuck

// Returns the rack that a block is read from, which for a rebuilt one is where its repair is made.
pub fn rack_holding(block: BlockId, cluster: Cluster, fates: [Fate]) -> RackId {
  claim result == site_of(block, cluster, fates)

  if fates[block] is :rebuilt(_, _, some(move)) { move.rack } else { cluster.blocks[block].rack }
}

// The repairs of a wave run side by side, so none of them can read what another one rebuilds.
fn Fate.is_readable_in(self, wave: Int) -> Bool {
  match self {
    :survived => true
    :rebuilt(own_wave, _, _) => own_wave < wave
    :stuck => false
  }
}

// Returns the fate of each block.
pub fn fates_of(cluster: Cluster) -> List<Fate> {
  claim terminates
  claim never panics
  claim only_failed_racks_are_missing(cluster, result)
  claim repairs_use_best_groups(cluster, result)
  claim stuck_blocks_hold_each_other(cluster, result)
  claim leaves_no_gap(result)
  claim keeps_within_the_room(cluster, result)
  claim moves_avoid_crowding(cluster, result)
  claim moves_favor_the_standby(cluster, result)
  claim every wave: Int {
    if wave >= 1 { misses_no_repair(cluster, result, wave) }
  }

  groups_of = cluster.groups_by_block()
  var fates: List<Fate> = cluster.blocks.map(block => {
    if cluster.racks[block.rack].has_failed { :stuck } else { :survived }
  })

  // A group can only become usable when one of its members is rebuilt, so after the first wave
  // there's no need to look at the others.
  var changed = Set<GroupId>()
  for group in 0..cluster.groups.size { changed.add(group) }

  // This only breaks ties between groups, which can't wait for the plan to count its read totals.
  var already_read = Set<BlockId>()

  var margins = List.filled(cluster.groups.size, Margins {})
  var spares = Spares(cluster, groups_of), wave = 1
  proof agree_at_first(spares, cluster, fates)
  while not changed.is_empty() {
    invariant spares.agrees_with(cluster, fates)
    invariant is_ready_for(wave, cluster, fates, changed)
    invariant every group in changed { group < cluster.groups.size }
    invariant wave + waves_left(fates, changed) <= fates.size + 2
    decreases waves_left(fates, changed)

    spec before = fates
    rebuilt = run_wave(
      wave,
      cluster,
      groups_of,
      changed,
      edit fates,
      edit spares,
      edit already_read,
      edit margins,
    )
    next = groups_holding(rebuilt, groups_of)
    proof wave_keeps_the_rules(wave, cluster, before, changed, fates, next)
    proof wave_makes_progress(wave, cluster, before, fates, rebuilt)
    changed = next
    wave += 1
  }

  proof agreement_keeps_the_rules(spares, cluster, fates)
  proof later_waves_are_empty(wave, cluster, fates, changed)
  proof waves_follow_each_other(wave, cluster, fates, changed)
  fates
}

// Makes every repair that these groups allow, and returns the blocks that it rebuilt.
fn run_wave(
  wave: Int,
  cluster: Cluster,
  groups_of: [List<GroupId>],
  groups: Set<GroupId>,
  edit fates: List<Fate>,
  edit spares: Spares,
  edit already_read: Set<BlockId>,
  edit margins: [Margins],
) -> List<BlockId> {
  proved require fates.size == cluster.blocks.size and margins.size == cluster.groups.size
  proved require spares.fits(cluster) and groups_of.size == cluster.blocks.size
  proved require every held in groups_of {
    every group in held { group < cluster.groups.size }
  }

  proved require every block, held in groups_of { held == groups_with(block, cluster) }
  proved require spares.agrees_with(cluster, fates)
  proved require ends_before(wave, fates) and only_failed_racks_are_missing(cluster, fates)
  proved require has_every_usable_group(groups, cluster, fates, wave)
  proved require every group in groups { group < cluster.groups.size }
  claim never panics
  claim spares.fits(cluster) and spares.agrees_with(cluster, fates)
  claim is_next_wave(wave, cluster, old fates, fates)
  claim every block in 0..fates.size { fates[block] == (old fates)[block] or result.has(block) }
  claim every block in result {
    block < fates.size and is_best_repair(fates[block], block, cluster, old fates, wave)
  }

  offers = offers_in(wave, cluster, fates, groups, edit margins)
  blocks = offers.keys().sorted()
  prove every at, block in blocks {
    every earlier in 0..at { blocks[earlier] < block }
  }

  prove every group in 0..cluster.groups.size {
    every block in 0..fates.size {
      if can_rebuild(group, block, cluster, fates, wave) { blocks.has(block) }
    }
  }

  for at, block in blocks {
    // Each repair sees the moves before it, including those of this wave.
    invariant spares.agrees_with(cluster, fates)
    invariant every other in 0..fates.size {
      if blocks[..at].has(other) {
        is_best_repair(fates[other], other, cluster, old fates, wave)
      } else {
        fates[other] == (old fates)[other]
      }
    }

    prove offers.has(block)
    prove is_turn_of(block, wave, cluster, fates)
    spec (spares_before, fates_before) = (spares, fates)
    move = spares.take_place(groups_of[block], offers[block], cluster)
    rack = move?.rack else cluster.blocks[block].rack
    group = cheapest(offers[block], block, rack, cluster, fates, already_read)
    proof costs_are_settled(wave, cluster, old fates, fates)
    prove is_best_group(group, block, rack, cluster, old fates, wave)
    fates[block] = :rebuilt(wave, group, move)
    proof agree_after_repair(
      spares_before,
      spares,
      groups_of[block],
      block,
      fates[block],
      cluster,
      fates_before,
    )
    already_read.extend(cluster.groups[group].members.filter(member => member != block))
  }

  blocks
}

fn groups_holding(blocks: [BlockId], groups_of: [List<GroupId>]) -> Set<GroupId> {
  proved require every block in blocks { block < groups_of.size }
  claim never panics
  claim every group in result {
    any held in groups_of { held.has(group) }
  }

  claim every block in blocks {
    block < groups_of.size and every group in groups_of[block] { result.has(group) }
  }

  claim if blocks.is_empty() { result.is_empty() }

  var groups = Set<GroupId>()
  for block in blocks { groups.extend(groups_of[block]) }
  groups
}

// Returns the blocks that these groups can rebuild in this wave, each with the groups that can.
fn offers_in(
  wave: Int,
  cluster: Cluster,
  fates: [Fate],
  groups: Set<GroupId>,
  edit margins: [Margins],
) -> Map<BlockId, List<GroupId>> {
  proved require fates.size == cluster.blocks.size and margins.size == cluster.groups.size
  proved require every group in groups { group < cluster.groups.size }
  claim never panics
  claim every block, offered in result { block < fates.size and offered.size > 0 }
  claim every block, offered in result {
    every group in offered { can_rebuild(group, block, cluster, fates, wave) }
  }

  claim every group in groups {
    every block in 0..fates.size {
      if can_rebuild(group, block, cluster, fates, wave) {
        result.has(block) and result[block].has(group)
      }
    }
  }

  var offers = Map<BlockId, List<GroupId>>()
  for group in groups {
    members = cluster.groups[group].members
    if margins[group].find_two_missing(members, fates, wave) { continue }
    if only_missing(members, fates, wave) is some(block) {
      offers.get_or_insert(block, []).push(group)
    }
  }

  offers
}

// How many members at each end of a group have been found readable. They stay readable, so a wide
// group that is looked at in many waves needn't be searched from its ends each time.
type Margins { front: Size = 0, back: Size = 0 }

// Widens the margins until each meets a missing member, and returns true if those two differ.
fn Margins.find_two_missing(edit self, members: [BlockId], fates: [Fate], wave: Int) -> Bool {
  proved require every member in members { member < fates.size }
  claim never panics
  claim if result {
    every block in members { not is_only_missing(block, members, fates, wave) }
  }

  last = members.size - 1
  while @front <= last and fates[members[@front]].is_readable_in(wave) { @front += 1 }
  while @back <= last and fates[members[last - @back]].is_readable_in(wave) { @back += 1 }
  @front <= last and @back <= last and members[@front] != members[last - @back]
}

// Returns none unless exactly one of the members is missing when the wave begins.
fn only_missing(members: [BlockId], fates: [Fate], wave: Int) -> BlockId? {
  proved require every member in members { member < fates.size }
  claim never panics
  claim if result is some(block) { is_only_missing(block, members, fates, wave) }
  claim every block in members {
    if is_only_missing(block, members, fates, wave) { result == block }
  }

  var missing: BlockId? = none
  for member in members {
    if fates[member].is_readable_in(wave) { continue }
    if missing is some(other) and other != member { return none }
    missing = member
  }

  missing
}

// Chooses the group with the fewest reads from outside `rack`. A tie goes to the one with the
// fewest blocks that no repair has read yet, and then to the first in the input.
fn cheapest(
  groups: [GroupId],
  block: BlockId,
  rack: RackId,
  cluster: Cluster,
  fates: [Fate],
  already_read: Set<BlockId>,
) -> GroupId {
  proved require fates.size == cluster.blocks.size and groups.size > 0
  proved require every group in groups { group < cluster.groups.size }
  claim never panics
  claim groups.has(result)
  claim every group in groups {
    reads_from_other_racks(result, block, rack, cluster, fates)
      <= reads_from_other_racks(group, block, rack, cluster, fates)
  }

  best = groups.min_by(group => {
    members = cluster.groups[group].members
    cross_rack_reads = members.count(member => {
      member != block and rack_holding(member, cluster, fates) != rack
    })

    new_reads = members.count(member => member != block and not already_read.has(member))
    (cross_rack_reads, new_reads, group)
  })

  best else panic("a block is only offered along with a group")
}
