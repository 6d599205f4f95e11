// Why the moves keep the rules.
part of spares

spec fn Spares.room_in(self, rack: Int) -> Int {
  if RackId.of(rack) is some(id) { @room_left.get(id) else 0 } else { 0 }
}

spec fn Spares.count_in(self, rack: Int, group: Int) -> Int {
  if @held.get(group) is some(counts) and RackId.of(rack) is some(id) {
    counts.get(id) else 0
  } else {
    0
  }
}

spec fn Spares.has_the_room_left(self, cluster: Cluster, fates: [Fate]) -> Bool {
  every rack: Int { @room_in(rack) == room_left_in(rack, cluster, fates) }
}

spec fn Spares.has_the_members(self, cluster: Cluster, fates: [Fate]) -> Bool {
  every rack: Int {
    every group in 0..cluster.groups.size {
      if @room_in(rack) > 0 {
        @count_in(rack, group) == members_held(rack, group, cluster, fates)
      }
    }
  }
}

// What holds between one repair and the next.
pub spec fn Spares.agrees_with(self, cluster: Cluster, fates: [Fate]) -> Bool {
  opaque
  @has_the_room_left(cluster, fates)
    and @has_the_members(cluster, fates)
    and keeps_within_the_room(cluster, fates)
    and moves_avoid_crowding(cluster, fates)
    and moves_favor_the_standby(cluster, fates)
}

// Each count is of the blocks below `end`, in their own racks.
spec fn first_members(end: Int, rack: Int, group: Int, cluster: Cluster) -> Int {
  range_list(0, end).count(block => {
    is_member(block, group, cluster)
      and cluster.blocks.get(block) is some(listed)
      and listed.rack == rack
  })
}

pub spec fn Spares.is_unused(self, cluster: Cluster) -> Bool {
  @has_the_room_left(cluster, []) and every rack: Int {
    every group in 0..cluster.groups.size {
      if @room_in(rack) > 0 {
        @count_in(rack, group) == first_members(cluster.blocks.size, rack, group, cluster)
      }
    }
  }
}

pub proof fn agree_at_first(spares: Spares, cluster: Cluster, fates: [Fate]) {
  require spares.is_unused(cluster), every fate in fates { fate is not :rebuilt(_, _, _) }
  claim spares.agrees_with(cluster, fates)

  prove every rack: Int {
    every group: Int {
      members_held(rack, group, cluster, fates)
        == first_members(cluster.blocks.size, rack, group, cluster)
    }
  }
}

pub proof fn agreement_keeps_the_rules(spares: Spares, cluster: Cluster, fates: [Fate]) {
  require spares.agrees_with(cluster, fates)
  claim keeps_within_the_room(cluster, fates) and moves_avoid_crowding(cluster, fates)
  claim moves_favor_the_standby(cluster, fates)
}

spec fn Spares.crowding_in(self, rack: Int, groups: [GroupId]) -> Int {
  groups.sum(group => @count_in(rack, group))
}

spec fn Spares.has_least_crowding(self, rack: Int, groups: [GroupId]) -> Bool {
  @room_in(rack) > 0 and every other: Int {
    if @room_in(other) > 0 { @crowding_in(rack, groups) <= @crowding_in(other, groups) }
  }
}

spec fn Spares.heeds(self, standby: RackId?, rack: Int, groups: [GroupId]) -> Bool {
  if standby is some(id) and id != rack and @room_in(id) > 0 {
    @crowding_in(rack, groups) < @crowding_in(id, groups)
  }
}

spec fn Spares.is_best(self, move: Move, groups: [GroupId], standby: RackId?) -> Bool {
  @has_least_crowding(move.rack, groups)
    and @heeds(standby, move.rack, groups)
    and move.crowds == groups.filter(group => @count_in(move.rack, group) > 0)
}

// What `take_place` does, in terms of its own counts.
pub spec fn is_place_taken(
  before: Spares,
  after: Spares,
  groups: [GroupId],
  standby: RackId?,
  move: Move?,
) -> Bool {
  opaque
  made = move else return identical(after, before) and every rack: Int { before.room_in(rack) == 0 }
  before.is_best(made, groups, standby)
    and (every rack: Int {
      after.room_in(rack) == before.room_in(rack) - Int(rack == made.rack)
    })
    and every rack: Int {
      every group in 0..before.held.size {
        after.count_in(rack, group)
          == if rack == made.rack and any held in groups { held == group } {
            min(before.count_in(rack, group) + 1, Int.max_value())
          } else {
            before.count_in(rack, group)
          }
      }
    }
}

// It's this block's turn: it's missing, and every repair so far comes before it.
pub spec fn is_turn_of(block: Int, wave: Int, cluster: Cluster, fates: [Fate]) -> Bool {
  fates.size == cluster.blocks.size
    and fates.get(block) is some(:stuck)
    and cluster.racks[cluster.blocks[block].rack].has_failed
    and every other, fate in fates { not is_yet_to_choose(other, fate, wave, block) }
}

pub proof fn agree_after_repair(
  before: Spares,
  after: Spares,
  groups: [GroupId],
  block: BlockId,
  fate: Fate,
  cluster: Cluster,
  fates: [Fate],
) {
  require before.fits(cluster),
    before.agrees_with(cluster, fates),
    groups == groups_with(block, cluster)
  require fate is :rebuilt(wave, _, move)
    and is_turn_of(block, wave, cluster, fates)
    and is_place_taken(before, after, groups, cluster.standby, move)
  claim after.agrees_with(cluster, fates.with_item_at(block, fate))

  next = fates.with_item_at(block, fate)
  if fate is :rebuilt(wave, _, move) {
    prove every rack: Int {
      moves_to(rack, next) == moves_to(rack, fates) + Int(move is some(made) and made.rack == rack)
    }

    prove after.has_the_room_left(cluster, next)
    prove every rack: Int {
      every group in 0..cluster.groups.size {
        if after.room_in(rack) > 0 {
          after.count_in(rack, group) == members_held(rack, group, cluster, next)
        }
      }
    } by {
      one_member_moves(rack, group, block, cluster, fates, next)
    }

    if move is some(made) {
      best_keeps_the_rules(before, made, groups, block, cluster, fates)
    }

    earlier_turns_stand(block, wave, fate, cluster, fates)
  }
}

proof fn one_member_moves(
  rack: Int,
  group: Int,
  block: Int,
  cluster: Cluster,
  before: [Fate],
  after: [Fate],
) {
  require 0 <= block < cluster.blocks.size
  require every other: Int { other == block or after.get(other) == before.get(other) }
  claim members_held(rack, group, cluster, after) <= cluster.blocks.size
  claim members_held(rack, group, cluster, after)
      - Int(is_member(block, group, cluster) and site_of(block, cluster, after) == rack)
    == members_held(rack, group, cluster, before)
      - Int(is_member(block, group, cluster) and site_of(block, cluster, before) == rack)

  count_differs_at(
    range_list(0, cluster.blocks.size),
    block,
    other => is_member(other, group, cluster) and site_of(other, cluster, after) == rack,
    other => is_member(other, group, cluster) and site_of(other, cluster, before) == rack,
  )
}

proof fn best_keeps_the_rules(
  spares: Spares,
  move: Move,
  groups: [GroupId],
  block: Int,
  cluster: Cluster,
  fates: [Fate],
) {
  require spares.has_the_room_left(cluster, fates), spares.has_the_members(cluster, fates)
  require groups == groups_with(block, cluster), spares.is_best(move, groups, cluster.standby)
  claim is_least_crowded(move, block, cluster, fates)
  claim favors_the_standby(move, block, cluster, fates)

  prove every rack: Int {
    if spares.room_in(rack) > 0 {
      spares.crowding_in(rack, groups) == crowding_for(block, rack, cluster, fates)
    }
  }

  filter_same(
    groups_with(block, cluster),
    group => spares.count_in(move.rack, group) > 0,
    group => members_held(move.rack, group, cluster, fates) > 0,
  )

  prove move.crowds
    == groups_with(block, cluster).filter(group => spares.count_in(move.rack, group) > 0)
}

// A repair changes nothing that an earlier one could see.
proof fn earlier_turns_stand(block: Int, wave: Int, fate: Fate, cluster: Cluster, fates: [Fate]) {
  require is_turn_of(block, wave, cluster, fates)
  require moves_avoid_crowding(cluster, fates), moves_favor_the_standby(cluster, fates)
  require fate is :rebuilt(own_wave, _, _) and own_wave == wave
  require if fate is :rebuilt(_, _, some(move)) {
    is_least_crowded(move, block, cluster, fates)
      and favors_the_standby(move, block, cluster, fates)
  }

  claim moves_avoid_crowding(cluster, fates.with_item_at(block, fate))
  claim moves_favor_the_standby(cluster, fates.with_item_at(block, fate))

  // Looking back at this turn gives just the fates that the choice was made from.
  prove at_turn_of(block, wave, fates.with_item_at(block, fate)) == fates
}
