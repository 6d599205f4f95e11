// The rules for moves, as the terms of the cascade's claims. They share no code with it.
part of spares

pub spec fn moves_to(rack: Int, fates: [Fate]) -> Int {
  fates.count(fate => fate is :rebuilt(_, _, some(move)) and move.rack == rack)
}

// A rack that has failed, or has no spare line, begins with no room.
spec fn room_left_in(id: Int, cluster: Cluster, fates: [Fate]) -> Int {
  room = if cluster.racks.get(id) is some(rack) and not rack.has_failed {
    rack.spare else 0
  } else {
    0
  }

  room - moves_to(id, fates)
}

// No rack is overfilled, and a block only goes without room if none is left at the end.
pub spec fn keeps_within_the_room(cluster: Cluster, fates: [Fate]) -> Bool {
  (every rack: Int { room_left_in(rack, cluster, fates) >= 0 }) and every fate in fates {
    if fate is :rebuilt(_, _, none) {
      every rack: Int { room_left_in(rack, cluster, fates) == 0 }
    }
  }
}

spec fn members_held(rack: Int, group: Int, cluster: Cluster, fates: [Fate]) -> Int {
  range_list(0, cluster.blocks.size).count(block => {
    is_member(block, group, cluster) and site_of(block, cluster, fates) == rack
  })
}

spec fn crowding_for(block: Int, rack: Int, cluster: Cluster, fates: [Fate]) -> Int {
  groups_with(block, cluster).sum(group => members_held(rack, group, cluster, fates))
}

// No rack with room left is less crowded, and the move names just the groups that it crowds.
spec fn is_least_crowded(move: Move, block: Int, cluster: Cluster, fates: [Fate]) -> Bool {
  opaque
  (every other: Int {
    if room_left_in(other, cluster, fates) > 0 {
      crowding_for(block, move.rack, cluster, fates) <= crowding_for(block, other, cluster, fates)
    }
  })
    and move.crowds == groups_with(block, cluster)
      .filter(group => members_held(move.rack, group, cluster, fates) > 0)
}

// Repairs choose wave by wave, and within a wave in the order of their blocks.
spec fn is_yet_to_choose(other: Int, fate: Fate, wave: Int, block: Int) -> Bool {
  fate is :rebuilt(own_wave, _, _) and (own_wave > wave or (own_wave == wave and other >= block))
}

// The fates as they were when it was this block's turn.
spec fn at_turn_of(block: Int, wave: Int, fates: [Fate]) -> [Fate] {
  range_list(0, fates.size).map(other => {
    if fates.get(other) is some(fate) and not is_yet_to_choose(other, fate, wave, block) {
      fate
    } else {
      Fate.stuck
    }
  })
}

pub spec fn moves_avoid_crowding(cluster: Cluster, fates: [Fate]) -> Bool {
  every block, fate in fates {
    if fate is :rebuilt(wave, _, some(move)) {
      is_least_crowded(move, block, cluster, at_turn_of(block, wave, fates))
    }
  }
}

// While the standby rack has room left, it's only passed over for a rack that is less crowded.
spec fn favors_the_standby(move: Move, block: Int, cluster: Cluster, fates: [Fate]) -> Bool {
  opaque
  standby = cluster.standby else return true
  move.rack == standby
    or room_left_in(standby, cluster, fates) <= 0
    or crowding_for(block, move.rack, cluster, fates) < crowding_for(block, standby, cluster, fates)
}

pub spec fn moves_favor_the_standby(cluster: Cluster, fates: [Fate]) -> Bool {
  every block, fate in fates {
    if fate is :rebuilt(wave, _, some(move)) {
      favors_the_standby(move, block, cluster, at_turn_of(block, wave, fates))
    }
  }
}
