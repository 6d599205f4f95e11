// Chooses the live rack that a rebuilt block moves to, and keeps count of the room that is left.
part spare_rules, proofs/spares

import ./cascade { Fate, site_of }
import ./cluster { BlockId, Cluster, GroupId, RackId, groups_with, is_member }

pub data Move {
  rack: RackId,
  crowds: List<GroupId>,  // The block's groups that already had a member there, in input order.
}

pub fn Move.is_crowded(self) -> Bool { not @crowds.is_empty() }

pub type Spares {
  // A rack with no room isn't here, so that it adds nothing to the time that a choice takes.
  room_left: Map<RackId, Int>,

  // How many of each group's members each rack holds. It's only kept for racks that had room.
  held: List<Map<RackId, Int>>,
}
  claim every _, room in @room_left { room > 0 }
  claim every counts in @held {
    every _, count in counts { count >= 0 }
  }

pub spec fn Spares.fits(self, cluster: Cluster) -> Bool { @held.size == cluster.groups.size }

// `groups_of` has the groups of each block.
pub fn Spares.new(cluster: Cluster, groups_of: [List<GroupId>]) -> Spares {
  proved require groups_of.size == cluster.blocks.size
  proved require every groups in groups_of {
    every group in groups { group < cluster.groups.size }
  }

  proved require every block, groups in groups_of { groups == groups_with(block, cluster) }
  claim never panics
  claim result.fits(cluster) and result.is_unused(cluster)

  var room_left = Map<RackId, Int>()
  for id, rack in cluster.racks {
    if rack.usable_room() is some(room) and room > 0 { room_left[id] = room }
  }

  var held = List.filled(cluster.groups.size, Map<RackId, Int>())
  for id, block in cluster.blocks {
    invariant every rack, _ in room_left {
      every group, counts in held {
        (counts.get(rack) else 0) == first_members(id, rack, group, cluster)
      }
    }

    if room_left.has(block.rack) { count_member(edit held, groups_of[id], block.rack) }
  }

  Spares { room_left, held }
}

// Takes a place for a missing block, or returns none if no live rack has room left. The block is in
// `groups`, and those that are `usable` can rebuild it now.
pub fn Spares.take_place(
  edit self,
  groups: [GroupId],
  usable: [GroupId],
  cluster: Cluster,
) -> Move? {
  proved require @fits(cluster)
  proved require every group in groups { group < cluster.groups.size }
  proved require every group in usable { group < cluster.groups.size }
  proved require groups.all_distinct(group => group)
  claim never panics
  claim @fits(cluster) and is_place_taken(old self, self, groups, cluster.standby, result)

  rack = try @best_rack(groups, usable, cluster)
  crowds = groups.filter(group => @members_in(rack, group) > 0)
  count_member(edit @held, groups, rack)
  if @room_left[rack] == 1 { @room_left.swap_remove(rack) } else { @room_left[rack] -= 1 }
  Move { rack, crowds }
}

// Prefers the least crowding, then the standby rack, the fewest cross-rack reads, the most room and
// the first rack. Crowding comes first so that the standby's own failure does no needless harm.
fn Spares.best_rack(self, groups: [GroupId], usable: [GroupId], cluster: Cluster) -> RackId? {
  proved require @fits(cluster)
  proved require every group in groups { group < cluster.groups.size }
  proved require every group in usable { group < cluster.groups.size }
  claim never panics
  claim (result is none) == @room_left.is_empty()
  claim if result is some(best) { @has_least_crowding(best, groups) }
  claim if result is some(best) { @heeds(cluster.standby, best, groups) }

  racks = @room_left.keys()
  racks.min_by(rack => {
    standby_first = if cluster.standby == rack { 0 } else { 1 }
    reads = @fewest_reads(rack, usable, cluster)
    (@crowding(rack, groups), standby_first, reads, -@room_left[rack], rack)
  })
}

// The sum is wide so that it can be proved never to overflow.
fn Spares.crowding(self, rack: RackId, groups: [GroupId]) -> i128 {
  proved require every group in groups { group < @held.size }
  claim never panics
  claim result == @crowding_in(rack, groups)

  groups.sum(group => i128(@members_in(rack, group)))
}

// A repair reads every member but the missing one, and only those outside the rack are counted.
fn Spares.fewest_reads(self, rack: RackId, usable: [GroupId], cluster: Cluster) -> Int {
  proved require @fits(cluster), every group in usable { group < cluster.groups.size }
  claim never panics

  var fewest = Int.max_value()
  for group in usable {
    fewest = min(fewest, cluster.groups[group].members.size - 1 - @members_in(rack, group))
  }

  fewest
}

fn Spares.members_in(self, rack: RackId, group: GroupId) -> Int { @held[group].get(rack) else 0 }

fn count_member(edit held: [Map<RackId, Int>], groups: [GroupId], rack: RackId) {
  proved require groups.all_distinct(group => group)
  proved require every group in groups { group < held.size }
  claim never panics
  claim every group, counts in held {
    every other: RackId {
      counts.get(other)
        == if other == rack and groups.has(group) {
          min(((old held)[group].get(other) else 0) + 1, Int.max_value())
        } else {
          (old held)[group].get(other)
        }
    }
  }

  for group in groups { held[group].increment(rack) }
}
