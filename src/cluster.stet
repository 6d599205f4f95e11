// What the engineer supplies: racks, their blocks and spare room, parity groups, and the failures.

// An id is a position in one of the Cluster's lists, which are in the order of the input.
pub type RackId = Size
pub type BlockId = Size
pub type GroupId = Size

pub const max_room = 1_000_000_000  // The most that a spare line may give, as NOTES.md says.
pub type Room = Int where 0 <= it <= max_room

pub data Rack {
  name: Text,
  has_failed: Bool = false,
  spare: Room? = none,  // What its spare line says, if it has one.
}

// Returns none unless the rack is live and has a spare line.
pub fn Rack.usable_room(self) -> Room? {
  if @has_failed { none } else { @spare }
}

pub data Block { name: Text, rack: RackId }

// Any one member can be rebuilt from all of the others.
pub data Group { name: Text, members: List<BlockId> }

pub data Cluster {
  racks: List<Rack>,
  blocks: List<Block>,
  groups: List<Group>,
  standby: RackId? = none,  // The rack to fill first, if one was named.
}
  where every block in blocks { block.rack < racks.size },
    every group in groups {
      every member in group.members { member < blocks.size }
    }

pub fn Cluster.rack_of(self, block: BlockId) -> read Rack { @racks[@blocks[block].rack] }

pub fn Cluster.has_spare_lines(self) -> Bool { @racks.any(rack => rack.spare is not none) }

pub spec fn is_member(block: Int, group: Int, cluster: Cluster) -> Bool {
  cluster.groups.get(group) is some(listed) and any member in listed.members { member == block }
}

pub spec fn groups_with(block: Int, cluster: Cluster) -> [Int] {
  range_list(0, cluster.groups.size).filter(group => is_member(block, group, cluster))
}

// Returns the groups that each block belongs to.
pub fn Cluster.groups_by_block(self) -> List<List<GroupId>> {
  claim result.size == @blocks.size
  claim every id, group in @groups {
    every member in group.members { result[member].has(id) }
  }

  claim every held in result {
    every id in held { id < @groups.size }
  }

  claim every block, held in result { held == groups_with(block, self) }

  var groups_of = List.filled(@blocks.size, List<GroupId>())
  for id, group in @groups {
    invariant every block, held in groups_of {
      held == range_list(0, id).filter(other => is_member(block, other, self))
    }

    spec before = groups_of
    for at, member in group.members {
      invariant every block, held in groups_of {
        held == if group.members[..at].has(block) { before[block] + [id] } else { before[block] }
      }

      // The parser refuses a member that is listed twice, but a Cluster could hold one.
      if groups_of[member].last() != id { groups_of[member].push(id) }
    }
  }

  groups_of
}

pub data UnknownRack { name: Text }

// `after` is `before` with exactly these racks marked as failed.
pub spec fn is_with_failed(after: Cluster, before: Cluster, names: [Text]) -> Bool {
  after.blocks == before.blocks
    and after.groups == before.groups
    and after.standby == before.standby
    and after.racks.size == before.racks.size
    and every id, rack in after.racks {
      rack.name == before.racks[id].name
        and rack.spare == before.racks[id].spare
        and rack.has_failed == names.has(rack.name)
    }
}

// The two may differ in their spare room, their standby rack and their racks' names.
pub spec fn share_blocks_groups_and_failures(a: Cluster, b: Cluster) -> Bool {
  a.blocks == b.blocks
    and a.groups == b.groups
    and a.racks.size == b.racks.size
    and every id, rack in a.racks { rack.has_failed == b.racks[id].has_failed }
}

// Makes these the racks that have failed, in place of any others.
pub fn Cluster.set_failed(edit self, names: [Text]) {
  claim succeeds == every name in names {
    any rack in old @racks { rack.name == name }
  }

  claim if succeeds { is_with_failed(self, old self, names) } else { self == old self }

  known = Set.of(@racks.map(rack => rack.name))
  for name in names {
    if not known.has(name) { fail UnknownRack { name } }
  }

  failed = Set.of(names)
  for edit rack in @racks { rack.has_failed = failed.has(rack.name) }
}

pub spec fn has_rack(cluster: Cluster, name: Str) -> Bool {
  any rack in cluster.racks { rack.name == name }
}

pub spec fn has_standby(cluster: Cluster, name: Str) -> Bool {
  cluster.standby is some(id) and cluster.racks.get(id) is some(rack) and rack.name == name
}

pub fn Cluster.set_standby(edit self, name: Str) {
  claim succeeds == has_rack(old self, name)
  claim if succeeds { has_standby(self, name) }
  claim self == Cluster { ..old self, standby: @standby }

  @standby = @racks.find_where(rack => rack.name == name) else fail UnknownRack { name }
}
