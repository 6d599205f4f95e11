// Decides which missing blocks are rebuilt, in which wave, and from which group.
import ./cluster { BlockId, Cluster, GroupId }

// Waves count from 1. A block is `stuck` until a wave rebuilds it.
pub type Fate = survived | rebuilt(wave: Int, group: GroupId) | stuck

// The repairs of a wave run side by side, so none of them can read what another one rebuilds.
fn Fate.is_readable_in(self, wave: Int) -> Bool {
  match self {
    :survived => true
    :rebuilt(own_wave, _) => own_wave < wave
    :stuck => false
  }
}

// Returns the fate of each block.
pub fn fates_of(cluster: Cluster) -> List<Fate> {
  groups_of = cluster.groups_by_block()
  var fates: List<Fate> = cluster.blocks.map(block => {
    if cluster.racks[block.rack].has_failed { :stuck } else { :survived }
  })

  // A group can only become usable when one of its members is rebuilt, so after the first wave
  // there's no need to look at the others.
  var changed = Set.of(List.filled_by(cluster.groups.size, id => GroupId(id)))
  var fetched = Set<BlockId>(), wave = 1
  while not changed.is_empty() {
    offers = offers_in(wave, cluster, fates, changed)
    changed = Set()
    for block in offers.keys().sorted() {
      group = cheapest(offers[block], block, cluster, fetched)
      fates[block] = :rebuilt(wave, group)
      fetched.extend(cluster.groups[group].members.filter(member => member != block))
      changed.extend(groups_of[block])
    }

    wave += 1
  }

  fates
}

// Returns the blocks that these groups can rebuild in this wave, each with the groups that can.
fn offers_in(
  wave: Int,
  cluster: Cluster,
  fates: [Fate],
  groups: Set<GroupId>,
) -> Map<BlockId, List<GroupId>> {
  var offers = Map<BlockId, List<GroupId>>()
  for group in groups {
    if only_missing(cluster.groups[group].members, fates, wave) is some(block) {
      offers.get_or_insert(block, []).push(group)
    }
  }

  offers
}

// Returns none unless exactly one of the members is missing when the wave begins.
fn only_missing(members: [BlockId], fates: [Fate], wave: Int) -> BlockId? {
  var missing: BlockId? = none
  for member in members {
    if fates[member].is_readable_in(wave) { continue }
    if missing is not none { return none }
    missing = member
  }

  missing
}

// Chooses the group with the fewest reads from other racks. A tie goes to the one with the fewest
// blocks that no repair has fetched yet, and then to the first in the input.
fn cheapest(groups: [GroupId], block: BlockId, cluster: Cluster, fetched: Set<BlockId>) -> GroupId {
  best = groups.min_by(group => {
    members = cluster.groups[group].members
    cross_rack_reads = members.count(member => cluster.is_cross_rack(member, block))
    new_reads = members.count(member => member != block and not fetched.has(member))
    (cross_rack_reads, new_reads, group)
  })

  best else panic("a block is only offered along with a group")
}
