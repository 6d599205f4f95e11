// Arranges the fates of the blocks as waves of repairs and knots, for the report and the picture.
import ./cascade { Fate }
import ./cluster { BlockId, Cluster, GroupId }
import ./knots { Leftovers }

pub data Read {
  block: BlockId,
  is_cross_rack: Bool,
  is_repeat: Bool,  // An earlier repair has already fetched the block.
}

pub data Repair { block: BlockId, group: GroupId, reads: List<Read> }
pub data Wave { number: Int, repairs: List<Repair> }

// These are sets so that a block counts once, however many repairs read it.
pub data Fetched {
  blocks: Set<BlockId> = Set(),
  across_racks: Set<BlockId> = Set(),  // Those that some repair in another rack reads.
}

pub data Plan {
  cluster: Cluster,
  fates: List<Fate>,
  waves: List<Wave>,
  fetched: Fetched,
  leftovers: Leftovers,
}

pub fn Plan.new(take cluster: Cluster) -> Plan {
  fates = cascade.fates_of(cluster)
  var waves = waves_of(cluster, fates)
  mark_repeats(edit waves)
  fetched = fetched_by(cluster, fates)
  leftovers = knots.leftovers_of(cluster, fates)
  Plan { cluster, fates, waves, fetched, leftovers }
}

pub fn Plan.rebuilt_count(self) -> Int { @fates.count(fate => fate is :rebuilt(_, _)) }
pub fn Plan.stuck_count(self) -> Int { @fates.count(fate => fate is :stuck) }

fn waves_of(cluster: Cluster, fates: [Fate]) -> List<Wave> {
  var waves = List<Wave>()
  for block, fate in fates {
    :rebuilt(number, group) = fate else continue
    reads = cluster.groups[group].members.filter(member => member != block).map(source => {
      Read { block: source, is_cross_rack: cluster.is_cross_rack(source, block), is_repeat: false }
    })

    while waves.size < number { waves.push(Wave { number: waves.size + 1, repairs: [] }) }
    waves[number - 1].repairs.push(Repair { block, group, reads })
  }

  waves
}

fn mark_repeats(edit waves: [Wave]) {
  var seen = Set<BlockId>()
  for edit wave in waves {
    for edit repair in wave.repairs {
      for edit source in repair.reads {
        source.is_repeat = seen.has(source.block)
        seen.add(source.block)
      }
    }
  }
}

// Whether `source` is read to rebuild `target`.
spec fn feeds(source: BlockId, target: Int, cluster: Cluster, fates: [Fate]) -> Bool {
  source != target
    and fates.get(target) is some(:rebuilt(_, id))
    and cluster.groups.get(id) is some(group)
    and group.members.has(source)
}

spec fn feeds_across_racks(source: BlockId, target: Int, cluster: Cluster, fates: [Fate]) -> Bool {
  feeds(source, target, cluster, fates)
    and cluster.blocks.get(source) is some(from)
    and cluster.blocks.get(target) is some(to)
    and from.rack != to.rack
}

fn fetched_by(cluster: Cluster, fates: [Fate]) -> Fetched {
  claim every source: BlockId {
    result.blocks.has(source)
      == any target in 0..fates.size { feeds(source, target, cluster, fates) }
  }

  claim every source: BlockId {
    result.across_racks.has(source)
      == any target in 0..fates.size { feeds_across_racks(source, target, cluster, fates) }
  }

  var fetched = Fetched {}
  for block, fate in fates {
    :rebuilt(_, group) = fate else continue
    spec before = fetched.across_racks
    members = cluster.groups[group].members
    for at, source in members {
      invariant every other: BlockId {
        fetched.across_racks.has(other)
          == (before.has(other)
            or (members[..at].has(other) and feeds_across_racks(other, block, cluster, fates)))
      }

      if source != block { fetched.blocks.add(source) }
      if cluster.is_cross_rack(source, block) { fetched.across_racks.add(source) }
    }
  }

  fetched
}
