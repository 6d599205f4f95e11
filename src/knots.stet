// Separates the blocks that are left over into knots, which have no group in common.
import graph { UnionFind }
import ./cascade { Fate }
import ./cluster { BlockId, Cluster, GroupId }

// A group that can't be used, and its members that are stuck. There are at least two of them.
pub data Binding { group: GroupId, stuck: List<BlockId> }

pub data Knot { blocks: List<BlockId> = [], bindings: List<Binding> = [] }

pub data Leftovers {
  knots: List<Knot>,
  ungrouped: List<BlockId>,  // These are stuck because they're in no group at all.
}

pub fn leftovers_of(cluster: Cluster, fates: [Fate]) -> Leftovers {
  var bindings = List<Binding>(), ties = UnionFind.new(), bound = Set<BlockId>()
  for id, group in cluster.groups {
    stuck = group.members.filter(member => fates[member] is :stuck)
    if stuck.is_empty() { continue }

    for member in stuck { _ = ties.union(stuck[0], member) }
    bound.extend(stuck)
    bindings.push(Binding { group: id, stuck })
  }

  var knots = Map<BlockId, Knot>(), ungrouped = List<BlockId>()
  for block, fate in fates {
    if bound.has(block) {
      knots.get_or_insert(ties.find(block), Knot {}).blocks.push(block)
    } else if fate is :stuck {
      ungrouped.push(block)
    }
  }

  for binding in take bindings { knots[ties.find(binding.stuck[0])].bindings.push(binding) }

  Leftovers { knots: knots.values(), ungrouped }
}
