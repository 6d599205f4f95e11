// Separates the blocks that are left over into knots, which have no group in common.
part knot_rules, proofs/knots

import graph { UnionFind }
import ./cascade { Fate }
import ./cluster { BlockId, Cluster, GroupId }

// A group that can't be used, and its members that are stuck. There are at least two of them.
pub data Binding { group: GroupId, stuck: List<BlockId> }

pub data Knot { blocks: List<BlockId> = [], bindings: List<Binding> = [] }

pub data Leftovers {
  knots: List<Knot>,
  ungrouped: List<BlockId>,  // These are stuck because they're in no group at all.
}

pub fn leftovers_of(cluster: Cluster, fates: [Fate]) -> Leftovers {
  proved require fates.size == cluster.blocks.size
  claim lists_each_stuck_block_once(result, cluster, fates)
  claim every knot in result.knots { has_just_its_groups(knot, cluster, fates) }
  claim every knot in result.knots { is_one_piece(knot, cluster, fates) }

  bindings = bindings_of(cluster, fates)
  roots = roots_of(bindings, fates.size)
  (bound, ungrouped) = split_stuck(bindings, fates)
  knots = gather(bound, bindings, roots)
  proof blocks_are_listed_once(knots, ungrouped, bound, bindings, roots, cluster, fates)
  proof knots_have_their_groups(knots, ungrouped, bound, bindings, roots, cluster, fates)
  proof knots_are_in_one_piece(knots, bound, bindings, roots, cluster, fates)
  Leftovers { knots, ungrouped }
}

fn bindings_of(cluster: Cluster, fates: [Fate]) -> List<Binding> {
  proved require fates.size == cluster.blocks.size
  claim are_the_bindings_up_to(cluster.groups.size, result, cluster, fates)

  var bindings = List<Binding>()
  for id, group in cluster.groups {
    // Each earlier group that has a stuck member has one binding.
    invariant are_the_bindings_up_to(id, bindings, cluster, fates)

    stuck = group.members.filter(member => fates[member] is :stuck)
    if not stuck.is_empty() { bindings.push(Binding { group: id, stuck }) }
  }

  bindings
}

// Returns a root for each block, which it shares with just the blocks that bindings join it to.
fn roots_of(bindings: [Binding], block_count: Size) -> List<BlockId> {
  proved require are_within(block_count, bindings)
  claim result.size == block_count and joins_each_binding(result, bindings)
  claim joins_nothing_else(result, bindings)

  var ties = UnionFind.new()
  for index, binding in bindings {
    invariant ties_nothing_else(ties, bindings)
    invariant every done in bindings[..index] { is_tied(ties, done, done.stuck.size) }

    for at, member in binding.stuck {
      invariant every done in bindings[..index] { is_tied(ties, done, done.stuck.size) }
      invariant is_tied(ties, binding, at) and ties_nothing_else(ties, bindings)

      _ = ties.union(binding.stuck[0], member)
    }
  }

  ties.labels(block_count)
}

// Returns the stuck blocks that are in some binding, and those that aren't.
fn split_stuck(bindings: [Binding], fates: [Fate]) -> (List<BlockId>, List<BlockId>) {
  claim is_split_up_to(fates.size, result.0, result.1, bindings, fates)

  var in_a_binding = Set<BlockId>()
  for index, binding in bindings {
    invariant every block: BlockId {
      in_a_binding.has(block) == is_bound(block, bindings[..index])
    }

    in_a_binding.extend(binding.stuck)
  }

  var bound = List<BlockId>(), ungrouped = List<BlockId>()
  for block, fate in fates {
    invariant is_split_up_to(block, bound, ungrouped, bindings, fates)

    if fate is not :stuck { continue }
    if in_a_binding.has(block) { bound.push(block) } else { ungrouped.push(block) }
  }

  (bound, ungrouped)
}

// Makes a knot for each root, in the order of their first blocks.
fn gather(blocks: [BlockId], bindings: [Binding], roots: [BlockId]) -> List<Knot> {
  proved require are_within(roots.size, bindings)
  proved require every block in blocks { block < roots.size and is_bound(block, bindings) }
  proved require joins_each_binding(roots, bindings)
  claim are_gathered(result, blocks, bindings, roots)

  blocks_by_root = blocks.group_by(block => roots[block])
  bindings_by_root = bindings.group_by(binding => roots[binding.stuck[0]])
  prove every root, held in bindings_by_root {
    held == bindings.filter(binding => has_root(binding, root, roots))
  } by {
    filter_same(
      bindings,
      binding => has_root(binding, root, roots),
      binding => binding.stuck.size > 0 and roots.get(binding.stuck[0]) == root,
    )
  }

  blocks_by_root.map((root, members) => Knot { blocks: members, bindings: bindings_by_root[root] })
}
