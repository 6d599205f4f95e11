// Why the knots are the right ones.
part of knots

spec fn are_the_bindings_up_to(
  end: Int,
  bindings: [Binding],
  cluster: Cluster,
  fates: [Fate],
) -> Bool {
  has_no_group_twice(bindings)
    and (every binding in bindings {
      binding.group < end and has_the_stuck_members(binding, cluster, fates)
    })
    and every id, group in cluster.groups {
      every member in group.members {
        if id < end and is_stuck(member, fates) {
          any binding in bindings { binding.group == id }
        }
      }
    }
}

spec fn are_within(block_count: Int, bindings: [Binding]) -> Bool {
  every binding in bindings {
    binding.stuck.size > 0 and every block in binding.stuck { block < block_count }
  }
}

// The binding's first `count` blocks are in one set.
spec fn is_tied(ties: UnionFind, binding: Binding, count: Int) -> Bool {
  every at, block in binding.stuck {
    at >= count or ties.smallest_in_set(block) == ties.smallest_in_set(binding.stuck[0])
  }
}

spec fn root_at(block: Int, roots: [BlockId]) -> Int { roots.get(block) else -1 }

spec fn joins_each_binding(roots: [BlockId], bindings: [Binding]) -> Bool {
  every binding in bindings {
    every block in binding.stuck { root_at(block, roots) == root_at(binding.stuck[0], roots) }
  }
}

spec fn is_bound(block: BlockId, bindings: [Binding]) -> Bool {
  any binding in bindings { binding.stuck.has(block) }
}

spec fn is_split_up_to(
  end: Int,
  bound: [BlockId],
  ungrouped: [BlockId],
  bindings: [Binding],
  fates: [Fate],
) -> Bool {
  is_ascending(bound) and is_ascending(ungrouped) and every block: BlockId {
    bound.has(block) == (block < end and is_stuck(block, fates) and is_bound(block, bindings))
      and ungrouped.has(block)
        == (block < end and is_stuck(block, fates) and not is_bound(block, bindings))
  }
}

spec fn root_of_knot(knot: Knot, roots: [BlockId]) -> Int {
  if knot.blocks.size > 0 { root_at(knot.blocks[0], roots) } else { -1 }
}

spec fn has_root(binding: Binding, root: Int, roots: [BlockId]) -> Bool {
  binding.stuck.size > 0 and root_at(binding.stuck[0], roots) == root
}

spec fn is_knot_of(
  root: Int,
  knot: Knot,
  blocks: [BlockId],
  bindings: [Binding],
  roots: [BlockId],
) -> Bool {
  knot.blocks.size > 0
    and knot.blocks == blocks.filter(block => root_at(block, roots) == root)
    and knot.bindings == bindings.filter(binding => has_root(binding, root, roots))
}

spec fn are_gathered(
  knots: [Knot],
  blocks: [BlockId],
  bindings: [Binding],
  roots: [BlockId],
) -> Bool {
  (every knot in knots {
    is_knot_of(root_of_knot(knot, roots), knot, blocks, bindings, roots)
  })
    and knots.all_distinct(knot => root_of_knot(knot, roots))
    and every block in blocks {
      any knot in knots { root_of_knot(knot, roots) == root_at(block, roots) }
    }
}

proof fn blocks_are_listed_once(
  knots: List<Knot>,
  ungrouped: List<BlockId>,
  bound: [BlockId],
  bindings: [Binding],
  roots: [BlockId],
  cluster: Cluster,
  fates: [Fate],
) {
  require are_the_bindings_up_to(cluster.groups.size, bindings, cluster, fates)
  require is_split_up_to(fates.size, bound, ungrouped, bindings, fates)
  require are_gathered(knots, bound, bindings, roots)
  claim lists_each_stuck_block_once(Leftovers { knots, ungrouped }, cluster, fates)

  prove every knot in knots { is_ascending(knot.blocks) }
}

proof fn knots_have_their_groups(
  knots: List<Knot>,
  ungrouped: List<BlockId>,
  bound: [BlockId],
  bindings: [Binding],
  roots: [BlockId],
  cluster: Cluster,
  fates: [Fate],
) {
  require are_the_bindings_up_to(cluster.groups.size, bindings, cluster, fates)
  require is_split_up_to(fates.size, bound, ungrouped, bindings, fates)
  require are_gathered(knots, bound, bindings, roots), joins_each_binding(roots, bindings)
  claim every knot in knots { has_just_its_groups(knot, cluster, fates) }

  prove every knot in knots { has_just_its_groups(knot, cluster, fates) } by {
    prove is_knot_of(root_of_knot(knot, roots), knot, bound, bindings, roots)
    prove has_no_group_twice(knot.bindings)
    prove every binding in knot.bindings { has_the_stuck_members(binding, cluster, fates) }
    prove every binding in knot.bindings {
      every block in binding.stuck { knot.blocks.has(block) }
    }
  }
}

spec fn cuts_no_binding(side: [BlockId], bindings: [Binding]) -> Bool {
  every binding in bindings {
    every block in binding.stuck { is_on(side, block) == is_on(side, binding.stuck[0]) }
  }
}

spec fn ties_nothing_else(ties: UnionFind, bindings: [Binding]) -> Bool {
  every side: List<BlockId> {
    if cuts_no_binding(side, bindings) {
      every block: BlockId {
        is_on(side, block) == is_on(side, ties.smallest_in_set(block))
      }
    }
  }
}

spec fn joins_nothing_else(roots: [BlockId], bindings: [Binding]) -> Bool {
  every side: List<BlockId> {
    if cuts_no_binding(side, bindings) {
      every block, root in roots { is_on(side, block) == is_on(side, root) }
    }
  }
}

proof fn knots_are_in_one_piece(
  knots: [Knot],
  bound: [BlockId],
  bindings: [Binding],
  roots: [BlockId],
  cluster: Cluster,
  fates: [Fate],
) {
  require are_the_bindings_up_to(cluster.groups.size, bindings, cluster, fates)
  require are_gathered(knots, bound, bindings, roots), joins_nothing_else(roots, bindings)
  require every block in bound { block < roots.size }
  claim every knot in knots { is_one_piece(knot, cluster, fates) }

  prove every side: List<BlockId> {
    if cuts_no_group(side, cluster, fates) { cuts_no_binding(side, bindings) }
  }
}

spec fn are_stuck_alike(a: Cluster, in_a: [Fate], b: Cluster, in_b: [Fate]) -> Bool {
  a.groups == b.groups and every block: Int { is_stuck(block, in_a) == is_stuck(block, in_b) }
}

// Neither knot cuts a group, so each has all of the other.
proof fn holds_a_knot_that_it_meets(
  knot: Knot,
  a: Cluster,
  in_a: [Fate],
  other: Knot,
  b: Cluster,
  in_b: [Fate],
  shared: BlockId,
) {
  require are_stuck_alike(a, in_a, b, in_b),
    is_one_piece(knot, a, in_a),
    has_just_its_groups(other, b, in_b)
  require knot.blocks.has(shared), other.blocks.has(shared)
  claim every block in knot.blocks { other.blocks.has(block) }

  prove cuts_no_group(other.blocks, b, in_b)
}

pub proof fn knot_is_in_both(
  knot: Knot,
  of_a: Leftovers,
  a: Cluster,
  in_a: [Fate],
  of_b: Leftovers,
  b: Cluster,
  in_b: [Fate],
) {
  require are_stuck_alike(a, in_a, b, in_b), of_a.knots.has(knot)
  require lists_each_stuck_block_once(of_a, a, in_a), lists_each_stuck_block_once(of_b, b, in_b)
  require has_just_its_groups(knot, a, in_a), is_one_piece(knot, a, in_a)
  require every other in of_b.knots {
    has_just_its_groups(other, b, in_b) and is_one_piece(other, b, in_b)
  }

  claim any other in of_b.knots { have_the_same_blocks(knot, other) }

  first = knot.blocks[0]
  prove every other in of_b.knots {
    if other.blocks.has(first) { have_the_same_blocks(knot, other) }
  } by {
    if other.blocks.has(first) {
      holds_a_knot_that_it_meets(knot, a, in_a, other, b, in_b, first)
      holds_a_knot_that_it_meets(other, b, in_b, knot, a, in_a, first)
    }
  }
}
