// What it means to isolate the knots, as the terms of their claims. They share no code with them.
part of knots

spec fn is_stuck(block: Int, fates: [Fate]) -> Bool { fates.get(block) is some(:stuck) }

spec fn is_in_a_group(block: BlockId, cluster: Cluster) -> Bool {
  any group in cluster.groups { group.members.has(block) }
}

// Such a list has no block twice.
spec fn is_ascending(blocks: [BlockId]) -> Bool {
  every at, block in blocks {
    every earlier in 0..at { blocks[earlier] < block }
  }
}

spec fn share_no_block(knots: [Knot]) -> Bool {
  every index, knot in knots {
    every earlier in 0..index {
      every block in knot.blocks { not knots[earlier].blocks.has(block) }
    }
  }
}

// A stuck block is in one knot if it has a group, and is listed apart if it has none.
pub spec fn lists_each_stuck_block_once(found: Leftovers, cluster: Cluster, fates: [Fate]) -> Bool {
  is_ascending(found.ungrouped)
    and share_no_block(found.knots)
    and (every knot in found.knots { knot.blocks.size > 0 and is_ascending(knot.blocks) })
    and every block: BlockId {
      found.ungrouped.has(block) == (is_stuck(block, fates) and not is_in_a_group(block, cluster))
        and (any knot in found.knots { knot.blocks.has(block) })
          == (is_stuck(block, fates) and is_in_a_group(block, cluster))
    }
}

spec fn has_the_stuck_members(binding: Binding, cluster: Cluster, fates: [Fate]) -> Bool {
  cluster.groups.get(binding.group) is some(group)
    and binding.stuck.size > 0
    and binding.stuck == group.members.filter(member => fates.get(member) is some(:stuck))
}

spec fn has_no_group_twice(bindings: [Binding]) -> Bool {
  every at, binding in bindings {
    every earlier in 0..at { bindings[earlier].group < binding.group }
  }
}

// The knot has each group of each of its blocks, once, and those groups bind no block outside it.
pub spec fn has_just_its_groups(knot: Knot, cluster: Cluster, fates: [Fate]) -> Bool {
  has_no_group_twice(knot.bindings)
    and (every binding in knot.bindings {
      has_the_stuck_members(binding, cluster, fates)
        and every block in binding.stuck { knot.blocks.has(block) }
    })
    and every id, group in cluster.groups {
      every block in knot.blocks {
        if group.members.has(block) {
          any binding in knot.bindings { binding.group == id }
        }
      }
    }
}

spec fn is_on(side: [BlockId], block: Int) -> Bool {
  any other in side { other == block }
}

// No group has one stuck member on this side and another off it.
spec fn cuts_no_group(side: [BlockId], cluster: Cluster, fates: [Fate]) -> Bool {
  every group in cluster.groups {
    every a in group.members {
      every b in group.members {
        if is_stuck(a, fates) and is_stuck(b, fates) { is_on(side, a) == is_on(side, b) }
      }
    }
  }
}

// The harm to rule out is showing two separate problems as one. However the blocks are divided
// without cutting a group, the whole knot is on one side.
pub spec fn is_one_piece(knot: Knot, cluster: Cluster, fates: [Fate]) -> Bool {
  every side: List<BlockId> {
    if cuts_no_group(side, cluster, fates) {
      every block in knot.blocks { is_on(side, block) == is_on(side, knot.blocks[0]) }
    }
  }
}

pub spec fn have_the_same_blocks(a: Knot, b: Knot) -> Bool {
  every block: BlockId { a.blocks.has(block) == b.blocks.has(block) }
}
