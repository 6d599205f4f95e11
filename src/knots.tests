import ./cascade
import ./samples { cluster_of, random_cluster }

fn leftovers(cluster: Cluster) -> Leftovers { leftovers_of(cluster, cascade.fates_of(cluster)) }

test "knots that share only a survivor or a rebuilt block are separate" {
  cluster = cluster_of("""
    rack A: a b c d rebuilt alone; rack S: s; failed: A
    group f: a b rebuilt s; group g: c d rebuilt s; group h: rebuilt s
    """)

  expect leftovers(cluster) == Leftovers {
    knots: [
      Knot { blocks: [0, 1], bindings: [Binding { group: 0, stuck: [0, 1] }] },
      Knot { blocks: [2, 3], bindings: [Binding { group: 1, stuck: [2, 3] }] },
    ],
    ungrouped: [5],
  }
}

fn is_connected(knot: Knot) -> Bool {
  var reached = Set.of(knot.blocks[..1])
  for _ in knot.bindings {
    for binding in knot.bindings {
      if binding.stuck.any(block => reached.has(block)) { reached.extend(binding.stuck) }
    }
  }

  reached == Set.of(knot.blocks)
}

test "each stuck block is listed once, with all of its groups and nothing unrelated" {
  cluster = random_cluster(u64(each(0..300)))
  fates = cascade.fates_of(cluster)
  found = leftovers_of(cluster, fates)
  stuck = List.filled_by(fates.size, id => BlockId(id)).filter(block => fates[block] == :stuck)
  expect (found.knots.flat_map(knot => knot.blocks) + found.ungrouped).sorted() == stuck

  for knot in found.knots {
    expect is_connected(knot) and knot.bindings.all(binding => binding.stuck.size >= 2)

    var expected = List<Binding>()
    for id, group in cluster.groups {
      inside = group.members.filter(member => knot.blocks.has(member))
      if not inside.is_empty() { expected.push(Binding { group: id, stuck: inside }) }
    }

    expect knot.bindings == expected
  }

  for block in found.ungrouped {
    expect not cluster.groups.any(group => group.members.has(block))
  }
}
