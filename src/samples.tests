// Clusters for the tests of several modules.
import random
import ./cluster { Block, BlockId, Cluster, Group, Rack, RackId, Room }
import ./description

// Reads a description whose lines are separated by semicolons.
pub fn cluster_of(text: Str) -> Cluster { description.parse(text.replace(";", "\n")) }

// Returns a small cluster whose groups overlap enough for ties, long cascades and knots.
pub fn random_cluster(seed: u64) -> Cluster {
  var rng = random.new(seed)
  racks = List.filled_by(2 + rng.below(4), id => {
    Rack { name: "R{id}", has_failed: id == 0 or rng.below(3) == 0 }
  })

  blocks = List.filled_by(2 + rng.below(24), id => {
    Block { name: "b{id}", rack: rng.below(racks.size) }
  })

  groups = List.filled_by(rng.below(blocks.size + 4), id => {
    var members = List.filled_by(blocks.size, block => BlockId(block))
    rng.shuffle(edit members)
    members.truncate(2 + rng.below(4))
    Group { name: "g{id}", members }
  })

  Cluster { racks, blocks, groups }
}

// Returns `random_cluster(seed)` with some empty racks, and with room that often runs out.
pub fn random_cluster_with_room(seed: u64) -> Cluster {
  cluster = random_cluster(seed)
  var rng = random.new(~seed), racks = copy cluster.racks
  for id in 0..rng.below(3) { racks.push(Rack { name: "E{id}" }) }
  for edit rack in racks {
    if rng.below(4) > 0 { rack.spare = Room(rng.below(5)) }
  }

  Cluster { ..cluster, racks }
}

// Returns `random_cluster_with_room(seed)` with any rack as the standby, even one that has failed.
pub fn random_cluster_with_standby(seed: u64) -> Cluster {
  cluster = random_cluster_with_room(seed)
  var rng = random.new(seed << 32)
  Cluster { ..cluster, standby: RackId(rng.below(cluster.racks.size)) }
}

// The edges of what the output has to show, which a random cluster may miss.
const edge_cases = [
  "rack A:",
  "rack A:; failed: A",
  "rack A: a b; group g: a b",                               // Nothing has failed.
  "rack S: s; rack A: a; failed: A",                         // One block is stuck.
  "rack S: s; rack A: a; failed: A; group g: a s",           // One block is rebuilt.
  "rack S: s; rack A: a b; failed: A; group g: a s",         // There is one of each.
  "rack A: a; rack B: b; failed: A B; group g: a b",         // Nothing has survived.
  "rack A: a b c d; failed: A; group g: a b; group h: d c",  // There are two knots.
  "rack A: a b c; rack S: s; failed: A; group f: a s; group g: a b; group h: a b c",
  "rack A:; spare A: 0",
  "rack A: a; rack S: s; failed: A; group g: a s; spare A: 1",  // Only a failed rack has room.
  "rack A: a; rack E:; failed: A; spare E: 1",                  // Only a stuck block could use it.
]

// Runs the rest of the test on each edge case, and on this many random clusters, with and
// without spare room.
pub fn each_cluster(random_count: Int) -> Cluster {
  index = each(0..edge_cases.size + random_count)
  if index < edge_cases.size { return cluster_of(edge_cases[index]) }
  seed = u64(index - edge_cases.size)
  if each(false, true) { random_cluster_with_room(seed) } else { random_cluster(seed) }
}

// Writes a cluster out, with its other lines ahead of the racks that they refer to.
pub fn description_of(cluster: Cluster) -> Text {
  var text = ""
  for rack in cluster.racks {
    if rack.has_failed { text.add("failed: {rack.name}\n") }
    if rack.spare is some(room) { text.add("spare {rack.name}: {room}\n") }
  }

  for group in cluster.groups {
    members = group.members.map(member => cluster.blocks[member].name)
    text.add("group {group.name}: {members.join(", ")}\n")
  }

  for rack in cluster.racks { text.add("rack {rack.name}: # failed: {rack.name}\n") }
  for block in cluster.blocks {
    text.add("rack {cluster.racks[block.rack].name}: {block.name}\n")
  }

  text
}
