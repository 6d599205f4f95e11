// Clusters for the tests of several modules.
import random
import ./cluster { Block, BlockId, Cluster, Group, Rack }
import ./description

// Reads a description whose lines are separated by semicolons.
pub fn cluster_of(text: Str) -> Cluster { description.parse(text.replace(";", "\n")) }

// Returns a small cluster whose groups overlap enough for ties, long cascades and knots.
pub fn random_cluster(seed: u64) -> Cluster {
  var rng = random.new(seed)
  racks = List.filled_by(2 + rng.below(4), id => {
    Rack { name: "R{id}", has_failed: id == 0 or rng.below(3) == 0 }
  })

  blocks = List.filled_by(2 + rng.below(24), id => {
    Block { name: "b{id}", rack: rng.below(racks.size) }
  })

  groups = List.filled_by(rng.below(blocks.size + 4), id => {
    var members = List.filled_by(blocks.size, block => BlockId(block))
    rng.shuffle(edit members)
    members.truncate(2 + rng.below(4))
    Group { name: "g{id}", members }
  })

  Cluster { racks, blocks, groups }
}
