// Arranges the fates of the blocks as waves of repairs and knots, for the report and the picture.
part plan_rules, proofs/plan

import ./cascade { Fate, rack_holding, site_of }
import ./cluster { BlockId, Cluster, GroupId, share_blocks_groups_and_failures }
import ./knots { Leftovers }
import ./spares { Move, moves_to }

pub data Read {
  block: BlockId,
  is_cross_rack: Bool,
  is_repeat: Bool,  // An earlier repair has already fetched the block.
}

pub data Repair { block: BlockId, group: GroupId, reads: List<Read> }
pub data Wave { number: Int, repairs: List<Repair> }

// The read totals are the sizes of these sets, which are filled as the waves' reads are listed. So
// a block counts once, however many repairs read it.
pub data Fetched {
  blocks: Set<BlockId> = Set(),
  across_racks: Set<BlockId> = Set(),  // Those that some repair in another rack reads.
}

// The report and the picture are made from a Plan alone, and only this module can build one.
pub type Plan {
  pub readonly cluster: Cluster,
  pub readonly fates: List<Fate>,
  pub readonly waves: List<Wave>,
  pub readonly fetched: Fetched,
  pub readonly leftovers: Leftovers,
}
  claim cascade.keeps_the_rules(@cluster, @fates)
  claim lists_only_the_repairs(@waves, @cluster, @fates)
  claim lists_every_repair(@waves, @fates)
  claim every wave in @waves { wave.repairs.size > 0 }
  claim @waves.sum(wave => wave.repairs.size) == @fates.count(fate => fate is :rebuilt(_, _, _))
  claim holds_what_is_read(@fetched, @cluster, @fates)
  claim marks_the_repeats(all_reads(@waves))
  claim @waves.sum(wave => new_fetches_in(wave)) == @fetched.blocks.size
  claim knots.lists_each_stuck_block_once(@leftovers, @cluster, @fates)
  claim every knot in @leftovers.knots { knots.has_just_its_groups(knot, @cluster, @fates) }
  claim every knot in @leftovers.knots { knots.is_one_piece(knot, @cluster, @fates) }

pub fn Plan.new(take cluster: Cluster) -> Plan {
  require cluster.blocks.size <= 1 << 32  // A UnionFind can't hold more, and nor can the parser.
  claim terminates
  claim never panics
  claim result.cluster == old cluster and result.fates == cascade.fates_of(old cluster)

  fates = cascade.fates_of(cluster)
  (waves, fetched) = waves_of(cluster, fates)
  proof no_wave_is_empty(waves, cluster, fates)
  proof totals_follow_the_fates(waves, fetched, cluster, fates)
  proof new_fetches_add_up(waves, fetched)
  leftovers = knots.leftovers_of(cluster, fates)
  Plan { cluster, fates, waves, fetched, leftovers }
}

pub fn Plan.rebuilt_count(self) -> Int {
  claim result == @waves.sum(wave => wave.repairs.size)

  @fates.count(fate => fate is :rebuilt(_, _, _))
}

pub fn Plan.stuck_count(self) -> Int {
  claim result + @waves.sum(wave => wave.repairs.size) == missing_count(@cluster)

  @fates.count(fate => fate is :stuck)
}

pub fn Plan.move_of(self, block: BlockId) -> read Move? {
  if @fates[block] is :rebuilt(_, _, some(move)) { move } else { none }
}

pub fn Plan.moved_count(self) -> Int { @fates.count(fate => fate is :rebuilt(_, _, some(_))) }

pub fn Plan.crowded_count(self) -> Int {
  @fates.count(fate => fate is :rebuilt(_, _, some(move)) and move.is_crowded())
}

// Returns the number of blocks that move to each rack.
pub fn Plan.room_used(self) -> List<Int> {
  claim result.size == @cluster.racks.size
  claim every rack, count in result { count == moves_to(rack, @fates) }

  var used = List.filled(@cluster.racks.size, 0)
  for fate in @fates {
    if fate is :rebuilt(_, _, some(move)) { used[move.rack] += 1 }
  }

  used
}

pub fn Repair.cross_rack_count(self) -> Int { @reads.count(source => source.is_cross_rack) }

pub fn Wave.new_fetch_count(self) -> Int {
  claim result == new_fetches_in(self)

  @repairs.sum(repair => repair.reads.count(source => not source.is_repeat))
}

fn waves_of(cluster: Cluster, fates: [Fate]) -> (List<Wave>, Fetched) {
  proved require fits(fates, cluster)
  claim lists_only_the_repairs(result.0, cluster, fates)
  claim lists_every_repair(result.0, fates)
  claim is_tally_of(result.1, all_reads(result.0))
  claim result.0.sum(wave => wave.repairs.size) == fates.count(fate => fate is :rebuilt(_, _, _))
  claim if result.0.last() is some(last) { last.repairs.size > 0 }

  var waves = List<Wave>(), fetched = Fetched {}
  schedule = blocks_by_wave(fates)
  for index, blocks in schedule {
    invariant waves.size == index
    invariant waves.sum(wave => wave.repairs.size) == schedule[..index].sum(done => done.size)

    wave = wave_of(index + 1, blocks, cluster, fates, edit fetched, proof_only(all_reads(waves)))
    waves.push(wave)
  }

  (waves, fetched)
}

fn blocks_by_wave(fates: [Fate]) -> List<List<BlockId>> {
  proved require every fate in fates {
    if fate is :rebuilt(wave, _, _) { wave >= 1 }
  }

  claim is_schedule_up_to(fates.size, result, fates)
  claim result.sum(blocks => blocks.size) == fates.count(fate => fate is :rebuilt(_, _, _))
  claim if result.last() is some(last) { last.size > 0 }

  var schedule = List<List<BlockId>>()
  for block, fate in fates {
    // Blocks are added in order, which is what keeps each wave's list ascending.
    invariant is_schedule_up_to(block, schedule, fates)

    :rebuilt(wave, _, _) = fate else continue
    schedule.grow_to(wave, [])
    schedule[wave - 1].push(block)
  }

  schedule
}

// `fetched` has the blocks of the `earlier` reads.
fn wave_of(
  number: Int,
  blocks: [BlockId],
  cluster: Cluster,
  fates: [Fate],
  edit fetched: Fetched,
  earlier: ProofOnly<List<Read>>,
) -> Wave {
  proved require is_tally_of(fetched, earlier)
  proved require fits(fates, cluster)
  proved require every block in blocks { is_rebuilt_in(number, block, fates) }
  claim is_wave_of(result, number, blocks, cluster, fates)
  claim is_tally_of(fetched, earlier + reads_of(result.repairs))

  var repairs = List<Repair>()
  for index, block in blocks {
    invariant repairs.size == index and is_tally_of(fetched, earlier + reads_of(repairs))

    :rebuilt(_, group, _) = fates[block] else panic("a wave only has blocks that are rebuilt")
    repair =
      repair_of(block, group, cluster, fates, edit fetched, proof_only(earlier + reads_of(repairs)))
    repairs.push(repair)
  }

  Wave { number, repairs }
}

fn repair_of(
  block: BlockId,
  group: GroupId,
  cluster: Cluster,
  fates: [Fate],
  edit fetched: Fetched,
  earlier: ProofOnly<List<Read>>,
) -> Repair {
  proved require is_tally_of(fetched, earlier)
  proved require fates.size == cluster.blocks.size
  proved require block < cluster.blocks.size and group < cluster.groups.size
  claim result.block == block and result.group == group
  claim reads_the_other_members(result, cluster, fates)
  claim is_tally_of(fetched, earlier + result.reads)

  var reads = List<Read>()
  sources = cluster.groups[group].members.filter(member => member != block)
  for index, source in sources {
    invariant reads.size == index and is_tally_of(fetched, earlier + reads)

    is_cross_rack = crosses_racks(source, block, cluster, fates)
    is_repeat = not fetched.blocks.add(source)
    if is_cross_rack { fetched.across_racks.add(source) }
    reads.push(Read { block: source, is_cross_rack, is_repeat })
  }

  Repair { block, group, reads }
}

fn crosses_racks(source: BlockId, target: BlockId, cluster: Cluster, fates: [Fate]) -> Bool {
  rack_holding(source, cluster, fates) != rack_holding(target, cluster, fates)
}
