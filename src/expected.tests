// What the output should say. This is worked out from the cluster and the fates alone, so that it
// shares no code with the plan, the wording or the drawing.
import ./cascade { Fate }
import ./cluster { BlockId, Cluster, GroupId, RackId }

pub data Step { wave: Int, block: BlockId, group: GroupId, sources: List<BlockId> }

// `steps` has the repairs by wave, and then in the order of their blocks.
pub data Expected { cluster: Cluster, fates: List<Fate>, steps: List<Step> }

pub fn Expected.new(cluster: Cluster) -> Expected {
  fates = cascade.fates_of(cluster)
  var steps = List<Step>()
  for block, fate in fates {
    :rebuilt(wave, group, _) = fate else continue
    sources = cluster.groups[group].members.filter(member => member != block)
    steps.push(Step { wave, block, group, sources })
  }

  Expected { cluster, fates, steps: steps.sorted_by(step => step.wave) }
}

pub fn Expected.wave_count(self) -> Int { @steps.last()?.wave else 0 }

// Where the block is once every repair has been made.
pub fn Expected.last_rack(self, block: BlockId) -> RackId {
  :rebuilt(_, _, some(move)) = @fates[block] else return @cluster.blocks[block].rack
  move.rack
}

pub fn Expected.has_moved(self, block: BlockId) -> Bool {
  @last_rack(block) != @cluster.blocks[block].rack
}

// The names of the groups that the step's block crowds.
pub fn Expected.crowded_groups(self, step: Step) -> List<Text> {
  if not @has_moved(step.block) { return [] }

  to_come = @steps.filter(other => (other.wave, other.block) >= (step.wave, step.block))
  neighbors = @blocks_where(block => {
    @last_rack(block) == @last_rack(step.block) and not to_come.any(other => other.block == block)
  })

  shared = @groups_of([step.block]).filter(group => @groups_of(neighbors).has(group))
  shared.map(group => @cluster.groups[group].name)
}

// Returns none if the rack has no room to show.
pub fn Expected.room_used(self, id: RackId) -> Text? {
  if @cluster.racks[id].has_failed { return none }
  "{@steps.count(step => @last_rack(step.block) == id)} of {try @cluster.racks[id].spare}"
}

pub fn Expected.is_far(self, step: Step, source: BlockId) -> Bool {
  @last_rack(source) != @last_rack(step.block)
}

pub fn Expected.is_new_fetch(self, step: Step, source: BlockId) -> Bool {
  @steps.first_where(other => other.sources.has(source)) == step
}

fn counted(count: Int, one: Str, several: Str) -> Text {
  "{count} {if count == 1 { one } else { several }}"
}

pub fn Expected.wave_totals(self, wave: Int) -> Text {
  steps = @steps.filter(step => step.wave == wave)
  fetches = steps.sum(step => step.sources.count(source => @is_new_fetch(step, source)))
  "{counted(steps.size, "repair", "repairs")}, {counted(fetches, "new fetch", "new fetches")}"
}

// Describes a block's chip as `seeing.chips_where` does, but without its rack.
pub fn Expected.short_chip(self, block: BlockId) -> Text {
  name = @cluster.blocks[block].name
  match @fates[block] {
    :survived if @steps.any(step => step.sources.has(block)) => "survivor: {name}"
    :survived => "unread: {name}"
    :rebuilt(wave, _, _) => "rebuilt: {wave} | {name}"
    :stuck => "stuck: {name}"
  }
}

pub fn Expected.chip(self, block: BlockId) -> Text {
  "{@short_chip(block)} | {@cluster.racks[@last_rack(block)].name}"
}

// The chip that a block has on the card that rebuilds it.
pub fn Expected.target_chip(self, block: BlockId) -> Text {
  if not @has_moved(block) { return @chip(block) }
  own = @cluster.racks[@cluster.blocks[block].rack].name
  "{@short_chip(block)} | {own} → {@cluster.racks[@last_rack(block)].name}"
}

// The chips in a rack's panel.
pub fn Expected.rack_chips(self, id: RackId) -> List<Text> {
  var chips = List<Text>()
  for block_id, block in @cluster.blocks {
    last = @last_rack(block_id)
    match (block.rack == id, last == id) {
      (true, true) => chips.push(@short_chip(block_id))
      (true, false) => chips.push("gone: {block.name} | to {@cluster.racks[last].name}")
      (false, true) =>
        chips.push("{@short_chip(block_id)} | from {@cluster.racks[block.rack].name}")
      (false, false) => {}
    }
  }

  chips
}

// The sentences at the top of the text and of the picture.
pub fn Expected.summary(self) -> List<Text> {
  failed = @cluster.racks.filter(rack => rack.has_failed).map(rack => rack.name)
  failure = if failed.is_empty() {
    "No rack has failed"
  } else {
    "Failed: rack{if failed.size > 1 { "s" } else { "" }} {failed.join(", ")}"
  }

  missing = @cluster.blocks.count(block => @cluster.racks[block.rack].has_failed)
  outcome = "{counted(missing, "block", "blocks")} missing: "
    + "{@steps.size} rebuilt in {counted(@wave_count(), "wave", "waves")}, "
    + "{missing - @steps.size} stuck under this method"

  fetched = Set.of(@steps.flat_map(step => step.sources))
  far = Set.of(@steps.flat_map(step => step.sources.filter(source => @is_far(step, source))))
  totals = "{counted(fetched.size, "block", "blocks")} fetched, {far.size} across racks"
  lines: List<Text> = [failure, outcome, "{totals} (each block counts once)"]
  if @cluster.racks.all(rack => rack.spare is none) { return lines }

  moved = @steps.count(step => @has_moved(step.block))
  crowded = @steps.count(step => @crowded_groups(step).size > 0)
  lines
    + ["Spare room: {moved} moved, {crowded} of them crowded, {@steps.size - moved} with no room"]
}

pub const stuck_preface: List<Text> = [
  "Stuck under this method",
  "No group here has exactly one member missing, so repair from one group at a time stops.",
  "Solving several groups together, or another copy, may still recover these blocks.",
]

pub fn Expected.blocks_where(self, is_wanted: fn(BlockId) -> Bool) -> List<BlockId> {
  List.filled_by(@fates.size, id => BlockId(id)).filter(block => is_wanted(block))
}

pub fn Expected.stuck_in(self, group: GroupId) -> List<BlockId> {
  @cluster.groups[group].members.filter(member => @fates[member] == :stuck)
}

pub fn Expected.groups_of(self, blocks: [BlockId]) -> List<GroupId> {
  ids = List.filled_by(@cluster.groups.size, id => GroupId(id))
  ids.filter(id => @cluster.groups[id].members.any(member => blocks.has(member)))
}

pub fn Expected.ungrouped(self) -> List<BlockId> {
  @blocks_where(block => @fates[block] == :stuck and @groups_of([block]).is_empty())
}

// Returns the blocks of each knot, which it grows from its first block until no group adds more.
pub fn Expected.knots(self) -> List<List<BlockId>> {
  var knots = List<List<BlockId>>()
  for first in @blocks_where(block => @fates[block] == :stuck) {
    if knots.any(knot => knot.has(first)) or @groups_of([first]).is_empty() { continue }

    var knot: List<BlockId> = [first]
    loop {
      joined = @groups_of(knot).flat_map(group => @stuck_in(group))
      if joined.all(block => knot.has(block)) { break }
      knot = @blocks_where(block => joined.has(block))
    }

    knots.push(knot)
  }

  knots
}

pub fn Expected.knot_title(self, index: Int, knot: [BlockId]) -> Text {
  "Knot {index + 1}: {knot.size} blocks bound by {counted(@groups_of(knot).size, "group", "groups")}"
}

pub fn Expected.shortfall(self, group: GroupId) -> Text {
  "{@stuck_in(group).size} of {@cluster.groups[group].members.size} missing"
}

fn Expected.names(self, blocks: [BlockId]) -> Text {
  blocks.map(block => @cluster.blocks[block].name).join(" ")
}

fn Expected.place(self, id: BlockId) -> Text {
  block = @cluster.blocks[id]
  (own, last) = (@cluster.racks[block.rack].name, @cluster.racks[@last_rack(id)].name)
  "  {block.name} {if @has_moved(id) { "from rack {own} to" } else { "in" }} rack {last}"
}

// All that `--text` prints.
pub fn Expected.report(self) -> Text {
  var lines = @summary()
  for wave in 1..=@wave_count() {
    lines.push("\nWave {wave}: {@wave_totals(wave)}")
    for step in @steps.filter(step => step.wave == wave) {
      lines.push("{@place(step.block)}, by group {@cluster.groups[step.group].name}")
      far = step.sources.filter(source => @is_far(step, source))
      near = step.sources.filter(source => not far.has(source))
      if not far.is_empty() { lines.push("    from other racks: {@names(far)}") }
      if not near.is_empty() { lines.push("    from the same rack: {@names(near)}") }
      crowded = @crowded_groups(step)
      if not crowded.is_empty() { lines.push("    crowds: {crowded.join(" ")}") }
    }
  }

  var rooms = List<Text>()
  for id, rack in @cluster.racks {
    if @room_used(id) is some(used) { rooms.push("  rack {rack.name}: {used}") }
  }

  if not rooms.is_empty() { lines += ["\nSpare room used"] + rooms }

  if @fates.has(:stuck) { lines.push("\n" + stuck_preface.join("\n  ")) }
  for index, knot in @knots() {
    lines.push("\n" + @knot_title(index, knot))
    lines += knot.map(block => @place(block))
    for group in @groups_of(knot) {
      name = @cluster.groups[group].name
      lines.push("  group {name} has {@shortfall(group)}: {@names(@stuck_in(group))}")
    }
  }

  if not @ungrouped().is_empty() { lines.push("\nIn no parity group") }
  lines += @ungrouped().map(block => @place(block))
  lines.join("\n") + "\n"
}
