// Writes a plan as plain text.
import ./cluster { BlockId, Cluster }
import ./knots { Leftovers }
import ./plan { Plan, Repair }
import ./spares { Move }
import ./wording

pub fn text_of(plan: Plan) -> Text {
  var text = "{wording.failure(plan)}\n{wording.outcome(plan)}\n{wording.read_totals(plan)}\n"
  if wording.spare_totals(plan) is some(totals) { text.add("{totals}\n") }

  for wave in plan.waves {
    text.add("\n{wording.wave_heading(wave)}: {wording.wave_totals(wave)}\n")
    for repair in wave.repairs { text.add(repair_lines(plan, repair)) }
  }

  text.add(room_lines(plan))
  if plan.stuck_count() > 0 { text.add(stuck_lines(plan.cluster, plan.leftovers)) }

  text
}

fn repair_lines(plan: Plan, repair: Repair) -> Text {
  cluster = plan.cluster
  move = plan.move_of(repair.block)
  place = if move is some(made) {
    moved(cluster, repair.block, made)
  } else {
    placed(cluster, repair.block)
  }

  var text = "  {place}, by group {cluster.groups[repair.group].name}\n"
  for (is_cross_rack, origin) in [(true, "other racks"), (false, "the same rack")] {
    reads = repair.reads.filter(source => source.is_cross_rack == is_cross_rack)
    names = reads.map(source => cluster.blocks[source.block].name)
    if not names.is_empty() { text.add("    from {origin}: {names.join(" ")}\n") }
  }

  if move is some(made) and made.is_crowded() { text.add("    {wording.crowds(cluster, made)}\n") }

  text
}

fn room_lines(plan: Plan) -> Text {
  used = plan.room_used()
  var lines = ""
  for id, rack in plan.cluster.racks {
    room = rack.usable_room() else continue
    lines.add("  rack {rack.name}: {wording.share_of_room(used[id], room)}\n")
  }

  if lines.is_empty() { "" } else { "\n{wording.room_heading}\n{lines}" }
}

fn stuck_lines(cluster: Cluster, leftovers: Leftovers) -> Text {
  var text = "\n{wording.stuck_heading}\n"
  for sentence in wording.stuck_explanation { text.add("  {sentence}\n") }

  for index, knot in leftovers.knots {
    text.add("\n{wording.knot_heading(index, knot)}\n")
    for block in knot.blocks { text.add("  {placed(cluster, block)}\n") }
    for binding in knot.bindings {
      name = cluster.groups[binding.group].name
      stuck = binding.stuck.map(block => cluster.blocks[block].name).join(" ")
      text.add("  group {name} has {wording.shortfall(cluster, binding)}: {stuck}\n")
    }
  }

  if not leftovers.ungrouped.is_empty() { text.add("\n{wording.ungrouped_heading}\n") }
  for block in leftovers.ungrouped { text.add("  {placed(cluster, block)}\n") }

  text
}

fn placed(cluster: Cluster, block: BlockId) -> Text {
  "{cluster.blocks[block].name} in rack {cluster.rack_of(block).name}"
}

fn moved(cluster: Cluster, block: BlockId, move: Move) -> Text {
  route = "from rack {cluster.rack_of(block).name} to rack {cluster.racks[move.rack].name}"
  "{cluster.blocks[block].name} {route}"
}
