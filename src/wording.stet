// The sentences and headings that the report and the picture share.
import ./cluster { Cluster }
import ./knots { Binding, Knot }
import ./plan { Plan, Wave }
import ./spares { Move }

pub const stuck_heading = "Stuck under this method"

pub const stuck_explanation = [
  "No group here has exactly one member missing, so repair from one group at a time stops.",
  "Solving several groups together, or another copy, may still recover these blocks.",
]

pub const ungrouped_heading = "In no parity group"
pub const room_heading = "Spare room used"

pub fn failure(plan: Plan) -> Text {
  names = plan.cluster.racks.filter(rack => rack.has_failed).map(rack => rack.name)
  match names.size {
    0 => "No rack has failed"
    1 => "Failed: rack {names[0]}"
    else => "Failed: racks {names.join(", ")}"
  }
}

pub fn outcome(plan: Plan) -> Text {
  rebuilt = plan.rebuilt_count()
  stuck = plan.stuck_count()
  waves = plan.waves.size.with_noun("wave", "waves")
  "{blocks(rebuilt + stuck)} missing: {rebuilt.with_commas()} rebuilt in {waves}, "
    + "{stuck.with_commas()} stuck under this method"
}

pub fn read_totals(plan: Plan) -> Text {
  across_racks = plan.fetched.across_racks.size.with_commas()
  "{blocks(plan.fetched.blocks.size)} fetched, {across_racks} across racks (each block counts once)"
}

// Returns none if the input has no spare line.
pub fn spare_totals(plan: Plan) -> Text? {
  if not plan.cluster.has_spare_lines() { return none }

  moved = plan.moved_count()
  "Spare room: {moved.with_commas()} moved, {plan.crowded_count().with_commas()} of them crowded, "
    + "{(plan.rebuilt_count() - moved).with_commas()} with no room"
}

pub fn share_of_room(used: Int, room: Int) -> Text {
  "{used.with_commas()} of {room.with_commas()}"
}

pub fn wave_heading(wave: Wave) -> Text { "Wave {wave.number}" }

pub fn wave_totals(wave: Wave) -> Text {
  repairs = wave.repairs.size.with_noun("repair", "repairs")
  "{repairs}, {wave.new_fetch_count().with_noun("new fetch", "new fetches")}"
}

pub fn crowds(cluster: Cluster, move: Move) -> Text {
  "crowds: {move.crowds.map(group => cluster.groups[group].name).join(" ")}"
}

pub fn knot_heading(index: Size, knot: Knot) -> Text {
  groups = knot.bindings.size.with_noun("group", "groups")
  "Knot {index + 1}: {blocks(knot.blocks.size)} bound by {groups}"
}

pub fn shortfall(cluster: Cluster, binding: Binding) -> Text {
  "{binding.stuck.size} of {cluster.groups[binding.group].members.size} missing"
}

fn blocks(count: Int) -> Text { count.with_noun("block", "blocks") }
