// The sentences that the report and the picture share.
import ./plan { Plan, Wave }

pub fn failure(plan: Plan) -> Text {
  names = plan.cluster.racks.filter(rack => rack.has_failed).map(rack => rack.name)
  match names.size {
    0 => "No rack has failed"
    1 => "Failed: rack {names[0]}"
    else => "Failed: racks {names.join(", ")}"
  }
}

pub fn outcome(plan: Plan) -> Text {
  rebuilt = plan.rebuilt_count()
  stuck = plan.stuck_count()
  waves = plan.waves.size.with_noun("wave", "waves")
  "{blocks(rebuilt + stuck)} missing: {rebuilt.with_commas()} rebuilt in {waves}, "
    + "{stuck.with_commas()} stuck under this method"
}

pub fn read_totals(plan: Plan) -> Text {
  across_racks = plan.fetched.across_racks.size.with_commas()
  "{blocks(plan.fetched.blocks.size)} fetched, {across_racks} across racks (each block counts once)"
}

pub fn wave_totals(wave: Wave) -> Text {
  fetches = wave.repairs.sum(repair => repair.reads.count(source => not source.is_repeat))
  repairs = wave.repairs.size.with_noun("repair", "repairs")
  "{repairs}, {fetches.with_noun("new fetch", "new fetches")}"
}

fn blocks(count: Int) -> Text { count.with_noun("block", "blocks") }
