// Writes a plan as plain text.
import ./plan { Plan }

pub fn text_of(plan: Plan) -> Text {
  cluster = plan.cluster
  var text = ""
  for wave in plan.waves {
    text.add("Wave {wave.number}\n")
    for repair in wave.repairs {
      text.add("  {cluster.blocks[repair.block].name} by {cluster.groups[repair.group].name}\n")
    }
  }

  text
}
