// Arranges the fates of the blocks as waves of repairs, for the report and the picture.
import ./cascade { Fate }
import ./cluster { BlockId, Cluster, GroupId }

pub data Repair { block: BlockId, group: GroupId }
pub data Wave { number: Int, repairs: List<Repair> }

pub data Plan { cluster: Cluster, fates: List<Fate>, waves: List<Wave> }

pub fn Plan.new(take cluster: Cluster) -> Plan {
  fates = cascade.fates_of(cluster)
  waves = waves_of(fates)
  Plan { cluster, fates, waves }
}

fn waves_of(fates: [Fate]) -> List<Wave> {
  var waves = List<Wave>()
  for block, fate in fates {
    :rebuilt(number, group) = fate else continue
    while waves.size < number { waves.push(Wave { number: waves.size + 1, repairs: [] }) }
    waves[number - 1].repairs.push(Repair { block, group })
  }

  waves
}
