// What the output should say. This is worked out from the cluster and the fates alone, so that it
// shares no code with the plan, the wording or the drawing.
import ./cascade { Fate }
import ./cluster { BlockId, Cluster, GroupId }

pub data Step { wave: Int, block: BlockId, group: GroupId, sources: List<BlockId> }

// `steps` has the repairs by wave, and then in the order of their blocks.
pub data Expected { cluster: Cluster, fates: List<Fate>, steps: List<Step> }

pub fn Expected.new(cluster: Cluster) -> Expected {
  fates = cascade.fates_of(cluster)
  var steps = List<Step>()
  for block, fate in fates {
    :rebuilt(wave, group) = fate else continue
    sources = cluster.groups[group].members.filter(member => member != block)
    steps.push(Step { wave, block, group, sources })
  }

  Expected { cluster, fates, steps: steps.sorted_by(step => step.wave) }
}

pub fn Expected.wave_count(self) -> Int { @steps.last()?.wave else 0 }

pub fn Expected.is_far(self, step: Step, source: BlockId) -> Bool {
  @cluster.blocks[source].rack != @cluster.blocks[step.block].rack
}

pub fn Expected.is_new_fetch(self, step: Step, source: BlockId) -> Bool {
  @steps.first_where(other => other.sources.has(source)) == step
}

fn counted(count: Int, one: Str, several: Str) -> Text {
  "{count} {if count == 1 { one } else { several }}"
}

pub fn Expected.wave_totals(self, wave: Int) -> Text {
  steps = @steps.filter(step => step.wave == wave)
  fetches = steps.sum(step => step.sources.count(source => @is_new_fetch(step, source)))
  "{counted(steps.size, "repair", "repairs")}, {counted(fetches, "new fetch", "new fetches")}"
}

// Describes a block's chip as `seeing.chips_where` does, but without its rack.
pub fn Expected.short_chip(self, block: BlockId) -> Text {
  name = @cluster.blocks[block].name
  match @fates[block] {
    :survived if @steps.any(step => step.sources.has(block)) => "survivor: {name}"
    :survived => "unread: {name}"
    :rebuilt(wave, _) => "rebuilt: {wave} | {name}"
    :stuck => "stuck: {name}"
  }
}

pub fn Expected.chip(self, block: BlockId) -> Text {
  "{@short_chip(block)} | {@cluster.racks[@cluster.blocks[block].rack].name}"
}
