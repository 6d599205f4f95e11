// A chip is how a block is drawn, wherever it appears: its name, colored by its fate.
// The groups in a knot are chips too.
import ./cascade { rack_holding }
import ./cluster { BlockId }
import ./figure { Figure, Skin, box, label }
import ./plan { Plan }

pub const height = 24
const padding = 7

pub data Chip {
  skin: Skin,
  name: Text,
  note: Text = "",    // This goes at the right.
  wave: Int? = none,  // This goes in a badge at the left.
}

pub fn Chip.of_block(plan: Plan, block: BlockId) -> Chip {
  name = plan.cluster.blocks[block].name
  note = plan.cluster.racks[rack_holding(block, plan.cluster, plan.fates)].name
  match plan.fates[block] {
    :survived if plan.fetched.blocks.has(block) => Chip { skin: :survivor, name, note }
    :survived => Chip { skin: :unread, name, note }
    :rebuilt(wave, _, _) => Chip { skin: :rebuilt, name, note, wave }
    :stuck => Chip { skin: :stuck, name, note }
  }
}

// On the card that rebuilds it, a block that moves has both of its racks.
pub fn Chip.of_target(plan: Plan, block: BlockId) -> Chip {
  chip = Chip.of_block(plan, block)
  if plan.move_of(block) is none { return chip }
  Chip { ..chip, note: "{plan.cluster.rack_of(block).name} → {chip.note}" }
}

// Returns the least width that holds the chip's text.
pub fn Chip.width(self) -> Int { @draw().width }

// Chips in a column share a width, so that the lines between them begin and end together.
pub fn Chip.draw(self, min_width: Int = 0) -> Figure {
  var content = Figure {}
  if @wave is some(wave) { content.place_centered(badge(wave), 4, height / 2) }
  content.place_centered(label(:name, @name), content.width + padding, height / 2)
  if not @note.is_empty() {
    note = label(:note, @note)
    x = max(content.width + padding, min_width - padding - note.width)
    content.place_centered(note, x, height / 2)
  }

  var figure = box(@skin, max(content.width + padding, min_width), height)
  figure.place(content, 0, 0)
  figure
}

fn badge(wave: Int) -> Figure {
  number = label(:wave_number, "{wave}")
  var figure = box(:badge, number.width + 9, 16)
  figure.place_centered(number, 5, 8)
  figure
}
