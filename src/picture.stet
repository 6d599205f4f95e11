// Lays out the whole page.
import unicode/wrapping
import ./card
import ./chip { Chip }
import ./cluster { Rack }
import ./figure { Figure, Font, Point, Stroke, flow, framed, label }
import ./knot_view
import ./plan { Plan }
import ./svg
import ./wave_view
import ./wording

const title = "Storage repair cascade"
const min_width = 900
const section_gap = 32
const panel_padding = 12

pub fn svg_of(plan: Plan) -> Text { svg.document(page_of(plan), title) }

pub fn page_of(plan: Plan) -> Figure {
  var page = header(plan)
  page.place_below(legend(), 16)
  if plan.cluster.has_spare_lines() { page.place_below(spare_legend(), 10) }
  if not plan.waves.is_empty() { page.place_below(wave_view.draw(plan), section_gap) }

  width = max(page.width, min_width)
  if plan.stuck_count() > 0 { page.place_below(knot_view.draw(plan, width), section_gap) }
  page.place_below(racks(plan, width), section_gap)
  page
}

fn header(plan: Plan) -> Figure {
  var figure = label(:title, title)
  failure = wrapping.at_spaces(wording.failure(plan), F64(min_width), line => {
    F64(Font.name.width_of(line))
  })

  for line in failure { figure.place_below(label(:name, line), 6) }
  figure.place_below(label(:prose, wording.outcome(plan)), 6)
  figure.place_below(label(:prose, wording.read_totals(plan)), 3)
  if wording.spare_totals(plan) is some(totals) { figure.place_below(label(:prose, totals), 3) }
  figure
}

fn legend() -> Figure {
  chips = [
    Chip { skin: :survivor, name: "survivor", note: "its rack" },
    Chip { skin: :rebuilt, name: "rebuilt", note: "in wave 1", wave: 1 },
    Chip { skin: :stuck, name: "stuck" },
    Chip { skin: :unread, name: "survivor", note: "not read" },
  ]

  wires = [
    wire_key(:cross_rack, "read from another rack"),
    wire_key(:same_rack, "read within the rack"),
    wire_key(:cross_rack_again, "dotted: already fetched"),
    wire_key(:unlocks, "unlocks a repair in the next wave"),
  ]

  var figure = flow(chips.map(chip => chip.draw()), min_width, 10)
  figure.place_below(flow(wires, min_width, 10), 10)
  figure
}

fn spare_legend() -> Figure {
  chips = [
    Chip { skin: :rebuilt, name: "moved", note: "old rack → new rack", wave: 1 },
    Chip { skin: :gone, name: "gone", note: "to its new rack" },
  ]

  var crowding = card.warning("crowds: groups", min_width)
  meaning = label(:caption, "these already had a member in the new rack")
  crowding.place_centered(meaning, crowding.width + 6, crowding.height / 2)
  flow(chips.map(chip => chip.draw()) + [crowding], min_width, 10)
}

fn wire_key(stroke: Stroke, meaning: Str) -> Figure {
  var figure = Figure { shapes: [:wire(Point { x: 0, y: 8 }, Point { x: 26, y: 8 }, stroke)] }
  figure.place_centered(label(:caption, meaning), 32, 8)
  figure
}

// Shows every block in its rack, including the survivors that no repair reads. A block that
// moves is in both of its racks, and each names the other.
fn racks(plan: Plan, width: Int) -> Figure {
  var contents = List.filled(plan.cluster.racks.size, List<Figure>())
  for id, block in plan.cluster.blocks {
    chip = Chip.of_block(plan, id)
    if plan.move_of(id) is some(move) {
      gone = Chip { skin: :gone, name: block.name, note: "to {plan.cluster.racks[move.rack].name}" }
      contents[block.rack].push(gone.draw())
      contents[move.rack].push(Chip { ..chip, note: "from {plan.cluster.rack_of(id).name}" }.draw())
    } else {
      contents[block.rack].push(Chip { ..chip, note: "" }.draw())
    }
  }

  used = plan.room_used()
  var panels = List<Figure>()
  for id, chips in take contents {
    panels.push(rack_panel(plan.cluster.racks[id], used[id], chips, width))
  }

  var figure = label(:heading, "Racks")
  figure.place_below(flow(panels, width, 12), 10)
  figure
}

fn rack_panel(rack: Rack, room_used: Int, take chips: List<Figure>, max_width: Int) -> Figure {
  var content = label(:name, if rack.has_failed { "{rack.name} (failed)" } else { rack.name })
  if rack.usable_room() is some(room) {
    share = wording.share_of_room(room_used, room)
    content.place_below(label(:caption, "{wording.room_heading}: {share}"), 2)
  }

  content.place_below(flow(chips, max_width - 2 * panel_padding, 5), 6)
  framed(content, if rack.has_failed { :failed_panel } else { :panel }, panel_padding)
}
