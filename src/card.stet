// A card shows one repair: the blocks that it reads, on the left, feed the one that it rebuilds.
import unicode/wrapping
import ./chip { Chip }
import ./figure { Figure, Font, Point, Rect, Stroke, box, framed, label }
import ./plan { Plan, Read, Repair, Wave }
import ./wording

const padding = 10
const header_height = 32
const row_gap = 4
const parity_size = 18
const parity_lead = 16  // The length of the wire from the parity sign to the rebuilt block.
const warning_padding = 4

pub data Card {
  figure: Figure,
  inlets: List<Point>,  // The left edge of each block that's read, in the repair's order.
  outlet: Point,        // The right edge of the block that's rebuilt.
}

// The cards of a wave have the same widths, so that they line up.
pub data Widths { source: Int, target: Int, whole: Int }

pub fn Widths.of_wave(plan: Plan, wave: Wave) -> Widths {
  var source = 0, target = 0, header = 0, fan = 0, crowded = 0
  for repair in wave.repairs {
    for input in repair.reads {
      source = max(source, Chip.of_block(plan, input.block).width())
    }

    target = max(target, Chip.of_target(plan, repair.block).width())
    title = plan.cluster.groups[repair.group].name
    header = max(header, Font.name.width_of(title) + padding + Font.note.width_of(cost(repair)))

    // A taller fan of wires needs more room, or they'd merge into one line.
    fan = max(fan, 30 + 8 * repair.reads.size.isqrt())

    // A warning is wrapped, but never inside a name.
    move = plan.move_of(repair.block) else continue
    for group in move.crowds {
      name = plan.cluster.groups[group].name
      crowded = max(crowded, Font.note.width_of(name) + 2 * warning_padding)
    }
  }

  body = source + fan + parity_size + parity_lead + target
  Widths { source, target, whole: max(max(header, crowded), body) + 2 * padding }
}

pub fn draw(plan: Plan, repair: Repair, widths: Widths) -> Card {
  body_height = repair.reads.size * (chip.height + row_gap) - row_gap
  var footer = Figure {}
  if plan.move_of(repair.block) is some(move) and move.is_crowded() {
    text = wording.crowds(plan.cluster, move)
    footer.place(warning(text, widths.whole - 2 * padding), padding, 2 * row_gap)
  }

  var figure = box(:panel, widths.whole, header_height + body_height + footer.height + padding)
  figure.place(footer, 0, header_height + body_height)
  figure.place_centered(label(:name, plan.cluster.groups[repair.group].name), padding, 17)
  note = label(:note, cost(repair))
  figure.place_centered(note, widths.whole - padding - note.width, 17)

  middle = header_height + body_height / 2
  outlet = Point { x: widths.whole - padding, y: middle }
  target = Point { x: outlet.x - widths.target, y: middle }
  parity = Point { x: target.x - parity_lead - parity_size, y: middle }

  var inlets = List<Point>()
  for row, source in repair.reads {
    y = header_height + row * (chip.height + row_gap) + chip.height / 2
    figure.place_centered(Chip.of_block(plan, source.block).draw(widths.source), padding, y)
    figure.shapes.push(:wire(Point { x: padding + widths.source, y }, parity, stroke_of(source)))
    inlets.push(Point { x: padding, y })
  }

  sign = Rect { x: parity.x, y: middle - parity_size / 2, width: parity_size, height: parity_size }
  figure.shapes.push(:parity_sign(sign))
  figure.shapes.push(:wire(Point { x: sign.x + sign.width, y: middle }, target, :rebuilds))
  figure.place_centered(Chip.of_target(plan, repair.block).draw(widths.target), target.x, middle)
  Card { figure, inlets, outlet }
}

pub fn warning(text: Str, max_width: Int) -> Figure {
  lines = wrapping.at_spaces(text, F64(max_width - 2 * warning_padding), word => {
    F64(Font.note.width_of(word))
  })

  var content = Figure {}
  for line in lines { content.place_below(label(:note, line), 0) }
  framed(content, :warning, warning_padding)
}

fn cost(repair: Repair) -> Text { "{repair.cross_rack_count()} cross-rack" }

fn stroke_of(source: Read) -> Stroke {
  match (source.is_cross_rack, source.is_repeat) {
    (true, false) => :cross_rack
    (true, true) => :cross_rack_again
    (false, false) => :same_rack
    (false, true) => :same_rack_again
  }
}
