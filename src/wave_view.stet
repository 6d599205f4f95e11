// Draws the waves from left to right, with a card for each repair.
//
// Every block that a repair reads is drawn on its card. Those that it had to wait for, which are
// from the wave just before, are also wired to the cards that rebuild them.
import ./card { Card, Widths }
import ./cluster { BlockId }
import ./columns { Link, Node, Port }
import ./figure { Figure, box, label }
import ./plan { Plan, Wave }
import ./wording

const band_padding = 12
const band_gap = 28
const heading_height = 60
const card_gap = 12

pub fn draw(plan: Plan) -> Figure {
  if plan.waves.is_empty() { return Figure {} }

  widths = plan.waves.map(wave => Widths.of_wave(plan, wave))
  var network = network_of(plan, widths)
  pitch = widths[0].whole + card_gap
  extra_columns = network.widen_first_wave(pitch)

  band_widths = List.filled_by(widths.size, index => {
    cards_width = widths[index].whole + if index == 0 { extra_columns * pitch } else { 0 }
    max(cards_width, heading(plan.waves[index]).width) + 2 * band_padding
  })

  lefts = columns.lefts_of(band_widths, band_gap)
  column_lefts = List.filled_by(extra_columns + 1, column => column * pitch) + lefts[1..]
  cards = columns.arrange(take network.nodes, network.links, column_lefts, card_gap)

  var figure = Figure {}
  for index, wave in plan.waves {
    band = box(:band, band_widths[index], heading_height + cards.height + band_padding)
    figure.place(band, lefts[index], 0)
    figure.place(heading(wave), lefts[index] + band_padding, band_padding)
  }

  figure.place(cards, band_padding, heading_height)
  figure
}

fn heading(wave: Wave) -> Figure {
  var figure = label(:heading, wording.wave_heading(wave))
  figure.place_below(label(:caption, wording.wave_totals(wave)), 2)
  figure
}

// Cards, and the wires between them.
type Network { nodes: List<Node> = [], links: List<Link> = [] }

fn network_of(plan: Plan, widths: [Widths]) -> Network {
  var network = Network {}, last_outlets = Map<BlockId, Port>()
  for column, wave in plan.waves {
    var outlets = Map<BlockId, Port>()
    for repair in wave.repairs {
      Card { figure, inlets, outlet } = take card.draw(plan, repair, widths[column])
      node = network.nodes.size
      network.nodes.push(Node { column, figure })
      outlets[repair.block] = Port { node, at: outlet }
      for row, source in repair.reads {
        left = last_outlets.get(source.block) else continue
        network.links.push(Link { left, right: Port { node, at: inlets[row] }, stroke: :unlocks })
      }
    }

    last_outlets = outlets
  }

  network
}

// A first wave is often far larger than the rest, and most of its cards have no wires. This spreads
// those over extra columns at the left, and returns how many it added. The wired cards stay in the
// wave's last column, next to the second wave.
fn Network.widen_first_wave(edit self, pitch: Int) -> Size {
  wired = Set.of(@links.map(link => link.left.node))
  var wired_height = 0, whole_height = 0, loose = List<Size>()
  for id, node in @nodes {
    if node.column > 0 { continue }
    whole_height += room_for(node)
    if wired.has(id) { wired_height += room_for(node) } else { loose.push(id) }
  }

  // Aim for a band that's half as wide again as it is tall, but leave no column nearly empty.
  wanted = (3 * whole_height / (2 * pitch)).isqrt()
  useful = if wired_height == 0 {
    loose.size
  } else {
    min(loose.size + 1, whole_height / wired_height)
  }

  extra = max(min(wanted, useful), 1) - 1

  for edit node in @nodes { node.column += extra }

  var heights = List.filled(extra + 1, 0)
  heights[extra] = wired_height
  for id in loose {
    shortest = heights.find_min_by(height => height) else panic("there is always a column")
    @nodes[id].column = shortest
    heights[shortest] += room_for(@nodes[id])
  }

  extra
}

fn room_for(node: Node) -> Int { node.figure.height + card_gap }
