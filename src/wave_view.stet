// Draws the waves from left to right, with a card for each repair.
//
// Every block that a repair reads is drawn on its card. Those that it had to wait for, which are
// from the wave just before, are also wired to the cards that rebuild them.
import ./card { Card, Widths }
import ./cluster { BlockId }
import ./columns { Link, Node, Port }
import ./figure { Figure, box, label }
import ./plan { Plan, Wave }
import ./wording

const band_padding = 12
const band_gap = 28
const heading_height = 60
const card_gap = 12

pub fn draw(plan: Plan) -> Figure {
  widths = plan.waves.map(wave => Widths.of_wave(plan, wave))
  band_widths = List.filled_by(widths.size, index => {
    max(widths[index].whole, heading(plan.waves[index]).width) + 2 * band_padding
  })

  lefts = columns.lefts_of(band_widths, band_gap)
  Network { nodes, links } = take network_of(plan, widths)
  cards = columns.arrange(nodes, links, lefts, card_gap)

  var figure = Figure {}
  for index, wave in plan.waves {
    band = box(:band, band_widths[index], heading_height + cards.height + band_padding)
    figure.place(band, lefts[index], 0)
    figure.place(heading(wave), lefts[index] + band_padding, band_padding)
  }

  figure.place(cards, band_padding, heading_height)
  figure
}

fn heading(wave: Wave) -> Figure {
  var figure = label(:heading, "Wave {wave.number}")
  figure.place_below(label(:caption, wording.wave_totals(wave)), 2)
  figure
}

// Cards, and the wires between them.
type Network { nodes: List<Node> = [], links: List<Link> = [] }

fn network_of(plan: Plan, widths: [Widths]) -> Network {
  var network = Network {}, last_outlets = Map<BlockId, Port>()
  for column, wave in plan.waves {
    var outlets = Map<BlockId, Port>()
    for repair in wave.repairs {
      Card { figure, inlets, outlet } = take card.draw(plan, repair, widths[column])
      node = network.nodes.size
      network.nodes.push(Node { column, figure })
      outlets[repair.block] = Port { node, at: outlet }
      for row, source in repair.reads {
        left = last_outlets.get(source.block) else continue
        network.links.push(Link { left, right: Port { node, at: inlets[row] }, stroke: :unlocks })
      }
    }

    last_outlets = outlets
  }

  network
}
