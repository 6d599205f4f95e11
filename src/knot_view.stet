// Draws the blocks that are stuck, with a panel for each knot.
import ./chip { Chip }
import ./cluster { BlockId }
import ./columns { Link, Node, Port }
import ./figure { Figure, Point, flow, framed, label }
import ./knots { Knot }
import ./plan { Plan }
import ./wording

const row_gap = 18
const padding = 16

pub fn draw(plan: Plan, width: Int) -> Figure {
  var panels = List<Figure>()
  for index, knot in plan.leftovers.knots {
    panels.push(panel(wording.knot_heading(index, knot), tangle(plan, knot)))
  }

  if not plan.leftovers.ungrouped.is_empty() {
    chips = plan.leftovers.ungrouped.map(block => Chip.of_block(plan, block).draw())
    panels.push(panel(wording.ungrouped_heading, flow(chips, width - 2 * padding, 5)))
  }

  var figure = label(:heading, wording.stuck_heading)
  for sentence in wording.stuck_explanation { figure.place_below(label(:caption, sentence), 2) }
  figure.place_below(flow(panels, width, 12), 10)
  figure
}

fn panel(title: Str, take content: Figure) -> Figure {
  var figure = label(:prose, title)
  figure.place_below(content, 12)
  framed(figure, :knot_panel, padding)
}

// The nodes are the knot's blocks and then its groups. Each goes in the column given by its
// distance from one end of the knot, so blocks and groups take turns, and a cycle opens into a
// loop.
fn tangle(plan: Plan, knot: Knot) -> Figure {
  var chips = knot.blocks.map(block => Chip.of_block(plan, block))
  var node_of = Map<BlockId, Size>(), ties = List<(Size, Size)>()
  for node, block in knot.blocks { node_of[block] = node }
  for binding in knot.bindings {
    for block in binding.stuck { ties.push((node_of[block], chips.size)) }
    name = plan.cluster.groups[binding.group].name
    chips.push(Chip { skin: :group, name, note: wording.shortfall(plan.cluster, binding) })
  }

  column_of = distances_from_an_end(chips.size, ties)
  var widths = List<Int>()
  for node, drawn in chips {
    widths.grow_to(column_of[node] + 1, 0)
    widths[column_of[node]] = max(widths[column_of[node]], drawn.width())
  }

  nodes = List.filled_by(chips.size, node => {
    Node { column: column_of[node], figure: chips[node].draw(widths[column_of[node]]) }
  })

  links = ties.map(((a, b)) => {
    (left, right) = if column_of[a] < column_of[b] { (a, b) } else { (b, a) }
    Link {
      left: Port { node: left, at: Point { x: widths[column_of[left]], y: chip.height / 2 } },
      right: Port { node: right, at: Point { x: 0, y: chip.height / 2 } },
      stroke: :binds,
    }
  })

  columns.arrange(nodes, links, columns.lefts_of(widths, column_gap(column_of)), row_gap)
}

// Tall columns have steep wires between them, which need more room to be told apart.
fn column_gap(column_of: [Size]) -> Int {
  var sizes = Map<Size, Int>()
  for column in column_of { sizes.increment(column) }
  tallest = sizes.values().max() else panic("a knot has blocks")
  16 + (800 * tallest).isqrt()
}

fn distances_from_an_end(node_count: Size, ties: [(Size, Size)]) -> List<Size> {
  var neighbors = List.filled(node_count, List<Size>())
  for (a, b) in ties {
    neighbors[a].push(b)
    neighbors[b].push(a)
  }

  // The node that's farthest from any other is at an end, or near one.
  from_first = distances_from(0, neighbors)
  end = from_first.find_max_by(distance => distance) else panic("a knot has blocks")
  distances_from(end, neighbors)
}

fn distances_from(start: Size, neighbors: [List<Size>]) -> List<Size> {
  var distances = Map<Size, Size>(), queue = Deque<Size>()
  distances[start] = 0
  queue.push_back(start)
  while queue.pop_front() is some(node) {
    for next in neighbors[node] {
      if distances.has(next) { continue }
      distances[next] = distances[node] + 1
      queue.push_back(next)
    }
  }

  List.filled_by(neighbors.size, node => distances.get(node) else panic("a knot is connected"))
}
