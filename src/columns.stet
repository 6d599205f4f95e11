// Arranges figures in columns, with each one near those that it's wired to. A wire only joins
// neighboring columns, so it runs through the gap between them and never behind a figure.
import ./figure { Figure, Point, Stroke }

pub data Node { column: Size, figure: Figure }

// The place where a wire meets a node, measured from the node's top left corner.
pub data Port { node: Size, at: Point }

// `right` is in the column after that of `left`.
pub data Link { left: Port, right: Port, stroke: Stroke }

// More passes seldom remove another crossing.
const passes = 4

// Returns the x of each of these columns.
pub fn lefts_of(widths: [Int], gap: Int) -> List<Int> {
  var lefts = List<Int>(), x = 0
  for width in widths {
    lefts.push(x)
    x += width + gap
  }

  lefts
}

// `lefts` has the x of each column.
pub fn arrange(take nodes: List<Node>, links: [Link], lefts: [Int], gap: Int) -> Figure {
  tops = tops_of(nodes, links, gap)
  corners = List.filled_by(nodes.size, id => Point { x: lefts[nodes[id].column], y: tops[id] })

  var figure = Figure {}
  for id, node in take nodes { figure.place(take node.figure, corners[id].x, corners[id].y) }
  for link in links {
    start = link.left.at.moved_by(corners[link.left.node])
    end = link.right.at.moved_by(corners[link.right.node])
    figure.shapes.push(:wire(start, end, link.stroke))
  }

  figure
}

// A wire is level if its node is `offset` below the `neighbor` at its other end.
type Pull { neighbor: Size, offset: Int }

// Sweeps back and forth, moving each node toward its neighbors in the column just settled.
fn tops_of(nodes: [Node], links: [Link], gap: Int) -> List<Int> {
  var columns = List<List<Size>>()
  for id, node in nodes {
    columns.grow_to(node.column + 1, [])
    columns[node.column].push(id)
  }

  var from_left = List.filled(nodes.size, List<Pull>()), from_right = copy from_left
  for link in links {
    offset = link.left.at.y - link.right.at.y
    from_left[link.right.node].push(Pull { neighbor: link.left.node, offset })
    from_right[link.left.node].push(Pull { neighbor: link.right.node, offset: -offset })
  }

  heights = nodes.map(node => node.figure.height + gap)
  var tops = List.filled(nodes.size, 0)
  for column in columns {
    for at in 1..column.size {
      tops[column[at]] = tops[column[at - 1]] + heights[column[at - 1]]
    }
  }

  for _ in 0..passes {
    for edit column in columns { settle(edit column, edit tops, heights, from_left) }
    for edit column in reverse columns { settle(edit column, edit tops, heights, from_right) }
  }

  highest = tops.min() else return []
  tops.map(top => top - highest)
}

fn settle(edit column: [Size], edit tops: [Int], heights: [Int], pulls: [List<Pull>]) {
  for id in column {
    if pulls[id].is_empty() { continue }
    tops[id] = pulls[id].sum(pull => tops[pull.neighbor] + pull.offset) / pulls[id].size
  }

  column.sort_by(id => 2 * tops[id] + heights[id])
  spread = spread_out(column.map(id => tops[id]), column.map(id => heights[id]))
  for index, id in column { tops[id] = spread[index] }
}

// Neighbors that touch, and so move together. Each has an opinion of where the run should be.
type Run { opinions_total: Int, size: Int }

fn Run.shift(self) -> Int { @opinions_total.floor_div(@size) }

// Returns tops that keep the order and don't overlap, and are otherwise as near as they can be to
// those wanted. This is the method of pooling adjacent violators.
fn spread_out(wanted: [Int], heights: [Int]) -> List<Int> {
  var runs = List<Run>(), stacked = 0
  for index, top in wanted {
    var run = Run { opinions_total: top - stacked, size: 1 }
    while runs.last() is some(above) and above.shift() > run.shift() {
      run.opinions_total += above.opinions_total
      run.size += above.size
      _ = runs.pop()
    }

    runs.push(run)
    stacked += heights[index]
  }

  var tops = List<Int>(), above_height = 0
  for run in runs {
    for _ in 0..run.size {
      height = heights[tops.size]
      tops.push(run.shift() + above_height)
      above_height += height
    }
  }

  tops
}

expect spread_out([0, 50], [10, 10]) == [0, 50]
expect spread_out([20, 20, 20], [10, 10, 10]) == [10, 20, 30]

test "spread out nodes never overlap" (nodes: List<(i16, u8)>) {
  tops = spread_out(nodes.map(node => Int(node.0)), nodes.map(node => Int(node.1)))
  for index in 1..nodes.size { expect tops[index - 1] + nodes[index - 1].1 <= tops[index] }
}
