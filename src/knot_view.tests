import ./expected { Expected }
import ./figure { Rect }
import ./picture
import ./samples { each_cluster }
import ./seeing { boxes, chip_at, chips_where, heading_of, holds, touches, wires }

// `ties` has the two chips that each wire joins.
data Panel { heading: Text, chips: List<Text>, ties: List<List<Text>> = [] }

fn seen_panel(page: Figure, area: Rect) -> Panel {
  ties = wires(page, [:binds])
    .filter(((start, _)) => touches(area, start))
    .map(((start, end)) => { [chip_at(page, start), chip_at(page, end)].sorted() })

  chips = chips_where(page, other => holds(area, other))
  Panel { heading: heading_of(page, area), chips: chips.sorted(), ties: ties.sorted() }
}

fn expected_panels(truth: Expected) -> List<Panel> {
  var panels = List<Panel>()
  for index, knot in truth.knots() {
    var chips = knot.map(block => truth.chip(block)), ties = List<List<Text>>()
    for group in truth.groups_of(knot) {
      hub = "group: {truth.cluster.groups[group].name} | {truth.shortfall(group)}"
      chips.push(hub)
      for block in truth.stuck_in(group) { ties.push([hub, truth.chip(block)]) }
    }

    heading = truth.knot_title(index, knot)
    panels.push(Panel { heading, chips: chips.sorted(), ties: ties.sorted() })
  }

  loose = truth.ungrouped().map(block => truth.chip(block))
  if not loose.is_empty() {
    panels.push(Panel { heading: "In no parity group", chips: loose.sorted() })
  }

  panels
}

test "the page has a panel for each knot, and one for the stuck blocks that are in no group" {
  cluster = each_cluster(200)
  page = picture.page_of(Plan(cluster))
  areas = boxes(page, [:knot_panel]).sorted_by(area => (area.y, area.x))
  truth = Expected(cluster)
  panels = expected_panels(truth)
  expect areas.map(area => seen_panel(page, area)) == panels

  // Outside these panels there is no such wire, and a stuck chip only in its rack and the legend.
  expect wires(page, [:binds]).size == panels.sum(wanted => wanted.ties.size)
  expect boxes(page, [:stuck]).size == 2 * truth.fates.count(fate => fate is :stuck) + 1
}
