import ./expected { Expected, Step }
import ./picture
import ./samples { cluster_of, each_cluster }
import ./seeing {
  boxes, chip_at, chips_where, expect_nothing_hidden, heading_of, holds, touches, wires, words_in,
}

// A chip that a wire joins to a parity sign.
data Wired { chip: Text, y: Int, stroke: Stroke }

// Describes a card by its heading, its warnings, and what each wire joins to its parity sign.
// The reads are listed from the top down.
fn seen_card(page: Figure, area: Rect) -> Text {
  signs = page.shapes.filter_map(shape => {
    if shape is :parity_sign(sign) and holds(area, sign) { sign } else { none }
  })

  var reads = List<Wired>(), made = List<Wired>()
  for stroke in Stroke.all {
    for (start, end) in wires(page, [stroke]) {
      if touches(signs[0], end) {
        reads.push(Wired { chip: chip_at(page, start), y: start.y, stroke })
      }

      if touches(signs[0], start) {
        made.push(Wired { chip: chip_at(page, end), y: end.y, stroke })
      }
    }
  }

  reads.sort_by(wired => wired.y)
  expect signs.size == 1
  expect chips_where(page, other => holds(area, other)) == (reads + made).map(wired => wired.chip)

  var lines = reads.map(wired => "reads {wired.chip}, by {wired.stroke}")
  lines += made.map(wired => "makes {wired.chip}, by {wired.stroke}")
  for note in boxes(page, [:warning]).filter(other => holds(area, other)) {
    lines.push("warns {words_in(page, note).replace(" | ", " ")}")
  }

  "{heading_of(page, area)}\n{lines.join("\n")}"
}

fn expected_card(truth: Expected, step: Step) -> Text {
  var lines = List<Text>()
  for source in step.sources {
    route = if truth.is_far(step, source) { "cross_rack" } else { "same_rack" }
    again = if truth.is_new_fetch(step, source) { "" } else { "_again" }
    lines.push("reads {truth.chip(source)}, by {route}{again}")
  }

  lines.push("makes {truth.target_chip(step.block)}, by rebuilds")
  crowded = truth.crowded_groups(step)
  if not crowded.is_empty() { lines.push("warns crowds: {crowded.join(" ")}") }

  cost = step.sources.count(source => truth.is_far(step, source))
  "{truth.cluster.groups[step.group].name} | {cost} cross-rack\n{lines.join("\n")}"
}

test "each wave on the page has its totals and its cards, with every word and wire right" {
  cluster = each_cluster(200)
  truth = Expected(cluster)
  page = picture.page_of(Plan(cluster))
  bands = boxes(page, [:band])
  expect bands.size == truth.wave_count() and bands.map(band => band.x).is_sorted()
  expect page.shapes.count(shape => shape is :parity_sign(_)) == truth.steps.size

  // The legend has three such wires, and each of the others is a read.
  expect wires(page, [:cross_rack, :cross_rack_again, :same_rack, :same_rack_again]).size
    == 3 + truth.steps.sum(step => step.sources.size)

  for index, band in bands {
    wave = index + 1
    expect heading_of(page, band) == "Wave {wave} | {truth.wave_totals(wave)}"

    cards = boxes(page, [:panel]).filter(area => holds(band, area))
    steps = truth.steps.filter(step => step.wave == wave)
    expect cards.map(area => seen_card(page, area)).sorted()
      == steps.map(step => expected_card(truth, step)).sorted()
  }
}

test "a warning of many groups, or of a long name, stays on its card and names them all" {
  names = List.filled_by(40, id => "group-{id}") + [each("last", "x".repeat(300))]
  groups = names.map(name => "group {name}: a s").join("; ")
  page = picture.page_of(Plan(cluster_of("rack A: a; rack S: s; failed: A; spare S: 1; {groups}")))
  area = boxes(page, [:panel])[0]
  expect seen_card(page, area).ends_with("\nwarns crowds: {names.join(" ")}")
  expect area.width < 200 + Font.note.width_of(names[40])
  expect_nothing_hidden(page)
}
