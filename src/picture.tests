import ./expected { Expected, stuck_preface }
import ./figure { Rect, Skin }
import ./samples { cluster_of, each_cluster }
import ./seeing { boxes, chips_where, expect_nothing_hidden, heading_of, holds, wires, words_in }

test "the page has a panel for each rack, with its failure or its room, and just its blocks" {
  cluster = each_cluster(200)
  truth = Expected(cluster)
  page = page_of(Plan(cluster))
  bands = boxes(page, [:band])
  panels = boxes(page, [:panel, :failed_panel])
    .filter(area => not bands.any(band => holds(band, area)))
    .sorted_by(area => (area.y, area.x))

  expect panels.size == cluster.racks.size
  for id, rack in cluster.racks {
    room = if truth.room_used(id) is some(used) { " | Spare room used: {used}" } else { "" }
    expect heading_of(page, panels[id])
      == rack.name + (if rack.has_failed { " (failed)" } else { "" }) + room
    expect boxes(page, [:failed_panel]).has(panels[id]) == rack.has_failed
    expect chips_where(page, area => holds(panels[id], area)) == truth.rack_chips(id)
  }
}

// Returns the labels that are in no box.
fn loose_words(page: Figure) -> Text {
  areas = boxes(page, Skin.all)
  shapes = page.shapes.filter(shape => {
    shape is :label(rect, _, _) and not areas.any(area => holds(area, rect))
  })

  words_in(Figure { shapes }, Rect { x: 0, y: 0, width: page.width, height: page.height })
}

const wire_meanings: List<Text> = [
  "read from another rack",
  "read within the rack",
  "dotted: already fetched",
  "unlocks a repair in the next wave",
]

const crowding_meaning = "these already had a member in the new rack"

test "the page gives the totals, and says what stuck means if any block is stuck" {
  cluster = each_cluster(200)
  truth = Expected(cluster)
  var words = truth.summary() + wire_meanings
  if cluster.racks.any(rack => rack.spare is not none) { words.push(crowding_meaning) }
  if truth.fates.has(:stuck) { words += stuck_preface }
  words.push("Racks")

  expect loose_words(page_of(Plan(cluster))) == "Storage repair cascade | {words.join(" | ")}"
}

test "a list of failed racks that takes several lines names them all" {
  names = List.filled_by(60, id => "rack-{id}")
  text = names.map(name => "rack {name}:; failed: {name}").join("; ")
  page = page_of(Plan(cluster_of(text)))
  expect loose_words(page)
    .replace(" | ", " ")
    .contains(" Failed: racks {names.join(", ")} 0 blocks")
  expect page.width <= min_width
  expect_nothing_hidden(page)
}

test "the legend puts each meaning beside its color or its wire" {
  figure = legend()
  expect chips_where(figure, _ => true) == [
    "survivor: survivor | its rack",
    "rebuilt: 1 | rebuilt | in wave 1",
    "stuck: stuck",
    "unread: survivor | not read",
  ]

  for index, stroke in [Stroke.cross_rack, :same_rack, :cross_rack_again, :unlocks] {
    (_, end) = wires(figure, [stroke])[0]
    after = words_in(figure, Rect { x: end.x, y: end.y - 10, width: min_width, height: 20 })
    expect after.starts_with(wire_meanings[index])
  }
}

test "the legend explains the marks of spare room" {
  figure = spare_legend()
  expect chips_where(figure, _ => true)
    == ["rebuilt: 1 | moved | old rack → new rack", "gone: gone | to its new rack"]

  mark = boxes(figure, [:warning])[0]
  expect words_in(figure, Rect { ..mark, width: min_width })
    == "crowds: groups | {crowding_meaning}"
}

test "nothing on the page is hidden or cut off" {
  expect_nothing_hidden(page_of(Plan(each_cluster(200))))
}

test "long names, wide characters and empty clusters fit too" {
  long = "x".repeat(300)
  text = each(
    "rack A:",
    "rack A:; failed: A",
    "rack {long}: a {long} 磁盘; rack S: s; failed: {long}; group {long}: {long} s; group 组: a 磁盘",
    "rack 架: a; rack {long}: s; failed: 架; group 组: a s; spare {long}: 1000000000",
  )

  expect_nothing_hidden(page_of(Plan(cluster_of(text))))
}

test "a name can't add markup" {
  file = svg_of(Plan(cluster_of("rack <A>: <script>&; failed: <A>")))
  expect file.contains("&lt;script&gt;&amp;") and not file.contains("<script")
  expect not file.contains("<A>")
}
