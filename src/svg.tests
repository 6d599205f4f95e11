import ./cluster { Block, Cluster, Group, Rack }
import ./figure { Font, Point, Rect, Skin, Stroke, box }
import ./picture
import ./plan { Plan }
import ./samples { cluster_of, each_cluster, random_cluster, random_cluster_with_room }

fn between(text: Str, opening: Str, closing: Str) -> Text {
  (_, some(rest)) = text.cut_text(opening) else panic("no {opening} in {text}")
  (inside, some(_)) = rest.cut_text(closing) else panic("no {closing} in {text}")
  inside
}

fn attribute(line: Str, name: Str) -> Text { between(line, " {name}=\"", "\"") }
fn number(line: Str, name: Str) -> Int { attribute(line, name).to_int() else panic("{line}") }

fn unescaped(text: Str) -> Text {
  text.replace("&lt;", "<").replace("&gt;", ">").replace("&amp;", "&")
}

// Returns the shape that a browser would draw for this line of the file.
fn shape_of(line: Str) -> Shape? {
  class = attribute(line, "class")
  if line.starts_with("<rect ") {
    (x, y) = (number(line, "x"), number(line, "y"))
    rect = Rect { x, y, width: number(line, "width"), height: number(line, "height") }
    return :box(rect, Skin.from_name(class) else panic("{line}"))
  }

  if line.starts_with("<text ") {
    font = Font.from_name(class) else panic("{line}")
    text = unescaped(between(line, ">", "</text>"))
    size = number(line, "font-size")

    // Capitals are about 0.72 of the size, and should be in the middle of the label.
    height = size + 4
    y = number(line, "y") - (50 * height + 36 * size + 50) / 100
    return :label(Rect { x: number(line, "x"), y, width: font.width_of(text), height }, font, text)
  }

  if line.starts_with("<circle ") {
    radius = number(line, "r")
    (x, y) = (number(line, "cx") - radius, number(line, "cy") - radius)
    return :parity_sign(Rect { x, y, width: 2 * radius, height: 2 * radius })
  }

  // This is the cross inside the circle.
  if class == "parity_sign" { return none }

  steps = attribute(line, "d").trim_prefix("M").replace("C", " ")
  [x, y, bend_x, bend_y, other_x, other_y, end_x, end_y] =
    steps.words().map(word => word.to_int() else panic("{line}")) else panic("{line}")

  // A curve stays between its ends if its control points do, so it's enough to check the ends.
  expect x <= bend_x <= other_x <= end_x and bend_y == y and other_y == end_y
  :wire(Point { x, y }, Point { x: end_x, y: end_y }, Stroke.from_name(class) else panic("{line}"))
}

fn figure_in(file: Str) -> Figure {
  opening = file.lines()[0]
  (width, height) = (number(opening, "width"), number(opening, "height"))
  expect attribute(opening, "viewBox") == "0 0 {width} {height}"

  body = between(file, "<g transform=\"translate({margin} {margin})\">\n", "</g>\n</svg>\n")
  shapes = body.lines().filter_map(line => shape_of(line))
  Figure { width: width - 2 * margin, height: height - 2 * margin, shapes }
}

// The other tests of the picture look at its figure, and this carries them over to the file.
test "the file holds the page's shapes, in order and in their places" {
  seed = u64(each(0..50))
  plan = Plan(if each(false, true) { random_cluster_with_room(seed) } else { random_cluster(seed) })
  expect figure_in(picture.svg_of(plan)) == picture.page_of(plan)
}

test "a name that looks like markup reads back as it was" {
  plan = Plan(cluster_of("rack <A>: <b>&lt 磁盘; failed: <A>; group </text>: <b>&lt 磁盘"))
  expect figure_in(picture.svg_of(plan)) == picture.page_of(plan)
}

fn svg_with_names_between(first: Str, last: Str, plain: Cluster) -> Text {
  picture.svg_of(Plan(Cluster {
    racks: plain.racks.map(rack => Rack { ..rack, name: "{first}{rack.name}{last}" }),
    blocks: plain.blocks.map(block => Block { ..block, name: "{first}{block.name}{last}" }),
    groups: plain.groups.map(group => Group { ..group, name: "{first}{group.name}{last}" }),
  }))
}

// test/reading_order.py checks how a browser draws these marks.
test "each right-to-left name is isolated whole, and nothing else in the file changes" {
  plain = each_cluster(50)
  (first, last) = each(("\u{5d0}", "-"), ("(", "\u{631}"), ("\u{661}", "\u{1e900}"))
  expect svg_with_names_between(first, last, plain)
    == svg_with_names_between("é", "ü", plain)
      .replace("é", "\u{2068}{first}")
      .replace("ü", "{last}\u{2069}")
}

test "a name with no right-to-left character gets no marks" {
  name = each("é", "Ω", "я", "\u{561}", "\u{6f0}\u{6f9}", "\u{905}", "磁盘", "\u{1f600}", "a→b")
  plan = Plan(cluster_of("rack {name}: {name}; failed: {name}"))
  expect figure_in(picture.svg_of(plan)) == picture.page_of(plan)
}

// Returns the value that a class has in a file that uses it, where the last rule wins.
fn style_of(class: Str, property: Str) -> Text? {
  drawn = if Skin.from_name(class) is some(skin) { box(skin, 1, 1) } else { Figure {} }
  sheets = between(document(drawn, ""), "</title>\n", "<rect class=\"page\"")
  var value: Text? = none
  for rule in sheets.lines().filter(line => line != "<style>" and line != "</style>") {
    selectors = between(rule, " ", "\{").split(',').map(selector => copy selector.trim())
    for declaration in between(rule, "\{", "}").split(';') {
      (name, given) = declaration.trim().cut_text(": ")
      if selectors.has(".{class}") and name == property { value = given }
    }
  }

  value
}

// With no style, a wire isn't drawn at all, and a box is black.
test "every kind of wire can be seen, and every kind of box has its own color" {
  for stroke in Stroke.all { expect style_of(stroke.name, "stroke") is not none }

  looks = Skin.all.map(skin => (style_of(skin.name, "fill"), style_of(skin.name, "stroke")))
  expect looks.all(((fill, _)) => fill is not none) and Set.of(looks).size == looks.size
}

test "the wires look as README.md says" {
  (orange, gray, green) = ("#dd7a0b", "#4a5560", "#16866a")
  (stroke, color, is_dotted) = each(
    (Stroke.cross_rack, orange, false),
    (Stroke.cross_rack_again, orange, true),
    (Stroke.same_rack, gray, false),
    (Stroke.same_rack_again, gray, true),
    (Stroke.unlocks, green, false),
  )

  expect style_of(stroke.name, "stroke") == color
  expect (style_of(stroke.name, "stroke-dasharray") is not none) == is_dotted
}
