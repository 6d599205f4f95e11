// Reads a figure the way that a person would, by what is drawn where.
import ./figure { Figure, Point, Rect, Skin, Stroke }

pub fn holds(outer: Rect, inner: Rect) -> Bool {
  outer.x <= inner.x
    and inner.x + inner.width <= outer.x + outer.width
    and outer.y <= inner.y
    and inner.y + inner.height <= outer.y + outer.height
}

pub fn overlaps(a: Rect, b: Rect) -> Bool {
  a.x < b.x + b.width and b.x < a.x + a.width and a.y < b.y + b.height and b.y < a.y + a.height
}

pub fn boxes(figure: Figure, skins: [Skin]) -> List<Rect> {
  figure.shapes.filter_map(shape => {
    if shape is :box(rect, skin) and skins.has(skin) { rect } else { none }
  })
}

// Returns the labels in the area, from the top down and then from left to right.
pub fn words_in(figure: Figure, area: Rect) -> Text {
  labels = figure.shapes.filter_map(shape => {
    if shape is :label(rect, _, text) and holds(area, rect) {
      (rect.y + rect.height / 2, rect.x, copy text)
    } else {
      none
    }
  })

  labels.sorted().map(label => label.2).join(" | ")
}

// Returns the labels of a panel or a band that are above all of the boxes in it.
pub fn heading_of(figure: Figure, area: Rect) -> Text {
  inside = boxes(figure, Skin.all).filter(other => other != area and holds(area, other))
  bottom = inside.map(other => other.y).min() else (area.y + area.height)
  words_in(figure, Rect { ..area, height: bottom - area.y })
}

pub fn wires(figure: Figure, strokes: [Stroke]) -> List<(Point, Point)> {
  figure.shapes.filter_map(shape => {
    if shape is :wire(start, end, stroke) and strokes.has(stroke) { (start, end) } else { none }
  })
}

const chip_skins: List<Skin> = [:survivor, :unread, :rebuilt, :stuck, :gone, :group]

pub fn touches(area: Rect, point: Point) -> Bool {
  holds(area, Rect { x: point.x, y: point.y, width: 0, height: 0 })
}

// Describes the chips that pass the test by their color and words, as in "rebuilt: 2 | a | A".
pub fn chips_where(figure: Figure, is_wanted: fn(Rect) -> Bool) -> List<Text> {
  var found = List<Text>()
  for shape in figure.shapes {
    if shape is :box(area, skin) and chip_skins.has(skin) and is_wanted(area) {
      found.push("{skin}: {words_in(figure, area)}")
    }
  }

  found
}

pub fn chip_at(figure: Figure, point: Point) -> Text {
  chips_where(figure, area => touches(area, point)).join(" and ")
}

// Everything is inside the figure, a shape only covers a box that holds all of it, and no wire
// crosses a chip.
pub fn expect_nothing_hidden(figure: Figure) {
  whole = Rect { x: 0, y: 0, width: figure.width, height: figure.height }
  var drawn = List<(Rect, Bool)>()
  for shape in figure.shapes {
    (rect, is_box) = match shape {
      :box(area, _) => (area, true)
      :label(area, _, _) | :parity_sign(area) => (area, false)
      :wire(_, _, _) => continue
    }

    expect holds(whole, rect)
    for (under, may_hold) in drawn {
      if overlaps(under, rect) { expect may_hold and holds(under, rect) and under != rect }
    }

    drawn.push((rect, is_box))
  }

  obstacles = boxes(figure, chip_skins)
  for (start, end) in wires(figure, Stroke.all) {
    height = (end.y - start.y).abs()
    span = Rect { x: start.x, y: min(start.y, end.y), width: end.x - start.x, height }
    expect span.width > 0 and holds(whole, span) and not obstacles.any(area => overlaps(area, span))
  }
}
