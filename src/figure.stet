// Drawings as plain data, and ways to put them together. Sizes are in pixels, and y grows downward.
import unicode

pub data Point { x: Int, y: Int }
pub data Rect { x: Int, y: Int, width: Int, height: Int }

// The cases of Skin, Font and Stroke are also the classes in style.html and spare_style.html.
pub table Skin | corner_radius: Int {
  band         | 12
  panel        | 10
  failed_panel | 10
  knot_panel   | 10
  group        | 12
  unread       | 5
  survivor     | 5
  rebuilt      | 5
  stuck        | 5
  gone         | 5
  badge        | 8
  warning      | 3
}

// A character's advance is a percentage of the size. Names are set in a monospace font so that
// it's exact for them. For prose it's a generous average.
pub table Font | size: Int | advance: Int {
  title        | 24        | 62
  heading      | 16        | 62
  prose        | 14        | 54
  caption      | 12        | 54
  name         | 13        | 61
  note         | 11        | 61
  wave_number  | 10        | 61
}

pub type Stroke =
  | cross_rack
  | cross_rack_again
  | same_rack
  | same_rack_again
  | rebuilds
  | unlocks
  | binds

// A wire runs from left to right.
pub type Shape =
  | box(Rect, Skin)
  | label(Rect, Font, Text)
  | parity_sign(Rect)
  | wire(start: Point, end: Point, Stroke)

// Later shapes are drawn over earlier ones.
pub data Figure { width: Int = 0, height: Int = 0, shapes: List<Shape> = [] }

pub fn Point.moved_by(self, offset: Point) -> Point { Point { x: @x + offset.x, y: @y + offset.y } }

pub fn Font.width_of(self, text: Str) -> Int {
  (unicode.display_width(text) * @size * @advance).ceil_div(100)
}

pub fn label(font: Font, text: Str) -> Figure {
  rect = Rect { x: 0, y: 0, width: font.width_of(text), height: font.size + 4 }
  Figure { width: rect.width, height: rect.height, shapes: [:label(rect, font, text)] }
}

pub fn box(skin: Skin, width: Int, height: Int) -> Figure {
  Figure { width, height, shapes: [:box(Rect { x: 0, y: 0, width, height }, skin)] }
}

// Adds `part` with its top left corner at (x, y), and grows to hold it.
pub fn Figure.place(edit self, take part: Figure, x: Int, y: Int) {
  @width = max(@width, x + part.width)
  @height = max(@height, y + part.height)
  for edit shape in part.shapes { shape.shift(x, y) }
  @shapes.append(take part.shapes)
}

// Adds `part` with the middle of its left side at (x, y).
pub fn Figure.place_centered(edit self, take part: Figure, x: Int, y: Int) {
  top = y - part.height / 2
  @place(part, x, top)
}

pub fn Figure.place_below(edit self, take part: Figure, gap: Int) {
  @place(part, 0, if @height == 0 { 0 } else { @height + gap })
}

fn Shape.shift(edit self, x: Int, y: Int) {
  match edit self {
    :box(rect, _) | :label(rect, _, _) | :parity_sign(rect) => {
      rect.x += x
      rect.y += y
    }
    :wire(start, end, _) => {
      start = start.moved_by(Point { x, y })
      end = end.moved_by(Point { x, y })
    }
  }
}

// Sets the parts out like words in a paragraph. One that's too wide gets a row to itself.
pub fn flow(take parts: List<Figure>, max_width: Int, gap: Int) -> Figure {
  var figure = Figure {}, x = 0, y = 0
  for part in take parts {
    if x > 0 and x + part.width > max_width {
      x = 0
      y = figure.height + gap
    }

    width = part.width
    figure.place(part, x, y)
    x += width + gap
  }

  figure
}

pub fn framed(take content: Figure, skin: Skin, padding: Int) -> Figure {
  var figure = box(skin, content.width + 2 * padding, content.height + 2 * padding)
  figure.place(content, padding, padding)
  figure
}
