// Writes a figure as an SVG file.
import markup
import ./figure { Figure, Shape }

const style: Html = embed "style.html"
const spare_style: Html = embed "spare_style.html"
const margin = 32

pub fn document(figure: Figure, title: Str) -> Text {
  width = figure.width + 2 * margin
  height = figure.height + 2 * margin

  // An input without spare lines shows nothing of spare room, even in the styles of its file.
  has_spare_marks = figure.shapes.any(shape => shape is :box(_, :gone | :warning))
  styles: Html = if has_spare_marks { "{style}{spare_style}" } else { style }
  opening: Html = """
    <svg xmlns="http://www.w3.org/2000/svg" width="{width}" height="{height}" viewBox="0 0 {width} {height}">
    <title>{title}</title>
    {styles}<rect class="page" width="{width}" height="{height}"/>
    <g transform="translate({margin} {margin})">

    """

  var file = opening.xml()
  for shape in figure.shapes { file.add(element(shape).xml()) }
  file + "</g>\n</svg>\n"
}

fn element(shape: Shape) -> Html {
  match shape {
    :box(rect, skin) => """
      <rect class="{skin}" x="{rect.x}" y="{rect.y}" width="{rect.width}" height="{rect.height}" rx="{skin.corner_radius}"/>

      """
    :label(rect, font, text) => {
      // This centers the capitals, which are about 0.72 of the font's size.
      baseline = rect.y + (rect.height * 50 + font.size * 36 + 50) / 100
      """
        <text class="{font}" x="{rect.x}" y="{baseline}" font-size="{font.size}">{with_names_isolated(text)}</text>

        """
    }
    :parity_sign(rect) => {
      radius = rect.width / 2
      (x, y) = (rect.x + radius, rect.y + radius)
      """
        <circle class="parity_sign" cx="{x}" cy="{y}" r="{radius}"/>
        <path class="parity_sign" d="M{rect.x} {y}h{rect.width}M{x} {rect.y}v{rect.height}"/>

        """
    }
    :wire(start, end, stroke) => {
      middle = (start.x + end.x) / 2
      """
        <path class="{stroke}" d="M{start.x} {start.y}C{middle} {start.y} {middle} {end.y} {end.x} {end.y}"/>

        """
    }
  }
}

// A right-to-left name would take the commas, arrows and numbers beside it along in its own
// direction. Between these two marks, it reads its own way and leaves the rest in order.
const first_strong_isolate = '\u{2068}'
const pop_isolate = '\u{2069}'

// No name has a space or a comma, and a label puts one of those between a name and anything else.
fn with_names_isolated(label: Str) -> Text {
  if not has_right_to_left(label) { return label }
  label.split(' ').map(word => word.split(',').map(name => isolated(name)).join(",")).join(" ")
}

fn isolated(name: Str) -> Text {
  if has_right_to_left(name) { "{first_strong_isolate}{name}{pop_isolate}" } else { name }
}

fn has_right_to_left(text: Str) -> Bool {
  not text.is_ascii() and text.chars.any(c => is_right_to_left(Int(c)))
}

// These are the areas that Unicode keeps for right-to-left scripts. Arabic digits count, since they
// turn what is between them as letters do, but the Persian ones at U+06F0 don't.
table is_right_to_left(code: Int) -> Bool {
  0x0590..=0x06ef   => true
  0x06fa..=0x08ff   => true
  0xfb1d..=0xfdff   => true
  0xfe70..=0xfeff   => true
  0x10800..=0x10fff => true
  0x1e800..=0x1efff => true
  else              => false
}
