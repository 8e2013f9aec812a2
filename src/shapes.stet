// The pieces of SVG that the picture is made from.
import markup
import printf
import unicode
import ./layout/layout { Frame, Point }

pub table Ink | color: Str | tint: Str {
  dark        | "#1c2838"  | "#ffffff"
  muted       | "#5d6b7c"  | "#f7f9fc"
  onward      | "#3f6fa8"  | "#eaf1fa"
  swapped     | "#8348c2"  | "#f3ecfb"
  again       | "#b3690a"  | "#fdf3e1"
  leaving     | "#c53d3d"  | "#fdecec"
  finished    | "#1d7f4a"  | "#e5f5ec"
}

pub table Font | size: F64 | weight: Int {
  title        | 22.0      | 700
  name         | 15.0      | 700
  count        | 12.0      | 700
  note         | 12.0      | 400
}

pub fn number(value: F64) -> Text { value.to_fixed(1) }

// The viewer chooses the typeface, so this is an estimate, which errs on the wide side.
pub fn Font.width(self, text: Str) -> F64 {
  var ems = 0.0
  for character in text.chars {
    ems += match character {
      ' ' | ',' | '.' | ':' | 'i' | 'j' | 'l' => 0.32
      'm' | 'w' | 'M' | 'W' | '%' | '@' => 0.95
      'A'..='Z' => 0.76
      '!'..='~' => 0.6
      else => if unicode.char_width(character) > 1 { 1.2 } else { 0.85 }
    }
  }

  ems * @size
}

pub fn centered_text(text: Str, center: Point, font: Font, ink: Ink) -> Html {
  aligned_text(text, center, font, ink, "middle")
}

// `left` is the middle of the text's left edge.
pub fn text_from(text: Str, left: Point, font: Font, ink: Ink) -> Html {
  aligned_text(text, left, font, ink, "start")
}

fn aligned_text(text: Str, at: Point, font: Font, ink: Ink, anchor: Str) -> Html {
  baseline = at.y + font.size * 0.35
  """
    <text x="{number(at.x)}" y="{number(baseline)}" text-anchor="{anchor}" font-size="{number(font.size)}" font-weight="{font.weight}" fill="{ink.color}">{printf.replace_control_chars(text)}</text>

    """
}

pub fn rounded_box(frame: Frame, fill: Str, outline: Str) -> Html {
  left = frame.center.x - frame.width / 2.0
  top = frame.center.y - frame.height / 2.0
  """
    <rect x="{number(left)}" y="{number(top)}" width="{number(frame.width)}" height="{number(frame.height)}" rx="9" fill="{fill}" stroke="{outline}" stroke-width="1.5"/>

    """
}

pub fn tag_width(text: Str) -> F64 { Font.count.width(text) + 12.0 }

pub fn tag(text: Str, center: Point, ink: Ink) -> Html {
  frame = Frame { center, width: tag_width(text), height: layout.label_height }
  "{rounded_box(frame, ink.tint, "none")}{centered_text(text, center, :count, ink)}"
}

fn coordinates(point: Point) -> Text { "{number(point.x)},{number(point.y)}" }

fn head_length(thickness: F64) -> F64 { 7.0 + thickness * 0.6 }

// Draws the line of `path`, and a head that points from `base` to `tip`.
fn arrow(path: Str, base: Point, tip: Point, thickness: F64, ink: Ink) -> Html {
  spread = (thickness / 2.0 + 3.5) / head_length(thickness)
  (dx, dy) = ((tip.y - base.y) * spread, (base.x - tip.x) * spread)
  corners = [
    Point { x: base.x + dx, y: base.y + dy },
    tip,
    Point { x: base.x - dx, y: base.y - dy },
  ]
  """
    <path d="{path}" fill="none" stroke="{ink.color}" stroke-width="{number(thickness)}"/><polygon points="{corners.map(coordinates).join(" ")}" fill="{ink.color}"/>

    """
}

// An arrow through these points, which is upright at each of them.
pub fn upright_arrow(points: [Point], thickness: F64, ink: Ink) -> Html {
  require points.size >= 2

  tip = points[points.size - 1]
  direction = if tip.y > points[0].y { 1.0 } else { -1.0 }
  base = Point { x: tip.x, y: tip.y - direction * head_length(thickness) }

  var path = "M{coordinates(points[0])}", last = points[0]
  for point in points[1..points.size - 1].filter(point => (base.y - point.y) * direction > 0.0)
      + [base] {
    if number(point.x) == number(last.x) {
      path.add("V{number(point.y)}")
    } else {
      middle = number((last.y + point.y) / 2.0)
      path.add("C{number(last.x)},{middle} {number(point.x)},{middle} {coordinates(point)}")
    }

    last = point
  }

  arrow(path, base, tip, thickness, ink)
}

pub fn rightward_arrow(from: Point, length: F64, thickness: F64, ink: Ink) -> Html {
  tip = Point { x: from.x + length, y: from.y }
  base = Point { x: tip.x - head_length(thickness), y: tip.y }
  arrow("M{coordinates(from)}H{number(base.x)}", base, tip, thickness, ink)
}

pub const loop_width = 38.0

// An arrow that leaves a box's left edge, whose middle is `edge`, and comes back to it.
pub fn loop_arrow(edge: Point, thickness: F64, ink: Ink) -> Html {
  tip = Point { x: edge.x, y: edge.y - 13.0 }
  base = Point { x: tip.x - head_length(thickness), y: tip.y }
  turn = number(edge.x - 17.0)
  path = "M{number(edge.x)},{number(edge.y + 13.0)}H{turn}a13,13 0 0 1 0,-26H{number(base.x)}"
  arrow(path, base, tip, thickness, ink)
}

test "an arrow's line stops at its head, whichever way it points" {
  down = [Point { x: 0.0, y: 0.0 }, Point { x: 0.0, y: 20.0 }, Point { x: 8.0, y: 50.0 }]
  expect upright_arrow(down, 5.0, :dark)
    .text()
    .contains(`d="M0.0,0.0V20.0C0.0,30.0 8.0,30.0 8.0,40.0"`)
  expect upright_arrow(down, 5.0, :dark).text().contains(`points="14.0,40.0 8.0,50.0 2.0,40.0"`)
  expect upright_arrow(down.reversed(), 5.0, :dark)
    .text()
    .contains(`points="-6.0,10.0 0.0,0.0 6.0,10.0"`)
}

test "text can't add markup" {
  expect centered_text("<b>&\n", Point { x: 0.0, y: 0.0 }, :name, :dark)
    .text()
    .contains(">&lt;b&gt;&amp;\u{fffd}<")
}
