// Reads a finished picture as someone who looks at it would: an arrow belongs to the boxes that it
// touches, whatever its title says. This shares no code with the drawing.

// Coordinates are written to a tenth, and a box's far edge is the sum of two.
const slack = 0.21

pub data Spot { x: F64, y: F64 }
pub data Area { low: Spot, high: Spot }

// `texts` has the step's name, and then its notes.
pub data StepBox { area: Area, texts: List<Text> = [] }

// `line` has the point at which each piece of the line ends.
pub data Stroke {
  line: List<Spot>,
  head: List<Spot>,
  thickness: F64,
  color: Text,
  head_color: Text,
}

pub data SeenArrow { title: Text, label: Text, label_area: Area, stroke: Stroke }

pub data View {
  page: Area,                    // In the map's coordinates.
  words: List<Text> = [],        // The lines of the heading.
  footer: List<Text> = [],       // The lines below the map.
  key: Map<Text, Text> = Map(),  // The meaning of each color.
  boxes: List<StepBox> = [],
  arrows: List<SeenArrow> = [],
}

pub fn look_at(document: Str) -> View {
  (page, some(map)) = document.cut_text("<g transform=") else panic("the picture has a map")
  [left, top] =
    between(map, "(", ")").words().map(word => number(word)) else panic("the map has an offset")
  high = Spot { x: measure(page, "width") - left, y: measure(page, "height") - top }
  var view = View { page: Area { low: Spot { x: -left, y: -top }, high } }
  view.read_page(page.lines())
  view.read_map(map.lines())
  view
}

fn View.read_page(edit self, lines: [Str]) {
  for at, line in lines {
    if not line.starts_with("<text") { continue }
    text = between(line, ">", "<").replace("&#39;", "'")
    if lines[at - 1].starts_with("<path") {
      @key[stroke_of(lines[at - 1]).color] = text
    } else if @key.is_empty() {
      @words.push(text)
    } else {
      @footer.push(text)
    }
  }
}

fn View.read_map(edit self, lines: [Str]) {
  var at = 1
  while lines[at] != "</g>" {
    line = lines[at]
    if line.starts_with("<g><title>") {
      // An ending can have two arrows under its title.
      at += 1
      while lines[at] != "</g>" {
        @arrows.push(SeenArrow {
          title: between(line, "<title>", "<"),
          stroke: stroke_of(lines[at]),
          label_area: area_of(lines[at + 1]),
          label: between(lines[at + 2], ">", "<"),
        })

        at += 3
      }
    } else if line.starts_with("<rect") {
      @boxes.push(StepBox { area: area_of(line) })
    } else {
      spot = Spot { x: measure(line, "x"), y: measure(line, "y") }
      edit around = @boxes.first_where(each => each.area.depth(spot) > 0.0)
        else panic("this is in no box: {line}")
      around.texts.push(between(line, ">", "<"))
    }

    at += 1
  }
}

// The name of the step whose box the arrow starts on.
pub fn View.source(self, arrow: SeenArrow) -> Text {
  @box_touching(arrow.stroke.line[0])?.name() else panic("{arrow.title} leaves no box")
}

// The name of the step whose box the arrow points into. An ending points at none.
pub fn View.target(self, arrow: SeenArrow) -> Text {
  target = @box_touching(arrow.stroke.head[1]) else return "(end)"
  if target.area.depth(arrow.stroke.head_base()) >= 0.0 {
    panic("{arrow.title} points out of its box")
  }

  target.name()
}

// What the key says of the arrow's color.
pub fn View.meaning(self, arrow: SeenArrow) -> Text {
  @key.get(arrow.stroke.color) else panic("the key doesn't have the color of {arrow.title}")
}

// The count on the arrow between each two steps, with the parts of an ending added up.
pub fn View.moves(self) -> Map<(Text, Text), Int> {
  var moves = Map<(Text, Text), Int>()
  for arrow in @arrows {
    moves.get_or_insert((@source(arrow), @target(arrow)), 0) += arrow.count()
  }

  moves
}

// Every piece of text in the picture.
pub fn View.texts(self) -> List<Text> {
  on_the_map = @boxes.flat_map(step => copy step.texts) + @arrows.map(arrow => copy arrow.label)
  @words + @key.values() + on_the_map + @footer
}

pub fn View.shows(self, name: Str) -> Bool {
  name == "(end)" or @boxes.any(each => each.name() == name)
}

fn View.box_touching(self, spot: Spot) -> read StepBox? {
  @boxes.first_where(each => each.area.depth(spot).abs() < slack)
}

pub fn StepBox.name(self) -> Text {
  if @texts[0] == "Start" { "(start)" } else { @texts[0] }
}

// How far inside the area this is. It's 0 on the edge, and negative outside.
fn Area.depth(self, spot: Spot) -> F64 {
  min(min(spot.x - @low.x, @high.x - spot.x), min(spot.y - @low.y, @high.y - spot.y))
}

pub fn Area.holds(self, other: Area) -> Bool {
  @depth(other.low) > 0.0 and @depth(other.high) > 0.0
}

pub fn Area.overlaps(self, other: Area) -> Bool {
  min(@high.x, other.high.x) - max(@low.x, other.low.x) > slack
    and min(@high.y, other.high.y) - max(@low.y, other.low.y) > slack
}

// The label of an upright arrow is on its line, and that of a loop or an ending is just beside it.
pub fn SeenArrow.is_by_its_label(self) -> Bool {
  reach = if @stroke.points_up() or @stroke.points_down() { slack } else { 25.0 }
  @stroke.line.any(spot => @label_area.depth(spot) > -reach)
}

pub fn SeenArrow.count(self) -> Int { leading_number(@label) }

pub fn Stroke.points_up(self) -> Bool { @head[1].y < @head_base().y - slack }
pub fn Stroke.points_down(self) -> Bool { @head[1].y > @head_base().y + slack }

fn Stroke.head_base(self) -> Spot {
  Spot { x: (@head[0].x + @head[2].x) / 2.0, y: (@head[0].y + @head[2].y) / 2.0 }
}

pub fn Stroke.reaches_its_head(self) -> Bool {
  (end, base) = (@line[@line.size - 1], @head_base())
  (end.x - base.x).abs() < slack and (end.y - base.y).abs() < slack
}

// `element` is a path, followed by a polygon.
fn stroke_of(element: Str) -> Stroke {
  path = attribute(element, "d")
  commands = path.bytes.filter(byte => byte.is_letter())
  var line = List<Spot>(), pen = Spot { x: 0.0, y: 0.0 }
  for at, operands in path.split_in(ascii_set("MVHCa"))[1..] {
    last = operands.words().last() else panic("a command has operands")
    pen = match commands[at] {
      'V' => Spot { ..pen, y: number(last) }
      'H' => Spot { ..pen, x: number(last) }
      'a' => Spot { x: pen.x + spot_of(last).x, y: pen.y + spot_of(last).y }
      else => spot_of(last)
    }

    line.push(pen)
  }

  Stroke {
    line,
    head: attribute(element, "points").words().map(corner => spot_of(corner)),
    thickness: measure(element, "stroke-width"),
    color: attribute(element, "stroke"),
    head_color: attribute(between(element, "<polygon", ">"), "fill"),
  }
}

fn area_of(rect: Str) -> Area {
  low = Spot { x: measure(rect, "x"), y: measure(rect, "y") }
  Area { low, high: Spot { x: low.x + measure(rect, "width"), y: low.y + measure(rect, "height") } }
}

fn spot_of(text: Str) -> Spot {
  (x, some(y)) = text.cut(',') else panic("{text} isn't a point")
  Spot { x: number(x), y: number(y) }
}

fn number(text: Str) -> F64 { text.to_float() else panic("{text} isn't a number") }
fn measure(element: Str, name: Str) -> F64 { number(attribute(element, name)) }
fn attribute(element: Str, name: Str) -> Text { between(element, " {name}=\"", "\"") }

pub fn leading_number(text: Str) -> Int {
  text.cut(' ').0.replace(",", "").to_int() else panic("{text} doesn't begin with a number")
}

pub fn between(text: Str, before: Str, after: Str) -> Text {
  (_, some(rest)) = text.cut_text(before) else panic("{text} has no {before}")
  rest.cut_text(after).0
}
