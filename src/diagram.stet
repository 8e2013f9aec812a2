// Draws the map itself: a box for each visible step, and each shown arrow with its count.
import markup
import ./directions
import ./discovery { Arrow, Discovery }
import ./layout/layout { Block, Frame, Link, Point }
import ./layout/levels
import ./places { Place, ending, start }
import ./shapes { Font, Ink }

const line_height = 17.0
const ending_length = 40.0
const ending_spacing = 22.0  // This leaves room for two labels, or two of the widest arrowheads.

pub data Drawing { width: F64, height: F64, content: Html }

// Every ending is drawn beside its own step, so the place `ending` has no box.
pub fn draw(found: Discovery, trails: [List<Place>]) -> Drawing {
  var places = found.steps()
  places.insert(0, start)
  block_of = Map.of_pairs(List.filled_by(places.size, at => (places[at], Size(at))))

  all_arrows = found.arrows()
  scale = Scale { busiest: all_arrows[0].count }
  arrows = all_arrows.filter(arrow => arrow.to != arrow.from and arrow.to != ending)
  cards = places.map(place => card_for(found, place))
  wishes = directions.wishes(found, arrows, trails)
  level_of =
    levels.assign(places.size, wishes.map(((upper, lower)) => (block_of[upper], block_of[lower])))
  links = arrows.map(arrow => Link {
    from: block_of[arrow.from],
    to: block_of[arrow.to],
    thickness: scale.thickness(arrow.count),
    label_width: shapes.tag_width(arrow.count.with_commas()),
  })

  placed = layout.arrange(cards.map(card => card.block(level_of[block_of[card.place]])), links)

  // The busiest arrows are drawn last, so that they're on top.
  var parts = List<Html>()
  for at, arrow in reverse arrows {
    course = placed.courses[at]
    ink = ink_for(found, arrow, points_up: level_of[links[at].to] < level_of[links[at].from])
    line = shapes.upright_arrow(course.points, scale.thickness(arrow.count), ink)
    label = shapes.tag(arrow.count.with_commas(), course.label, ink)
    parts.push(titled(found, arrow, "{line}{label}"))
  }

  for at, card in cards { parts.push(card.draw(found, placed.frames[at], scale)) }
  Drawing { width: placed.width, height: placed.height, content: Html.join(parts) }
}

data Scale { busiest: Int }

// The square root keeps a tenth and a hundredth of the traffic distinguishable.
fn Scale.thickness(self, count: Int) -> F64 { 0.8 + 10.0 * (F64(count) / F64(@busiest)).sqrt() }

fn ink_for(found: Discovery, arrow: Arrow, points_up: Bool) -> Ink {
  is_paired = found.arrivals.are_a_pair(arrow.from, arrow.to)
  if is_paired { :swapped } else if points_up { :again } else { :onward }
}

// Gives an arrow the words that a viewer shows when the pointer is over it.
fn titled(found: Discovery, arrow: Arrow, content: Html) -> Html {
  "<g><title>{found.names[arrow.from]} → {found.names[arrow.to]}: {arrow.count}</title>\n{content}</g>\n"
}

// A step's box, with the arrows that are drawn beside it.
data Card { place: Place, name: Text, notes: List<Text>, again: Side?, endings: List<Side> }
data Side { count: Int, label: Text, ink: Ink }

fn Side.new(count: Int, word: Str, ink: Ink) -> Side {
  Side { count, label: "{count.with_commas()} {word}", ink }
}

fn card_for(found: Discovery, place: Place) -> Card {
  stop = found.map.stops[place]
  ended = found.endings[place]
  repeats = found.repeats(place)
  var visits = stop.visits.with_noun(if place == start { "session" } else { "visit" })
  if repeats > 0 { visits.add(", {repeats.with_noun("repeat")}") }
  var notes: List<Text> = [visits]
  if stop.hidden > 0 { notes.push(stop.hidden.with_noun("hidden departure")) }

  Card {
    place,
    name: if place == start { "Start" } else { found.names[place] },
    notes,
    again: stop.shown.get(place).map(count => Side(count, "again", :again)),
    endings: [
      Side(ended.finished, "finished", :finished),
      Side(ended.left, "left", :leaving),
    ].filter(side => side.count > 0),
  }
}

fn Card.block(self, level: Size) -> Block {
  var width = Font.name.width(@name)
  for note in @notes { width = max(width, Font.note.width(note)) }
  Block {
    level,
    width: max(width + 24.0, 110.0),
    height: 18.0 + line_height * F64(1 + @notes.size),
    left: @again.map(side => shapes.loop_width + shapes.tag_width(side.label)) else 0.0,
    right: @endings.map(side => ending_length + shapes.tag_width(side.label)).max_by(x => x)
      else 0.0,
  }
}

fn Card.draw(self, found: Discovery, frame: Frame, scale: Scale) -> Html {
  (x, y) = (frame.center.x, frame.center.y)
  var parts = List<Html>()
  if @again is some(side) {
    edge = Point { x: x - frame.width / 2.0, y }
    line = shapes.loop_arrow(edge, scale.thickness(side.count), side.ink)
    label_x = edge.x - shapes.loop_width - shapes.tag_width(side.label) / 2.0
    label = shapes.tag(side.label, Point { x: label_x, y }, side.ink)
    parts.push(
      titled(found, Arrow { from: @place, to: @place, count: side.count }, "{line}{label}")
    )
  }

  // An ending is one move, with one title, even if it's drawn in two colors.
  if found.map.stops[@place].shown.get(ending) is some(count) {
    lines = draw_endings(@endings, Point { x: x + frame.width / 2.0, y }, scale)
    parts.push(titled(found, Arrow { from: @place, to: ending, count }, lines))
  }

  ink: Ink = if @place == start {
    :onward
  } else if found.goal == @place {
    :finished
  } else {
    :dark
  }

  parts.push(shapes.rounded_box(frame, ink.tint, ink.color))
  name_y = y - line_height * F64(@notes.size) / 2.0
  parts.push(shapes.centered_text(@name, Point { x, y: name_y - 1.0 }, :name, ink))
  for at, note in @notes {
    parts.push(
      shapes.centered_text(note, Point { x, y: name_y + line_height * F64(at + 1) }, :note, :muted)
    )
  }

  Html.join(parts)
}

// `edge` is the middle of the box's right edge.
fn draw_endings(sides: [Side], edge: Point, scale: Scale) -> Html {
  var parts = List<Html>()
  for at, side in sides {
    y = edge.y + ending_spacing * (F64(at) - F64(sides.size - 1) / 2.0)
    thickness = scale.thickness(side.count)
    parts.push(
      shapes.rightward_arrow(Point { ..edge, y }, ending_length - 2.0, thickness, side.ink)
    )
    label_x = edge.x + ending_length + shapes.tag_width(side.label) / 2.0
    parts.push(shapes.tag(side.label, Point { x: label_x, y }, side.ink))
  }

  Html.join(parts)
}
