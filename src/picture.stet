// Puts the map on a page, with a heading, a key and the pairs that happen in either order.
import markup
import ./diagram
import ./discovery { Discovery }
import ./heading
import ./layout/layout { Point }
import ./places { Place }
import ./shapes { Font, Ink, number }

const margin = 28.0

table Key  | ink: Ink  | meaning: Str {
  onward   | :onward   | "Moved on"
  swapped  | :swapped  | "Either order"
  again    | :again    | "Went back or tried again"
  leaving  | :leaving  | "Left"
  finished | :finished | "Finished"
}

// `trails` are those of the log that `found` was made from. They decide which arrows go back.
pub fn svg(found: Discovery, trails: [List<Place>]) -> Text {
  var page = Page {}
  page.add_line("Checkout paths", :title, :dark)
  for line in heading.lines(found, above: :picture) { page.add_line(line, :note, :muted) }
  page.add_key(has_goal: found.goal is not none)

  map = diagram.draw(found, trails)
  map_top = page.bottom + margin
  page.bottom = map_top + map.height
  page.add_pairs(found)

  inner_width = max(page.width, map.width)
  (width, height) = (number(inner_width + 2.0 * margin), number(page.bottom + margin))
  map_left = margin + (inner_width - map.width) / 2.0
  document: Html = """
    <svg xmlns="http://www.w3.org/2000/svg" width="{width}" height="{height}" viewBox="0 0 {width} {height}" font-family="Helvetica, Arial, sans-serif">
    <rect width="100%" height="100%" fill="{Ink.muted.tint}"/>
    {page.parts}<g transform="translate({number(map_left)} {number(map_top)})">
    {map.content}</g>
    </svg>

    """
  document.xml()
}

// The text around the map, which is added from the top down.
data Page { parts: List<Html> = [], width: F64 = 0.0, bottom: F64 = margin }

fn Page.add_line(edit self, text: Str, font: Font, ink: Ink) {
  @parts.push(shapes.text_from(text, Point { x: margin, y: @bottom + font.size / 2.0 }, font, ink))
  @width = max(@width, font.width(text))
  @bottom += font.size * 1.5
}

fn Page.add_key(edit self, has_goal: Bool) {
  var at = Point { x: margin, y: @bottom + 14.0 }
  for key in Key.all {
    if key == :finished and not has_goal { continue }
    @parts.push(shapes.rightward_arrow(at, 26.0, 3.0, key.ink))
    @parts.push(shapes.text_from(key.meaning, Point { ..at, x: at.x + 32.0 }, :note, :dark))
    at.x += 40.0 + Font.note.width(key.meaning)
  }

  @width = max(@width, at.x - margin)
  @bottom += 22.0
}

// Noise makes many rare pairs, so a pair is only listed if one of its arrows is on the map.
fn Page.add_pairs(edit self, found: Discovery) {
  pairs = found.pairs()
  if pairs.is_empty() { return }
  @bottom += margin
  @add_line("In either order", :name, :swapped)
  stops = found.map.stops
  listed = pairs.filter(
    pair => stops[pair.first].shown.has(pair.second) or stops[pair.second].shown.has(pair.first)
  )
  for pair in listed {
    (first, second) = (found.names[pair.first], found.names[pair.second])
    usual = "{first} then {second} in {pair.usual.with_noun("session")}"
    @add_line("{usual}, and {second} then {first} in {pair.swapped.with_commas()}", :note, :dark)
  }

  unlisted = pairs.size - listed.size
  if unlisted > 0 {
    @add_line("Hidden with their arrows: {unlisted.with_noun("pair")}", :note, :muted)
  }
}
