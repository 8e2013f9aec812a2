// Writes the map as plain-text tables.
import printf
import unicode
import ./discovery { Discovery }
import ./heading
import ./orders { Pair }
import ./places { start }

pub fn text(found: Discovery) -> Text {
  top = heading.lines(found, above: :tables).map(line => "{printf.replace_control_chars(line)}\n")
  var parts: List<Text> = [top.join(""), step_table(found), arrow_table(found)]
  pairs = found.pairs()
  if not pairs.is_empty() { parts.push(pair_table(pairs, found.names)) }
  parts.join("\n")
}

fn step_table(found: Discovery) -> Text {
  var rows: List<List<Text>> = [["Step", "Sessions", "Repeats", "Visits", "Shown", "Hidden"]]
  if found.goal is not none { rows[0].append(["Finished", "Left"]) }
  var places = found.steps()
  places.insert(0, start)
  for place in places {
    stop = found.map.stops[place]
    var row: List<Text> = [
      found.names[place],
      "{found.arrivals.sessions[place]}",
      "{found.repeats(place)}",
      "{stop.visits}",
      "{stop.shown.values().sum()}",
      "{stop.hidden}",
    ]
    ended = found.endings[place]
    if found.goal is not none { row.append(["{ended.finished}", "{ended.left}"]) }
    rows.push(row)
  }

  unicode.format_table(rows, [:left, :right, :right, :right, :right, :right, :right, :right])
}

fn arrow_table(found: Discovery) -> Text {
  var rows: List<List<Text>> = [["From", "To", "Count"]]
  for arrow in found.arrows() {
    rows.push([found.names[arrow.from], found.names[arrow.to], "{arrow.count}"])
  }

  unicode.format_table(rows, [:left, :left, :right])
}

fn pair_table(pairs: [Pair], names: [Text]) -> Text {
  var rows: List<List<Text>> = [["Either order", "And", "This way", "Swapped"]]
  for pair in pairs {
    rows.push([names[pair.first], names[pair.second], "{pair.usual}", "{pair.swapped}"])
  }

  unicode.format_table(rows, [:left, :left, :right, :right])
}
