import ./detail { Detail, Percent }
import ./event_log
import ./picture
import ./samples { Few, Row, Rows, share_or_count }
import ./shops { Journey, Journeys, Shop }
import ./viewer

// The rows below a table's header, with one space between their cells.
fn rows_of(report: Str, header: Str) -> List<Text> {
  part = report.split_text("\n\n").first_where(part => part.starts_with(header)) else return []
  part.lines()[1..].map(line => line.words().list().join(" "))
}

test "the tables have the picture's steps and arrows, with the shop's numbers" (
  journeys: Journeys,
  detail: Percent,
  step_count: Few,
  goal_step: Few,
) {
  (shop, goal) = (Shop(journeys), each("", "s{goal_step}"))
  log = event_log.parse(shop.csv())
  found = discovery.discover(log, share_or_count(detail), step_count, log.find_step(goal))
  (report, view) = (text(found), viewer.look_at(picture.svg(found, log.trails)))
  expect "{report.lines()[0]}. {report.lines()[1]}." == view.words[1]
  expect report.cut_text("\n\n").0.lines()[2..].join("\n") == view.words[3..].join("\n")

  arrows = view.moves().map(((from, to), count) => "{from} {to} {count}")
  expect rows_of(report, "From").sorted() == arrows.sorted()

  steps = shop.steps().filter(step => view.shows(step))
  var places = steps.sorted_by(step => -shop.visits(step))
  places.insert(0, "(start)")
  expect rows_of(report, "Step") == places.map(place => {
    (sessions, visits) = (shop.reaching(place), shop.visits(place))
    shown = view.arrows.filter(arrow => view.source(arrow) == place).sum(arrow => arrow.count())
    (finished, left) = shop.endings(place, goal)
    "{place} {sessions} {visits - sessions} {visits} {shown} {visits - shown}"
      + if shop.reaching(goal) > 0 { " {finished} {left}" } else { "" }
  })

  expect rows_of(report, "Either order")
    == shop.pairs(steps).map(((a, b)) => "{a} {b} {shop.in_order(a, b)} {shop.in_order(b, a)}")
}

test "turning an oldest-first log upside down changes neither the tables nor the picture" (
  rows: Rows,
  detail: Percent,
  step_count: Few,
  goal_step: Few,
) {
  // Some session has to have two different times.
  both_times = [Row { ..rows[0], time: 0 }, Row { ..rows[0], time: 1 }]
  is_by_session = each(false, true)
  oldest_first =
    (rows + both_times).sorted_by(row => (if is_by_session { row.session } else { 0 }, row.time))
  chosen = share_or_count(detail)
  maps = [oldest_first, oldest_first.reversed()].map(written => {
    log = samples.log_of(written)
    found = discovery.discover(log, chosen, step_count, log.find_step("s{goal_step}"))
    text(found) + picture.svg(found, log.trails)
  })

  expect maps[0] == maps[1]
}

test "a step's name can't add a line or a terminal's command" {
  log = event_log.parse("session,step,time\na,\"x\n\u{1b}[2J\",1\n")
  report = text(discovery.discover(log, :share(100), 40, log.find_step("x\n\u{1b}[2J")))
  expect report.lines().size == 10 and not report.contains("\u{1b}")
}

// Each name, and how it's written. They're in order, as s0 to s5 are, until the quotes are added.
const awkward_names: [(Str, Str); 6] = [
  (`"Start"`, `""Start""`),
  ("(End)", "(End)"),
  ("(end)", `"(end)"`),
  ("(start)", `"(start)"`),
  ("Start", `"Start"`),
  (`start"`, `start"`),
]

// All the words of the tables, and of the picture's texts and titles.
fn wording(csv: Str, detail: Detail, step_count: Int, goal: Str) -> Text {
  log = event_log.parse(csv)
  found = discovery.discover(log, detail, step_count, log.find_step(goal))
  document = picture.svg(found, log.trails)
  drawn = document.split('<').map(piece => Text(piece.cut('>').1 else "")).join(" ")
  "{text(found)} {drawn.replace("&quot;", "\"")}".words().list().join(" ")
}

test "an awkward name changes nothing but how its step is written, wherever that is" (
  journeys: Journeys,
  detail: Percent,
  step_count: Few,
  goal_step: Few,
) {
  // These make a pair in either order likely.
  swapped = [Journey { steps: [2, 3], shoppers: 9 }, Journey { steps: [3, 2], shoppers: 9 }]
  var csv = Shop(journeys + swapped).csv()
  var expected = wording(csv, :share(detail), step_count, "s{goal_step}")
  for step, (name, written) in awkward_names {
    csv = csv.replace("s{step}", "\"{name.replace("\"", "\"\"")}\"")
    expected = expected.replace("s{step}", written)
  }

  expect wording(csv, :share(detail), step_count, awkward_names[goal_step].0) == expected
}
