import ./detail { Detail, Percent }
import ./event_log
import ./places { first_step }
import ./samples { Few, Rows, csv_of, share_or_count, small_log }
import ./shops { Journeys, Shop, reached }
import ./viewer { View }

const noon = "2027-01-05T12:00:00Z"

// There's no goal unless the log has a step of that name.
pub fn picture_of(csv: Str, detail: Detail, step_count: Int, goal: Str = "") -> Text {
  log = event_log.parse(csv)
  svg(discovery.discover(log, detail, step_count, log.find_step(goal)), log.trails)
}

pub fn view_of(shop: Shop, detail: Detail, step_count: Int, goal: Str = "") -> View {
  viewer.look_at(picture_of(shop.csv(), detail, step_count, goal))
}

test "the picture shows repeats, endings, hidden departures and pairs" {
  texts = viewer.look_at(picture_of(small_log, :share(0), 40)).texts()
  expect texts.has(each("4 visits, 1 repeat", "1 again", "1 left", "3 left", "1 hidden departure"))
  expect texts.has("address then payment in 2 sessions, and payment then address in 1")
}

test "a step's name can't break the picture" {
  document = picture_of("session,step,time\na,</svg><script>&\u{1}\u{ffff},1\n", :share(0), 40)
  expect document.count("</svg>") == 1
    and not document.contains(each("<script", "\u{1}", "\u{ffff}"))
}

test "every visible step and shown arrow is drawn once, with its count" (
  rows: Rows,
  detail: Percent,
  step_count: Few,
) {
  log = samples.log_of(rows)
  found = discovery.discover(log, share_or_count(detail), step_count)
  document = svg(found, log.trails)
  view = viewer.look_at(document)
  var titles = List<Text>()
  for from, stop in found.map.stops {
    for to, count in stop.shown {
      titles.push("{found.names[from]} → {found.names[to]}: {count}")
    }

    if from >= first_step {
      boxes = view.texts().count(text => text == found.names[from])
      expect boxes == if stop.is_visible { 1 } else { 0 }
    }
  }

  expect view.arrows.map(arrow => copy arrow.title).sorted() == titles.sorted()
  expect document.count("<title>") == titles.size
  expect view.arrows.all(arrow => arrow.title.ends_with(": {arrow.label.cut(' ').0}"))
  expect not document.contains("NaN") and not document.contains("inf")
}

test "the order of the sessions in the log makes no difference" (
  rows: Rows,
  detail: Percent,
  step_count: Few,
) {
  regrouped = each(
    rows.sorted_by(row => -row.session),
    samples.right_way_up(rows).sorted_by(row => (row.time, -row.session)),
  )
  chosen = share_or_count(detail)
  expect picture_of(csv_of(regrouped), chosen, step_count)
    == picture_of(csv_of(rows), chosen, step_count)
}

test "pairs whose arrows are both hidden are counted, and not listed" {
  log = small_log
    + "e,cart,{noon}\ne,a,{noon}\nf,cart,{noon}\nf,b,{noon}\n".repeat(3)
    + "g,a,{noon}\ng,b,{noon}\nh,b,{noon}\nh,a,{noon}\n"
  texts = viewer.look_at(picture_of(log, :share(0), 40)).texts()
  expect texts.has("Hidden with their arrows: 1 pair")
    and not texts.any(text => text.starts_with("a then b"))
}

test "each line leaves the box of one step, and points at the box of a step that came next" (
  journeys: Journeys,
  detail: Percent,
  step_count: Few,
  goal_step: Few,
) {
  shop = Shop(journeys)
  view = view_of(shop, share_or_count(detail), step_count, each("", "s{goal_step}"))
  (moves, drawn) = (shop.moves(), view.moves())
  for arrow in view.arrows {
    (from, to) = (view.source(arrow), view.target(arrow))
    expect moves.get((from, to)) == drawn[(from, to)]
    expect to == "(end)" or arrow.count() == drawn[(from, to)]
    expect arrow.title == "{from} → {to}: {drawn[(from, to)]}"
    expect arrow.stroke.reaches_its_head() and arrow.stroke.head_color == arrow.stroke.color
    expect arrow.is_by_its_label()
  }
}

test "following the lines leads from the start to every box, and from every box to an ending" (
  journeys: Journeys,
  detail: Percent,
  step_count: Few,
) {
  view = view_of(Shop(journeys), share_or_count(detail), step_count)
  links = view.arrows.map(arrow => (view.source(arrow), view.target(arrow)))
  var places = view.boxes.map(step => step.name())
  places.push("(end)")
  expect reached("(start)", links) == places.sorted()
  expect reached("(end)", links.map(((from, to)) => (copy to, copy from))) == places.sorted()
}

test "a busier arrow is never thinner, and one that's twice as busy is thicker" (
  journeys: Journeys,
  detail: Percent,
  goal_step: Few,
) {
  arrows = view_of(Shop(journeys), share_or_count(detail), 40, each("", "s{goal_step}")).arrows
  for arrow in arrows {
    expect arrow.stroke.thickness >= 0.5
    for other in arrows {
      if arrow.count() >= other.count() { expect arrow.stroke.thickness >= other.stroke.thickness }
      if arrow.count() >= 2 * other.count() {
        expect arrow.stroke.thickness > other.stroke.thickness
      }
    }
  }
}

test "all of the traffic, a tenth of it and a hundredth of it are told apart at a glance" {
  shop = Shop.of([(100, "cart"), (10, "help"), (1, "coupon")])
  arrows = view_of(shop, :share(100), 40).arrows
  thickness = Map.of(arrows, arrow => (arrow.count(), arrow.stroke.thickness))
  expect thickness[100] > 2.0 * thickness[10] and thickness[10] > 2.0 * thickness[1]
}

test "the key gives each kind of arrow its meaning" {
  shop = Shop.of([
    (5, "cart address delivery pay declined pay pay done"),
    (3, "cart delivery address pay declined"),
  ])
  view = view_of(shop, :share(100), 40, "done")
  meanings =
    Map.of(view.arrows, arrow => ("{view.source(arrow)} {view.target(arrow)}", view.meaning(arrow)))
  expect meanings[each("(start) cart", "cart delivery", "pay declined", "pay done")] == "Moved on"
  expect meanings[each("address delivery", "delivery address")] == "Either order"
  expect meanings[each("declined pay", "pay pay")] == "Went back or tried again"
  expect meanings["declined (end)"] == "Left" and meanings["done (end)"] == "Finished"
}

test "the key is true of every arrow" (
  journeys: Journeys,
  detail: Percent,
  step_count: Few,
  goal_step: Few,
) {
  (shop, goal) = (Shop(journeys), "s{goal_step}")
  view = view_of(shop, share_or_count(detail), step_count, goal)
  expect view.key.size == if shop.reaching(goal) == 0 { 4 } else { 5 }
  for arrow in view.arrows {
    (from, to) = (view.source(arrow), view.target(arrow))
    expected = if to == "(end)" {
      if arrow.label.ends_with("finished") { "Finished" } else { "Left" }
    } else if shop.has_either_order(from, to) {
      "Either order"
    } else if from == to or arrow.stroke.points_up() {
      "Went back or tried again"
    } else {
      "Moved on"
    }

    expect view.meaning(arrow) == expected
  }
}

test "a step's ending has the sessions that reached the goal as finished, and the rest as left" (
  journeys: Journeys,
  detail: Percent,
  step_count: Few,
  goal_step: Few,
) {
  (shop, goal) = (Shop(journeys), "s{goal_step}")
  view = view_of(shop, share_or_count(detail), step_count, goal)
  for step in view.boxes {
    (finished, left) = shop.endings(step.name(), goal)
    var expected = List<Text>()
    if finished > 0 { expected.push("Finished: {finished} finished") }
    if left > 0 { expected.push("Left: {left} left") }

    drawn = view.arrows.filter(
      arrow => view.source(arrow) == step.name() and view.target(arrow) == "(end)"
    )
    expect drawn.map(arrow => "{view.meaning(arrow)}: {arrow.label}") == expected
  }
}

test "every session's ending is counted once, beside a box or in the heading" (
  journeys: Journeys,
  detail: Percent,
  step_count: Few,
  goal_step: Few,
) {
  shop = Shop(journeys)
  view = view_of(shop, share_or_count(detail), step_count, each("", "s{goal_step}"))
  drawn = view.arrows.filter(arrow => view.target(arrow) == "(end)").sum(arrow => arrow.count())
  rest = shop.sessions.size - drawn
  expect rest == shop.sessions.count(names => not view.shows(names[names.size - 2]))
  expect view.words[3..].join("\n")
    == if rest == 0 { "" } else { "Sessions that end at hidden steps: {rest}" }
}

test "each box has its step's visits and repeats, and all that's missing from its arrows" (
  journeys: Journeys,
  detail: Percent,
  step_count: Few,
) {
  shop = Shop(journeys)
  view = view_of(shop, share_or_count(detail), step_count)
  for step in view.boxes {
    visits = shop.visits(step.name())
    repeats = visits - shop.reaching(step.name())
    hidden = visits
      - view.arrows.filter(arrow => view.source(arrow) == step.name()).sum(arrow => arrow.count())

    var notes: List<Text> = [
      visits.with_noun(if step.name() == "(start)" { "session" } else { "visit" }),
    ]
    if repeats != 0 { notes[0].add(", {repeats.with_noun("repeat")}") }
    if hidden != 0 { notes.push(hidden.with_noun("hidden departure")) }
    expect step.texts[1..] == notes
  }
}

test "the pairs that have an arrow are listed with their sessions, and the rest are counted" (
  journeys: Journeys,
  detail: Percent,
  step_count: Few,
) {
  shop = Shop(journeys)
  view = view_of(shop, share_or_count(detail), step_count)
  drawn = view.moves()
  var expected = List<Text>(), unlisted = 0
  for (a, b) in shop.pairs(shop.steps().filter(step => view.shows(step))) {
    if drawn.has((a, b)) or drawn.has((b, a)) {
      usual = shop.in_order(a, b).with_noun("session")
      expected.push("{a} then {b} in {usual}, and {b} then {a} in {shop.in_order(b, a)}")
    } else {
      unlisted += 1
    }
  }

  if unlisted > 0 {
    expected.push("Hidden with their arrows: {unlisted.with_noun("pair")}")
  }

  if not expected.is_empty() { expected.insert(0, "In either order") }
  expect view.footer == expected
}

fn expect_all_in_sight(view: View) {
  areas = view.boxes.map(step => step.area) + view.arrows.map(arrow => arrow.label_area)
  for at, area in areas {
    expect view.page.holds(area)
    expect not areas[..at].any(other => other.overlaps(area))
  }
}

test "no box or count is off the page, or covers another" (
  journeys: Journeys,
  detail: Percent,
  goal_step: Few,
) {
  expect_all_in_sight(view_of(Shop(journeys), share_or_count(detail), 40, each("", "s{goal_step}")))
}

test "the page grows to hold a map that's wider than its heading" {
  expect_all_in_sight(
    view_of(Shop.of(List.filled_by(12, at => (1, "s{at} s{at}"))), :share(100), 40)
  )
}

// Whether moves that were each made at least this often lead from one place to another.
fn is_joined(from: Str, to: Str, moves: Map<(Text, Text), Int>, strength: Int) -> Bool {
  reached(from, moves.keys().filter(move => moves[move] >= strength)).any(name => name == to)
}

test "however the map is thinned, no step loses its strongest route in or out" (
  journeys: Journeys,
  detail: Percent,
  step_count: Few,
  goal_step: Few,
) {
  shop = Shop(journeys)
  chosen = each(share_or_count(detail), :at_least(1000))
  view = view_of(shop, chosen, step_count + 1, each("", "s{goal_step}"))
  drawn = view.moves()
  var made = shop.moves()
  made.retain(((from, to), _) => view.shows(from) and view.shows(to))
  for step in shop.steps().filter(step => view.shows(step)) {
    for _, strength in made {
      for (from, to) in [("(start)", step[..]), (step[..], "(end)")] {
        expect is_joined(from, to, drawn, strength) == is_joined(from, to, made, strength)
      }
    }
  }
}
