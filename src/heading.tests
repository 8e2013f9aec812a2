import ./cleaning { Cleaning }
import ./detail { Detail, Percent }
import ./event_log
import ./picture { picture_of, view_of }
import ./report
import ./rules
import ./samples { Few, share_or_count, small_log }
import ./shops { Journeys, Least, Shop }
import ./viewer { View }

test "the heading's totals are the shop's" (
  journeys: Journeys,
  detail: Percent,
  step_count: Few,
  goal_step: Few,
) {
  (shop, goal) = (Shop(journeys), "s{goal_step}")
  view = view_of(shop, share_or_count(detail), step_count, goal)

  events = shop.steps().sum(step => shop.visits(step))
  var expected = "{shop.sessions.size.with_noun("session")}, {events.with_noun("event")}"
  if shop.reaching(goal) > 0 {
    share = F64(100 * shop.reaching(goal)) / F64(shop.sessions.size)
    expected.add(", {shop.reaching(goal)} reached {goal} ({share.to_fixed(1)}%)")
  }

  steps = "{view.boxes.size - 1} of {shop.steps().size.with_noun("step")}"
  moves = "{view.arrows.sum(arrow => arrow.count())} of {shop.moves().values().sum()} moves"
  expect view.words[1] == "{expected}. Showing {steps} and {moves}."
}

test "a session that reaches the goal several times, or goes on from it, is counted once" {
  shop = Shop.of([(1, "cart done done cart done cart"), (7, "cart")])
  expect picture_of(shop.csv(), :share(0), 40, "done")
    .contains("8 sessions, 13 events, 1 reached done (12.5%).")
}

test "a large total of hidden endings has commas" {
  shop = Shop.of([(1, "cart cart")] + List.filled_by(2751, at => (1, "cart order{at}")))
  expect view_of(shop, :share(0), 1).words[3] == "Sessions that end at hidden steps: 2,751"
}

test "the heading says what's hidden" {
  expect picture_of(small_log, :share(100), 40).contains(">Nothing is hidden.<")
  expect picture_of(small_log, :share(0), 40).contains(">Only each shown step")

  noon = "2027-01-05T12:00:00Z"
  with_rare_step = small_log + "di,help,{noon}\ne,cart,{noon}\n"
  expect picture_of(with_rare_step, :share(100), 4)
    .contains(">Every move between these steps is drawn.<")
}

test "the heading names the lowest count that's drawn without being protected" {
  shop = Shop.of([(20, "a b c"), (7, "a c"), (6, "b c"), (1, "c")])
  kept = "each shown step's loop, ending and strongest routes"
  expect view_of(shop, :share(50), 40).words[2] == "Counts below 7 are hidden, apart from {kept}."
  expect view_of(shop, :share(51), 40).words[2] == "Counts below 6 are hidden, apart from {kept}."
}

test "the heading gives the count that was asked for, even if no arrow has it" {
  shop = Shop.of([(20, "a b c"), (7, "a c c")])
  kept = "each shown step's ending and strongest routes"
  expect view_of(shop, :at_least(7), 40).words[2] == "Nothing is hidden."
  expect view_of(shop, :at_least(8), 40).words[2] == "Counts below 8 are hidden, apart from {kept}."
  expect view_of(shop, :at_least(1000), 40).words[2]
    == "Counts below 1,000 are hidden, apart from {kept}."
}

test "the heading doesn't say that repeats are drawn when a retry is hidden" {
  shop =
    Shop.of([(20, "cart pay done"), (9, "cart pay declined"), (1, "cart pay declined pay done")])
  view = view_of(shop, :share(0), 40)
  expect not view.moves().has(("declined", "pay")) and not view.words[2].contains("repeats")
}

test "what the heading says is hidden is just what's hidden" (
  journeys: Journeys,
  detail: Percent,
  step_count: Few,
) {
  shop = Shop(journeys)
  view = view_of(shop, :share(detail), step_count)
  (drawn, protected) = (view.moves(), view_of(shop, :share(0), step_count).moves())
  sentence = view.words[2]
  expect (sentence == "Nothing is hidden.") == (drawn == shop.moves())
  for (from, to), count in shop.moves() {
    if not view.shows(from) or not view.shows(to) { continue }
    is_promised = match sentence.words().list() {
      ["Nothing", ..] | ["Every", ..] => true
      ["Counts", "below", least, ..] => count >= viewer.leading_number(least)
      ["Only", ..] => false
      else => panic("this test doesn't know what \"{sentence}\" promises")
    }

    expect drawn.has((from, to)) == (is_promised or protected.has((from, to)))
  }
}

test "below a count, just the endings and the strongest routes are drawn, as the heading says" (
  journeys: Journeys,
  least: Least,
  step_count: Few,
  goal_step: Few,
) {
  shop = Shop(journeys)
  goal = each("", "s{goal_step}")
  view = view_of(shop, Detail.of_min(least), step_count, goal)
  (drawn, protected) = (view.moves(), view_of(shop, :share(0), step_count, goal).moves())
  for (from, to), count in shop.moves() {
    if not view.shows(from) or not view.shows(to) { continue }
    is_on_a_route = protected.has((from, to)) and from != to
    expect drawn.has((from, to)) == (count >= least or to == "(end)" or is_on_a_route)
  }

  if drawn == shop.moves() {
    expect view.words[2] == "Nothing is hidden."
  } else if least == 1 {
    expect view.words[2] == view_of(shop, :share(100), step_count, goal).words[2]
  } else {
    expect view.words[2].cut(',').0 == "Counts below {least} are hidden"
  }
}

// Whether these words of the heading tell a reader that the move into `names[at]` is drawn.
fn promises(words: Str, view: View, names: [Text], at: Int) -> Bool {
  (from, to) = (names[at - 1], names[at])
  is_covered = view.shows(from) or not words.contains("each shown step")
  is_covered
    and ((words.contains("repeat") and names[..at].has(to))
      or (words.contains("loop") and to == from)
      or (words.contains("ending") and to == "(end)"))
}

test "each kind of move that the heading says is always drawn is drawn" (
  journeys: Journeys,
  detail: Percent,
  step_count: Few,
) {
  shop = Shop(journeys)
  view = view_of(shop, share_or_count(detail), step_count)
  drawn = view.moves()
  for names in shop.sessions {
    for at in 1..names.size {
      if promises(view.words[2], view, names, at) { expect drawn.has((names[at - 1], names[at])) }
    }
  }
}

test "both headings end with the rows that were left out" {
  shop = Shop.of([(9, "cart ping"), (1, "cart help"), (1000, "robots cart")])
  cleaning = Cleaning { rules: rules.parse("ignore ping\ndrop robots") }
  log = event_log.parse(shop.csv(), cleaning: cleaning)
  found = discovery.discover(log, :share(100), 1)
  last_lines = "Sessions that end at hidden steps: 1\n"
    + "Rows left out: 2,000 dropped, 9 ignored, 0 after the goal"
  expect report.text(found).cut_text("\n\n").0.lines()[2..].join("\n") == last_lines
  expect viewer.look_at(picture.svg(found, log.trails)).words[3..].join("\n") == last_lines
}

test "the line on what's left out has all three numbers, unless they're all 0" {
  expect describe_left_out(LeftOut {}) is none
  expect describe_left_out(LeftOut { dropped: 3000, after_goal: 1212 })
    == "Rows left out: 3,000 dropped, 0 ignored, 1,212 after the goal"
  expect describe_left_out(LeftOut { ignored: 1000 })
    == "Rows left out: 0 dropped, 1,000 ignored, 0 after the goal"
}
