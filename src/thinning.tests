import ./event_log
import ./samples { Few, Rows, csv_of, share_or_count, traffic_of }
import ./shops { Journeys, Least, Shop, reached }

fn shown_arrows(map: Thinned) -> List<(Int, Int)> {
  var arrows = List<(Int, Int)>()
  for from, stop in map.stops {
    for to, _ in stop.shown { arrows.push((from, to)) }
  }

  arrows.sorted()
}

// Ten sessions go through 2, 3 and 4. Three skip step 3, and one starts there.
fn with_shortcuts() -> List<Traffic> {
  usual: List<Place> = [0, 2, 3, 4, 1]
  skipping: List<Place> = [0, 2, 4, 1]
  flows.count(List.filled(10, usual) + List.filled(3, skipping) + [[0, 3, 4, 1]], 5)
}

test "detail adds the busiest arrows first, until they carry that share of the optional moves" {
  traffic = with_shortcuts()
  expect shown_arrows(thin(traffic, :share(0), 9)) == [(0, 2), (2, 3), (3, 4), (4, 1)]
  expect thin(traffic, :share(0), 9).stops.map(stop => stop.hidden) == [1, 0, 3, 0, 0]
  expect thin(traffic, :share(each(1, 75)), 9).stops.map(stop => stop.hidden) == [1, 0, 0, 0, 0]
  expect thin(traffic, :share(each(76, 100)), 9).stops.all(stop => stop.hidden == 0)
}

test "a rare step keeps its way in and its way out" {
  usual: List<Place> = [0, 2, 3, 1]
  traffic = flows.count(List.filled(1000, usual) + [[0, 2, 4, 3, 1]], 5)
  expect shown_arrows(thin(traffic, :share(0), 9)) == [(0, 2), (2, 3), (2, 4), (3, 1), (4, 3)]
}

test "a hidden step's arrows become hidden departures, and no arrow bridges the gap" {
  map = thin(flows.count([[0, 2, 3, 1], [0, 2, 3, 1], [0, 2, 4, 3, 1]], 5), :share(100), 2)
  expect map.stops.map(stop => stop.is_visible) == [true, true, true, true, false]
  expect map.stops[2].shown == Map.of_pairs([(3, 2)]) and map.stops[2].hidden == 1
}

test "rare steps are shown if a busy one can't be reached or left without them" {
  map = thin(flows.count([[0, 2, 3, 3, 3, 4, 1]], 5), :share(0), 1)
  expect shown_arrows(map) == [(0, 2), (2, 3), (3, 3), (3, 4), (4, 1)]
}

test "a rare step isn't shown just because it's a short way from the start to the ending" {
  csv = Shop.of([(9, "home cart pay pay"), (1, "help")]).csv()
  map = thin(traffic_of(csv), :share(100), 1)
  expect event_log.parse(csv).names[first_step..] == ["cart", "help", "home", "pay"]
  expect map.stops[first_step..].map(stop => stop.is_visible) == [true, false, true, true]
}

test "where either of two steps would connect the others, the busier one is shown" {
  // The way in to x is through a, and the way out of y is through b, but each serves for both.
  shop = Shop.of([(1, "a x x x x"), (2, "y y y y b"), (1, "y b x"), (1, "y a")])
  map = thin(traffic_of(shop.csv()), :share(100), 2)
  expect map.stops[first_step..].map(stop => stop.is_visible) == [false, true, true, true]
}

test "the busiest steps are shown with their endings, and with their loops unless --min is higher" (
  rows: Rows,
  detail: Percent,
  step_count: Few,
) {
  traffic = traffic_of(csv_of(rows))
  chosen = each(share_or_count(detail), :at_least(2))
  map = thin(traffic, chosen, step_count)
  for step in first_step..traffic.size {
    stop = map.stops[step]
    at_least_as_busy = traffic[first_step..].count(other => other.visits >= stop.visits)
    if at_least_as_busy <= step_count { expect stop.is_visible }
    if stop.is_visible {
      loops = traffic[step].next.get(step)
      is_too_rare = chosen is :at_least(least) and loops is some(count) and count < least
      expect stop.shown.get(step) == if is_too_rare { none } else { loops }
      expect stop.shown.get(ending) == traffic[step].next.get(ending)
    }
  }
}

test "more detail takes nothing off the map" (rows: Rows, a: Percent, b: Percent, step_count: Few) {
  traffic = traffic_of(csv_of(rows))
  less = thin(traffic, :share(min(a, b)), step_count)
  more = thin(traffic, :share(max(a, b)), step_count)
  expect less.stops.map(stop => stop.is_visible) == more.stops.map(stop => stop.is_visible)
  expect shown_arrows(less).all(arrow => shown_arrows(more).has(arrow))
}

test "full detail hides no arrow between visible steps" (rows: Rows, step_count: Few) {
  traffic = traffic_of(csv_of(rows))
  map = thin(traffic, :share(100), step_count)
  for from, stop in map.stops {
    for to, _ in traffic[from].next {
      expect stop.shown.has(to) == (stop.is_visible and map.stops[to].is_visible)
    }
  }
}

test "among equally busy steps, those whose names come first are shown" {
  shop = Shop.of([(2, "d"), (2, "b"), (3, "e"), (2, "c"), (1, "a")])
  map = thin(traffic_of(shop.csv()), :share(100), 3)
  expect map.stops[first_step..].map(stop => stop.is_visible) == [false, true, true, false, true]
}

test "a step that wasn't asked for is shown only if one that was would be stranded without it" (
  journeys: Journeys,
  step_count: Few,
  goal_step: Few,
) {
  shop = Shop(journeys)
  (log, traffic) = (event_log.parse(shop.csv()), traffic_of(shop.csv()))
  goal = each(none, log.find_step("s{goal_step}"))
  map = thin(traffic, :share(100), step_count, goal)
  var asked: List<Int> = [start, ending], visible: List<Int> = [start, ending]
  for step in first_step..traffic.size {
    rank = traffic[first_step..step].count(other => other.visits >= traffic[step].visits)
      + traffic[step..].count(other => other.visits > traffic[step].visits)
    if rank < step_count or goal == step { asked.push(step) }
    if map.stops[step].is_visible { visible.push(step) }
  }

  expect asked.all(step => visible.has(step))
  for extra in visible.filter(step => not asked.has(step)) {
    others = visible.filter(step => step != extra).map(step => copy log.names[step])
    links = shop.moves().keys().filter(((from, to)) => others.has(from) and others.has(to))
    expect not asked.all(step => {
      name = log.names[step]
      reached("(start)", links).has(name) and reached(name, links).has("(end)")
    })
  }
}

test "at no detail, only loops, endings and routes are shown" (
  journeys: Journeys,
  step_count: Few,
) {
  map = thin(traffic_of(Shop(journeys).csv()), :share(0), step_count)
  for (from, to) in shown_arrows(map) {
    expect to == from
      or to == ending
      or to == map.routes.way_out[from].via
      or from == map.routes.way_in[to].via
  }
}

fn shown_counts(map: Thinned, apart_from: Thinned) -> List<Int> {
  shown_arrows(map)
    .filter(((from, to)) => not apart_from.stops[from].shown.has(to))
    .map(((from, to)) => map.stops[from].shown[to])
}

test "the added arrows carry the share that was asked for, and the rarest of them are needed" (
  journeys: Journeys,
  detail: Percent,
  step_count: Few,
) {
  traffic = traffic_of(Shop(journeys).csv())
  protected = thin(traffic, :share(0), step_count)
  added = shown_counts(thin(traffic, :share(detail), step_count), apart_from: protected)
  total = shown_counts(thin(traffic, :share(100), step_count), apart_from: protected).sum()
  expect 100 * added.sum() >= detail * total
  expect added.all(rarest => 100 * added.filter(count => count > rarest).sum() < detail * total)
}

test "a count hides the arrows and loops below it, and no ending" {
  traffic = traffic_of(Shop.of([(5, "a b b c"), (2, "a a c"), (1, "a b")]).csv())
  expect shown_arrows(thin(traffic, :at_least(2), 9)).has(each((2, 2), (2, 4)))
  map = thin(traffic, :at_least(each(3, 5)), 9)
  expect shown_arrows(map) == [(0, 2), (2, 3), (3, 1), (3, 3), (3, 4), (4, 1)]
  expect map.stops.map(stop => stop.hidden) == [0, 0, 4, 0, 0]
}

test "a count that no arrow reaches strands no step" {
  traffic = traffic_of(Shop.of([(5, "a b b c"), (2, "a a c")]).csv())
  expect shown_arrows(thin(traffic, :at_least(Int.max_value()), 9))
    == [(0, 2), (2, 3), (3, 4), (4, 1)]
}

test "a lower count takes nothing off the map, and no count changes the steps" (
  journeys: Journeys,
  least: Least,
  step_count: Few,
) {
  traffic = traffic_of(Shop(journeys).csv())
  more = thin(traffic, Detail.of_min(least), step_count)
  less = thin(traffic, :at_least(each(least + 1, 2 * least, 1000)), step_count)
  expect shown_arrows(less).all(arrow => shown_arrows(more).has(arrow))
  expect less.stops.map(stop => stop.is_visible)
    == thin(traffic, :share(0), step_count).stops.map(stop => stop.is_visible)
}
