import ./event_log
import ./shops { Journeys, Least, Shop }

// The moves that are dropped when every step is visible.
fn dropped_from(shop: Shop, least: Int) -> List<(Text, Text)> {
  log = event_log.parse(shop.csv())
  traffic = flows.count(log.trails, log.names.size)
  is_visible = List.filled(traffic.size, true)
  spares(traffic, is_visible, routes.find(traffic, is_visible), least)
    .map(((from, to)) => (copy log.names[from], copy log.names[to]))
    .sorted()
}

test "a rare shortcut is dropped, and a rare step's only way in and way out aren't" {
  shop = Shop.of([(9, "cart address pay"), (2, "cart pay"), (1, "cart help address pay")])
  expect dropped_from(shop, 2) == []
  expect dropped_from(shop, each(3, 9)) == [("cart", "pay")]

  // The way through help is there anyway, so nothing is stranded without the usual move.
  expect dropped_from(shop, each(10, 1000)) == [("cart", "address"), ("cart", "pay")]
}

test "a step at which even one session ends needs no other way out" {
  shop = Shop.of([(9, "cart pay"), (2, "cart help pay"), (1, "cart help")])
  expect dropped_from(shop, 3) == [("help", "pay")]
}

test "a step's strongest way in is dropped if the moves that another step needs lead to it too" {
  // The only way out of b is through a, so that move stays, and it's a way in to a as well.
  expect dropped_from(Shop.of([(3, "a"), (2, "b a")]), 4) == [("(start)", "a")]
}

test "a busy circle of steps keeps its busiest way in and its busiest way out" {
  shop = Shop.of([(9, "cart pay"), (2, "cart a b a b a b pay"), (1, "cart b a b a b a pay")])
  expect dropped_from(shop, 3) == [("a", "pay"), ("cart", "b")]
}

test "among equally rare moves, those on the strongest routes are kept" {
  expect dropped_from(Shop.of([(1, "a b"), (1, "b a")]), 2) == [("a", "b"), ("b", "a")]
}

test "what remains strands no step, and busier moves can't stand in for a rare one that remains" (
  journeys: Journeys,
  least: Least,
) {
  shop = Shop(journeys)
  (moves, dropped) = (shop.moves(), dropped_from(shop, least))
  expect dropped.all(move => moves[move] < least and move.1 != "(end)")

  remaining = moves.keys().filter(move => not dropped.has(move))
  expect shops.connect(remaining, shop.steps())
  for move in remaining {
    if moves[move] >= least or move.0 == move.1 or move.1 == "(end)" { continue }
    others =
      remaining.filter(other => other != move) + dropped.filter(other => moves[other] > moves[move])
    expect not shops.connect(others, shop.steps())
  }
}
