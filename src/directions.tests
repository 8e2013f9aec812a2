// Which arrows go back, as the finished picture shows it.
import ./detail { Percent }
import ./discovery
import ./event_log
import ./picture { svg, view_of }
import ./samples { Few, share_or_count }
import ./shops { Journey, Journeys, Shop, reached }
import ./viewer { View }

// What the key says of the arrow between two steps, and whether it points down the page.
fn course_of(view: View, from: Str, to: Str) -> (Text, Bool) {
  arrow = view.arrows.first_where(arrow => view.source(arrow) == from and view.target(arrow) == to)
    else panic("{from} → {to} isn't drawn")
  (view.meaning(arrow), arrow.stroke.points_down())
}

test "two sessions that pay first don't turn around a thousand that come from their own pages" {
  shop = Shop.of(List.filled_by(1000, at => (1, "/p/{at} cart payment")) + [(2, "payment cart")])
  view = view_of(shop, :share(90), each(40, 2))
  expect course_of(view, "cart", "payment") == ("Moved on", true)
}

test "one odd session doesn't turn the main way around when rare arrows are hidden" {
  shop = Shop.of([
    (60, "home cart payment"),
    (60, "search cart payment"),
    (1, "home"),
    (1, "search"),
    (1, "email payment help cart"),
  ])
  expect course_of(view_of(shop, :at_least(100), 40), "cart", "payment") == ("Moved on", true)
}

test "of a circle in the usual order, only the rarest arrow goes back" {
  view = view_of(Shop.of([(3, "a b"), (2, "b c"), (4, "c a")]), :share(100), 40)
  expect course_of(view, "b", "c") == ("Went back or tried again", false)
  expect course_of(view, "c", "a") == ("Moved on", true)
  expect course_of(view, "a", "b") == ("Moved on", true)
}

test "a retry goes back even if an earlier arrow of its circle does too" {
  shop = Shop.of([(30, "cart payment"), (2, "payment cart declined payment")])
  view = view_of(shop.with_landing_pages("cart"), :share(100), 40)
  expect course_of(view, "cart", "payment") == ("Moved on", true)
  expect course_of(view, "declined", "payment") == ("Went back or tried again", false)
}

test "the start is above every step, even one whose only way in goes back" {
  shop = Shop.of(List.filled_by(9, at => (1, "/p/{at} cart payment")) + [(2, "payment cart")])
  view = view_of(shop, :share(90), 2)
  expect view.boxes.min_by(step => step.area.low.y)?.name() == "(start)"
  expect view.boxes.count(step => step.area.low.y < view.boxes[0].area.high.y) == 1
}

test "an arrow in the usual order goes back only if it's the rarest on a circle of such arrows" (
  journeys: Journeys,
  detail: Percent,
  step_count: Few,
  entrance: Few,
  shoppers: [Few; 3],
) {
  // Few shops have such a circle by chance.
  circle =
    List.filled_by(3, at => Journey { steps: [at, (at + 1) % 3], shoppers: 2 * shoppers[at] + 1 })
  shop = Shop(journeys + circle[..each(0, 3)]).with_landing_pages(each("", "s{entrance}"))
  view = view_of(shop, share_or_count(detail), each(step_count, 8))
  usual = view.arrows.filter(arrow => shop.is_usual_order(view.source(arrow), view.target(arrow)))
  for arrow in usual.filter(arrow => arrow.stroke.points_up()) {
    // The rest of the circle points down, so no more of it is turned around than has to be.
    no_rarer = usual
      .filter(other => other.stroke.points_down() and other.count() >= arrow.count())
      .map(other => (view.source(other), view.target(other)))
    expect reached(view.target(arrow), no_rarer).has(view.source(arrow))
  }
}

test "a retry on a circle goes back, unless the usual order or a busier retry is in its way" (
  journeys: Journeys,
  detail: Percent,
  step_count: Few,
  entrance: Few,
) {
  // Few shoppers retry by chance, so each is declined at the end and goes back to an earlier step.
  retrying = Shop.of(journeys.map(journey => {
    steps = journey.steps.map(step => "s{step}")
    (Int(journey.shoppers), "{steps.join(" ")} declined{steps.size} {steps[steps.size / 3]}")
  }))

  shop = each(Shop(journeys), retrying).with_landing_pages(each("", "s{entrance}"))
  view = view_of(shop, each(share_or_count(detail), :share(100)), each(step_count, 8))
  drawn = view.moves()
  for (from, to), count in drawn {
    if not shop.is_retry(from, to) or not reached(to, drawn.keys()).has(from) { continue }
    in_its_way = drawn.filter_map(((a, b), other_count) => {
      if shop.is_usual_order(a, b) and course_of(view, a, b).1 {
        (copy a, copy b)
      } else if shop.is_retry(a, b) and other_count >= count and not course_of(view, a, b).1 {
        (copy b, copy a)
      } else {
        none
      }
    })

    expect not course_of(view, from, to).1 or reached(from, in_its_way).has(to)
  }
}

test "an arrow goes back only if it's on a circle, and is a retry or gives way to stronger arrows" (
  journeys: Journeys,
  detail: Percent,
) {
  // Whatever else happens, someone goes in a circle, and full detail shows it.
  shop = Shop(journeys + [Journey { steps: [0, 1, 0], shoppers: 1 }])
  log = event_log.parse(shop.csv())
  found = discovery.discover(log, each(share_or_count(detail), :share(100)), 40)
  view = viewer.look_at(svg(found, log.trails))
  ways_in = List.filled_by(
    found.names.size,
    place => (copy found.names[found.map.routes.way_in[place].via], copy found.names[place]),
  )
  for arrow in view.arrows.filter(arrow => arrow.stroke.points_up()) {
    expect reached(view.target(arrow), view.moves().keys()).has(view.source(arrow))
    if shop.is_retry(view.source(arrow), view.target(arrow)) { continue }

    // Each link leads from an upper step to a lower one.
    var stronger = List<(Text, Text)>()
    for other in view.arrows {
      (from, to) = (view.source(other), view.target(other))
      comes_first =
        shop.is_usual_order(from, to) or ways_in.has((from, to)) or other.count() >= arrow.count()
      if other.stroke.points_down() and comes_first { stronger.push((from, to)) }
      if other.stroke.points_up() and shop.is_retry(from, to) { stronger.push((to, from)) }
    }

    expect reached(view.target(arrow), stronger).has(view.source(arrow))
  }
}
