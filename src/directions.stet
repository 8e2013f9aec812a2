// Decides which way each arrow should point. One that points up the page is colored as going back.
import graph { Graph }
import ./discovery { Arrow, Discovery }
import ./orders
import ./places { Place, start }

// Returns pairs of an upper place and a lower one. The most important come first, and a later wish
// is only granted if the earlier ones allow it. The ends of each arrow are among them, and have to
// be two different places. `trails` are those of the log that `found` was made from.
pub fn wishes(found: Discovery, arrows: [Arrow], trails: [List<Place>]) -> List<(Place, Place)> {
  moves = arrows.filter(arrow => arrow.from != start).map(arrow => (arrow.from, arrow.to))
  in_usual_order = orders.in_usual_order(moves, trails, found.arrivals.sessions)
  circle_of = Graph.of_lists(found.map.stops.map(stop => stop.shown.map((to, _) => Int(to))))
    .strongly_connected_components().labels

  var usual = List<Wish>(), retries = List<Wish>(), others = List<Wish>()
  for (from, to) in moves {
    count = found.map.stops[from].shown[to]
    hop = found.map.routes.way_in[to]
    depth = if hop.via == from { Int(hop.distance) } else { not_a_way_in }
    if in_usual_order.has((from, to)) {
      usual.push(Wish { upper: from, lower: to, count, depth })
    } else if circle_of[from] == circle_of[to]
        and found.arrivals.mostly_returns((from, to), count) {
      retries.push(Wish { upper: to, lower: from, count, depth })
    } else {
      others.push(Wish { upper: from, lower: to, count, depth })
    }
  }

  ranked = busiest_first(usual) + busiest_first(retries) + ways_in_first(others)
  found.steps().map(step => (Place(start), step)) + ranked.map(wish => (wish.upper, wish.lower))
}

// `count` is the arrow's. If the arrow is a step's way in, `depth` is the length of that step's
// route from the start.
data Wish { upper: Place, lower: Place, count: Int, depth: Int }

const not_a_way_in = Int.max_value()  // This sorts after any depth.

// These arrows say what shoppers do, so a rare one mustn't turn a busier one around. Taking equally
// busy ways in from the top down keeps each search for a circle short.
fn busiest_first(take wishes: List<Wish>) -> List<Wish> {
  wishes.sort_by(wish => (-wish.count, wish.depth))
  wishes
}

// Shoppers give these arrows no direction, so the ways in come before even busier ones. That puts a
// step below the one that leads to it, wherever it can be. They too are taken from the top down.
fn ways_in_first(take wishes: List<Wish>) -> List<Wish> {
  wishes.sort_by(wish => (wish.depth, -wish.count))
  wishes
}
