// Decides which way each arrow should point. One that points up the page is colored as going back.
import graph { Graph }
import ./discovery { Arrow, Discovery }
import ./orders
import ./places { Place, start }

type Kind = usual | retry | other  // The most important comes first.
data Wish { upper: Place, lower: Place, rank: (Int, Int, Int) }

// Returns pairs of an upper place and a lower one, most important first. The ends of each arrow are
// among them, and have to be two different places.
pub fn wishes(found: Discovery, arrows: [Arrow]) -> List<(Place, Place)> {
  moves = arrows.filter(arrow => arrow.from != start).map(arrow => (arrow.from, arrow.to))
  in_usual_order = orders.in_usual_order(moves, found.trails, found.sessions)
  circle_of = Graph.of_lists(found.map.stops.map(stop => stop.shown.map((to, _) => Int(to))))
    .strongly_connected_components().labels

  var ranked = List<Wish>()
  for (from, to) in moves {
    count = found.map.stops[from].shown[to]
    returns = count - (found.first_moves.get((from, to)) else 0)

    // Taking the ways in from the top down keeps each search for a circle short.
    hop = found.map.routes.way_in[to]
    depth = if hop.via == from { Int(hop.distance) } else { Int.max_value() }

    ranked.push(
      if in_usual_order.has((from, to)) {
        Wish { upper: from, lower: to, rank: (Int(Kind.usual), -count, depth) }
      } else if 2 * returns > count and circle_of[from] == circle_of[to] {
        Wish { upper: to, lower: from, rank: (Int(Kind.retry), -count, depth) }
      } else {
        Wish { upper: from, lower: to, rank: (Int(Kind.other), depth, -count) }
      }
    )
  }

  found.steps().map(step => (Place(start), step))
    + ranked.sorted_by(wish => wish.rank).map(wish => (wish.upper, wish.lower))
}
