// Decides which arrows have the first claim to point down the page. One that points up is colored
// as going back.
import ./discovery { Arrow, Discovery }
import ./orders
import ./sessions { Place, start }

// Returns pairs of an upper place and a lower one, most important first. Each of `arrows` is among
// them, and has to join two different places.
pub fn wishes(found: Discovery, arrows: [Arrow]) -> List<(Place, Place)> {
  moves = arrows.filter(arrow => arrow.from != start).map(arrow => (arrow.from, arrow.to))
  usual = orders.in_usual_order(moves, found.trails, found.sessions)
  ranked = moves.sorted_by(((from, to)) => {
    count = found.map.stops[from].shown[to]
    hop = found.map.routes.way_in[to]

    // Taking the ways in from the top down keeps each search for a circle short.
    depth = if hop.via == from { Int(hop.distance) } else { Int.max_value() }
    if usual.has((from, to)) { (0, -count, depth) } else { (1, depth, -count) }
  })

  found.steps().map(step => (Place(start), step)) + ranked
}
