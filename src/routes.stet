// Finds each place's strongest route from the start, and its strongest route to the ending. A route
// is as strong as its rarest move.
import ./flows { Traffic }
import ./sessions { Place, ending, start }

// A route's next place on the way to its root, and how many moves are left. A root leads to itself.
pub data Hop { via: Place, distance: Size }

// Following `way_in` leads back to the start, and following `way_out` leads on to the ending.
pub data Routes { way_in: List<Hop>, way_out: List<Hop> }

// Every place has both routes, and they're made of moves that happened.
pub spec fn Routes.connect(self, traffic: [Traffic]) -> Bool {
  is_tree(@way_in, start, traffic.size)
    and is_tree(@way_out, ending, traffic.size)
    and (every place, hop in @way_in { place == start or traffic[hop.via].next.has(place) })
    and (every place, hop in @way_out { place == ending or traffic[place].next.has(hop.via) })
}

pub spec fn is_tree(hops: [Hop], root: Place, size: Int) -> Bool {
  hops.size == size and root < size and every place, hop in hops {
    hop.via < size and (place == root or hops[hop.via].distance < hop.distance)
  }
}

pub fn Routes.use_move(self, from: Place, to: Place) -> Bool {
  @way_in[to].via == from or @way_out[from].via == to
}

pub fn find(traffic: [Traffic]) -> Routes {
  claim result.connect(traffic)

  var onward = List.filled(traffic.size, List<Link>())
  var backward = List.filled(traffic.size, List<Link>())
  for from, here in traffic {
    for to, count in here.next {
      onward[from].push(Link { place: to, count })
      backward[to].push(Link { place: from, count })
    }
  }

  routes = Routes {
    way_in: strongest_tree(onward, start),
    way_out: strongest_tree(backward, ending),
  }

  if not routes.pass_check(traffic) {
    panic("each step is on its own session's trail, so it has routes")
  }

  routes
}

// The search isn't proved, so this checks its answer.
fn Routes.pass_check(self, traffic: [Traffic]) -> Bool {
  claim if result { @connect(traffic) }

  if not leads_to(@way_in, start, traffic.size) or not leads_to(@way_out, ending, traffic.size) {
    return false
  }

  for place in 0..traffic.size {
    if place != start and not traffic[@way_in[place].via].next.has(place) { return false }
    if place != ending and not traffic[place].next.has(@way_out[place].via) { return false }
  }

  true
}

fn leads_to(hops: [Hop], root: Place, size: Int) -> Bool {
  claim if result { is_tree(hops, root, size) }

  if hops.size != size or root >= size { return false }
  for place, hop in hops {
    if hop.via >= size { return false }
    if place != root and hops[hop.via].distance >= hop.distance { return false }
  }

  true
}

data Link { place: Place, count: Int }
data Offer { place: Place, count: Int, hop: Hop }

// Ties go to the shorter route, which brings fewer steps onto the map.
fn is_better(a: Offer, b: Offer) -> Bool {
  (-a.count, a.hop.distance, a.place, a.hop.via) < (-b.count, b.hop.distance, b.place, b.hop.via)
}

// Grows a tree from the root, always by the busiest link that reaches a new place.
fn strongest_tree(links: [List<Link>], root: Place) -> List<Hop> {
  var hops = List.filled_by(links.size, place => Hop { via: place, distance: 0 })
  var is_reached = List.filled(links.size, false), offers = Heap<Offer>()
  offers.push(Offer { place: root, count: 0, hop: hops[root] }, is_better)
  while offers.pop(is_better) is some(offer) {
    if is_reached[offer.place] { continue }
    is_reached[offer.place] = true
    hops[offer.place] = offer.hop

    hop = Hop { via: offer.place, distance: offer.hop.distance + 1 }
    for link in links[offer.place] {
      if not is_reached[link.place] {
        offers.push(Offer { place: link.place, count: link.count, hop }, is_better)
      }
    }
  }

  hops
}
