// Finds each place's strongest route from the start, and its strongest route to the ending. A route
// is as strong as its rarest move.
import ./flows { Traffic }
import ./places { Place, ending, start }

// A route's next place on the way to its root, and how many moves are left. A root leads to itself.
pub data Hop { via: Place, distance: Size }

// Following `way_in` leads back to the start, and following `way_out` leads on to the ending.
pub data Routes { way_in: List<Hop>, way_out: List<Hop> }

// Every place has both routes, and they're made of moves that happened.
pub spec fn Routes.connect(self, traffic: [Traffic]) -> Bool {
  is_tree(@way_in, start, traffic.size)
    and is_tree(@way_out, ending, traffic.size)
    and (every place, hop in @way_in { place == start or traffic[hop.via].next.has(place) })
    and (every place, hop in @way_out { place == ending or traffic[place].next.has(hop.via) })
}

pub spec fn is_tree(hops: [Hop], root: Place, size: Int) -> Bool {
  hops.size == size and root < size and every place, hop in hops {
    hop.via < size and (place == root or hops[hop.via].distance < hop.distance)
  }
}

pub spec fn Routes.has_move(self, from: Int, to: Int) -> Bool {
  (@way_in.get(to) is some(hop) and hop.via == from)
    or (@way_out.get(from) is some(hop) and hop.via == to)
}

pub fn Routes.use_move(self, from: Place, to: Place) -> Bool {
  @way_in[to].via == from or @way_out[from].via == to
}

// A route goes through as few unwanted steps as it can, even if that makes it weaker, since each of
// them has to be put on the map.
pub fn find(traffic: [Traffic], is_wanted: [Bool]) -> Routes {
  claim result.connect(traffic)

  var onward = List.filled(traffic.size, List<Link>())
  var backward = List.filled(traffic.size, List<Link>())
  for from, here in traffic {
    for to, count in here.next {
      onward[from].push(Link { place: to, count })
      backward[to].push(Link { place: from, count })
    }
  }

  routes = Routes {
    way_in: best_tree(onward, start, is_wanted),
    way_out: best_tree(backward, ending, is_wanted),
  }

  if not routes.pass_check(traffic) {
    panic("each step is on its own session's trail, so it has routes")
  }

  routes
}

// The search isn't proved, so this checks its answer.
fn Routes.pass_check(self, traffic: [Traffic]) -> Bool {
  claim if result { @connect(traffic) }

  if not leads_to(@way_in, start, traffic.size) or not leads_to(@way_out, ending, traffic.size) {
    return false
  }

  for place in 0..traffic.size {
    if place != start and not traffic[@way_in[place].via].next.has(place) { return false }
    if place != ending and not traffic[place].next.has(@way_out[place].via) { return false }
  }

  true
}

fn leads_to(hops: [Hop], root: Place, size: Int) -> Bool {
  claim if result { is_tree(hops, root, size) }

  if hops.size != size or root >= size { return false }
  for place, hop in hops {
    if hop.via >= size { return false }
    if place != root and hops[hop.via].distance >= hop.distance { return false }
  }

  true
}

data Link { place: Place, count: Int }

// A route to `place` that goes through `extras` unwanted steps, and whose last link has `count`
// moves.
data Offer { place: Place, extras: Int, strength: Int, count: Int, hop: Hop }

// The last part only makes the choice independent of the order of the log's rows.
fn Offer.cost(self) -> (Int, Int, Int, Int, Int) {
  (@extras, -@strength, @hop.distance, -@count, @hop.via)
}

fn is_better(a: Offer, b: Offer) -> Bool { a.cost() < b.cost() }

// Grows a tree from the root, always by the best route that reaches a new place.
fn best_tree(links: [List<Link>], root: Place, is_wanted: [Bool]) -> List<Hop> {
  var hops = List.filled_by(links.size, place => Hop { via: place, distance: 0 })
  var is_reached = List.filled(links.size, false), offers = Heap<Offer>()
  offers.push(
    Offer { place: root, extras: 0, strength: Int.max_value(), count: 0, hop: hops[root] },
    is_better,
  )
  while offers.pop(is_better) is some(offer) {
    if is_reached[offer.place] { continue }
    is_reached[offer.place] = true
    hops[offer.place] = offer.hop

    hop = Hop { via: offer.place, distance: offer.hop.distance + 1 }
    extras = offer.extras + if is_wanted[offer.place] { 0 } else { 1 }
    for link in links[offer.place] {
      if is_reached[link.place] { continue }
      strength = min(offer.strength, link.count)
      offers.push(Offer { place: link.place, extras, strength, count: link.count, hop }, is_better)
    }
  }

  hops
}
