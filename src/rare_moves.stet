// Finds which of the moves below a count can be hidden without stranding a step.
import ./flows { Traffic }
import ./routes { Hop, Routes }
import ./sessions { Place, ending, start }

// Drops the moves between visible places whose counts are below `least`, rarest first, unless that
// would strand one of those places. It returns the ones that it dropped. Loops connect nothing and
// endings are always drawn, so those aren't looked at. `found` has to connect the visible places.
//
// What becomes of a move doesn't depend on `least`, so long as it's below it. That's why a lower
// count never takes an arrow off the map.
pub fn spares(
  traffic: [Traffic],
  is_visible: [Bool],
  found: Routes,
  least: Int,
) -> Set<(Place, Place)> {
  var to_start = Ways(start, found.way_in), to_ending = Ways(ending, found.way_out)
  var rare = List<(Place, Place)>()
  for from, here in traffic {
    for to, count in here.next {
      if from == to or not is_visible[from] or not is_visible[to] { continue }
      to_start.links[to].add(from)
      to_ending.links[from].add(to)
      if count < least and to != ending { rare.push((from, to)) }
    }
  }

  rare.sort_by(((from, to)) => (traffic[from].next[to], found.use_move(from, to), from, to))
  var dropped = Set<(Place, Place)>()
  for (from, to) in rare {
    if to_start.do_without(to, from) and to_ending.do_without(from, to) {
      dropped.add((from, to))
    } else {
      to_start.links[to].add(from)
      to_ending.links[from].add(to)
    }
  }

  dropped
}

// `links` has the places that each one is still joined to, in the direction of the root. Following
// `via` from a visible place leads to the root along those links, so no other link needs a search.
data Ways { root: Place, links: List<Set<Place>>, via: List<Place> }

fn Ways.new(root: Place, hops: [Hop]) -> Ways {
  Ways { root, links: List.filled(hops.size, Set<Place>()), via: hops.map(hop => hop.via) }
}

// Removes a link, and returns whether its place can still reach the root. If it can't, the caller
// has to put the link back.
fn Ways.do_without(edit self, place: Place, neighbor: Place) -> Bool {
  _ = @links[place].swap_remove(neighbor)
  @via[place] != neighbor or @reroute(place)
}

// Searches for another way to the root, and if there is one, points `via` along it.
fn Ways.reroute(edit self, place: Place) -> Bool {
  var reached_from = Map<Place, Place>()
  var pending: List<(Place, Place)> = [(place, place)]
  while not reached_from.has(@root) {
    (here, before) = pending.pop() else return false
    if reached_from.has(here) { continue }
    reached_from[here] = before
    for next in @links[here] { pending.push((next, here)) }

    // Another place's own way usually leads straight there, so it's tried first.
    if here != place { pending.push((@via[here], here)) }
  }

  var later = @root
  while later != place {
    earlier = reached_from[later]
    @via[earlier] = later
    later = earlier
  }

  true
}
