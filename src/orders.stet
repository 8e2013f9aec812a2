// Looks at the move by which each session first reaches each step. That tells two steps that are
// done in either order from a detour such as payment, declined, payment.
import ./sessions { Place }

// The rarer order has to be at least one in this many, so that a stray session makes no pair.
const rarest_order = 10

pub data FirstArrivals {
  sessions: List<Int>,  // For each place, the sessions that reach it.
  // The sessions that first reach one place straight from another.
  moves: Map<(Place, Place), Int>,
}

// `usual` sessions went from `first` to `second`, and `swapped` went the other way.
pub data Pair { first: Place, second: Place, usual: Int, swapped: Int }

pub fn first_arrivals(trails: [List<Place>], place_count: Size) -> FirstArrivals {
  // A session counts once for each place that it reaches, however often it comes back.
  claim result.sessions.size == place_count
  claim every place in 0..place_count {
    result.sessions[place] == trails.count(trail => trail.has(place))
  }

  var found = FirstArrivals { sessions: List.filled(place_count, 0), moves: Map() }
  var last_session = List<Int?>.filled(place_count, none)
  for session, trail in trails {
    // The counts are right for the sessions that are done.
    invariant every place in 0..place_count {
      found.sessions[place] == trails[..session].count(seen => seen.has(place))
    }

    for at, place in trail {
      invariant every last in last_session { last is not some(earlier) or earlier <= session }
      invariant every other in 0..place_count {
        (last_session[other] == session) == trail[..at].has(other)
      }

      invariant every other in 0..place_count {
        found.sessions[other]
          == trails[..session].count(seen => seen.has(other)) + Int(last_session[other] == session)
      }

      if last_session[place] == session { continue }
      last_session[place] = session
      found.sessions[place] += 1
      if at > 0 { found.moves.increment((trail[at - 1], place)) }
    }
  }

  found
}

// Returns the pairs that happen in either order, busiest first.
pub fn FirstArrivals.pairs(self) -> List<Pair> {
  var pairs = List<Pair>()
  for (first, second), usual in @moves {
    swapped = @moves.get((second, first)) else continue
    is_usual_order = usual > swapped or (usual == swapped and first < second)
    if is_usual_order and swapped * rarest_order >= usual + swapped {
      pairs.push(Pair { first, second, usual, swapped })
    }
  }

  pairs.sorted_by(pair => (-(pair.usual + pair.swapped), pair.first, pair.second))
}
