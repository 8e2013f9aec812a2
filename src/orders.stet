// Looks at the move by which each session first reaches each step. That tells two steps that are
// done in either order from a detour such as payment, declined, payment. It also finds
// the order in which two steps are usually first reached.
import ./places { Place }

// The rarer order has to be at least one in this many, so that a stray session makes no pair.
const rarest_order = 10

const unreached = -1  // This is before any position on a trail.

pub data FirstArrivals {
  sessions: List<Int>,  // For each place, the sessions that reach it.
  // The sessions that first reach one place straight from another.
  moves: Map<(Place, Place), Int>,
}

// `usual` sessions went from `first` to `second`, and `swapped` went the other way.
pub data Pair { first: Place, second: Place, usual: Int, swapped: Int }

pub fn first_arrivals(trails: [List<Place>], place_count: Size) -> FirstArrivals {
  // A session counts once for each place that it reaches, however often it comes back.
  claim result.sessions.size == place_count
  claim every place in 0..place_count {
    result.sessions[place] == trails.count(trail => trail.has(place))
  }

  var found = FirstArrivals { sessions: List.filled(place_count, 0), moves: Map() }
  var last_session = List<Int?>.filled(place_count, none)
  for session, trail in trails {
    // The counts are right for the sessions that are done.
    invariant every place in 0..place_count {
      found.sessions[place] == trails[..session].count(seen => seen.has(place))
    }

    for at, place in trail {
      invariant every last in last_session { last is not some(earlier) or earlier <= session }
      invariant every other in 0..place_count {
        (last_session[other] == session) == trail[..at].has(other)
      }

      invariant every other in 0..place_count {
        found.sessions[other]
          == trails[..session].count(seen => seen.has(other)) + Int(last_session[other] == session)
      }

      if last_session[place] == session { continue }
      last_session[place] = session
      found.sessions[place] += 1
      if at > 0 { found.moves.increment((trail[at - 1], place)) }
    }
  }

  found
}

// Returns the pairs that happen in either order, busiest first.
pub fn FirstArrivals.pairs(self) -> List<Pair> {
  var pairs = List<Pair>()
  for (first, second), usual in @moves {
    swapped = @moves.get((second, first)) else continue
    is_usual_order = usual > swapped or (usual == swapped and first < second)
    if is_usual_order and are_both_common(usual, swapped) {
      pairs.push(Pair { first, second, usual, swapped })
    }
  }

  pairs.sorted_by(pair => (-(pair.usual + pair.swapped), pair.first, pair.second))
}

pub fn FirstArrivals.are_a_pair(self, first: Place, second: Place) -> Bool {
  one_way = @moves.get((first, second)) else return false
  other_way = @moves.get((second, first)) else return false
  are_both_common(one_way, other_way)
}

fn are_both_common(one_way: Int, other_way: Int) -> Bool {
  min(one_way, other_way) * rarest_order >= one_way + other_way
}

// Whether more than half of a move's `count` return to a place that their session had reached
// before.
pub fn FirstArrivals.mostly_returns(self, move: (Place, Place), count: Int) -> Bool {
  returns = count - (@moves.get(move) else 0)
  2 * returns > count
}

// Returns those of `moves` for which more than half of the sessions that reach both places first
// reach them in that order. `sessions` has the number of sessions that reach each place.
pub fn in_usual_order(
  moves: [(Place, Place)],
  trails: [List<Place>],
  sessions: [Int],
) -> Set<(Place, Place)> {
  // For two places, how many more sessions reach the rarer one first than reach it second. It's
  // kept with the rarer one, so that a busy step's sessions don't each go through all its moves.
  var leads = List.filled(sessions.size, Map<Place, Int>())
  for (from, to) in moves {
    if sessions[from] < sessions[to] { leads[from][to] = 0 } else { leads[to][from] = 0 }
  }

  var first_at = List.filled(sessions.size, unreached)
  for trail in trails {
    for at, place in reverse trail { first_at[place] = at }
    for at, place in trail {
      if first_at[place] != at { continue }
      for other, edit lead in leads[place] {
        lead += Int(at < first_at[other]) - Int(unreached < first_at[other] < at)
      }
    }

    for place in trail { first_at[place] = unreached }
  }

  Set.of(moves.filter(((from, to)) => {
    if sessions[from] < sessions[to] { leads[from][to] > 0 } else { leads[to][from] < 0 }
  }))
}
