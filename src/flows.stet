// Counts the visits to each place, and which place directly follows which.
import ./places { Place, ending, first_step }
import ./trails { events_on }

// `next` says how many times each place came straight after this one.
pub data Traffic { visits: Int = 0, next: Map<Place, Int> = Map() }

pub spec fn Traffic.moves_to(self, to: Place) -> Int { @next.get(to) else 0 }

pub spec fn times_followed(trail: [Place], from: Place, to: Place) -> Int {
  range_list(1, trail.size).count(at => trail[at - 1] == from and trail[at] == to)
}

// Returns the traffic of each place.
pub fn count(trails: [List<Place>], place_count: Size) -> List<Traffic> {
  require trails.all(trail => trail.last() == ending)
  claim result.size == place_count

  // Visits and moves come straight from the trails, and no move goes from one trail to another.
  claim every place in 0..place_count {
    result[place].visits == trails.sum(trail => trail.count_of(place))
  }

  claim every from in 0..place_count {
    every to in 0..place_count {
      result[from].moves_to(to) == trails.sum(trail => times_followed(trail, from, to))
    }
  }

  // The steps' visits add up to the events.
  claim step_visits(result) == trails.sum(trail => events_on(trail))

  // Whoever comes to a place also leaves it.
  claim is_balanced(result)

  // A move that never happened isn't listed.
  claim lists_only_real_moves(result)

  var traffic = List.filled(place_count, Traffic {})
  for done, trail in trails {
    invariant traffic.size == place_count and is_balanced(traffic)
    invariant lists_only_real_moves(traffic)
    invariant step_visits(traffic) == trails[..done].sum(seen => events_on(seen))
    invariant every place in 0..place_count {
      traffic[place].visits == trails[..done].sum(seen => seen.count_of(place))
    }

    invariant every from in 0..place_count {
      every to in 0..place_count {
        traffic[from].moves_to(to) == trails[..done].sum(seen => times_followed(seen, from, to))
      }
    }

    add_trail(edit traffic, trail)
  }

  traffic
}

pub spec fn step_visits(traffic: [Traffic]) -> Int {
  traffic[min(first_step, traffic.size)..].sum(here => here.visits)
}

pub spec fn is_balanced(traffic: [Traffic]) -> Bool {
  every place, here in traffic { place == ending or here.next.values().sum() == here.visits }
}

pub spec fn lists_only_real_moves(traffic: [Traffic]) -> Bool {
  every here in traffic {
    every _, count in here.next { count > 0 }
  }
}

fn add_trail(edit traffic: [Traffic], trail: [Place]) {
  require trail.last() == ending
  claim step_visits(traffic) == step_visits(old traffic) + events_on(trail)
  claim if is_balanced(old traffic) { is_balanced(traffic) }
  claim if lists_only_real_moves(old traffic) { lists_only_real_moves(traffic) }
  claim every place, here in traffic {
    here.visits == (old traffic)[place].visits + trail.count_of(place)
  }

  claim every from, here in traffic {
    every to in 0..traffic.size {
      here.moves_to(to) == (old traffic)[from].moves_to(to) + times_followed(trail, from, to)
    }
  }

  for at in 1..trail.size {
    invariant step_visits(traffic) == step_visits(old traffic) + events_on(trail[..at - 1])
    invariant if is_balanced(old traffic) { is_balanced(traffic) }
    invariant if lists_only_real_moves(old traffic) { lists_only_real_moves(traffic) }
    invariant every place, here in traffic {
      here.visits == (old traffic)[place].visits + trail[..at - 1].count_of(place)
    }

    invariant every from, here in traffic {
      every to in 0..traffic.size {
        here.moves_to(to)
          == (old traffic)[from].moves_to(to)
            + range_list(1, at).count(move => trail[move - 1] == from and trail[move] == to)
      }
    }

    traffic[trail[at - 1]].pass_to(trail[at])
  }

  traffic[ending].visits += 1
}

fn Traffic.pass_to(edit self, to: Place) {
  claim @visits == old @visits + 1
  claim every other: Place { @next.has(other) == (other == to or (old @next).has(other)) }
  claim @next.values().sum() == (old @next).values().sum() + 1
  claim every other: Place {
    @moves_to(other) == (old self).moves_to(other) + if other == to { 1 } else { 0 }
  }

  @visits += 1
  @next.get_or_insert(to, 0) += 1
}

test "moves are counted inside each trail, repeats included" {
  traffic = count([[0, 2, 3, 3, 3, 1], [0, 2, 1]], 4)
  expect traffic.map(here => here.visits) == [2, 2, 2, 3]
  expect traffic[0].next == Map.of_pairs([(2, 2)])
  expect traffic[1].next.is_empty()
  expect traffic[2].next == Map.of_pairs([(3, 1), (1, 1)])
  expect traffic[3].next == Map.of_pairs([(3, 2), (1, 1)])
}
