import ./places { first_step }
import ./samples { Rows, csv_of, traffic_of }
import ./shops { Journeys, Shop }

fn find_all(traffic: [Traffic]) -> Routes { find(traffic, List.filled(traffic.size, true)) }

test "a busy detour is preferred to a rare shortcut" {
  traffic = flows.count([[0, 2, 3, 4, 1], [0, 2, 3, 4, 1], [0, 4, 1], [0, 2, 1]], 5)
  routes = find_all(traffic)
  expect routes.way_in.map(hop => hop.via) == [0, 4, 0, 2, 3]
  expect routes.way_out.map(hop => hop.via) == [2, 1, 3, 4, 1]
}

test "a rare shortcut is preferred to a detour through an unwanted step" {
  traffic = flows.count([[0, 2, 3, 4, 1], [0, 2, 3, 4, 1], [0, 2, 4, 1]], 5)
  routes = find(traffic, [true, true, true, false, true])
  expect routes.way_in[4].via == 2 and routes.way_out[2].via == 4
}

test "past a rare move, the shorter route is as strong, and is preferred" {
  routes = find_all(flows.count([[0, 2, 4, 2, 3, 4, 2, 3, 4, 1]], 5))
  expect routes.way_in[4].via == 2
}

test "a busy loop isn't mistaken for a way in or out" {
  routes = find_all(flows.count([[0, 2, 3, 2, 3, 2, 3, 1]], 4))
  expect routes.way_in[2].via == start and routes.way_out[3].via == ending
}

test "the check rejects a circle, and a move that never happened" {
  traffic = flows.count([[0, 2, 3, 2, 3, 1]], 4)
  var routes = find_all(traffic)
  expect routes.pass_check(traffic)
  match each(0..4) {
    0 => routes.way_in[2].via = 3
    1 => routes.way_out[3].via = 2
    2 => routes.way_in[3].via = start
    else => routes.way_out[2].via = ending
  }

  expect not routes.pass_check(traffic)
}

// For each two places, the strength of the strongest route between them, by trying every stopover.
fn best_strengths(traffic: [Traffic]) -> List<List<Int>> {
  var best = traffic.map(here => List.filled_by(traffic.size, to => here.next.get(to) else 0))
  for via in 0..traffic.size {
    for from in 0..traffic.size {
      for to in 0..traffic.size {
        best[from][to] = max(best[from][to], min(best[from][via], best[via][to]))
      }
    }
  }

  best
}

test "no route is stronger than the ones that are found" (rows: Rows) {
  traffic = traffic_of(csv_of(rows))
  routes = find_all(traffic)
  best = best_strengths(traffic)
  for step in first_step..traffic.size {
    var place = step, strength = Int.max_value()
    while place != start {
      strength = min(strength, traffic[routes.way_in[place].via].next.get(place) else 0)
      place = routes.way_in[place].via
    }

    expect strength == best[start][step]

    (place, strength) = (step, Int.max_value())
    while place != ending {
      strength = min(strength, traffic[place].next.get(routes.way_out[place].via) else 0)
      place = routes.way_out[place].via
    }

    expect strength == best[step][ending]
  }
}

// How many unwanted steps a path goes through, and then how weak it is. Less is better.
fn cost_of(path: [Int], traffic: [Traffic], is_wanted: [Bool]) -> (Int, Int) {
  var strength = Int.max_value()
  for at in 1..path.size {
    strength = min(strength, traffic[path[at - 1]].next[path[at]])
  }

  (path[1..path.size - 1].count(place => not is_wanted[place]), -strength)
}

// Tries every way to extend `path` to `target` that meets no place twice.
fn best_cost(path: [Int], target: Int, traffic: [Traffic], is_wanted: [Bool]) -> (Int, Int)? {
  last = path[path.size - 1]
  if last == target { return cost_of(path, traffic, is_wanted) }
  traffic[last].next
    .filter_map((next, _) => {
      if path.has(next) { none } else { best_cost(path + [next], target, traffic, is_wanted) }
    })
    .min()
}

fn path_to_root(hops: [Hop], from: Int) -> List<Int> {
  var path: List<Int> = [from], place = from
  while hops[place].via != place {
    place = hops[place].via
    path.push(place)
  }

  path
}

test "no route has fewer unwanted steps, or as few and is stronger" (
  journeys: Journeys,
  choices: [Bool; 6],
) {
  traffic = traffic_of(Shop(journeys).csv())
  is_wanted = List.filled_by(traffic.size, place => place < 2 or choices[place - 2])
  routes = find(traffic, is_wanted)
  for step in first_step..traffic.size {
    expect cost_of(path_to_root(routes.way_in, step).reversed(), traffic, is_wanted)
      == best_cost([start], step, traffic, is_wanted)
    expect cost_of(path_to_root(routes.way_out, step), traffic, is_wanted)
      == best_cost([step], ending, traffic, is_wanted)
  }
}
