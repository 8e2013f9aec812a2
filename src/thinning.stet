// Chooses which arrows to draw between the visible steps, and counts the other moves as hidden.
part proofs/comparisons, proofs/paths, proofs/rivals

import ./detail { Cutoff, Detail, Percent, cutoff_never_rises, find_cutoff, is_cutoff }
import ./flows { Traffic, is_balanced, lists_only_real_moves }
import ./outlines { Outline, busiest_steps, outline }
import ./places { Place, ending, first_step, start }
import ./routes { Routes }

// A place on the map. `shown` has the count of each arrow that's drawn from it, and `hidden` is the
// total of its other departures.
pub data Stop { is_visible: Bool, visits: Int, shown: Map<Place, Int>, hidden: Int }

pub data Thinned { stops: List<Stop>, routes: Routes, cutoff: Cutoff }

// Shows the `step_count` busiest steps, the goal, and any others that it takes to connect them.
pub fn thin(traffic: [Traffic], detail: Detail, step_count: Int, goal: Place? = none) -> Thinned {
  claim result.stops.size == traffic.size and traffic.size >= first_step

  // No step is stranded.
  claim every place, stop in result.stops {
    if stop.is_visible {
      any walk: Walk { walk.goes_through(result.stops, place) }
    }
  }

  // The map is never empty, and no arrow leads to or from a step that isn't on it.
  claim result.stops[start].is_visible and result.stops[ending].is_visible
  claim if goal is some(step) { step < traffic.size and result.stops[step].is_visible }
  claim every stop in result.stops {
    every to, _ in stop.shown {
      stop.is_visible and to < result.stops.size and result.stops[to].is_visible
    }
  }

  // A step is only hidden if `step_count` others that are at least as busy are shown.
  claim every place, stop in result.stops {
    stop.is_visible or visible_rivals(result.stops, place) >= step_count
  }

  // Visits and arrows are the log's own.
  claim every place, stop in result.stops { is_copied_from(stop, traffic[place]) }

  // The map has the detail that was asked for, and a count that's given is the cutoff.
  claim result.cutoff.detail == detail
  claim if detail is :at_least(least) { result.cutoff.count == least }

  // Between visible steps, a move is drawn just if it's protected or reaches the cutoff.
  claim every from, stop in result.stops {
    every to, count in traffic[from].next {
      if stop.is_visible and result.stops.get(to)?.is_visible == true {
        stop.shown.has(to) == deserves_an_arrow(from, to, count, result.routes, result.cutoff)
      }
    }
  }

  // At full detail, all of those are drawn.
  claim if detail is :share(100) and lists_only_real_moves(traffic) {
    every from, stop in result.stops {
      every to, _ in traffic[from].next {
        if stop.is_visible and result.stops.get(to)?.is_visible == true { stop.shown.has(to) }
      }
    }
  }

  // Every departure is either shown or counted as hidden.
  claim if is_balanced(traffic) {
    every place, stop in result.stops {
      place == ending or stop.shown.values().sum() + stop.hidden == stop.visits
    }
  }

  // The level of detail never changes the steps or their routes, and a share only sets the cutoff.
  claim outline(traffic, step_count, goal) returns _
  claim if outline(traffic, step_count, goal) returns chosen {
    (every place, stop in result.stops { chosen.is_visible.get(place) == stop.is_visible })
      and identical(result.routes, chosen.routes)
      and if detail is :share(percent) and lists_only_real_moves(traffic) {
        optional_counts(traffic, chosen.is_visible, chosen.routes) returns _
          and if optional_counts(traffic, chosen.is_visible, chosen.routes) returns optional {
            is_cutoff(result.cutoff.count, optional, percent)
          }
      }
  }

  Outline { routes: found, is_visible } = outline(traffic, step_count, goal)
  cutoff = Cutoff {
    detail,
    count: match detail {
      :share(percent) => find_cutoff(optional_counts(traffic, is_visible, found), percent)
      :at_least(least) => some(Int(least))
    },
  }

  var stops = List<Stop>()
  for from, here in traffic { stops.push(thin_stop(from, here, is_visible, found, cutoff)) }

  // Every visible place keeps both of its routes, and joining those gives a whole path.
  proof routes_are_kept(stops, traffic, is_visible, found, cutoff)
  prove every place, stop in stops {
    if stop.is_visible {
      any walk: Walk { walk.goes_through(stops, place) }
    }
  } by {
    is_on_a_whole_path(stops, found, place)
  }

  spec busiest = busiest_steps(traffic, step_count)

  // The busiest steps are all visible, and they're the rivals of any step that isn't.
  prove every step in busiest { stops[step].is_visible }
  prove every place, stop in stops {
    if not stop.is_visible { visible_rivals(stops, place) >= step_count }
  } by {
    prove first_step <= place and not busiest.has(place)
    are_rivals(busiest, stops, place)
  }

  Thinned { stops, routes: found, cutoff }
}

fn thin_stop(
  from: Place,
  here: Traffic,
  is_visible: [Bool],
  found: Routes,
  cutoff: Cutoff,
) -> Stop {
  claim result.is_visible == is_visible[from] and is_copied_from(result, here)
  claim result.shown.values().sum() + result.hidden == here.next.values().sum()
  claim every to, _ in result.shown { is_visible[from] and is_visible.get(to) == true }
  claim every to, count in here.next {
    if is_visible[from] and is_visible.get(to) == true {
      result.shown.has(to) == deserves_an_arrow(from, to, count, found, cutoff)
    }
  }

  var shown = Map<Place, Int>(), hidden = 0
  for at, move in here.next.entry_list() {
    invariant shown.values().sum() + hidden == here.next.values()[..at].sum()
    invariant every to, _ in shown { here.next.keys()[..at].has(to) }

    (to, count) = (move.key, move.value)
    is_common = cutoff.count is some(least) and count >= least
    if is_visible[from]
        and is_visible[to]
        and (is_common or is_protected(from, to, found, cutoff.detail)) {
      shown[to] = count
    } else {
      hidden += count
    }
  }

  Stop { is_visible: is_visible[from], visits: here.visits, shown, hidden }
}

// Routes hold the map together. Loops and endings are what a reader looks for, and they're drawn
// beside their step, where they cross nothing. But a count that's given applies to loops too.
fn is_protected(from: Place, to: Place, found: Routes, detail: Detail) -> Bool {
  to == ending or if from == to { detail is :share(_) } else { found.use_move(from, to) }
}

// Returns the counts of the arrows that a share decides on, which are those that 0 leaves out.
fn optional_counts(traffic: [Traffic], is_visible: [Bool], found: Routes) -> List<Int> {
  claim if lists_only_real_moves(traffic) {
    every count in result { count > 0 }
  }

  claim every from, here in traffic {
    every to, count in here.next {
      if is_visible.get(from) == true and is_visible.get(to) == true {
        result.has(count)
          or deserves_an_arrow(from, to, count, found, Cutoff { detail: :share(0), count: none })
      }
    }
  }

  var counts = List<Int>()
  for from, here in traffic {
    for to, count in here.next {
      if is_visible[from] and is_visible[to] and not is_protected(from, to, found, :share(0)) {
        counts.push(count)
      }
    }
  }

  counts
}

// The rest of this file is what the claims mean.

// Endings and routes are drawn however rare they are, and so are loops if the detail is a share.
// Other moves are drawn from the cutoff up.
spec fn deserves_an_arrow(from: Int, to: Int, count: Int, found: Routes, cutoff: Cutoff) -> Bool {
  to == ending
    or (from == to and cutoff.detail is :share(_))
    or (from != to and found.has_move(from, to))
    or (cutoff.count is some(least) and count >= least)
}

// The number of visible steps that are at least as busy as this one.
pub spec fn visible_rivals(stops: [Stop], step: Int) -> Int {
  require 0 <= step < stops.size

  range_list(first_step, stops.size)
    .count(other => stops[other].is_visible and stops[other].visits >= stops[step].visits)
}

// A path goes through visible places, and only along arrows that are shown.
pub spec fn is_path(stops: [Stop], path: [Int]) -> Bool {
  path.size > 0
    and (every place in path { 0 <= place < stops.size and stops[place].is_visible })
    and (every at in 1..path.size { stops[path[at - 1]].shown.has(path[at]) })
}

pub spec data Walk { path: List<Int> }

// Whether this is a path from the start to the ending that has `place` on it.
pub spec fn Walk.goes_through(self, stops: [Stop], place: Place) -> Bool {
  is_path(stops, @path)
    and @path[0] == start
    and @path[@path.size - 1] == ending
    and @path.has(place)
}

pub spec fn is_copied_from(stop: Stop, traffic: Traffic) -> Bool {
  stop.visits == traffic.visits and every to, count in stop.shown { traffic.next.get(to) == count }
}
