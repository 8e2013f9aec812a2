// Chooses which steps and arrows to show.
part proofs/cutoffs, proofs/paths, proofs/rivals

import ./connectors
import ./flows { Traffic, is_balanced, lists_only_real_moves }
import ./routes { Routes }
import ./sessions { Place, ending, first_step, start }

pub type Percent = Int where 0 <= it <= 100
pub type Count = Int where it >= 1

// Which arrows to draw: the busiest, up to a share of the moves, or all that reach a count.
pub type Detail = share(Percent) | at_least(Count)

pub spec fn Detail.is_full(self) -> Bool { self is :share(100) | :at_least(1) }

// A place on the map. `shown` has the count of each arrow that's drawn from it, and `hidden` is the
// total of its other departures.
pub data Stop { is_visible: Bool, visits: Int, shown: Map<Place, Int>, hidden: Int }

// `cutoff` is the lowest count at which an arrow is shown without being protected, if there is one.
pub data Thinned { stops: List<Stop>, routes: Routes, cutoff: Int?, protects_loops: Bool }

// Shows the `step_count` busiest steps, the goal, and any others that it takes to connect them.
pub fn thin(traffic: [Traffic], detail: Detail, step_count: Int, goal: Place? = none) -> Thinned {
  claim result.stops.size == traffic.size and traffic.size >= first_step

  // No step is stranded.
  claim every place, stop in result.stops {
    if stop.is_visible {
      any walk: Walk { walk.goes_through(result.stops, place) }
    }
  }

  // The map is never empty, and no arrow leads to or from a step that isn't on it.
  claim result.stops[start].is_visible and result.stops[ending].is_visible
  claim if goal is some(step) { step < traffic.size and result.stops[step].is_visible }
  claim every stop in result.stops {
    every to, _ in stop.shown {
      stop.is_visible and to < result.stops.size and result.stops[to].is_visible
    }
  }

  // A step is only hidden if `step_count` others that are at least as busy are shown.
  claim every place, stop in result.stops {
    stop.is_visible or visible_rivals(result.stops, place) >= step_count
  }

  // Visits and arrows are the log's own.
  claim every place, stop in result.stops { is_copied_from(stop, traffic[place]) }

  // A count that's given is the cutoff, and loops go by it too.
  claim result.protects_loops == (detail is :share(_))
  claim if detail is :at_least(least) { result.cutoff == least }

  // Between visible steps, a move is drawn just if it's protected or reaches the cutoff.
  claim every from, stop in result.stops {
    every to, count in traffic[from].next {
      if stop.is_visible and result.stops.get(to)?.is_visible == true {
        stop.shown.has(to)
          == deserves_an_arrow(from, to, count, result.routes, result.cutoff, result.protects_loops)
      }
    }
  }

  // At full detail, all of those are drawn.
  claim if detail.is_full() and lists_only_real_moves(traffic) {
    every from, stop in result.stops {
      every to, _ in traffic[from].next {
        if stop.is_visible and result.stops.get(to)?.is_visible == true { stop.shown.has(to) }
      }
    }
  }

  // Every departure is either shown or counted as hidden.
  claim if is_balanced(traffic) {
    every place, stop in result.stops {
      place == ending or stop.shown.values().sum() + stop.hidden == stop.visits
    }
  }

  // The level of detail never changes the steps or their routes, and a share only sets the cutoff.
  claim outline(traffic, step_count, goal) returns _
  claim if outline(traffic, step_count, goal) returns chosen {
    (every place, stop in result.stops { chosen.is_visible.get(place) == stop.is_visible })
      and identical(result.routes, chosen.routes)
      and if detail is :share(percent) and lists_only_real_moves(traffic) {
        is_cutoff(result.cutoff, chosen.optional, percent)
      }
  }

  Outline { routes: found, is_visible, optional } = outline(traffic, step_count, goal)
  protects_loops = detail is :share(_)
  cutoff = match detail {
    :share(percent) => find_cutoff(optional, percent)
    :at_least(least) => some(Int(least))
  }

  var stops = List<Stop>()
  for from, here in traffic {
    stops.push(thin_stop(from, here, is_visible, found, cutoff, protects_loops))
  }

  // Every visible place keeps both of its routes, and joining those gives a whole path.
  proof routes_are_kept(stops, traffic, is_visible, found, cutoff, protects_loops)
  prove every place, stop in stops {
    if stop.is_visible {
      any walk: Walk { walk.goes_through(stops, place) }
    }
  } by {
    is_on_a_whole_path(stops, found, place)
  }

  spec busiest = busiest_steps(traffic, step_count)

  // The busiest steps are all visible, and they're the rivals of any step that isn't.
  prove every step in busiest { stops[step].is_visible }
  prove every place, stop in stops {
    if not stop.is_visible { visible_rivals(stops, place) >= step_count }
  } by {
    prove first_step <= place and not busiest.has(place)
    are_rivals(busiest, stops, place)
  }

  Thinned { stops, routes: found, cutoff, protects_loops }
}

// What's the same at every level of detail. `optional` has the counts of the arrows that a share
// decides on.
data Outline { routes: Routes, is_visible: List<Bool>, optional: List<Int> }

fn outline(traffic: [Traffic], step_count: Int, goal: Place?) -> Outline {
  var wanted = busiest_steps(traffic, step_count)
  if goal is some(step) { wanted.push(step) }
  var is_wanted = List.filled_by(traffic.size, place => place < first_step)
  for step in wanted { is_wanted[step] = true }

  // A step that's added brings its own routes, and so more steps than the wanted ones need. Once
  // those are dropped, the routes are found again among the rest.
  is_candidate = with_their_routes(wanted, routes.find(traffic, is_wanted))
  found = routes.find(traffic, connectors.without_spares(traffic, is_wanted, is_candidate))
  is_visible = with_their_routes(wanted, found)
  optional = optional_counts(traffic, is_visible, found)
  Outline { routes: found, is_visible, optional }
}

// Asking for more detail never takes anything off the map.
pub proof fn more_detail_takes_nothing_away(
  traffic: [Traffic],
  less: Percent,
  more: Percent,
  step_count: Int,
  goal: Place?,
) {
  require less <= more, lists_only_real_moves(traffic)
  claim if thin(traffic, :share(less), step_count, goal) returns coarse {
    if thin(traffic, :share(more), step_count, goal) returns fine {
      is_part_of(coarse.stops, fine.stops)
    }
  }

  if outline(traffic, step_count, goal) returns chosen {
    if thin(traffic, :share(less), step_count, goal) returns coarse {
      if thin(traffic, :share(more), step_count, goal) returns fine {
        cutoff_never_rises(chosen.optional, less, more, coarse.cutoff, fine.cutoff)
        prove every place in 0..traffic.size {
          coarse.stops[place].is_visible == fine.stops[place].is_visible
        }

        prove every from, stop in coarse.stops {
          every to, count in stop.shown { fine.stops[from].shown.get(to) == count }
        } by {
          prove traffic[from].next.get(to) == count
          prove fine.stops[from].shown.has(to)
        }
      }
    }
  }
}

// No level of detail changes a step or an arrow's count. Either kind of full detail has all that
// any map has, so the two give the same map.
pub proof fn full_detail_has_everything(
  traffic: [Traffic],
  detail: Detail,
  full: Detail,
  step_count: Int,
  goal: Place?,
) {
  require full.is_full(), lists_only_real_moves(traffic)
  claim if thin(traffic, detail, step_count, goal) returns coarse {
    if thin(traffic, full, step_count, goal) returns fine { is_part_of(coarse.stops, fine.stops) }
  }

  if outline(traffic, step_count, goal) returns chosen {
    if thin(traffic, detail, step_count, goal) returns coarse {
      if thin(traffic, full, step_count, goal) returns fine {
        prove every place in 0..traffic.size {
          coarse.stops[place].is_visible == chosen.is_visible.get(place)
            and fine.stops[place].is_visible == chosen.is_visible.get(place)
        }

        prove every from, stop in coarse.stops {
          every to, count in stop.shown { fine.stops[from].shown.get(to) == count }
        } by {
          prove traffic[from].next.get(to) == count
          prove fine.stops[from].shown.has(to)
        }
      }
    }
  }
}

// Every map has the steps and arrows of the one with no detail, apart from loops below a count. A
// count adds the moves between visible steps that reach it, and nothing else.
pub proof fn no_detail_is_the_least(
  traffic: [Traffic],
  detail: Detail,
  step_count: Int,
  goal: Place?,
) {
  require lists_only_real_moves(traffic)
  claim if thin(traffic, :share(0), step_count, goal) returns bare {
    if thin(traffic, detail, step_count, goal) returns map {
      every from, stop in map.stops {
        stop.is_visible == bare.stops[from].is_visible and every to, count in traffic[from].next {
          is_bare = bare.stops[from].shown.has(to)
          if stop.is_visible and map.stops.get(to)?.is_visible == true {
            match detail {
              :share(_) => stop.shown.has(to) or not is_bare
              :at_least(least) =>
                stop.shown.has(to) == (count >= least or to == ending or (is_bare and to != from))
            }
          }
        }
      }
    }
  }

  if outline(traffic, step_count, goal) returns chosen {
    if thin(traffic, :share(0), step_count, goal) returns bare {
      // At no detail there's no cutoff, so just the protected arrows are drawn.
      prove identical(bare.routes, chosen.routes) and bare.cutoff is none
    }
  }
}

// Both maps have the same steps, and every arrow of `coarse` is in `fine`, with the same count.
pub spec fn is_part_of(coarse: [Stop], fine: [Stop]) -> Bool {
  coarse.size == fine.size and every place, stop in coarse {
    stop.is_visible == fine[place].is_visible
      and every to, count in stop.shown { fine[place].shown.get(to) == count }
  }
}

// Endings, routes and any protected loops are drawn however rare they are, and other moves from the
// cutoff up.
pub spec fn deserves_an_arrow(
  from: Int,
  to: Int,
  count: Int,
  found: Routes,
  cutoff: Int?,
  protects_loops: Bool,
) -> Bool {
  to == ending
    or (from == to and protects_loops)
    or (from != to and found.has_move(from, to))
    or (cutoff is some(least) and count >= least)
}

// The number of visible steps that are at least as busy as this one.
pub spec fn visible_rivals(stops: [Stop], step: Int) -> Int {
  require 0 <= step < stops.size

  range_list(first_step, stops.size)
    .count(other => stops[other].is_visible and stops[other].visits >= stops[step].visits)
}

// A path goes through visible places, and only along arrows that are shown.
pub spec fn is_path(stops: [Stop], path: [Int]) -> Bool {
  path.size > 0
    and (every place in path { 0 <= place < stops.size and stops[place].is_visible })
    and (every at in 1..path.size { stops[path[at - 1]].shown.has(path[at]) })
}

pub spec data Walk { path: List<Int> }

// Whether this is a path from the start to the ending that has `place` on it.
pub spec fn Walk.goes_through(self, stops: [Stop], place: Place) -> Bool {
  is_path(stops, @path)
    and @path[0] == start
    and @path[@path.size - 1] == ending
    and @path.has(place)
}

pub spec fn is_copied_from(stop: Stop, traffic: Traffic) -> Bool {
  stop.visits == traffic.visits and every to, count in stop.shown { traffic.next.get(to) == count }
}

fn busiest_steps(traffic: [Traffic], step_count: Int) -> List<Place> {
  claim result.all_distinct(step => step)
  claim every step in result { first_step <= step < traffic.size }
  claim every other in first_step..traffic.size {
    result.has(other)
      or (result.size >= step_count
        and every step in result { traffic[step].visits >= traffic[other].visits })
  }

  steps = List.filled_by(traffic.size - first_step, at => Place(first_step + at))
  spec by_name = steps
  ranked = steps.sorted_by(step => -traffic[step].visits)
  prove every other in first_step..traffic.size { ranked.has(other) } by {
    prove by_name[other - first_step] == other
  }

  ranked.first_items(step_count)
}

// Flags the start, the ending, these steps, and every place that a flagged place's routes use.
fn with_their_routes(steps: [Place], found: Routes) -> List<Bool> {
  claim result.size == found.way_in.size
  claim result.get(start) == true and result.get(ending) == true
  claim every step in steps { result.get(step) == true }
  claim every place in 0..result.size {
    if result[place] {
      result.get(found.way_in[place].via) == true and result.get(found.way_out[place].via) == true
    }
  }

  var is_visible = List.filled(found.way_in.size, false)
  var pending: List<Place> = [start, ending]
  pending.extend(steps)
  while pending.pop() is some(place) {
    invariant is_visible.get(start) == true or pending.has(start)
    invariant is_visible.get(ending) == true or pending.has(ending)
    invariant every step in steps { is_visible.get(step) == true or pending.has(step) }
    invariant every seen in 0..is_visible.size {
      if is_visible[seen] {
        (is_visible.get(found.way_in[seen].via) == true or pending.has(found.way_in[seen].via))
          and (is_visible.get(found.way_out[seen].via) == true
            or pending.has(found.way_out[seen].via))
      }
    }

    if is_visible[place] { continue }
    is_visible[place] = true
    pending.push(found.way_in[place].via)
    pending.push(found.way_out[place].via)
  }

  is_visible
}

// Routes hold the map together. Loops and endings are what a reader looks for, and they're drawn
// beside their step, where they cross nothing.
fn is_protected(from: Place, to: Place, found: Routes, protects_loops: Bool) -> Bool {
  to == ending or if from == to { protects_loops } else { found.use_move(from, to) }
}

// Returns the counts of the arrows that a share decides on.
fn optional_counts(traffic: [Traffic], is_visible: [Bool], found: Routes) -> List<Int> {
  claim if lists_only_real_moves(traffic) {
    every count in result { count > 0 }
  }

  claim every from, here in traffic {
    every to, count in here.next {
      if is_visible.get(from) == true and is_visible.get(to) == true {
        deserves_an_arrow(from, to, count, found, none, protects_loops: true) or result.has(count)
      }
    }
  }

  var counts = List<Int>()
  for from, here in traffic {
    for to, count in here.next {
      if is_visible[from]
          and is_visible[to]
          and not is_protected(from, to, found, protects_loops: true) {
        counts.push(count)
      }
    }
  }

  counts
}

// The moves that are carried by the arrows whose counts are at least `least`.
spec fn carried_from(counts: [Int], least: Int) -> Int {
  counts.sum(count => if count >= least { count } else { 0 })
}

// The arrows from this count up carry `detail` percent of the moves, and those above it don't.
spec fn is_cutoff(cutoff: Int?, counts: [Int], detail: Int) -> Bool {
  wanted = counts.sum() * detail
  least = cutoff else return wanted <= 0
  carried_from(counts, least + 1) * 100 < wanted <= carried_from(counts, least) * 100
}

// Returns the highest count for which the arrows with at least that count carry `detail` percent of
// the total. Cutting by count treats equal arrows alike.
fn find_cutoff(counts: [Int], detail: Percent) -> Int? {
  claim if detail == 100 and every count in counts { count > 0 } {
    every count in counts { result is some(least) and least <= count }
  }

  claim if every count in counts { count > 0 } { is_cutoff(result, counts, detail) }

  total = counts.sum()
  rising = counts.sorted()
  var carried = 0, cutoff: Int? = none
  spec var taken_from = rising.size
  for at, count in reverse rising {
    invariant taken_from == at and carried == rising[at..].sum() and cutoff == rising.get(at)
    invariant at == rising.size or rising[at + 1..].sum() * 100 < total * detail

    if carried * 100 >= total * detail { break }
    carried += count
    cutoff = count
    spec taken_from = at
  }

  prove if every count in counts { count > 0 } { is_cutoff(cutoff, counts, detail) } by {
    prove every count in rising { count > 0 }
    prove rising.sum() == total
    prove carried * 100 >= total * detail
    if cutoff is some(least) {
      carried_by_sorted(rising, taken_from)
      prove carried_from(rising, least) == carried_from(counts, least)
      prove carried_from(rising, least + 1) == carried_from(counts, least + 1)
    }
  }

  cutoff
}

fn thin_stop(
  from: Place,
  here: Traffic,
  is_visible: [Bool],
  found: Routes,
  cutoff: Int?,
  protects_loops: Bool,
) -> Stop {
  claim result.is_visible == is_visible[from] and is_copied_from(result, here)
  claim result.shown.values().sum() + result.hidden == here.next.values().sum()
  claim every to, _ in result.shown { is_visible[from] and is_visible.get(to) == true }
  claim every to, count in here.next {
    if is_visible[from] and is_visible.get(to) == true {
      result.shown.has(to) == deserves_an_arrow(from, to, count, found, cutoff, protects_loops)
    }
  }

  var shown = Map<Place, Int>(), hidden = 0
  for at, move in here.next.entry_list() {
    invariant shown.values().sum() + hidden == here.next.values()[..at].sum()
    invariant every to, _ in shown { here.next.keys()[..at].has(to) }

    (to, count) = (move.key, move.value)
    is_common = cutoff is some(least) and count >= least
    if is_visible[from]
        and is_visible[to]
        and (is_common or is_protected(from, to, found, protects_loops)) {
      shown[to] = count
    } else {
      hidden += count
    }
  }

  Stop { is_visible: is_visible[from], visits: here.visits, shown, hidden }
}
