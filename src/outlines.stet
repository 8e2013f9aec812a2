// Chooses which steps to show, and the routes that connect them.
import ./connectors
import ./flows { Traffic }
import ./places { Place, ending, first_step, start }
import ./routes { Routes }

// What's the same at every level of detail.
pub data Outline { routes: Routes, is_visible: List<Bool> }

// Chooses the `step_count` busiest steps, the goal, and any others that it takes to connect them.
pub fn outline(traffic: [Traffic], step_count: Int, goal: Place?) -> Outline {
  var wanted = busiest_steps(traffic, step_count)
  if goal is some(step) { wanted.push(step) }
  var is_wanted = List.filled_by(traffic.size, place => place < first_step)
  for step in wanted { is_wanted[step] = true }

  // A step that's added brings its own routes, and so more steps than the wanted ones need. Once
  // those are dropped, the routes are found again among the rest.
  is_candidate = with_their_routes(wanted, routes.find(traffic, is_wanted))
  found = routes.find(traffic, connectors.without_spares(traffic, is_wanted, is_candidate))
  Outline { is_visible: with_their_routes(wanted, found), routes: found }
}

pub fn busiest_steps(traffic: [Traffic], step_count: Int) -> List<Place> {
  claim result.all_distinct(step => step)
  claim every step in result { first_step <= step < traffic.size }
  claim every other in first_step..traffic.size {
    result.has(other)
      or (result.size >= step_count
        and every step in result { traffic[step].visits >= traffic[other].visits })
  }

  steps = List.filled_by(traffic.size - first_step, at => Place(first_step + at))
  spec by_name = steps
  ranked = steps.sorted_by(step => -traffic[step].visits)
  prove every other in first_step..traffic.size { ranked.has(other) } by {
    prove by_name[other - first_step] == other
  }

  ranked.first_items(step_count)
}

// Flags the start, the ending, these steps, and every place that a flagged place's routes use.
fn with_their_routes(steps: [Place], found: Routes) -> List<Bool> {
  claim result.size == found.way_in.size
  claim result.get(start) == true and result.get(ending) == true
  claim every step in steps { result.get(step) == true }
  claim every place in 0..result.size {
    if result[place] {
      result.get(found.way_in[place].via) == true and result.get(found.way_out[place].via) == true
    }
  }

  var is_visible = List.filled(found.way_in.size, false)
  var pending: List<Place> = [start, ending]
  pending.extend(steps)
  while pending.pop() is some(place) {
    invariant is_visible.get(start) == true or pending.has(start)
    invariant is_visible.get(ending) == true or pending.has(ending)
    invariant every step in steps { is_visible.get(step) == true or pending.has(step) }
    invariant every seen in 0..is_visible.size {
      if is_visible[seen] {
        (is_visible.get(found.way_in[seen].via) == true or pending.has(found.way_in[seen].via))
          and (is_visible.get(found.way_out[seen].via) == true
            or pending.has(found.way_out[seen].via))
      }
    }

    if is_visible[place] { continue }
    is_visible[place] = true
    pending.push(found.way_in[place].via)
    pending.push(found.way_out[place].via)
  }

  is_visible
}
