// Gathers all that's found in a log, for the report and the picture.
import ./cleaning { LeftOut }
import ./detail { Detail }
import ./endings { Endings, ends_at, reaches }
import ./event_log { EventLog }
import ./flows
import ./orders { FirstArrivals, Pair }
import ./places { Place, ending, first_step, start }
import ./thinning { Stop, Thinned }

pub data Discovery {
  names: List<Text>,  // As they're shown, with any quotes.
  map: Thinned,
  arrivals: FirstArrivals,
  endings: List<Endings>,  // For each place, the sessions that end there.
  hidden_endings: Int,     // The sessions that end at a step which isn't on the map.
  goal: Place?,            // The step that completes a checkout.
  left_out: LeftOut,       // The rows that aren't in any session.
}

pub data Arrow { from: Place, to: Place, count: Int }

pub fn discover(log: EventLog, detail: Detail, step_count: Int, goal: Place? = none) -> Discovery {
  claim result.names.size == log.names.size and result.goal == goal
  claim result.map.stops.size == log.names.size and log.names.size >= first_step

  // A place keeps its name, or has quotes around it. No two steps are written the same way, and
  // none is written as the start or the ending is.
  claim every place, name in log.names {
    result.names[place] == name or (place >= first_step and result.names[place] == "\"{name}\"")
  }

  claim result.names[first_step..].all_distinct(name => name)
  claim every name in result.names[first_step..] {
    name != "Start" and name != "(start)" and name != "(end)"
  }

  // The start, the ending and the goal are on the map, and so are the busiest steps.
  claim result.map.stops[start].is_visible and result.map.stops[ending].is_visible
  claim if goal is some(step) { result.map.stops[step].is_visible }
  claim every place, stop in result.map.stops {
    stop.is_visible or thinning.visible_rivals(result.map.stops, place) >= step_count
  }

  // Every visible step is on a path from the start to an ending.
  claim every place, stop in result.map.stops {
    if stop.is_visible {
      any walk: thinning.Walk { walk.goes_through(result.map.stops, place) }
    }
  }

  // A step's visits are its events in the log.
  claim every place, stop in result.map.stops {
    stop.visits == log.trails.sum(trail => trail.count_of(place))
  }

  // Every row is counted once: among the steps' visits, or as left out.
  claim result.left_out == log.left_out
  claim result.map.stops[first_step..].sum(stop => stop.visits) + result.left_out.total()
    == log.row_count()

  // The sessions that reach a step, which give its repeats and the goal's share, count once each.
  claim result.arrivals.sessions.size == log.names.size
  claim every place, count in result.arrivals.sessions {
    count == log.trails.count(trail => trail.has(place))
  }

  // A session that reached the goal has finished, wherever it ends, and only the others have left.
  claim result.endings.size == log.names.size
  claim every place, here in result.endings {
    here.finished == log.trails.count(trail => ends_at(trail, place) and reaches(trail, goal))
      and here.left == log.trails.count(trail => ends_at(trail, place) and not reaches(trail, goal))
  }

  // A visible step's ending has just the sessions that end there, and every session's ending is
  // either drawn or counted among the hidden ones, once.
  claim every place, stop in result.map.stops {
    if stop.is_visible {
      drawn_endings(stop) == result.endings[place].finished + result.endings[place].left
    }
  }

  claim result.map.stops.sum(stop => drawn_endings(stop)) + result.hidden_endings == log.trails.size

  // Shown and hidden departures add up to visits.
  claim every place, stop in result.map.stops {
    place == ending or stop.shown.values().sum() + stop.hidden == stop.visits
  }

  // Each arrow's count is the number of times that its move was made inside a session.
  claim every from, stop in result.map.stops {
    every to in 0..log.names.size {
      if stop.shown.get(to) is some(count) {
        count == log.trails.sum(trail => flows.times_followed(trail, from, to))
      }
    }
  }

  // No arrow is made up, and none leads to or from a step that isn't on the map.
  claim every stop in result.map.stops {
    every to, count in stop.shown {
      count > 0 and stop.is_visible and to < log.names.size and result.map.stops[to].is_visible
    }
  }

  // A visible step's ending is drawn, and so is its loop unless a count was given. So is any other
  // move between visible steps at full detail, or if its count reaches the heading's cutoff.
  claim every from, stop in result.map.stops {
    every to, target in result.map.stops {
      count = log.trails.sum(trail => flows.times_followed(trail, from, to))
      is_common =
        detail is :share(100) or (result.map.cutoff.count is some(least) and count >= least)
      if stop.is_visible and target.is_visible and count > 0 {
        if (to == from and detail is :share(_)) or to == ending or is_common { stop.shown.has(to) }
      }
    }
  }

  // A count that's given is the heading's cutoff. All that's drawn below it is endings and each
  // step's one way in and one way out, and never a loop.
  claim if detail is :at_least(least) { result.map.cutoff.count == least }
  claim if detail is :at_least(least) {
    every from, stop in result.map.stops {
      every to, count in stop.shown {
        count >= least or to == ending or (to != from and result.map.routes.has_move(from, to))
      }
    }
  }

  traffic = flows.count(log.trails, log.names.size)
  map = thinning.thin(traffic, detail, step_count, goal)
  arrivals = orders.first_arrivals(log.trails, log.names.size)
  ended = endings.count(log.trails, log.names.size, goal)

  // The endings were counted apart from the moves, and the two counts agree.
  prove every place, here in ended {
    here.finished + here.left == traffic[place].moves_to(ending)
  } by {
    endings.are_moves_to_the_ending(log.trails, place, goal)
  }

  prove every place, stop in map.stops {
    drawn_endings(stop) == if stop.is_visible { traffic[place].moves_to(ending) } else { 0 }
  } by {
    prove thinning.is_copied_from(stop, traffic[place])
  }

  var hidden_endings = 0
  for place, here in ended {
    invariant map.stops[..place].sum(stop => drawn_endings(stop)) + hidden_endings
      == ended[..place].sum(done => done.finished + done.left)

    if not map.stops[place].is_visible { hidden_endings += here.total() }
  }

  Discovery {
    names: shown_names(log.names),
    map,
    arrivals,
    endings: ended,
    hidden_endings,
    goal,
    left_out: log.left_out,
  }
}

spec fn drawn_endings(stop: Stop) -> Int { stop.shown.get(ending) else 0 }

// A name that begins with a quote gets quotes too, or it could pass for one that was given them.
fn shown_names(names: [Text]) -> List<Text> {
  List.filled_by(names.size, place => {
    name = names[place]
    is_confusing = name is "Start" | "(start)" | "(end)" or name.starts_with("\"")
    if place >= first_step and is_confusing { "\"{name}\"" } else { copy name }
  })
}

// The visible steps, busiest first.
pub fn Discovery.steps(self) -> List<Place> {
  var steps = List<Place>()
  for step in first_step..@names.size {
    if @map.stops[step].is_visible { steps.push(step) }
  }

  steps.sorted_by(step => -@map.stops[step].visits)
}

// The shown arrows, busiest first.
pub fn Discovery.arrows(self) -> List<Arrow> {
  var arrows = List<Arrow>()
  for from, stop in @map.stops {
    for to, count in stop.shown { arrows.push(Arrow { from, to, count }) }
  }

  arrows.sorted_by(arrow => (-arrow.count, arrow.from, arrow.to))
}

// The pairs of visible steps that happen in either order, busiest first.
pub fn Discovery.pairs(self) -> List<Pair> {
  @arrivals.pairs()
    .filter(pair => @map.stops[pair.first].is_visible and @map.stops[pair.second].is_visible)
}

// Visits by a session that had been there before, whether just then or earlier.
pub fn Discovery.repeats(self, step: Place) -> Int {
  @map.stops[step].visits - @arrivals.sessions[step]
}
