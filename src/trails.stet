// Gives each step a place on the map, and turns each session into the trail of its places.
import ./places { Place, ending, first_step, start }
import ./timelines { Event }

// The ending is a trail's last place, and comes nowhere else in it.
pub spec fn ends_once(places: [Place]) -> Bool {
  places.size >= 2 and every at, place in places { (place == ending) == (at == places.size - 1) }
}

// A trail's events are its places other than the start and the ending.
pub spec fn events_on(trail: [Place]) -> Int { trail.count(place => place >= first_step) }

// The trail goes from the start, through a place with each event's name in turn, to the ending.
spec fn is_trail_of(trail: [Place], names: [Text], events: [Event], steps: [Text]) -> Bool {
  trail.size == events.size + 2
    and trail[0] == start
    and trail[events.size + 1] == ending
    and every at, event in events {
      trail[at + 1] >= first_step
        and event.step < steps.size
        and names.get(trail[at + 1]) == steps[event.step]
    }
}

pub spec fn are_trails_of(
  trails: [List<Place>],
  names: [Text],
  sessions: [List<Event>],
  steps: [Text],
) -> Bool {
  trails.size == sessions.size
    and every at, trail in trails { is_trail_of(trail, names, sessions[at], steps) }
}

// `steps` has a name for each of the events' step numbers. Returns the name of each place, and the
// trails. Only the names that some event has get a place.
pub fn of(sessions: [List<Event>], steps: [Text]) -> (List<Text>, List<List<Place>>) {
  claim result.0.size >= first_step and result.0[first_step..].all_distinct(name => name)
  claim are_trails_of(result.1, result.0, sessions, steps)
  claim every trail in result.1 { ends_once(trail) }
  claim result.1.sum(trail => events_on(trail)) == sessions.sum(events => events.size)

  var is_used = List.filled(steps.size, false)
  for events in sessions {
    for event in events { is_used[event.step] = true }
  }

  (names, places) = place_by_name(steps, is_used)
  (names, sessions.map(events => trail_of(events, places)))
}

fn trail_of(events: [Event], places: [Place?]) -> List<Place> {
  List.filled_by(events.size + 2, at => {
    if at == 0 { return start }
    if at > events.size { return ending }
    places[events[at - 1].step] else panic("every step that's used has a place")
  })
}

// Returns the name of each place, and the place of each step that's used.
fn place_by_name(steps: [Text], is_used: [Bool]) -> (List<Text>, List<Place?>) {
  claim result.0.size >= first_step and result.0[first_step..].all_distinct(name => name)
  claim result.1.size == steps.size
  claim every step, given in result.1 {
    if given is some(place) { place >= first_step and result.0.get(place) == steps[step] }
  }

  var names: List<Text> = ["(start)", "(end)"]
  var places = List<Place?>.filled(steps.size, none)
  var used = List<Size>()
  for step in 0..steps.size {
    if is_used[step] { used.push(step) }
  }

  used.sort_by(step => steps[step][..])
  for done, step in used {
    // Steps with the same name are neighbors, so each name that's added is above all the others.
    invariant every j in first_step..names.size {
      every i in first_step..j { names[i] < names[j] }
    }

    invariant if done == 0 {
      names.size == first_step
    } else {
      names.size > first_step and names[names.size - 1] == steps[used[done - 1]]
    }

    if names.size == first_step or names[names.size - 1] != steps[step] { names.push(steps[step]) }
    places[step] = names.size - 1
  }

  (names, places)
}
