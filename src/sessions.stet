// Groups events into sessions, and puts each session in order of time.

// The places on the map are numbered. The first two aren't in the log: every session comes from
// `start` and goes to `ending`. The log's own steps follow them.
pub type Place = Size
pub const start = 0
pub const ending = 1
pub const first_step = 2

// Seconds and nanoseconds, or a plain number and its billionths. Only the order matters.
pub type Time = (Int, Int)

pub data Event { time: Time, step: Place }
pub type Sessions { pub readonly events: Map<Text, List<Event>> }

pub fn Sessions.new() -> Sessions { Sessions { events: Map() } }

pub fn Sessions.add(edit self, session: Str, event: Event) {
  // The event joins its own session, and every other session is left alone.
  claim @events.get(session) is some(events) and events == (old self).events_of(session) + [event]
  claim every other: Text {
    other == session or @events.get(other) == (old @events).get(other)
  }

  @events.get_or_insert(session, []).push(event)
}

pub spec fn Sessions.events_of(self, session: Str) -> [Event] {
  if @events.get(session) is some(events) { events } else { [] }
}

// Gives every event the number that `places` has for its step.
pub fn Sessions.renumber(edit self, places: [Place]) {
  claim @events.keys() == (old @events).keys()
  claim every at, events in @events.values() {
    is_renumbered(events, (old @events).values()[at], places)
  }

  for _, edit events in @events { renumber_each(edit events, places) }
}

fn renumber_each(edit events: [Event], places: [Place]) {
  claim is_renumbered(events, old events, places)

  for edit event in events { event.step = places[event.step] }
}

pub spec fn is_renumbered(events: [Event], before: [Event], places: [Place]) -> Bool {
  events.size == before.size and every at, event in events {
    event.time == before[at].time and places.get(before[at].step) == event.step
  }
}

// No session's time ever rises from one event to its next, and some session's time falls.
pub spec fn are_newest_first(sessions: [List<Event>]) -> Bool {
  (every events in sessions { not rises(events) }) and any events in sessions { falls(events) }
}

spec fn rises(events: [Event]) -> Bool {
  any at in 1..events.size { events[at - 1].time < events[at].time }
}

spec fn falls(events: [Event]) -> Bool {
  any at in 1..events.size { events[at - 1].time > events[at].time }
}

fn Sessions.is_newest_first(self) -> Bool {
  claim result == are_newest_first(@events.values())

  var has_fallen = false
  for _, events in @events {
    for at in 1..events.size {
      if events[at - 1].time < events[at].time { return false }
      if events[at - 1].time > events[at].time { has_fallen = true }
    }
  }

  has_fallen
}

// Events at the same time keep their order, or in a log that's newest first, its reverse.
pub spec fn is_trail_of(places: [Place], events: [Event], is_newest_first: Bool) -> Bool {
  upright = if is_newest_first { events.reversed() } else { events }
  places == [start] + upright.sorted_by(event => event.time).map(event => event.step) + [ending]
}

// The ending is a trail's last place, and comes nowhere else in it.
pub spec fn ends_once(places: [Place]) -> Bool {
  places.size >= 2 and every at, place in places { (place == ending) == (at == places.size - 1) }
}

// Returns the places that one session went through.
fn trail(events: [Event], is_newest_first: Bool) -> List<Place> {
  claim is_trail_of(result, events, is_newest_first)
  claim if every event in events { event.step >= first_step } { ends_once(result) }

  in_order = if is_newest_first {
    events.reversed().sorted_by(event => event.time)
  } else {
    events.sorted_by(event => event.time)
  }

  var places: List<Place> = [start]
  places.append(in_order.map(event => event.step))
  places.push(ending)
  places
}

pub fn Sessions.trails(self) -> List<List<Place>> {
  // Each session gives one trail, which is made from its events alone.
  claim result.size == @events.size
  claim every at, events in @events.values() {
    is_trail_of(result[at], events, are_newest_first(@events.values()))
  }

  claim every at, events in @events.values() {
    if every event in events { event.step >= first_step } { ends_once(result[at]) }
  }

  is_newest_first = @is_newest_first()
  @events.map((_, events) => trail(events, is_newest_first))
}

// Turning an oldest-first log upside down reverses each session's events, and may reorder the
// sessions. If some session has two different times, each of them keeps its trail.
pub proof fn upside_down_keeps_each_trail(
  log: [List<Event>],
  turned: [List<Event>],
  events: [Event],
  places: [Place],
) {
  require every session in log { not falls(session) }
  require any session in log { rises(session) }
  require every session in log {
    any other in turned { other == session.reversed() }
  }

  require every other in turned {
    any session in log { other == session.reversed() }
  }

  claim is_trail_of(places, events, are_newest_first(log))
    == is_trail_of(places, events.reversed(), are_newest_first(turned))

  // Only the turned log is read from the bottom up, which undoes the turn.
  prove are_newest_first(turned) and not are_newest_first(log)
}

test "interleaved sessions are kept apart, and each is put in order of time" {
  var sessions = Sessions.new()
  sessions.add("ann", Event { time: (9, 0), step: 4 })
  sessions.add("bo", Event { time: (5, 0), step: 3 })
  sessions.add("ann", Event { time: (1, 5), step: 3 })
  sessions.add("ann", Event { time: (1, 2), step: 2 })
  expect sessions.trails() == [[start, 2, 3, 4, ending], [start, 3, ending]]
}

test "events at the same time keep the order that they came in" {
  var sessions = Sessions.new()
  for step in reverse 2..100 { sessions.add("ann", Event { time: (1, 0), step }) }
  expect sessions.trails()[0][1..99].reversed().is_sorted()
}
