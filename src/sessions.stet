// Groups events by their session id, and puts each id's events in order of time.

// The places on the map are numbered. The first two aren't in the log: every session comes from
// `start` and goes to `ending`. The log's own steps follow them.
pub type Place = Size
pub const start = 0
pub const ending = 1
pub const first_step = 2

// Seconds and nanoseconds, or a plain number and its billionths. Only the order matters.
pub type Time = (Int, Int)

// `step` numbers the steps as the log has them, from 0. They're given their places later.
pub data Event { time: Time, step: Size }
pub type Sessions { pub readonly events: Map<Text, List<Event>> }

pub fn Sessions.new() -> Sessions { Sessions { events: Map() } }

pub fn Sessions.add(edit self, session: Str, event: Event) {
  // The event joins its own session, and every other session is left alone.
  claim @events.get(session) is some(events) and events == (old self).events_of(session) + [event]
  claim every other: Text {
    other == session or @events.get(other) == (old @events).get(other)
  }

  claim @events.values().sum(events => events.size)
    == (old @events).values().sum(events => events.size) + 1

  @events.get_or_insert(session, []).push(event)
}

pub spec fn Sessions.events_of(self, session: Str) -> [Event] {
  if @events.get(session) is some(events) { events } else { [] }
}

// No session's time ever rises from one event to its next, and some session's time falls.
pub spec fn are_newest_first(sessions: [List<Event>]) -> Bool {
  (every events in sessions { not rises(events) }) and any events in sessions { falls(events) }
}

spec fn rises(events: [Event]) -> Bool {
  any at in 1..events.size { events[at - 1].time < events[at].time }
}

spec fn falls(events: [Event]) -> Bool {
  any at in 1..events.size { events[at - 1].time > events[at].time }
}

fn Sessions.is_newest_first(self) -> Bool {
  claim result == are_newest_first(@events.values())

  var has_fallen = false
  for _, events in @events {
    for at in 1..events.size {
      if events[at - 1].time < events[at].time { return false }
      if events[at - 1].time > events[at].time { has_fallen = true }
    }
  }

  has_fallen
}

// Events at the same time keep their order, or in a log that's newest first, its reverse.
pub spec fn timeline_of(events: [Event], is_newest_first: Bool) -> [Event] {
  upright = if is_newest_first { events.reversed() } else { events }
  upright.sorted_by(event => event.time)
}

// Each id gives one timeline, which is made from its events alone.
pub spec fn timelines_of(by_id: [List<Event>]) -> [List<Event>] {
  by_id.map(events => timeline_of(events, are_newest_first(by_id)))
}

pub fn Sessions.into_timelines(take self) -> List<List<Event>> {
  claim result == timelines_of((old @events).values())
  claim result.sum(events => events.size) == (old @events).values().sum(events => events.size)

  is_newest_first = @is_newest_first()
  var timelines = List<List<Event>>()
  for _, events in take @events { timelines.push(in_order(events, is_newest_first)) }
  timelines
}

fn in_order(take events: List<Event>, is_newest_first: Bool) -> List<Event> {
  claim result == timeline_of(old events, is_newest_first)

  if is_newest_first { events.reverse() }
  events.sort_by(event => event.time)
  events
}

// The ending is a trail's last place, and comes nowhere else in it.
pub spec fn ends_once(places: [Place]) -> Bool {
  places.size >= 2 and every at, place in places { (place == ending) == (at == places.size - 1) }
}

// A trail's events are its places other than the start and the ending.
pub spec fn events_on(trail: [Place]) -> Int { trail.count(place => place >= first_step) }

// Turning an oldest-first log upside down reverses each session's events, and may reorder the
// sessions. If some session has two different times, each of them keeps its timeline.
pub proof fn upside_down_keeps_each_timeline(
  log: [List<Event>],
  turned: [List<Event>],
  events: [Event],
) {
  require every session in log { not falls(session) }
  require any session in log { rises(session) }
  require every session in log {
    any other in turned { other == session.reversed() }
  }

  require every other in turned {
    any session in log { other == session.reversed() }
  }

  claim timeline_of(events, are_newest_first(log))
    == timeline_of(events.reversed(), are_newest_first(turned))

  // Only the turned log is read from the bottom up, which undoes the turn.
  prove are_newest_first(turned) and not are_newest_first(log)
}

test "interleaved sessions are kept apart, and each is put in order of time" {
  var sessions = Sessions.new()
  sessions.add("ann", Event { time: (9, 0), step: 4 })
  sessions.add("bo", Event { time: (5, 0), step: 3 })
  sessions.add("ann", Event { time: (1, 5), step: 3 })
  sessions.add("ann", Event { time: (1, 2), step: 2 })
  expect sessions.into_timelines().map(events => events.map(event => event.step))
    == [[2, 3, 4], [3]]
}

test "events at the same time keep the order that they came in" {
  var sessions = Sessions.new()
  for step in reverse 2..100 { sessions.add("ann", Event { time: (1, 0), step }) }
  expect sessions.into_timelines()[0].map(event => event.step) == List.filled_by(98, at => 99 - at)
}
