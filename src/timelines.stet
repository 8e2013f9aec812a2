// Groups events by their id, and puts each id's events in order of time, as its timeline. An id
// isn't yet a session: cleaning.stet makes those from the timelines.

// Seconds and nanoseconds, or a plain number and its billionths. Only the order matters.
pub type Time = (Int, Int)

// `step` numbers the steps as the log has them, from 0. They're given their places later.
pub data Event { time: Time, step: Size }
pub type EventsById { pub readonly events: Map<Text, List<Event>> }

pub fn EventsById.new() -> EventsById { EventsById { events: Map() } }

pub fn EventsById.add(edit self, id: Str, event: Event) {
  // The event joins those of its own id, and every other id is left alone.
  claim @events.get(id) is some(events) and events == (old self).events_of(id) + [event]
  claim every other: Text {
    other == id or @events.get(other) == (old @events).get(other)
  }

  claim @events.values().sum(events => events.size)
    == (old @events).values().sum(events => events.size) + 1

  @events.get_or_insert(id, []).push(event)
}

pub spec fn EventsById.events_of(self, id: Str) -> [Event] {
  if @events.get(id) is some(events) { events } else { [] }
}

// No id's time ever rises from one event to its next, and some id's time falls.
pub spec fn are_newest_first(by_id: [List<Event>]) -> Bool {
  (every events in by_id { not rises(events) }) and any events in by_id { falls(events) }
}

spec fn rises(events: [Event]) -> Bool {
  any at in 1..events.size { events[at - 1].time < events[at].time }
}

spec fn falls(events: [Event]) -> Bool {
  any at in 1..events.size { events[at - 1].time > events[at].time }
}

fn EventsById.is_newest_first(self) -> Bool {
  claim result == are_newest_first(@events.values())

  var has_fallen = false
  for _, events in @events {
    for at in 1..events.size {
      if events[at - 1].time < events[at].time { return false }
      if events[at - 1].time > events[at].time { has_fallen = true }
    }
  }

  has_fallen
}

// Events at the same time keep their order, or in a log that's newest first, its reverse.
pub spec fn timeline_of(events: [Event], is_newest_first: Bool) -> [Event] {
  upright = if is_newest_first { events.reversed() } else { events }
  upright.sorted_by(event => event.time)
}

// Each id gives one timeline, which is made from its events alone.
pub spec fn timelines_of(by_id: [List<Event>]) -> [List<Event>] {
  by_id.map(events => timeline_of(events, are_newest_first(by_id)))
}

pub fn EventsById.into_timelines(take self) -> List<List<Event>> {
  claim result == timelines_of((old @events).values())
  claim result.sum(events => events.size) == (old @events).values().sum(events => events.size)

  is_newest_first = @is_newest_first()
  var timelines = List<List<Event>>()
  for _, events in take @events { timelines.push(in_order(events, is_newest_first)) }
  timelines
}

fn in_order(take events: List<Event>, is_newest_first: Bool) -> List<Event> {
  claim result == timeline_of(old events, is_newest_first)

  if is_newest_first { events.reverse() }
  events.sort_by(event => event.time)
  events
}

// Turning an oldest-first log upside down reverses each id's events, and may reorder the ids. If
// some id has two different times, each of them keeps its timeline.
pub proof fn upside_down_keeps_each_timeline(
  log: [List<Event>],
  turned: [List<Event>],
  events: [Event],
) {
  require every original in log { not falls(original) }
  require any original in log { rises(original) }
  require every original in log {
    any other in turned { other == original.reversed() }
  }

  require every other in turned {
    any original in log { other == original.reversed() }
  }

  claim timeline_of(events, are_newest_first(log))
    == timeline_of(events.reversed(), are_newest_first(turned))

  // Only the turned log is read from the bottom up, which undoes the turn.
  prove are_newest_first(turned) and not are_newest_first(log)
}

test "interleaved ids are kept apart, and each is put in order of time" {
  var by_id = EventsById.new()
  by_id.add("ann", Event { time: (9, 0), step: 4 })
  by_id.add("bo", Event { time: (5, 0), step: 3 })
  by_id.add("ann", Event { time: (1, 5), step: 3 })
  by_id.add("ann", Event { time: (1, 2), step: 2 })
  expect by_id.into_timelines().map(events => events.map(event => event.step)) == [[2, 3, 4], [3]]
}

test "events at the same time keep the order that they came in" {
  var by_id = EventsById.new()
  for step in reverse 2..100 { by_id.add("ann", Event { time: (1, 0), step }) }
  expect by_id.into_timelines()[0].map(event => event.step) == List.filled_by(98, at => 99 - at)
}
