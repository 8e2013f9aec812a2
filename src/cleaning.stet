// Turns each id's events into the sessions that are mapped, and counts the rows that it leaves out.
part proofs/stretches

import ./rules { Fate, Rule, Steps }
import ./timelines { Event, Time }

// In seconds, or in the unit of the log's numbers.
pub type Gap = Int where it >= 1

pub data Cleaning { rules: List<Rule> = [], gap: Gap? = none, stop_at: Text? = none }

pub data LeftOut { dropped: Int = 0, ignored: Int = 0, after_goal: Int = 0 }

// At first, `sessions` has each id's timeline.
pub fn Cleaning.clean(self, edit sessions: List<List<Event>>, steps: Steps) -> LeftOut {
  claim sessions == @remaining(old sessions, steps)
  claim result.follows_rules(old sessions, steps.fates)
  claim size_of(sessions) + result.total() == size_of(old sessions)

  // No session joins two ids or crosses a long pause.
  claim every session in sessions {
    any timeline in old sessions { is_taken_from(session, timeline, steps.fates, @gap) }
  }

  proof remaining_are_unbroken(self, sessions, steps)
  dropped = drop_ids(edit sessions, steps.fates)
  proof split_keeps_totals(sessions, @gap, steps.fates)
  if @gap is some(gap) {
    sessions = sessions.flat_map(events => split_at_pauses(events, gap))
  }

  prove sessions == split(without_dropped(old sessions, steps.fates), @gap)
  ignored = pass_over_ignored(edit sessions, steps.fates)
  after_goal = if @stop_at is some(goal) {
    stop_at_goal(edit sessions, steps.names, goal)
  } else {
    0
  }

  LeftOut { dropped, ignored, after_goal }
}

fn split_at_pauses(events: [Event], gap: Gap) -> List<List<Event>> {
  claim result == stretches_of(events, gap)

  var stretches = List<List<Event>>()
  for at, event in events {
    // The stretches grow just as `stretches_of` says, an event at a time.
    invariant stretches == stretches_of(events[..at], gap)

    if at == 0 or is_long_pause(events[at - 1].time, event.time, gap) { stretches.push([]) }
    stretches[stretches.size - 1].push(event)
  }

  stretches
}

// This subtracts the times, since adding a huge gap to one could overflow.
fn is_long_pause(earlier: Time, later: Time, gap: Gap) -> Bool {
  whole = later.0 - earlier.0
  whole > gap or (whole == gap and later.1 > earlier.1)
}

fn event_count(sessions: [List<Event>]) -> Int { sessions.sum(events => events.size) }

// This and the functions below return how many events they left out.
fn drop_ids(edit sessions: List<List<Event>>, fates: [Fate]) -> Int {
  claim sessions == without_dropped(old sessions, fates)
  claim result == size_of((old sessions).filter(events => is_dropped(events, fates)))
  claim result == size_of(old sessions) - size_of(sessions)

  before = event_count(sessions)
  sessions.retain(events => not events.any(event => fates[event.step] == :dropped))
  before - event_count(sessions)
}

fn pass_over_ignored(edit sessions: List<List<Event>>, fates: [Fate]) -> Int {
  claim sessions == without_ignored(old sessions, fates)
  claim result == size_of(old sessions) - size_of(sessions)
  claim result == (old sessions).sum(events => ignored_in(events, fates))

  before = event_count(sessions)
  for at, edit events in sessions {
    invariant sessions.size == (old sessions).size and sessions[at..] == (old sessions)[at..]
    invariant every done in 0..at { sessions[done] == unignored((old sessions)[done], fates) }
    invariant size_of(sessions) + (old sessions)[..at].sum(done => ignored_in(done, fates))
      == size_of(old sessions)

    remove_ignored(edit events, fates)
  }

  prove sessions == (old sessions).map(events => unignored(events, fates))
  sessions.retain(events => not events.is_empty())
  before - event_count(sessions)
}

fn remove_ignored(edit events: List<Event>, fates: [Fate]) {
  claim events == unignored(old events, fates)
  claim events.size + ignored_in(old events, fates) == (old events).size

  events.retain(event => fates[event.step] != :ignored)
}

fn stop_at_goal(edit sessions: List<List<Event>>, names: [Text], goal: Str) -> Int {
  claim sessions == (old sessions).map(events => up_to(events, names, goal))
  claim result == size_of(old sessions) - size_of(sessions)

  before = event_count(sessions)
  for edit events in sessions {
    if events.find_where(event => names[event.step] == goal) is some(at) { events.truncate(at + 1) }
  }

  before - event_count(sessions)
}

// The rest of this file is what the claims mean, in the order of the work above.

pub spec fn LeftOut.total(self) -> Int { @dropped + @ignored + @after_goal }

pub spec fn size_of(sessions: [List<Event>]) -> Int { sessions.sum(events => events.size) }

spec fn is_dropped(events: [Event], fates: [Fate]) -> Bool {
  events.any(event => fates.get(event.step) == :dropped)
}

spec fn without_dropped(timelines: [List<Event>], fates: [Fate]) -> [List<Event>] {
  timelines.filter(events => not is_dropped(events, fates))
}

spec fn is_too_late(earlier: Event, later: Event, gap: Gap) -> Bool {
  limit = earlier.time.0 + gap
  later.time.0 > limit or (later.time.0 == limit and later.time.1 > earlier.time.1)
}

// An event joins the stretch before it, unless it comes too late.
spec fn stretches_of(events: [Event], gap: Gap) -> [List<Event>] {
  claim (result.size == 0) == (events.size == 0)

  last = events.last() else return []
  before = stretches_of(events[..events.size - 1], gap)
  if before.size == 0 or is_too_late(events[events.size - 2], last, gap) {
    before + [[last]]
  } else {
    before[..before.size - 1] + [before[before.size - 1] + [last]]
  }
}

spec fn split(timelines: [List<Event>], given: Gap?) -> [List<Event>] {
  gap = given else return timelines
  timelines.flat_map(events => stretches_of(events, gap))
}

spec fn unignored(events: [Event], fates: [Fate]) -> [Event] {
  events.filter(event => fates.get(event.step) != :ignored)
}

spec fn without_ignored(sessions: [List<Event>], fates: [Fate]) -> [List<Event>] {
  sessions.map(events => unignored(events, fates)).filter(events => events.size > 0)
}

spec fn up_to(events: [Event], names: [Text], goal: Str) -> [Event] {
  at = events.find_where(event => names.get(event.step) == goal) else return events
  events[..at + 1]
}

spec fn stopped(sessions: [List<Event>], names: [Text], stop_at: Text?) -> [List<Event>] {
  goal = stop_at else return sessions
  sessions.map(events => up_to(events, names, goal))
}

// The sessions that are mapped.
pub spec fn Cleaning.remaining(self, timelines: [List<Event>], steps: Steps) -> [List<Event>] {
  stretches = split(without_dropped(timelines, steps.fates), @gap)
  stopped(without_ignored(stretches, steps.fates), steps.names, @stop_at)
}

// A dropped id's rows all count as dropped, even those that would be ignored.
pub spec fn LeftOut.follows_rules(self, timelines: [List<Event>], fates: [Fate]) -> Bool {
  @dropped == size_of(timelines.filter(events => is_dropped(events, fates)))
    and @ignored == without_dropped(timelines, fates).sum(events => ignored_in(events, fates))
}

spec fn ignored_in(events: [Event], fates: [Fate]) -> Int {
  events.count(event => fates.get(event.step) == :ignored)
}

spec data Run { from: Int, to: Int }

spec fn Run.is_unbroken_in(self, timeline: [Event], gap: Gap?) -> Bool {
  0 <= @from <= @to <= timeline.size and every at in @from + 1..@to {
    if gap is some(limit) { not is_too_late(timeline[at - 1], timeline[at], limit) }
  }
}

// The session follows a run of the timeline that has no long pause, and only skips ignored events.
pub spec fn is_taken_from(session: [Event], timeline: [Event], fates: [Fate], gap: Gap?) -> Bool {
  any run: Run {
    run.is_unbroken_in(timeline, gap)
      and session.is_prefix_of(unignored(timeline[run.from..run.to], fates))
  }
}
