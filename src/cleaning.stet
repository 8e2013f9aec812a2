// Turns each id's events into the sessions that are mapped, and counts the rows that it leaves out.
import ./rules { Fate, Rule, Steps }
import ./sessions { Event, Time }

// In seconds, or in the unit of the log's numbers.
pub type Gap = Int where it >= 1

pub data Cleaning { rules: List<Rule> = [], gap: Gap? = none, stop_at: Text? = none }

pub data LeftOut { dropped: Int = 0, ignored: Int = 0, after_goal: Int = 0 }

pub fn LeftOut.describe(self) -> Text? {
  if self == LeftOut {} { return none }
  by_rules = "{@dropped.with_commas()} dropped, {@ignored.with_commas()} ignored"
  "Rows left out: {by_rules}, {@after_goal.with_commas()} after the goal"
}

// At first, `sessions` has each id's events in order of time.
pub fn Cleaning.clean(self, edit sessions: List<List<Event>>, steps: Steps) -> LeftOut {
  dropped = drop_ids(edit sessions, steps.fates)
  if @gap is some(gap) {
    sessions = sessions.flat_map(events => split_at_pauses(events, gap))
  }

  ignored = pass_over_ignored(edit sessions, steps.fates)
  after_goal = if @stop_at is some(goal) {
    stop_at_goal(edit sessions, steps.names, goal)
  } else {
    0
  }

  LeftOut { dropped, ignored, after_goal }
}

fn split_at_pauses(events: [Event], gap: Gap) -> List<List<Event>> {
  var stretches = List<List<Event>>()
  for at, event in events {
    if at == 0 or is_long_pause(events[at - 1].time, event.time, gap) { stretches.push([]) }
    stretches[stretches.size - 1].push(event)
  }

  stretches
}

// This subtracts the times, since adding a huge gap to one could overflow.
fn is_long_pause(earlier: Time, later: Time, gap: Gap) -> Bool {
  whole = later.0 - earlier.0
  whole > gap or (whole == gap and later.1 > earlier.1)
}

fn event_count(sessions: [List<Event>]) -> Int { sessions.sum(events => events.size) }

// This and the functions below return how many events they left out.
fn drop_ids(edit sessions: List<List<Event>>, fates: [Fate]) -> Int {
  before = event_count(sessions)
  sessions.retain(events => not events.any(event => fates[event.step] == :dropped))
  before - event_count(sessions)
}

fn pass_over_ignored(edit sessions: List<List<Event>>, fates: [Fate]) -> Int {
  before = event_count(sessions)
  for edit events in sessions { events.retain(event => fates[event.step] != :ignored) }
  sessions.retain(events => not events.is_empty())
  before - event_count(sessions)
}

fn stop_at_goal(edit sessions: List<List<Event>>, names: [Text], goal: Str) -> Int {
  before = event_count(sessions)
  for edit events in sessions {
    if events.find_where(event => names[event.step] == goal) is some(at) { events.truncate(at + 1) }
  }

  before - event_count(sessions)
}
