// Turns each id's events into the sessions that are mapped, and counts the rows that it leaves out.
import ./rules { Fate, Rule, Steps }
import ./sessions { Event }

pub data Cleaning { rules: List<Rule> = [] }

pub data LeftOut { dropped: Int = 0, ignored: Int = 0, after_goal: Int = 0 }

pub fn LeftOut.describe(self) -> Text? {
  if self == LeftOut {} { return none }
  by_rules = "{@dropped.with_commas()} dropped, {@ignored.with_commas()} ignored"
  "Rows left out: {by_rules}, {@after_goal.with_commas()} after the goal"
}

// At first, `sessions` has each id's events in order of time.
pub fn Cleaning.clean(self, edit sessions: List<List<Event>>, steps: Steps) -> LeftOut {
  dropped = drop_ids(edit sessions, steps.fates)
  ignored = pass_over_ignored(edit sessions, steps.fates)
  LeftOut { dropped, ignored }
}

fn event_count(sessions: [List<Event>]) -> Int { sessions.sum(events => events.size) }

// This and the functions below return how many events they left out.
fn drop_ids(edit sessions: List<List<Event>>, fates: [Fate]) -> Int {
  before = event_count(sessions)
  sessions.retain(events => not events.any(event => fates[event.step] == :dropped))
  before - event_count(sessions)
}

fn pass_over_ignored(edit sessions: List<List<Event>>, fates: [Fate]) -> Int {
  before = event_count(sessions)
  for edit events in sessions { events.retain(event => fates[event.step] != :ignored) }
  sessions.retain(events => not events.is_empty())
  before - event_count(sessions)
}
