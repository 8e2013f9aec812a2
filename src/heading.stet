// Writes the heading, which says what the log holds and what the map leaves out.
import ./cleaning { LeftOut }
import ./discovery { Discovery }
import ./places { first_step, start }
import ./thinning { Thinned }

pub type Output = picture | tables

pub fn lines(found: Discovery, above: Output) -> List<Text> {
  (log, shown) = (describe_log(found), describe_shown(found))
  var heading: List<Text> = match above {
    :picture => ["{log}. {shown}.", describe_cutoff(found.map)]
    :tables => [log, shown]
  }

  if found.hidden_endings > 0 {
    heading.push("Sessions that end at hidden steps: {found.hidden_endings.with_commas()}")
  }

  if describe_left_out(found.left_out) is some(line) { heading.push(line) }
  heading
}

fn describe_log(found: Discovery) -> Text {
  sessions = found.arrivals.sessions[start]
  events = found.map.stops[first_step..].sum(stop => stop.visits)
  size = "{sessions.with_noun("session")}, {events.with_noun("event")}"
  goal = found.goal else return size
  arrived = found.arrivals.sessions[goal]
  share = 100.0 * F64(arrived) / F64(sessions)
  "{size}, {arrived.with_commas()} reached {found.names[goal]} ({share.to_fixed(1)}%)"
}

fn describe_shown(found: Discovery) -> Text {
  shown = found.map.stops.sum(stop => stop.shown.values().sum())
  moves = shown + found.map.stops.sum(stop => stop.hidden)
  step_count = found.names.size - first_step
  steps = "{found.steps().size.with_commas()} of {step_count.with_noun("step")}"
  "Showing {steps} and {shown.with_commas()} of {moves.with_noun("move")}"
}

fn describe_cutoff(map: Thinned) -> Text {
  if map.stops.all(stop => stop.hidden == 0) { return "Nothing is hidden." }
  kept = match map.cutoff.detail {
    :share(_) => "each shown step's loop, ending and strongest routes"
    :at_least(_) => "each shown step's ending and strongest routes"
  }

  match map.cutoff.count {
    none => "Only {kept} are drawn."
    some(1) => "Every move between these steps is drawn."
    some(least) => "Counts below {least.with_commas()} are hidden, apart from {kept}."
  }
}

pub fn describe_left_out(rows: LeftOut) -> Text? {
  if rows == LeftOut {} { return none }
  by_rules = "{rows.dropped.with_commas()} dropped, {rows.ignored.with_commas()} ignored"
  "Rows left out: {by_rules}, {rows.after_goal.with_commas()} after the goal"
}
