// A slow model of --rules, --gap and --stop-at-goal. It cleans a log a row at a time, as a script
// would, with none of the program's code.
import ./samples { Few, Row }

pub type Action = rename(Few) | ignore | drop

// The pattern is one of the steps s0 to s5, or else matches them all.
pub data Rule { step: Few?, action: Action }
pub type Rules = List<Rule> where it.size <= 4
pub type Gap = Int where 1 <= it <= 3
pub data Settings { rules: Rules, gap: Gap?, goal: Few?, stops_at_goal: Bool }

pub fn Settings.rules_file(self) -> Text {
  var file = ""
  for rule in @rules {
    pattern: Text = if rule.step is some(step) { "s{step}" } else { "s*" }
    file.add(match rule.action {
      :rename(name) => "rename {pattern} => s{name}\n"
      :ignore => "ignore {pattern}\n"
      :drop => "drop {pattern}\n"
    })
  }

  file
}

pub fn Settings.goal_option(self) -> Text {
  if @goal is some(goal) { " --goal s{goal}" } else { "" }
}

// The rules are read from rules.txt.
pub fn Settings.options(self) -> Text {
  var options = @goal_option()
  if not @rules.is_empty() { options.add(" --rules rules.txt") }
  if @gap is some(gap) { options.add(" --gap {gap}") }
  if @stops_at_goal and @goal is not none { options.add(" --stop-at-goal") }
  options
}

fn Settings.rule_for(self, row: Row) -> Int? {
  @rules.find_where(rule => rule.step is none or rule.step == row.step)
}

fn Settings.action_on(self, row: Row) -> Action? { copy @rules[try @rule_for(row)].action }

pub fn Settings.unused_lines(self, rows: [Row]) -> List<Int> {
  List
    .filled_by(@rules.size, at => at + 1)
    .filter(line => not rows.any(row => @rule_for(row) == line - 1))
}

// `csv` has the rows that remain, with an id for each session, and no ties.
pub data Cleaned {
  csv: Text,
  events: Int = 0,
  dropped: Int = 0,
  ignored: Int = 0,
  after_goal: Int = 0,
}

pub fn Settings.clean(self, written: [Row]) -> Cleaned {
  rows = samples.right_way_up(written).sorted_by(row => (row.session, row.time))
  var cleaned = Cleaned { csv: "session,step,time\n" }, session = 0, has_arrived = false
  for at, row in rows {
    is_same_id = at > 0 and rows[at - 1].session == row.session
    if not is_same_id or (@gap is some(gap) and row.time - rows[at - 1].time > gap) {
      session += 1
      has_arrived = false
    }

    if rows.any(other => other.session == row.session and @action_on(other) == Action.drop) {
      cleaned.dropped += 1
    } else if @action_on(row) == Action.ignore {
      cleaned.ignored += 1
    } else if has_arrived and @stops_at_goal {
      cleaned.after_goal += 1
    } else {
      step = if @action_on(row) is some(:rename(name)) { name } else { row.step }
      cleaned.csv.add("{session},s{step},{at}\n")
      cleaned.events += 1
      has_arrived = has_arrived or @goal == step
    }
  }

  cleaned
}
