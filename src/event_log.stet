// Reads a CSV log, with one row for each event, into the trails of its sessions.
import csv
import ./sessions { Event, Place, Sessions, first_step }
import ./times

// The names of the columns to read. Any others are ignored.
pub data Columns { session: Str = "session", step: Str = "step", time: Str = "time" }

// `names` has a name for each place. The steps are numbered in order of their names, so that
// nothing made from a log depends on the order of its rows.
pub data EventLog { names: List<Text>, trails: List<List<Place>> }

pub fn EventLog.find_step(self, name: Str) -> Place? {
  first_step + try @names[first_step..].find_where(step => step == name)
}

pub data BadLog { line: Int, problem: Problem }

pub type Problem =
  | not_utf8
  | not_csv(csv.ErrorKind)
  | no_events
  | missing_column(Text)
  | repeated_column(Text)
  | blank_session
  | blank_step
  | bad_time(Text)
  | mixed_times(earlier: times.Style, found: times.Style)

pub fn BadLog.message(self) -> Text {
  reason: Text = match @problem {
    :not_utf8 => "the text isn't UTF-8"
    :not_csv(kind) => "{kind.message()}"
    :no_events => "the log has no events"
    :missing_column(name) => "no column is called \"{name}\""
    :repeated_column(name) => "more than one column is called \"{name}\""
    :blank_session => "the session is blank"
    :blank_step => "the step is blank"
    :bad_time(text) => "\"{text}\" isn't a time like 2027-01-07T09:30:00Z, or a number"
    :mixed_times(earlier, found) =>
      "this row has {found.description}, but the rows above have {earlier.description}"
  }

  "line {@line}: {reason}"
}

pub fn parse(bytes: [u8], columns: Columns = Columns {}) -> EventLog {
  text = bytes.utf8() else fail BadLog { line: first_line_not_utf8(bytes), problem: :not_utf8 }
  parse_text(text, columns) catch csv.ParseError(e) {
    fail BadLog { line: e.line, problem: :not_csv(e.kind) }
  }
}

fn first_line_not_utf8(bytes: [u8]) -> Int {
  var number = 1
  for line in bytes.split('\n') {
    if line.utf8() is none { break }
    number += 1
  }

  number
}

fn parse_text(text: Str, columns: Columns) -> EventLog {
  if text.is_blank() { fail BadLog { line: 1, problem: :no_events } }
  var rows = csv.named_reader(text, csv.guess_separator(text))
  session_at = find_column(rows, columns.session)
  step_at = find_column(rows, columns.step)
  time_at = find_column(rows, columns.time)

  var found = Findings { sessions: Sessions.new() }
  while rows.next() {
    found.add_row(
      rows.row[session_at],
      rows.row[step_at].trim(),
      rows.row[time_at].trim(),
    ) catch problem {
      fail BadLog { line: rows.line, problem }
    }
  }

  if found.steps.is_empty() { fail BadLog { line: 1, problem: :no_events } }
  found.into_log()
}

fn find_column(rows: csv.Reader, name: Str) -> Int {
  is_match = rows.names.map(header => header.trim().equals_no_case_ascii(name))
  at = is_match.find(true) else fail BadLog { line: rows.line, problem: :missing_column(name) }
  if is_match[at + 1..].has(true) {
    fail BadLog { line: rows.line, problem: :repeated_column(name) }
  }

  at
}

// What the rows so far have held. Until they're all read, steps are numbered as they're met.
type Findings { sessions: Sessions, steps: Map<Text, Place> = Map(), style: times.Style? = none }

fn Findings.add_row(edit self, session: Str, step_name: Str, time_text: Str) {
  // Rows with no session would all be taken for one shopper's.
  if session.is_blank() { fail Problem.blank_session }
  if step_name.is_empty() { fail Problem.blank_step }
  (style, time) = times.parse(time_text) else fail Problem.bad_time(time_text)
  if @style is some(earlier) and earlier != style { fail Problem.mixed_times(earlier, style) }
  @style = style

  unused = first_step + @steps.size
  @sessions.add(session, Event { time, step: @steps.get_or_insert(step_name, unused) })
}

fn Findings.into_log(take self) -> EventLog {
  var names: List<Text> = ["(start)", "(end)"]
  var renumbered = List.filled_by(first_step + @steps.size, place => Place(place))
  for step in @steps.entry_list().sorted_by(step => step.key[..]) {
    renumbered[step.value] = names.size
    names.push(step.key)
  }

  var trails = @sessions.trails()
  for edit trail in trails {
    for edit place in trail { place = renumbered[place] }
  }

  EventLog { names, trails }
}
