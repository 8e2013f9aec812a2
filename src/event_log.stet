// Reads a CSV log, with one row for each event, into the trails of its sessions.
part proofs/records

import csv
import unicode
import ./cleaning { Cleaning, LeftOut, size_of }
import ./places { Place, first_step }
import ./rules { Steps }
import ./timelines { Event, EventsById, Time, timelines_of }
import ./times
import ./trails

// The names of the columns to read. Any others are ignored.
pub data Columns { session: Str = "session", step: Str = "step", time: Str = "time" }

// `names` has a name for each place. The steps are numbered in order of their names, so that
// nothing made from a log depends on the order of its rows.
pub type EventLog {
  pub readonly names: List<Text>,
  pub readonly trails: List<List<Place>>,
  pub readonly left_out: LeftOut,
  pub readonly unused_rule_lines: List<Int>,
  rows: ProofOnly<List<Row>>,
  written: ProofOnly<List<Text>>,             // The steps, as the log has them.
  events: ProofOnly<Map<Text, List<Event>>>,  // By id.
  cleaning: ProofOnly<Cleaning>,
  steps: ProofOnly<Steps>,
}
  // No step has two numbers.
  claim @names.size >= first_step and @names[first_step..].all_distinct(name => name)

  // An id's events are all of the rows that have it, and no others.
  claim every row in @rows { @events.has(row.session) }
  claim every id, events in @events {
    events.size > 0 and are_events_of(events, rows_of(@rows, id), @written)
  }

  // Each session that remains has one trail, which is its own events under their new names.
  claim @steps.follow(@cleaning.rules, @written)
  claim trails.are_trails_of(
    @trails,
    @names,
    @cleaning.remaining(timelines_of(@events.values()), @steps),
    @steps.names,
  )
  claim every trail in @trails { trails.ends_once(trail) }

  // With no options, each id has one trail, which is all of its events in order of time.
  claim if @cleaning.rules.size == 0 and @cleaning.gap is none and @cleaning.stop_at is none {
    trails.are_trails_of(@trails, @names, timelines_of(@events.values()), @written)
  }

  // Every row is counted once: on a trail, or as left out.
  claim @trails.sum(trail => trails.events_on(trail)) + @left_out.total() == @rows.size
  claim @left_out.follows_rules(timelines_of(@events.values()), @steps.fates)

data Row { session: Text, step: Text, time_text: Text, time: Time }

spec fn rows_of(rows: [Row], id: Str) -> [Row] { rows.filter(row => row.session == id) }

// Each event has its row's time, and the number of the step that its row names.
spec fn are_events_of(events: [Event], rows: [Row], steps: [Text]) -> Bool {
  events.size == rows.size and every at, event in events {
    event.time == rows[at].time and steps.get(event.step) == rows[at].step
  }
}

pub spec fn EventLog.row_count(self) -> Int { @rows.size }

pub fn EventLog.find_step(self, name: Str) -> Place? {
  first_step + try @names[first_step..].find_where(step => step == unicode.trim(name))
}

pub data BadLog { line: Int, problem: Problem }

pub type Problem =
  | not_utf8
  | not_csv(csv.ErrorKind)
  | no_events
  | missing_column(Text)
  | repeated_column(Text)
  | blank_session
  | stand_in_session(Text)
  | blank_step
  | bad_time(Text)
  | mixed_times(earlier: times.Style, found: times.Style)

pub fn BadLog.message(self) -> Text {
  reason: Text = match @problem {
    :not_utf8 => "the text isn't UTF-8"
    :not_csv(kind) => "{kind.message()}"
    :no_events => "the log has no events"
    :missing_column(name) => "no column is called \"{name}\""
    :repeated_column(name) => "more than one column is called \"{name}\""
    :blank_session => "the session is blank"
    :stand_in_session(id) => "the session is \"{id}\", which stands for a missing id"
    :blank_step => "the step is blank"
    :bad_time(text) => "\"{text}\" isn't a time like 2027-01-07T09:30:00Z, or a number"
    :mixed_times(earlier, found) =>
      "this row has {found.description}, but the rows above have {earlier.description}"
  }

  "line {@line}: {reason}"
}

pub fn parse(
  bytes: [u8],
  columns: Columns = Columns {},
  cleaning: Cleaning = Cleaning {},
) -> EventLog {
  // No row is skipped, repeated or made up.
  claim if succeeds {
    bytes.utf8() is some(text)
      and result.is_read_from(records_in(text, find_separator(text, columns)), columns)
      and has_their_times(result.rows)
  }

  claim if succeeds { identical(result.cleaning, cleaning) }

  text = bytes.utf8() else fail BadLog { line: first_line_not_utf8(bytes), problem: :not_utf8 }
  parse_text(text, columns, cleaning) catch csv.ParseError(e) {
    fail BadLog { line: e.line, problem: :not_csv(e.kind) }
  }
}

fn first_line_not_utf8(bytes: [u8]) -> Int {
  var number = 1
  for line in bytes.split('\n') {
    if line.utf8() is none { break }
    number += 1
  }

  number
}

// The columns that hold each part of an event.
data Positions { session: Int, step: Int, time: Int }

const separators: [csv.Separator; 4] = [',', ';', '\t', '|']

// Goes by the header alone, since the cells below it can hold anything. If no separator gives the
// columns, the one that gives the most cells lets the refusal say which is missing.
fn find_separator(text: Str, columns: Columns) -> csv.Separator {
  separators.max_by(separator => {
    header = first_row(text, separator)
    found = [columns.session, columns.step, columns.time].count(
      name => header.any(cell => is_called(cell, name))
    )
    (found, header.size)
  }) else panic("there are separators")
}

// It has no cells if it isn't CSV with this separator.
fn first_row(text: Str, separator: csv.Separator) -> List<Text> {
  var rows = csv.reader(text, separator)
  _ = rows.next() catch _ { return [] }
  rows.row
}

fn is_called(header: Str, name: Str) -> Bool { unicode.name_key(header) == unicode.name_key(name) }

// Whether `parse` would accept the first row of these lines as a log's header.
pub fn has_header<E>(columns: Columns, next_line: fn() -> List<u8>? fails E) -> Bool {
  text = through_first_row(next_line)
  var rows = csv.reader(text, find_separator(text, columns))
  _ = read_header(edit rows, columns) catch _ { return false }
  true
}

// The first row can follow empty lines, and have line breaks inside its quotes. This goes by the
// quotes alone, since csv.line_reader needs the separator, which is only known from that row.
fn through_first_row<E>(next_line: fn() -> List<u8>? fails E) -> Text {
  var text = "", quotes = 0
  while next_line() is some(bytes) {
    line = bytes.utf8_lossy()
    text.add("{line}\n")
    quotes += line.count("\"")
    if quotes % 2 == 0 and not line.trim_prefix("\u{feff}").is_blank() { break }
  }

  text
}

fn read_header(edit rows: csv.Reader, columns: Columns) -> Positions {
  if not rows.next() { fail BadLog { line: 1, problem: :no_events } }
  Positions {
    session: find_column(rows, columns.session),
    step: find_column(rows, columns.step),
    time: find_column(rows, columns.time),
  }
}

fn parse_text(text: Str, columns: Columns, cleaning: Cleaning) -> EventLog {
  spec records = records_in(text, find_separator(text, columns))
  claim if succeeds {
    result.is_read_from(records, columns) and has_their_times(result.rows)
  }

  claim if succeeds { identical(result.cleaning, cleaning) }

  if text.is_blank() { fail BadLog { line: 1, problem: :no_events } }
  var rows = csv.reader(text, find_separator(text, columns))
  at = read_header(edit rows, columns)

  // The header is the first record, so that has the three names at these positions.
  prove records.size > 0 and records[0].size == rows.row.size and records[1..] == unread(rows)
  prove every column, cell in rows.row { text_in(records[0], column) == cell }
  prove is_named(records[0], at.session, columns.session)
  prove is_named(records[0], at.step, columns.step)
  prove is_named(records[0], at.time, columns.time)

  found = read_rows(edit rows, at)
  if found.steps.is_empty() { fail BadLog { line: 1, problem: :no_events } }
  found.into_log(cleaning)
}

// `rows` has just read the header.
fn read_rows(edit rows: csv.Reader, at: Positions) -> Findings {
  proved require not rows.is_exact()
  claim if succeeds {
    are_rows_of(result.rows, unread(old rows), at) and has_their_times(result.rows)
  }

  spec records = unread(rows)
  column_count = rows.row.size
  var found = Findings { by_id: EventsById.new() }
  while rows.next() {
    invariant found.rows.size <= records.size and unread(rows) == records[found.rows.size..]
    invariant are_rows_of(found.rows, records[..found.rows.size], at)

    if rows.row.size != column_count {
      fail BadLog { line: rows.line, problem: :not_csv(:wrong_cell_count) }
    }

    found.add_row(
      rows.row[at.session],
      unicode.trim(rows.row[at.step]),
      unicode.trim(rows.row[at.time]),
    ) catch problem {
      fail BadLog { line: rows.line, problem }
    }
  }

  found
}

// `rows` has just read the header.
fn find_column(rows: csv.Reader, name: Str) -> Int {
  claim if succeeds {
    0 <= result < rows.row.size and is_called(rows.row[result], name)
  }

  is_match = rows.row.map(header => is_called(header, name))
  at = is_match.find(true) else fail BadLog { line: rows.line, problem: :missing_column(name) }
  if is_match[at + 1..].has(true) {
    fail BadLog { line: rows.line, problem: :repeated_column(name) }
  }

  at
}

// What the rows so far have held. Steps are numbered as they're met.
type Findings {
  by_id: EventsById,
  steps: Map<Text, Size> = Map(),
  style: times.Style? = none,
  rows: ProofOnly<List<Row>> = proof_only([]),
}
  claim every at, number in @steps.values() { number == at }
  claim size_of(@by_id.events.values()) == @rows.size
  claim every row in @rows { @by_id.events.has(row.session) }
  claim every id, events in @by_id.events {
    events.size > 0 and are_numbered_by(events, rows_of(@rows, id), @steps)
  }

spec fn are_numbered_by(events: [Event], rows: [Row], steps: Map<Text, Size>) -> Bool {
  events.size == rows.size and every at, event in events {
    event.time == rows[at].time and steps.get(rows[at].step) == event.step
  }
}

// What exports write in place of an id that's missing.
const stand_ins: [Str; 6] = ["null", "none", "undefined", "(not set)", `\N`, "-"]

fn is_stand_in(session: Str) -> Bool {
  id = unicode.trim(session)
  stand_ins.any(word => id.equals_no_case_ascii(word))
}

fn Findings.add_row(edit self, session: Str, step_name: Str, time_text: Str) {
  claim if succeeds {
    times.parse(time_text) is some((_, time))
      and @rows == old @rows + [Row { session, step: step_name, time_text, time }]
  }

  // Rows with no session would all be taken for one shopper's.
  if session.is_blank() { fail Problem.blank_session }
  if is_stand_in(session) { fail Problem.stand_in_session(unicode.trim(session)) }
  if step_name.is_blank() { fail Problem.blank_step }
  (style, time) = times.parse(time_text) else fail Problem.bad_time(time_text)
  if @style is some(earlier) and earlier != style { fail Problem.mixed_times(earlier, style) }
  @style = style

  unused = @steps.size
  @by_id.add(session, Event { time, step: @steps.get_or_insert(step_name, unused) })
  spec row = Row { session, step: step_name, time_text, time }
  @rows = proof_only(@rows + [row])

  // The steps that were met before keep their numbers, and only this id gains a row.
  prove every name, number in old @steps { @steps.get(name) == number }
  prove rows_of(@rows, session) == rows_of(old @rows, session) + [row]
  prove every id, events in @by_id.events {
    if id != session { are_numbered_by(events, rows_of(@rows, id), @steps) }
  } by {
    prove rows_of(@rows, id) == rows_of(old @rows, id)
    prove are_numbered_by(events, rows_of(old @rows, id), old @steps)
  }

  prove are_numbered_by((old @by_id).events_of(session), rows_of(old @rows, session), old @steps)
  prove are_numbered_by(@by_id.events_of(session), rows_of(@rows, session), @steps)
}

fn Findings.into_log(take self, cleaning: Cleaning) -> EventLog {
  claim result.rows == old @rows and identical(result.cleaning, cleaning)

  spec events = @by_id.events
  spec written = @steps.keys()
  steps = rules.apply(cleaning.rules, @steps.keys())
  var remaining = (take @by_id).into_timelines()
  left_out = cleaning.clean(edit remaining, steps)
  (names, found) = trails.of(remaining, steps.names)

  // With no options, no step is renamed and no event is left out.
  prove if cleaning.rules.size == 0 {
    steps.names == written and every fate in steps.fates { fate == :kept }
  }

  prove every timeline in timelines_of(events.values()) { timeline.size > 0 }
  prove if cleaning.rules.size == 0 and cleaning.gap is none and cleaning.stop_at is none {
    remaining == timelines_of(events.values())
  } by {
    cleaning.may_do_nothing(timelines_of(events.values()), steps)
  }

  EventLog {
    names,
    trails: found,
    left_out,
    unused_rule_lines: steps.unused_lines,
    rows: @rows,
    written: proof_only(written),
    events: proof_only(events),
    cleaning: proof_only(cleaning),
    steps: proof_only(steps),
  }
}
