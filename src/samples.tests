// Logs for tests. The generated ones use only a few steps and sessions, so that these often meet.
import ./detail { Detail, Percent }
import ./event_log { EventLog }
import ./flows { Traffic }

pub const small_log: Str = embed "../examples/small.csv"

pub type Few = Int where 0 <= it <= 5
pub data Row { session: Few, step: Few, time: Few }
pub type Rows = List<Row> where it.size > 0

pub fn csv_of(rows: [Row]) -> Text {
  "session,step,time\n" + rows.map(row => "u{row.session},s{row.step},{row.time}\n").join("")
}

// `rows` has a space between each row and the next, as in "a,cart,1 a,pay,2".
pub fn csv_with(rows: Str) -> Text { "session,step,time\n{rows.replace(" ", "\n")}\n" }

pub fn log_of(rows: [Row]) -> EventLog { event_log.parse(csv_of(rows)) }

pub fn traffic_of(csv: Str) -> List<Traffic> {
  log = event_log.parse(csv)
  flows.count(log.trails, log.names.size)
}

// The rows as they are, oldest first or newest first. Few generated logs are sorted by chance.
pub fn in_some_order(rows: [Row]) -> List<Row> {
  direction = each(0, 1, -1)
  rows.sorted_by(row => direction * row.time)
}

// Tries this share, and then a count in the range of the generated logs' arrows.
pub fn share_or_count(percent: Percent) -> Detail {
  each(Detail.share(percent), Detail.of_min(1 + percent / 4))
}

// Compares every two rows of a session.
fn is_newest_first(rows: [Row]) -> Bool {
  var rises = false, falls = false
  for at, row in rows {
    rises = rises or rows[..at].any(above => above.session == row.session and above.time < row.time)
    falls = falls or rows[..at].any(above => above.session == row.session and above.time > row.time)
  }

  falls and not rises
}

// The rows in an order in which, of two events at the same time, the higher came first.
pub fn right_way_up(rows: [Row]) -> List<Row> {
  if is_newest_first(rows) { rows.reversed() } else { copy rows }
}
