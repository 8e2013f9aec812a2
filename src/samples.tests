// Logs for generated tests. They use only a few steps and sessions, so that these often meet.
import ./event_log { EventLog }

pub type Few = Int where 0 <= it <= 5
pub data Row { session: Few, step: Few, time: Few }
pub type Rows = List<Row> where it.size > 0

pub fn csv_of(rows: [Row]) -> Text {
  "session,step,time\n" + rows.map(row => "u{row.session},s{row.step},{row.time}\n").join("")
}

pub fn log_of(rows: [Row]) -> EventLog { event_log.parse(csv_of(rows)) }
