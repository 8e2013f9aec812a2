// Says what it is for a log's rows to be the records of a CSV text.
part of event_log

// The cells of each record, header first, by the CSV library's own definition.
spec fn records_in(text: [u8], separator: u8) -> [List<List<u8>>] {
  csv.table_of(csv.without_bom(text, true), separator)
}

spec fn EventLog.is_read_from(self, records: [List<List<u8>>], columns: Columns) -> Bool {
  records.size > 0 and any at: Positions {
    at.are_named(records[0], columns) and are_rows_of(@rows, records[1..], at)
  }
}

spec fn has_their_times(rows: [Row]) -> Bool {
  every row in rows {
    times.parse(row.time_text) is some((_, time)) and row.time == time
  }
}

spec fn Positions.are_named(self, header: [List<u8>], columns: Columns) -> Bool {
  is_named(header, @session, columns.session)
    and is_named(header, @step, columns.step)
    and is_named(header, @time, columns.time)
}

spec fn is_named(header: [List<u8>], at: Int, name: Str) -> Bool {
  0 <= at < header.size and header[at].trim().equals_no_case_ascii(name)
}

// There's one row for each record, in the same order, and it holds that record's cells.
spec fn are_rows_of(rows: [Row], records: [List<List<u8>>], at: Positions) -> Bool {
  rows.size == records.size and every number, row in rows { row.is_read_from(records[number], at) }
}

spec fn Row.is_read_from(self, cells: [List<u8>], at: Positions) -> Bool {
  (cells.get(at.session) is some(session) and @session.bytes == session)
    and (cells.get(at.step) is some(step) and @step.bytes == step.trim())
    and (cells.get(at.time) is some(time) and @time_text.bytes == time.trim())
}

spec fn unread(rows: csv.Reader) -> [List<List<u8>>] {
  csv.table_of(rows.remaining(), rows.separator_byte())
}
