// Says what it is for a log's rows to be the records of a CSV text.
part of event_log

// The cells of each record, header first, by the CSV library's own definition.
spec fn records_in(text: [u8], separator: u8) -> [List<List<u8>>] {
  csv.table_of(csv.without_bom(text, true), separator)
}

spec fn EventLog.is_read_from(self, records: [List<List<u8>>], columns: Columns) -> Bool {
  records.size > 0 and any at: Positions {
    at.are_named(records[0], columns) and are_rows_of(@rows, records[1..], at)
  }
}

spec fn has_their_times(rows: [Row]) -> Bool {
  every row in rows {
    times.parse(row.time_text) is some((_, time)) and row.time == time
  }
}

spec fn Positions.are_named(self, header: [List<u8>], columns: Columns) -> Bool {
  is_named(header, @session, columns.session)
    and is_named(header, @step, columns.step)
    and is_named(header, @time, columns.time)
}

// Only a proof's text can be too large to pass to the Unicode library.
spec fn text_in(cells: [List<u8>], at: Int) -> Str? {
  cell = try cells.get(at)
  if cell.size <= Size.max_items() { cell.utf8() } else { none }
}

spec fn is_named(header: [List<u8>], at: Int, name: Str) -> Bool {
  text_in(header, at) is some(cell)
    and name.size <= Size.max_items()
    and unicode.name_key(cell) == unicode.name_key(name)
}

// There's one row for each record, in the same order, and it holds that record's cells.
spec fn are_rows_of(rows: [Row], records: [List<List<u8>>], at: Positions) -> Bool {
  rows.size == records.size and every number, row in rows { row.is_read_from(records[number], at) }
}

spec fn Row.is_read_from(self, cells: [List<u8>], at: Positions) -> Bool {
  (cells.get(at.session) is some(session) and @session.bytes == session)
    and (text_in(cells, at.step) is some(step) and @step == unicode.trim(step))
    and (text_in(cells, at.time) is some(time) and @time_text == unicode.trim(time))
}

spec fn unread(rows: csv.Reader) -> [List<List<u8>>] {
  csv.table_of(rows.remaining(), rows.separator_byte())
}
