// Returns each session as its places' names.
fn named_trails(text: Str, columns: Columns = Columns {}) -> List<Text> {
  log = parse(text, columns)
  log.trails.map(trail => trail.map(place => log.names[place]).join(" "))
}

fn refusal(bytes: [u8]) -> Text {
  _ = parse(bytes) catch e { return e.message() }
  "accepted"
}

test "rows are grouped by session and ordered by time" {
  expect named_trails("session,step,time\na,pay,10\nb,cart,3\na,cart,9\n")
    == ["(start) cart pay (end)", "(start) cart (end)"]
}

test "times with zones are compared as moments, and not as text" {
  log = "session,step,time\na,pay,2027-01-07T09:00:00Z\na,cart,2027-01-07T10:30:00+02:00\n"
  expect named_trails(log) == ["(start) cart pay (end)"]
}

test "sessions whose ids only look alike stay apart" {
  expect named_trails("session,step,time\n7,a,1\n07,a,2\n7 ,a,3\nx,a,4\nX,a,5\n").size == 5
}

test "columns are found by name, as a spreadsheet exports them" {
  log = "\u{feff}When;Device; Visit ;Page\r\n2;phone;a;\"pay; now\"\r\n 1;phone;a; cart \r\n"
  expect named_trails(log, Columns { session: "visit", step: "page", time: "when" })
    == ["(start) cart pay; now (end)"]
}

test "a step may have the name of the start or the end, and is still a step" {
  expect parse("session,step,time\na,(start),1\na,(end),2\n").trails == [[0, 3, 2, 1]]
}

test "a bad log is refused with its line" {
  expect refusal(each("", "\n", "session,step,time\n")) == "line 1: the log has no events"
  expect refusal("session,step\na,b\n") == `line 1: no column is called "time"`
  expect refusal("session,step,time,Step\n") == `line 1: more than one column is called "step"`

  top = "session,step,time\na,cart,1\n"
  expect refusal("{top} ,pay,2") == "line 3: the session is blank"
  expect refusal("{top}\na, ,2") == "line 4: the step is blank"
  expect refusal("{top}a,pay,noon")
    == `line 3: "noon" isn't a time like 2027-01-07T09:30:00Z, or a number`
  expect refusal("{top}a,pay,2027-01-07 09:30:00")
    == "line 3: this row has a time with no zone, but the rows above have a number"
  expect refusal(concat([top, [0xff], ",pay,2\n"])) == "line 3: the text isn't UTF-8"
  expect parse(top + each("a,pay", "a,pay,2,3", "a,\"pay,2")) fails BadLog {
    line: 3,
    problem: :not_csv(_),
  }
}

test "a damaged log is read or refused, and never panics" (position: u16, new_byte: u8?) {
  var bytes = copy "session,step,time\na,\"cart\",1.5\r\nb,pay,2\n".bytes
  index = Int(position) % bytes.size
  if new_byte is some(byte) { bytes[index] = byte } else { bytes.truncate(index) }
  _ = refusal(bytes)
}
