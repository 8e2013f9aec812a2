import ./samples { Few, Rows }

// Returns each session as its places' names.
fn named_trails(text: Str, columns: Columns = Columns {}) -> List<Text> {
  log = parse(text, columns)
  log.trails.map(trail => trail.map(place => log.names[place]).join(" "))
}

fn refusal(bytes: [u8]) -> Text {
  _ = parse(bytes) catch e { return e.message() }
  "accepted"
}

test "rows are grouped by session and ordered by time" {
  expect named_trails("session,step,time\na,pay,10\nb,cart,3\na,cart,9\n")
    == ["(start) cart pay (end)", "(start) cart (end)"]
}

test "times with zones are compared as moments, and not as text" {
  log = "session,step,time\na,pay,2027-01-07T09:00:00Z\na,cart,2027-01-07T10:30:00+02:00\n"
  expect named_trails(log) == ["(start) cart pay (end)"]
}

test "sessions whose ids only look alike stay apart" {
  expect named_trails("session,step,time\n7,a,1\n07,a,2\n7 ,a,3\nx,a,4\nX,a,5\n").size == 5
}

test "columns are found by name, as a spreadsheet exports them" {
  log = "\u{feff}When;Device; Visit ;Page\r\n2;phone;a;\"pay; now\"\r\n 1;phone;a; cart \r\n"
  expect named_trails(log, Columns { session: "visit", step: "page", time: "when" })
    == ["(start) cart pay; now (end)"]
}

test "a step may have the name of the start or the end, and is still a step" {
  expect parse("session,step,time\na,(start),1\na,(end),2\n").trails == [[0, 3, 2, 1]]
}

test "a bad log is refused with its line" {
  expect refusal(each("", "\n", "session,step,time\n")) == "line 1: the log has no events"
  expect refusal("session,step\na,b\n") == `line 1: no column is called "time"`
  expect refusal("session,step,time,Step\n") == `line 1: more than one column is called "step"`

  top = "session,step,time\na,cart,1\n"
  expect refusal("{top} ,pay,2") == "line 3: the session is blank"
  expect refusal("{top}\na, ,2") == "line 4: the step is blank"
  expect refusal("{top}a,pay,noon")
    == `line 3: "noon" isn't a time like 2027-01-07T09:30:00Z, or a number`
  expect refusal("{top}a,pay,2027-01-07 09:30:00")
    == "line 3: this row has a time with no zone, but the rows above have a number"
  expect refusal(concat([top, [0xff], ",pay,2\n"])) == "line 3: the text isn't UTF-8"
  expect parse(top + each("a,pay", "a,pay,2,3", "a,\"pay,2")) fails BadLog {
    line: 3,
    problem: :not_csv(_),
  }
}

test "a missing or repeated column is named, whatever the separator" {
  separator = each(",", ";", "\t", "|")
  expect refusal(["who", "what", "when"].map(cell => quoted(cell)).join(separator))
    == `line 1: no column is called "session"`
  expect refusal(["session", "step", "time", "time"].join(separator))
    == `line 1: more than one column is called "time"`
}

test "a damaged log is read or refused, and never panics" (position: u16, new_byte: u8?) {
  var bytes = copy "session,step,time\na,\"cart\",1.5\r\nb,pay,2\n".bytes
  index = Int(position) % bytes.size
  if new_byte is some(byte) { bytes[index] = byte } else { bytes.truncate(index) }
  _ = refusal(bytes)
}

// These look alike, or have characters that mean something in CSV.
const awkward_ids: List<Text> = ["7", "07", "7 ", "a,b;c", "a\n\"b\"", "A|B\tC"]
const awkward_steps: List<Text> = ["pay", "Pay", "p,a;y", "(end)", "\"p\"\r\nay", "é|a\tb"]

// In order of time, though not as text.
const rising_times: [[Str; 6]; 3] = [
  ["0.9", "9", "9.09", "09.1", "10", "1799312400123456789"],
  [
    "1969-12-31T23:59:59.25Z",
    "1969-12-31T23:59:59.5Z",
    "2027-01-07T11:00:00+03:00",
    "2027-01-07T09:00:00Z",
    "2027-01-06T23:30:00-10:00",
    "9999-12-31T23:59:59Z",
  ],
  [
    "1900-01-01T00:00:00",
    "2027-01-07T09:00:00",
    "2027-01-07 09:00:00.09",
    "2027-01-07T09:00:00.1",
    "2027-01-07 10:00:00",
    "9999-12-31 23:59:59",
  ],
]

fn quoted(cell: Str) -> Text { "\"{cell.replace("\"", "\"\"")}\"" }

test "each session's own steps are read back in order, however the log is written" (drawn: Rows) {
  rows = samples.in_some_order(drawn)
  (separator, written_times) = (each(",", ";", "\t", "|"), rising_times[each(0..3)])
  var text = ["time", "note", "step", "session"].join(separator)
  for row in rows {
    cells = [written_times[row.time], "", awkward_steps[row.step], awkward_ids[row.session]]
    text.add("\n{cells.map(cell => quoted(cell)).join(separator)}")
  }

  var expected = List<Text>()
  upright = samples.right_way_up(rows)
  for session in 0..=5 {
    var steps = ""
    for time in 0..=5 {
      for row in upright {
        if row.session == session and row.time == time { steps.add("{awkward_steps[row.step]} ") }
      }
    }

    if not steps.is_empty() { expected.push("(start) {steps}(end)") }
  }

  expect named_trails(text).sorted() == expected.sorted()
}

test "a bad row is refused with its own line, wherever it is" (rows: Rows, position: Few) {
  // A blank line and a line break inside a cell both count as lines.
  var lines =
    rows.map(row => "u{row.session},\"s\n{row.step}\",{row.time}\n{"\n".repeat(row.time)}")
  at = 1 + position % rows.size
  bad_row = each(",s,1", "u,,1", "u,s,", "u,s,x", "u,s,2027-01-07T09:00:00Z", "u,s", "u,s,1,", " ")
  lines.insert(at, "{bad_row}\n")
  above = lines[..at].join("").count("\n")
  expect refusal("session,step,time\n{lines.join("")}").starts_with("line {above + 2}: ")
}

test "no two styles of time may be mixed" {
  (first, second) = (each(0..3), each(0..3))
  log = "session,step,time\na,x,{rising_times[first][1]}\nb,x,{rising_times[second][1]}\n"
  expect (refusal(log) == "accepted") == (first == second)
}

test "two identical rows are two visits, and a long pause doesn't end a session" {
  expect named_trails("session,step,time\na,x,1\na,x,1\na,y,9223372036854775807\n")
    == ["(start) x x y (end)"]
}

test "times are compared to nine decimal places" {
  expect named_trails("session,step,time\na,x,1.0000000019\na,z,1.0000000009\na,y,1.000000001\n")
    == ["(start) z x y (end)"]
}

test "a column that's ignored may hold several lines of code" {
  log = "session,step,time,error\na,cart,1,\na,pay,2,\"if (a)\n  b();\n  c();\n  d();\n  e();\n\"\n"
  expect named_trails(log) == ["(start) cart pay (end)"]
}

test "columns that are ignored may have the same name, as after a join" {
  expect named_trails("id,session,step,time,id\n1,a,cart,1,7\n") == ["(start) cart (end)"]
}

// Each of these would pass for rows of its own under some separator.
const stray_cells: List<Text> = [
  "",
  "net, gross, tax, fee, total, due",
  "a;b\nc;d\ne;f\ng;h\n",
  "a,b\r\nc,d\r\ne,f\r\ng,h\r\n",
  "a\tb\tc\td\te\tf\tg",
  "\"a\"|b\nc|d\ne|f\ng|h",
]

// A column whose name and cells are among the stray ones.
data OtherColumn { position: Few, name: Few, cell: Few }

// Quotes only the cells that need it, as most programs do.
fn line_of(cells: [Text], separator: Str) -> Text {
  cells
    .map(cell => {
      is_plain = ["\"", "\n", separator].all(special => not cell.contains(special))
      if is_plain { copy cell } else { quoted(cell) }
    })
    .join(separator)
}

test "other columns make no difference, whatever they're called or hold" (
  rows: Rows,
  others: List<OtherColumn>,
) {
  var lines: List<List<Text>> = [["session", "step", "time"]]
  for row in rows { lines.push(["u{row.session}", "s{row.step}", "{row.time}"]) }
  for other in others {
    for at, edit cells in lines {
      cells.insert(
        min(other.position, cells.size),
        stray_cells[if at == 0 { other.name } else { other.cell }],
      )
    }
  }

  separator = each(",", ";", "\t", "|")
  expect named_trails(lines.map(cells => line_of(cells, separator)).join("\n"))
    == named_trails(samples.csv_of(rows))
}

test "a no-break space doesn't split a step in two, or pass for one" {
  expect parse("session,step,time\na,cart,1\nb,cart\u{a0},1\n").names[first_step..] == ["cart"]
  expect refusal("session,step,time\na,\u{a0},1\n") == "line 2: the step is blank"
}

test "an accented letter in a column's name may be in either case" {
  expect named_trails("session,Étape,time\na,cart,1\n", Columns { step: "étape" })
    == ["(start) cart (end)"]
}

test "any kind of space is dropped from around a step, a time, a column's name and the goal" {
  space = each(" ", "\t", "\u{a0}", "\u{202f}", "\u{3000}")
  log = parse("session,{space}step,time{space}\na,{space}cart,1{space}\na,cart{space},{space}2\n")
  expect log.trails == [[0, 2, 2, 1]] and log.find_step(each("cart", "cart{space}")) == 2
}

const missing_ids: List<Text> = ["null", "none", "undefined", "(not set)", "\\n", "-"]

table Padding | spaces: Str {
  bare        | ""
  plain       | " "
  mixed       | "\t  "
  no_break    | "\u{a0}"
  wide        | "\u{3000}"
}

// A way to write a word: which of its letters are capitals, and the spaces around it.
data Spelling { is_capital: [Bool; 9], before: Padding, after: Padding }

fn Spelling.of(self, word: Str) -> Text {
  letters = List.filled_by(word.size, at => {
    if @is_capital[at] { word[at..at + 1].upper_ascii() } else { copy word[at..at + 1] }
  })

  "{@before.spaces}{letters.join("")}{@after.spaces}"
}

test "no stand-in for a missing id is taken for a session, however it's written" (
  rows: Rows,
  position: Few,
  spelling: Spelling,
) {
  at = min(position, rows.size)
  id = spelling.of(each(missing_ids))
  var lines = rows.map(row => "u{row.session},s{row.step},{row.time}\n")
  lines.insert(at, "{id},cart,1\n")
  lines.push("{id},pay,2\n")
  expect refusal("session,step,time\n{lines.join("")}")
    .starts_with("line {at + 2}: the session is ")
}

test "an id that only contains a stand-in is a session, and a step may be called one" (
  spelling: Spelling,
) {
  word = each(missing_ids)
  id = spelling.of(word)
  expect named_trails("session,step,time\n{each("{id}7", "a{id}", "{id}{id}")},{word},1\n")
    == ["(start) {word} (end)"]
}
