// What --out saves, and which files it refuses to replace.
import server/scenarios {
  CommandResult, check_all_or_nothing, read_file, read_file_bytes, run_command, write_file,
}
import /src/main { refused, with_tool }
import /src/samples { Row, Rows, csv_with }

test "--out saves what would be printed" with scenarios {
  with_tool(() => {
    expect run_command("log.csv --out saved") == CommandResult {}
    expect read_file("saved") == run_command("log.csv").stdout
  })
}

test "whatever fails, the saved map is the old one or the new one" with scenarios {
  with_tool(() => check_all_or_nothing("log.csv --out saved"))
}

test "an earlier map is replaced, however the events arrive" (rows: Rows) with scenarios {
  with_tool(() => {
    log = samples.csv_of(rows)
    write_file("events.csv", log)
    write_file("saved", each("", run_command("log.csv --format " + each("svg", "text")).stdout))
    expect run_command(each("", "events.csv ") + "--out saved", input: log) == CommandResult {}
    expect read_file("saved") == run_command("events.csv").stdout
  })
}

test "the rules are never overwritten, even if there are none" with scenarios {
  with_tool(() => {
    text = each("", "ignore cart\n")
    write_file("rules.txt", text)
    expect run_command("log.csv --rules rules.txt --out " + each("rules.txt", "./rules.txt"))
      == refused(2, "--out would overwrite the rules")
    expect read_file("rules.txt") == text
  })
}

test "the rules aren't overwritten when the log comes from standard input" with scenarios {
  with_tool(() => {
    write_file("rules.txt", "ignore ping\n")
    expect run_command("--rules rules.txt --out rules.txt", input: csv_with("a,cart,1 a,ping,2"))
      == refused(2, "--out would overwrite the rules")
  })
}

test "a file that the events came from is never replaced, however they arrive" (
  rows: Rows,
  later: List<Row>,
) with scenarios {
  with_tool(() => {
    // The file may have more rows than were read, as when the log is still growing.
    log = samples.csv_of(rows + later)
    write_file("events.csv", log)
    command = each("", "- ", "events.csv ") + "--out " + each("events.csv", "./events.csv")
    expect run_command(command, input: samples.csv_of(rows))
      == refused(2, "--out would overwrite the log")
    expect read_file("events.csv") == log
  })
}

test "a log isn't replaced by the map of some of its rows" with scenarios {
  with_tool(() => {
    log = csv_with("s1,cart,1 s1,help,2 s1,payment,3 s2,cart,1 s2,payment,2")
    write_file("log.csv", log)
    expect run_command("--out log.csv", input: log.replace("s1,help,2\n", ""))
      == refused(2, "--out would overwrite a log")
    expect read_file("log.csv") == log
  })
}

test "another day's log isn't replaced, though its header is written differently" with scenarios {
  with_tool(() => {
    monday = "Time;Visit;Step;device\r\n1;a;cart;phone\r\n"
    write_file("mon.csv", monday)
    write_file("tue.csv", "visit,step,time\nb,cart,1\nb,payment,2\n")
    expect run_command("tue.csv --out mon.csv --session-column visit")
      == refused(2, "--out would overwrite a log")
    expect read_file("mon.csv") == monday
  })
}

// A way to write a header, which may or may not have the columns that a run asks for.
data Header {
  cells: [samples.Few; 3],
  separator: samples.Few,
  start: samples.Few,
  extra: samples.Few,
}

fn Header.line(self, session_column: Str) -> Text {
  separator = [",", ";", "\t", "|", ",", " "][@separator]
  var cells: List<Text> = [session_column, "step", "time"]
  for at, style in @cells {
    name = copy cells[at]
    cells[at] = match style {
      0..=1 => name
      2 => name.upper_ascii()
      3 => "\"{name}\""
      4 => "\u{a0}{name} "
      else => "{name}s"
    }
  }

  // Two of these are longer than a file's first block, and one of those has line breaks in it.
  extra: List<Text> = [
    "",
    "device",
    "step",
    "\"a \"\"b\"\"\n\"",
    "é".repeat(5000),
    "\"{"a\n".repeat(5000)}\"",
  ]
  cells.insert(@start % 4, extra[@extra])
  cells.swap(0, @separator % 4)
  ["", "\u{feff}", "\n", "\u{feff}\r\n\r\n", "\n".repeat(9000), "#\n"][@start]
    + cells.join(separator)
}

test "--out is refused just if it begins with a header that this run would accept" (
  header: Header,
  rows: Rows,
) with scenarios {
  column = each("session", "visit")
  line = header.line(column)
  below = each(concat([""]), concat(["\n1,2,3,4\n"]), concat(["\r\n\"", [u8(0xff)]]))
  asked = each("session", "visit")
  command = "--session-column {asked}"
  input = samples.csv_of(rows).replace("session", asked)
  with_tool(() => {
    // By itself, a header that's accepted gets as far as this refusal.
    is_accepted = run_command(command, input: line) == refused(1, "line 1: the log has no events")
    write_file("saved", concat([line, below]))
    outcome = run_command("{command} --out saved", input: input)
    if is_accepted {
      expect outcome == refused(2, "--out would overwrite a log")
      expect read_file_bytes("saved") == concat([line, below])
    } else {
      expect outcome == CommandResult {}
        and read_file("saved") == run_command(command, input: input).stdout
    }
  })
}

test "a header is found however long it is, and however many empty lines come first"
    with scenarios {
  with_tool(() => {
    separator = each(",", ";")
    note = "\"{"{"a".repeat(20_000)}\n".repeat(3)}\""
    empty_lines = each("", "\u{feff}" + "\r\n".repeat(9000))
    write_file("saved", empty_lines + ["session", note, "step", "time"].join(separator))
    expect run_command("log.csv --out saved") == refused(2, "--out would overwrite a log")
  })
}
