// How the command reads a log: its columns, its ids and the order of its rows.
import server/scenarios { CommandResult, run_command, write_file }
import /src/main { refused, with_tool }
import /src/samples { Row, Rows, csv_with, small_log }

test "a log can come from standard input, with other names for its columns" with scenarios {
  with_tool(() => {
    renamed = small_log.replace("session,step,time", "who,what,when")
    command = "--session-column who --step-column what --time-column when" + each("", " -")
    expect run_command(command, input: renamed) == run_command("log.csv")
  })
}

test "a spreadsheet's export is read by its columns' names" with scenarios {
  with_tool(() => {
    lines = [
      "\u{feff}When;Device; Visit ;Page",
      `2027-01-07T09:00:00Z;phone;7;"pay; now"`,
      "",
      "2027-01-07T10:30:00+02:00;phone;7; cart ",
      "2027-01-07T09:05:00Z;;07;cart",
      "2027-01-07T09:05:00Z;;07;cart",
      "2027-01-07T09:06:00Z;;07;help",
    ]
    write_file("export.csv", lines.join("\r\n") + "\r\n")
    columns = "--session-column visit --step-column page --time-column when"
    expect run_command("export.csv --format text {columns}") == CommandResult {
      stdout: """
        2 sessions, 5 events
        Showing 3 of 3 steps and 7 of 7 moves

        Step      Sessions  Repeats  Visits  Shown  Hidden
        (start)          2        0       2      2       0
        cart             2        1       3      3       0
        help             1        0       1      1       0
        pay; now         1        0       1      1       0

        From      To        Count
        (start)   cart          2
        cart      cart          1
        cart      help          1
        cart      pay; now      1
        help      (end)         1
        pay; now  (end)         1

        """,
    }
  })
}

test "events at the same time are taken from the bottom up, only if the log is newest first"
    with scenarios {
  with_tool(() => {
    // No session's time rises here, though the log's does.
    newest_first = "a,done,3 a,pay,3 b,pay,7 a,cart,1 b,cart,7"
    rising_and_falling = "a,pay,3 a,done,3 a,cart,1 b,cart,7 b,pay,8"
    log = csv_with(each(newest_first, rising_and_falling))
    expect run_command("--format text -d 100", input: log) == CommandResult {
      stdout: """
        2 sessions, 5 events
        Showing 3 of 3 steps and 7 of 7 moves

        Step     Sessions  Repeats  Visits  Shown  Hidden
        (start)         2        0       2      2       0
        cart            2        0       2      2       0
        pay             2        0       2      2       0
        done            1        0       1      1       0

        From     To     Count
        (start)  cart       2
        cart     pay        2
        done     (end)      1
        pay      (end)      1
        pay      done       1

        """,
    }
  })
}

test "a log whose time only falls between sessions isn't newest first" with scenarios {
  with_tool(() => {
    log = csv_with("a,cart,9 a,pay,9 b,cart,4 b,pay,4")
    expect run_command("--format text -d 100", input: log) == CommandResult {
      stdout: """
        2 sessions, 4 events
        Showing 2 of 2 steps and 6 of 6 moves

        Step     Sessions  Repeats  Visits  Shown  Hidden
        (start)         2        0       2      2       0
        cart            2        0       2      2       0
        pay             2        0       2      2       0

        From     To     Count
        (start)  cart       2
        cart     pay        2
        pay      (end)      2

        """,
    }
  })
}

test "an id that stands for a missing one is refused, at its first line" with scenarios {
  with_tool(() => {
    log = "session,step,time\nnull-7,cart,1\na-b,cart,2\n Null ,cart,3\n\\N,pay,4\n"
    expect run_command("--format text -d 100", input: log)
      == refused(1, `line 4: the session is "Null", which stands for a missing id`)
  })
}

// Finds the step that comes next in the same session by looking at every row.
fn step_after(rows: [Row], at: Int) -> Text {
  var next: Int? = none
  for other, row in rows {
    is_later = row.session == rows[at].session and (row.time, other) > (rows[at].time, at)
    if is_later and (next is not some(best) or row.time < rows[best].time) { next = other }
  }

  if next is some(best) { "s{rows[best].step}" } else { "(end)" }
}

test "at full detail, the printed arrows match a plain count of the rows" (drawn: Rows)
    with scenarios {
  written = samples.in_some_order(drawn)
  rows = samples.right_way_up(written)
  var counts = Map<Text, Int>()
  for at, row in rows {
    counts.increment("s{row.step} {step_after(rows, at)}")
    is_first = not rows[..at].any(other => other.session == row.session and other.time <= row.time)
      and not rows.any(other => other.session == row.session and other.time < row.time)
    if is_first { counts.increment("(start) s{row.step}") }
  }

  with_tool(() => {
    printed = run_command("--format text --detail 100", input: samples.csv_of(written)).stdout
    arrows =
      printed.split_text("\n\n").list()[2].lines()[1..].map(line => line.words().list().join(" "))
    expect arrows.sorted() == counts.map((move, count) => "{move} {count}").sorted()
  })
}
