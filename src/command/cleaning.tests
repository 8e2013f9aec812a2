// The options that clean a raw export: --rules, --gap and --stop-at-goal.
import server/scenarios { CommandResult, run_command, write_file }
import /src/exports { Settings }
import /src/main { refused, with_tool }
import /src/samples { Row, Rows, csv_with }

test "--rules renames steps, and --goal goes by the new names" with scenarios {
  with_tool(() => {
    write_file(
      "rules.txt",
      "# pages\n\nrename /p/gift => gift\n  rename /p/*=>product  \nrename /cart?* => cart\nrename /order/*/confirmed => confirmed\n",
    )
    log = """
      session,step,time
      a,/p/1,1
      a,/p/,2
      a,/cart?x=1,3
      a,/order/71/confirmed,4
      b,/P/1,1
      b,/p/gift,2
      b,cart,3
      b,/order/9/confirmed/print,4
      c,/cartsx,1
      c,/order/8/confirmed,2

      """
    command = "--format text -d 100 --goal confirmed --rules rules.txt"
    expect run_command(command, input: log) == CommandResult {
      stdout: """
        3 sessions, 10 events, 2 reached confirmed (66.7%)
        Showing 7 of 7 steps and 13 of 13 moves

        Step                      Sessions  Repeats  Visits  Shown  Hidden  Finished  Left
        (start)                          3        0       3      3       0         0     0
        cart                             2        0       2      2       0         0     0
        confirmed                        2        0       2      2       0         2     0
        product                          1        1       2      2       0         0     0
        /P/1                             1        0       1      1       0         0     0
        /cartsx                          1        0       1      1       0         0     0
        /order/9/confirmed/print         1        0       1      1       0         0     1
        gift                             1        0       1      1       0         0     0

        From                      To                        Count
        confirmed                 (end)                         2
        (start)                   /P/1                          1
        (start)                   /cartsx                       1
        (start)                   product                       1
        /P/1                      gift                          1
        /cartsx                   confirmed                     1
        /order/9/confirmed/print  (end)                         1
        cart                      /order/9/confirmed/print      1
        cart                      confirmed                     1
        gift                      cart                          1
        product                   cart                          1
        product                   product                       1

        """,
    }
  })
}

test "an ignored event is passed over, and a hidden step isn't" with scenarios {
  with_tool(() => {
    write_file("rules.txt", "ignore ping*\n")
    log = """
      session,step,time
      a,cart,1
      a,ping 1,2
      a,ping 2,3
      a,pay,4
      b,cart,1
      b,help,2
      b,pay,3
      c,ping,1
      d,ping,1
      d,cart,2
      d,faq,3
      d,ping,4

      """
    expect run_command("--format text -d 100 --steps 2 --rules rules.txt", input: log)
      == CommandResult {
        stdout: """
          3 sessions, 7 events
          Showing 2 of 4 steps and 6 of 10 moves
          Sessions that end at hidden steps: 1
          Rows left out: 0 dropped, 5 ignored, 0 after the goal

          Step     Sessions  Repeats  Visits  Shown  Hidden
          (start)         3        0       3      3       0
          cart            3        0       3      1       2
          pay             2        0       2      2       0

          From     To     Count
          (start)  cart       3
          pay      (end)      2
          cart     pay        1

          """,
      }
  })
}

test "--gap starts a new session after a longer pause" with scenarios {
  with_tool(() => {
    log = """
      session,step,time
      a,cart,2027-01-05T09:00:00Z
      a,pay,2027-01-05T10:30:00+01:00
      a,cart,2027-01-05T10:00:00.001Z
      b,cart,2027-01-05T09:00:00Z
      b,cart,2027-01-06T09:00:00Z
      b,pay,2027-01-06T09:00:05Z

      """
    expect run_command("--format text -d 100 --goal pay --gap 1800", input: log) == CommandResult {
      stdout: """
        4 sessions, 6 events, 2 reached pay (50.0%)
        Showing 2 of 2 steps and 10 of 10 moves

        Step     Sessions  Repeats  Visits  Shown  Hidden  Finished  Left
        (start)         4        0       4      4       0         0     0
        cart            4        0       4      4       0         0     2
        pay             2        0       2      2       0         2     0

        From     To     Count
        (start)  cart       4
        cart     (end)      2
        cart     pay        2
        pay      (end)      2

        """,
    }
  })
}

test "a drop reaches across pauses, and an ignored event keeps a session alive" with scenarios {
  with_tool(() => {
    write_file("rules.txt", "rename /robots-help => help\nignore ping\ndrop /robots*\n")
    log = """
      session,step,time
      bot,/robots.txt,1
      bot,ping,2
      bot,cart,500
      a,cart,1
      a,ping,9
      a,pay,17
      a,ping,100
      b,/robots-help,1
      b,cart,12

      """
    expect run_command("--format text -d 100 --rules rules.txt --gap 10", input: log)
      == CommandResult {
        stdout: """
          3 sessions, 4 events
          Showing 3 of 3 steps and 7 of 7 moves
          Rows left out: 3 dropped, 2 ignored, 0 after the goal

          Step     Sessions  Repeats  Visits  Shown  Hidden
          (start)         3        0       3      3       0
          cart            2        0       2      2       0
          help            1        0       1      1       0
          pay             1        0       1      1       0

          From     To     Count
          (start)  cart       2
          (start)  help       1
          cart     (end)      1
          cart     pay        1
          help     (end)      1
          pay      (end)      1

          """,
      }
  })
}

test "--stop-at-goal ends each of an id's sessions at the goal" with scenarios {
  with_tool(() => {
    write_file("rules.txt", "rename /o/* => done\nignore ping\n")
    log = """
      session,step,time
      a,cart,1
      a,/o/1,2
      a,ping,3
      a,receipt,4
      a,/o/2,5
      a,cart,100
      b,cart,1
      b,/o/3,2
      b,cart,3

      """
    command = "--format text -d 100 --goal done --rules rules.txt --gap 60 --stop-at-goal"
    expect run_command(command, input: log) == CommandResult {
      stdout: """
        3 sessions, 5 events, 2 reached done (66.7%)
        Showing 2 of 2 steps and 8 of 8 moves
        Rows left out: 0 dropped, 1 ignored, 3 after the goal

        Step     Sessions  Repeats  Visits  Shown  Hidden  Finished  Left
        (start)         3        0       3      3       0         0     0
        cart            3        0       3      3       0         0     1
        done            2        0       2      2       0         2     0

        From     To     Count
        (start)  cart       3
        cart     done       2
        done     (end)      2
        cart     (end)      1

        """,
    }
  })
}

test "--stop-at-goal needs a goal that the log has, and no other option" with scenarios {
  with_tool(() => {
    log = csv_with("a,cart,1 a,done,2 a,receipt,3")
    command = "--format text --stop-at-goal"
    printed = run_command("{command} --goal " + each("done", "done\u{a0}"), input: log).stdout
    expect printed.lines()[..3] == [
      "1 session, 2 events, 1 reached done (100.0%)",
      "Showing 2 of 2 steps and 3 of 3 moves",
      "Rows left out: 0 dropped, 0 ignored, 1 after the goal",
    ]
    expect run_command("{command} --goal paid", input: log)
      == refused(2, `--goal: the log has no step called "paid"`)

    without_goal = run_command(command, input: log)
    expect without_goal.exit_code == 2 and without_goal.stdout == ""
    expect without_goal.stderr.contains("--stop-at-goal needs --goal")
  })
}

test "a rule that applies to no row gets a warning, and the map is still given" with scenarios {
  with_tool(() => {
    write_file("rules.txt", "rename basket => cart\nrename cart => (end)\nignore ping\ndrop pin*\n")
    log = csv_with("a,quit,7 a,basket,7 a,ping,2 b,cart,4")
    expect run_command("--format text -d 100 --rules rules.txt", input: log) == CommandResult {
      stdout: """
        2 sessions, 3 events
        Showing 3 of 3 steps and 5 of 5 moves
        Rows left out: 0 dropped, 1 ignored, 0 after the goal

        Step     Sessions  Repeats  Visits  Shown  Hidden
        (start)         2        0       2      2       0
        "(end)"         1        0       1      1       0
        cart            1        0       1      1       0
        quit            1        0       1      1       0

        From     To       Count
        (start)  "(end)"      1
        (start)  cart         1
        "(end)"  (end)        1
        cart     quit         1
        quit     (end)        1

        """,
      stderr: "checkout-paths: warning: --rules: line 4: this rule applies to no row\n",
    }
  })
}

test "each unused rule's warning comes before a refusal that it may explain" with scenarios {
  with_tool(() => {
    write_file("rules.txt", "rename /Order/* => done\nignore ping\n\ndrop robots")
    expect run_command("--rules rules.txt --goal done", input: csv_with("a,/order/7,1 a,ping,2"))
      == CommandResult {
        exit_code: 2,
        stderr: """
          checkout-paths: warning: --rules: line 1: this rule applies to no row
          checkout-paths: warning: --rules: line 4: this rule applies to no row
          checkout-paths: --goal: the rules leave no step called "done"

          """,
      }
  })
}

test "a rules file that's bad or can't be read is refused" with scenarios {
  with_tool(() => {
    write_file("rules.txt", "# pages\n\nrename /p/* =>\nignore ping\n")
    expect run_command("--format text --rules rules.txt", input: csv_with("a,cart,1"))
      == refused(2, "--rules: line 3: the name is empty")
    expect run_command("log.csv --rules x") == refused(2, `"x": no such file or folder`)
  })
}

test "a row that would be left out is still checked" with scenarios {
  with_tool(() => {
    write_file("rules.txt", each("ignore ping\n", "drop ping\n"))
    log = csv_with("a,cart,1 a,pay,2 a,ping,soon")
    expect run_command("--format text --rules rules.txt", input: log)
      == refused(1, `line 4: "soon" isn't a time like 2027-01-07T09:30:00Z, or a number`)
  })
}

test "there's no map if no event remains, or none that remains is the goal" with scenarios {
  with_tool(() => {
    write_file("rules.txt", "rename cart => basket\ndrop robots\nignore ping")
    left_out = "Rows left out: 2 dropped, 1 ignored, 0 after the goal"
    rows = "bot,robots,1 bot,cart,2 a,ping,1"
    expect run_command("--rules rules.txt" + each("", " --goal basket"), input: csv_with(rows))
      == refused(1, "no event remains. {left_out}")

    goal = each("cart", "basket", "robots", "ping")
    expect run_command("--rules rules.txt --goal {goal}", input: csv_with("{rows} a,pay,2"))
      == refused(2, "--goal: the rules leave no step called \"{goal}\"")
  })
}

test "there's no map if every row is ignored" with scenarios {
  with_tool(() => {
    write_file("rules.txt", "ignore ping\n")
    expect run_command("--rules rules.txt --format text", input: csv_with("a,ping,1 b,ping,2"))
      == refused(1, "no event remains. Rows left out: 0 dropped, 2 ignored, 0 after the goal")
  })
}

test "the options give the map of a log that a script had cleaned, and count every other row" (
  drawn: Rows,
  settings: Settings,
  step_count: samples.Few,
) with scenarios {
  rows = samples.in_some_order(drawn)
  cleaned = settings.clean(rows)
  command = "--format text {each("-d 100", "--min 2")} --steps {step_count + 1}"
  with_tool(() => {
    write_file("rules.txt", settings.rules_file())
    got = run_command(command + settings.options(), input: samples.csv_of(rows))
    expected = run_command(command + settings.goal_option(), input: cleaned.csv)
    expect got.exit_code == expected.exit_code

    line = "Rows left out: {cleaned.dropped} dropped, {cleaned.ignored} ignored, "
      + "{cleaned.after_goal} after the goal"
    expect got.stdout == match expected.stdout.cut_text("\n\n") {
      (heading, some(tables)) if cleaned.events < rows.size => "{heading}\n{line}\n\n{tables}"
      else => expected.stdout
    }

    expect got.stderr.lines().filter(message => message.contains("warning")).join("\n")
      == settings.unused_lines(rows)
        .map(
          number => "checkout-paths: warning: --rules: line {number}: this rule applies to no row"
        )
        .join("\n")
  })
}

test "whatever the options, an oldest-first log gives the same map upside down" (
  rows: Rows,
  settings: Settings,
) with scenarios {
  // Some id has to have two different times, though both of those rows may be left out.
  both_times = [Row { ..rows[0], time: 0 }, Row { ..rows[0], time: 5 }]
  oldest_first = (rows + both_times).sorted_by(row => row.time)
  with_tool(() => {
    write_file("rules.txt", settings.rules_file())
    command = "--format text -d 100" + settings.options()
    expect run_command(command, input: samples.csv_of(oldest_first.reversed()))
      == run_command(command, input: samples.csv_of(oldest_first))
  })
}
