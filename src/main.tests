// These tests run the real main on a simulated machine.
import server/scenarios {
  CommandResult, check_all_or_nothing, read_file, read_file_bytes, run_command, start_command,
  write_file,
}
import ./exports { Settings }
import ./samples { Row, Rows }
import ./shops { Journeys, Shop }

const small_log: Str = embed "../examples/small.csv"

fn with_tool(scene: fn()) {
  scenarios.run(main, autostart: false, files: [("log.csv", small_log), ("saved", "old")], scene)
}

// `rows` has a space between each row and the next.
fn log_of(rows: Str) -> Text { "session,step,time\n{rows.replace(" ", "\n")}\n" }

fn refused(exit_code: u8, message: Str) -> CommandResult {
  CommandResult { exit_code, stderr: "checkout-paths: {message}\n" }
}

test "the report for a small log" with scenarios {
  with_tool(() => {
    expect run_command("log.csv --format text --detail 0") == CommandResult {
      stdout: """
        4 sessions, 14 events
        Showing 4 of 4 steps and 15 of 18 moves

        Step     Sessions  Repeats  Visits  Shown  Hidden
        (start)         4        0       4      4       0
        cart            4        0       4      3       1
        payment         3        1       4      3       1
        address         3        0       3      2       1
        done            3        0       3      3       0

        From     To       Count
        (start)  cart         4
        done     (end)        3
        address  payment      2
        cart     address      2
        payment  done         2
        cart     (end)        1
        payment  payment      1

        Either order  And      This way  Swapped
        address       payment         2        1

        """,
    }
  })
}

test "a log can come from standard input, with other names for its columns" with scenarios {
  with_tool(() => {
    renamed = small_log.replace("session,step,time", "who,what,when")
    command = "--session-column who --step-column what --time-column when" + each("", " -")
    expect run_command(command, input: renamed) == run_command("log.csv")
  })
}

test "--goal tells finishing from leaving, and is shown however rare it is" with scenarios {
  with_tool(() => {
    drawn = run_command("log.csv --goal done").stdout
    expect drawn.contains(each("3 reached done (75.0%)", ">3 finished<", ">1 left<"))

    rare = "session,step,time\na,cart,1\nb,cart,1\nc,cart,1\nc,done,2\n"
    expect not run_command("--steps 1", input: rare).stdout.contains(">done<")
    expect run_command("--steps 1 --goal done", input: rare).stdout.contains(">done<")
    expect run_command("log.csv --goal paid")
      == refused(2, `--goal: the log has no step called "paid"`)
  })
}

test "a buyer who goes on from the goal has finished, and hasn't left" with scenarios {
  with_tool(() => {
    drawn = run_command("--goal done", input: log_of("a,cart,1 a,done,2 a,receipt,3")).stdout
    expect drawn.contains(">1 finished<") and not drawn.contains(" left<")

    log = log_of(
      "a,cart,1 a,done,2 a,receipt,3 b,cart,1 b,done,2 b,cart,3 c,cart,1 d,cart,1 d,done,2 e,cart,1"
    )
    expect run_command("--format text -d 100 --goal done", input: log) == CommandResult {
      stdout: """
        5 sessions, 10 events, 3 reached done (60.0%)
        Showing 3 of 3 steps and 15 of 15 moves

        Step     Sessions  Repeats  Visits  Shown  Hidden  Finished  Left
        (start)         5        0       5      5       0         0     0
        cart            5        1       6      6       0         1     2
        done            3        0       3      3       0         1     0
        receipt         1        0       1      1       0         1     0

        From     To       Count
        (start)  cart         5
        cart     (end)        3
        cart     done         3
        done     (end)        1
        done     cart         1
        done     receipt      1
        receipt  (end)        1

        """,
    }
  })
}

test "events at the same time are taken from the bottom up, only if the log is newest first"
    with scenarios {
  with_tool(() => {
    // No session's time rises here, though the log's does.
    newest_first = "a,done,3 a,pay,3 b,pay,7 a,cart,1 b,cart,7"
    rising_and_falling = "a,pay,3 a,done,3 a,cart,1 b,cart,7 b,pay,8"
    log = log_of(each(newest_first, rising_and_falling))
    expect run_command("--format text -d 100", input: log) == CommandResult {
      stdout: """
        2 sessions, 5 events
        Showing 3 of 3 steps and 7 of 7 moves

        Step     Sessions  Repeats  Visits  Shown  Hidden
        (start)         2        0       2      2       0
        cart            2        0       2      2       0
        pay             2        0       2      2       0
        done            1        0       1      1       0

        From     To     Count
        (start)  cart       2
        cart     pay        2
        done     (end)      1
        pay      (end)      1
        pay      done       1

        """,
    }
  })
}

test "a log whose time only falls between sessions isn't newest first" with scenarios {
  with_tool(() => {
    log = log_of("a,cart,9 a,pay,9 b,cart,4 b,pay,4")
    expect run_command("--format text -d 100", input: log) == CommandResult {
      stdout: """
        2 sessions, 4 events
        Showing 2 of 2 steps and 6 of 6 moves

        Step     Sessions  Repeats  Visits  Shown  Hidden
        (start)         2        0       2      2       0
        cart            2        0       2      2       0
        pay             2        0       2      2       0

        From     To     Count
        (start)  cart       2
        cart     pay        2
        pay      (end)      2

        """,
    }
  })
}

test "an id that stands for a missing one is refused, at its first line" with scenarios {
  with_tool(() => {
    log = "session,step,time\nnull-7,cart,1\na-b,cart,2\n Null ,cart,3\n\\N,pay,4\n"
    expect run_command("--format text -d 100", input: log)
      == refused(1, `line 4: the session is "Null", which stands for a missing id`)
  })
}

test "the sessions that end at hidden steps are totaled" with scenarios {
  with_tool(() => {
    log = log_of("a,cart,1 a,done,2 a,receipt,3 b,cart,1 b,done,2 c,cart,1 c,help,2 d,cart,1")
    expect run_command("--format text -d 100 --goal done --steps 2", input: log) == CommandResult {
      stdout: """
        4 sessions, 8 events, 2 reached done (50.0%)
        Showing 2 of 4 steps and 8 of 12 moves
        Sessions that end at hidden steps: 2

        Step     Sessions  Repeats  Visits  Shown  Hidden  Finished  Left
        (start)         4        0       4      4       0         0     0
        cart            4        0       4      3       1         0     1
        done            2        0       2      1       1         1     0

        From     To     Count
        (start)  cart       4
        cart     done       2
        cart     (end)      1
        done     (end)      1

        """,
    }
  })
}

test "there's no such total if sessions only pass through the hidden steps" with scenarios {
  with_tool(() => {
    log = log_of("a,cart,1 a,help,2 a,pay,3 b,cart,1 b,pay,2")
    expect run_command("--format text -d 100 --steps 2", input: log) == CommandResult {
      stdout: """
        2 sessions, 5 events
        Showing 2 of 3 steps and 5 of 7 moves

        Step     Sessions  Repeats  Visits  Shown  Hidden
        (start)         2        0       2      2       0
        cart            2        0       2      1       1
        pay             2        0       2      2       0

        From     To     Count
        (start)  cart       2
        pay      (end)      2
        cart     pay        1

        """,
    }
  })
}

test "a step with the name of the start or the ending is put in quotes" with scenarios {
  with_tool(() => {
    log = log_of("a,Start,1 a,(start),2 a,(end),3 b,start,1")
    expect run_command("--format text -d 100 --goal (end)", input: log) == CommandResult {
      stdout: """
        2 sessions, 4 events, 1 reached "(end)" (50.0%)
        Showing 4 of 4 steps and 6 of 6 moves

        Step       Sessions  Repeats  Visits  Shown  Hidden  Finished  Left
        (start)           2        0       2      2       0         0     0
        "(end)"           1        0       1      1       0         1     0
        "(start)"         1        0       1      1       0         0     0
        "Start"           1        0       1      1       0         0     0
        start             1        0       1      1       0         0     1

        From       To         Count
        (start)    "Start"        1
        (start)    start          1
        "(end)"    (end)          1
        "(start)"  "(end)"        1
        "Start"    "(start)"      1
        start      (end)          1

        """,
    }
  })
}

test "--rules renames steps, and --goal goes by the new names" with scenarios {
  with_tool(() => {
    write_file(
      "rules.txt",
      "# pages\n\nrename /p/gift => gift\n  rename /p/*=>product  \nrename /cart?* => cart\nrename /order/*/confirmed => confirmed\n",
    )
    log = """
      session,step,time
      a,/p/1,1
      a,/p/,2
      a,/cart?x=1,3
      a,/order/71/confirmed,4
      b,/P/1,1
      b,/p/gift,2
      b,cart,3
      b,/order/9/confirmed/print,4
      c,/cartsx,1
      c,/order/8/confirmed,2

      """
    command = "--format text -d 100 --goal confirmed --rules rules.txt"
    expect run_command(command, input: log) == CommandResult {
      stdout: """
        3 sessions, 10 events, 2 reached confirmed (66.7%)
        Showing 7 of 7 steps and 13 of 13 moves

        Step                      Sessions  Repeats  Visits  Shown  Hidden  Finished  Left
        (start)                          3        0       3      3       0         0     0
        cart                             2        0       2      2       0         0     0
        confirmed                        2        0       2      2       0         2     0
        product                          1        1       2      2       0         0     0
        /P/1                             1        0       1      1       0         0     0
        /cartsx                          1        0       1      1       0         0     0
        /order/9/confirmed/print         1        0       1      1       0         0     1
        gift                             1        0       1      1       0         0     0

        From                      To                        Count
        confirmed                 (end)                         2
        (start)                   /P/1                          1
        (start)                   /cartsx                       1
        (start)                   product                       1
        /P/1                      gift                          1
        /cartsx                   confirmed                     1
        /order/9/confirmed/print  (end)                         1
        cart                      /order/9/confirmed/print      1
        cart                      confirmed                     1
        gift                      cart                          1
        product                   cart                          1
        product                   product                       1

        """,
    }
  })
}

test "an ignored event is passed over, and a hidden step isn't" with scenarios {
  with_tool(() => {
    write_file("rules.txt", "ignore ping*\n")
    log = """
      session,step,time
      a,cart,1
      a,ping 1,2
      a,ping 2,3
      a,pay,4
      b,cart,1
      b,help,2
      b,pay,3
      c,ping,1
      d,ping,1
      d,cart,2
      d,faq,3
      d,ping,4

      """
    expect run_command("--format text -d 100 --steps 2 --rules rules.txt", input: log)
      == CommandResult {
        stdout: """
          3 sessions, 7 events
          Showing 2 of 4 steps and 6 of 10 moves
          Sessions that end at hidden steps: 1
          Rows left out: 0 dropped, 5 ignored, 0 after the goal

          Step     Sessions  Repeats  Visits  Shown  Hidden
          (start)         3        0       3      3       0
          cart            3        0       3      1       2
          pay             2        0       2      2       0

          From     To     Count
          (start)  cart       3
          pay      (end)      2
          cart     pay        1

          """,
      }
  })
}

test "--gap starts a new session after a longer pause" with scenarios {
  with_tool(() => {
    log = """
      session,step,time
      a,cart,2027-01-05T09:00:00Z
      a,pay,2027-01-05T10:30:00+01:00
      a,cart,2027-01-05T10:00:00.001Z
      b,cart,2027-01-05T09:00:00Z
      b,cart,2027-01-06T09:00:00Z
      b,pay,2027-01-06T09:00:05Z

      """
    expect run_command("--format text -d 100 --goal pay --gap 1800", input: log) == CommandResult {
      stdout: """
        4 sessions, 6 events, 2 reached pay (50.0%)
        Showing 2 of 2 steps and 10 of 10 moves

        Step     Sessions  Repeats  Visits  Shown  Hidden  Finished  Left
        (start)         4        0       4      4       0         0     0
        cart            4        0       4      4       0         0     2
        pay             2        0       2      2       0         2     0

        From     To     Count
        (start)  cart       4
        cart     (end)      2
        cart     pay        2
        pay      (end)      2

        """,
    }
  })
}

test "a drop reaches across pauses, and an ignored event keeps a session alive" with scenarios {
  with_tool(() => {
    write_file("rules.txt", "rename /robots-help => help\nignore ping\ndrop /robots*\n")
    log = """
      session,step,time
      bot,/robots.txt,1
      bot,ping,2
      bot,cart,500
      a,cart,1
      a,ping,9
      a,pay,17
      a,ping,100
      b,/robots-help,1
      b,cart,12

      """
    expect run_command("--format text -d 100 --rules rules.txt --gap 10", input: log)
      == CommandResult {
        stdout: """
          3 sessions, 4 events
          Showing 3 of 3 steps and 7 of 7 moves
          Rows left out: 3 dropped, 2 ignored, 0 after the goal

          Step     Sessions  Repeats  Visits  Shown  Hidden
          (start)         3        0       3      3       0
          cart            2        0       2      2       0
          help            1        0       1      1       0
          pay             1        0       1      1       0

          From     To     Count
          (start)  cart       2
          (start)  help       1
          cart     (end)      1
          cart     pay        1
          help     (end)      1
          pay      (end)      1

          """,
      }
  })
}

test "--stop-at-goal ends each of an id's sessions at the goal" with scenarios {
  with_tool(() => {
    write_file("rules.txt", "rename /o/* => done\nignore ping\n")
    log = """
      session,step,time
      a,cart,1
      a,/o/1,2
      a,ping,3
      a,receipt,4
      a,/o/2,5
      a,cart,100
      b,cart,1
      b,/o/3,2
      b,cart,3

      """
    command = "--format text -d 100 --goal done --rules rules.txt --gap 60 --stop-at-goal"
    expect run_command(command, input: log) == CommandResult {
      stdout: """
        3 sessions, 5 events, 2 reached done (66.7%)
        Showing 2 of 2 steps and 8 of 8 moves
        Rows left out: 0 dropped, 1 ignored, 3 after the goal

        Step     Sessions  Repeats  Visits  Shown  Hidden  Finished  Left
        (start)         3        0       3      3       0         0     0
        cart            3        0       3      3       0         0     1
        done            2        0       2      2       0         2     0

        From     To     Count
        (start)  cart       3
        cart     done       2
        done     (end)      2
        cart     (end)      1

        """,
    }
  })
}

test "--stop-at-goal needs a goal that the log has, and no other option" with scenarios {
  with_tool(() => {
    log = log_of("a,cart,1 a,done,2 a,receipt,3")
    command = "--format text --stop-at-goal"
    printed = run_command("{command} --goal " + each("done", "done\u{a0}"), input: log).stdout
    expect printed.lines()[..3] == [
      "1 session, 2 events, 1 reached done (100.0%)",
      "Showing 2 of 2 steps and 3 of 3 moves",
      "Rows left out: 0 dropped, 0 ignored, 1 after the goal",
    ]
    expect run_command("{command} --goal paid", input: log)
      == refused(2, `--goal: the log has no step called "paid"`)

    without_goal = run_command(command, input: log)
    expect without_goal.exit_code == 2 and without_goal.stdout == ""
    expect without_goal.stderr.contains("--stop-at-goal needs --goal")
  })
}

test "a rule that applies to no row gets a warning, and the map is still given" with scenarios {
  with_tool(() => {
    write_file("rules.txt", "rename basket => cart\nrename cart => (end)\nignore ping\ndrop pin*\n")
    log = log_of("a,quit,7 a,basket,7 a,ping,2 b,cart,4")
    expect run_command("--format text -d 100 --rules rules.txt", input: log) == CommandResult {
      stdout: """
        2 sessions, 3 events
        Showing 3 of 3 steps and 5 of 5 moves
        Rows left out: 0 dropped, 1 ignored, 0 after the goal

        Step     Sessions  Repeats  Visits  Shown  Hidden
        (start)         2        0       2      2       0
        "(end)"         1        0       1      1       0
        cart            1        0       1      1       0
        quit            1        0       1      1       0

        From     To       Count
        (start)  "(end)"      1
        (start)  cart         1
        "(end)"  (end)        1
        cart     quit         1
        quit     (end)        1

        """,
      stderr: "checkout-paths: warning: --rules: line 4: this rule applies to no row\n",
    }
  })
}

test "each unused rule's warning comes before a refusal that it may explain" with scenarios {
  with_tool(() => {
    write_file("rules.txt", "rename /Order/* => done\nignore ping\n\ndrop robots")
    expect run_command("--rules rules.txt --goal done", input: log_of("a,/order/7,1 a,ping,2"))
      == CommandResult {
        exit_code: 2,
        stderr: """
          checkout-paths: warning: --rules: line 1: this rule applies to no row
          checkout-paths: warning: --rules: line 4: this rule applies to no row
          checkout-paths: --goal: the rules leave no step called "done"

          """,
      }
  })
}

test "a rules file that's bad or can't be read is refused" with scenarios {
  with_tool(() => {
    write_file("rules.txt", "# pages\n\nrename /p/* =>\nignore ping\n")
    expect run_command("--format text --rules rules.txt", input: log_of("a,cart,1"))
      == refused(2, "--rules: line 3: the name is empty")
    expect run_command("log.csv --rules x") == refused(2, `"x": no such file or folder`)
  })
}

test "the rules are never overwritten, even if there are none" with scenarios {
  with_tool(() => {
    text = each("", "ignore cart\n")
    write_file("rules.txt", text)
    expect run_command("log.csv --rules rules.txt --out " + each("rules.txt", "./rules.txt"))
      == refused(2, "--out would overwrite the rules")
    expect read_file("rules.txt") == text
  })
}

test "a row that would be left out is still checked" with scenarios {
  with_tool(() => {
    write_file("rules.txt", each("ignore ping\n", "drop ping\n"))
    log = log_of("a,cart,1 a,pay,2 a,ping,soon")
    expect run_command("--format text --rules rules.txt", input: log)
      == refused(1, `line 4: "soon" isn't a time like 2027-01-07T09:30:00Z, or a number`)
  })
}

test "there's no map if no event remains, or none that remains is the goal" with scenarios {
  with_tool(() => {
    write_file("rules.txt", "rename cart => basket\ndrop robots\nignore ping")
    left_out = "Rows left out: 2 dropped, 1 ignored, 0 after the goal"
    rows = "bot,robots,1 bot,cart,2 a,ping,1"
    expect run_command("--rules rules.txt" + each("", " --goal basket"), input: log_of(rows))
      == refused(1, "no event remains. {left_out}")

    goal = each("cart", "basket", "robots", "ping")
    expect run_command("--rules rules.txt --goal {goal}", input: log_of("{rows} a,pay,2"))
      == refused(2, "--goal: the rules leave no step called \"{goal}\"")
  })
}

test "--min hides the arrows and loops below a count, and no ending" with scenarios {
  with_tool(() => {
    shop = Shop.of([
      (3, "cart address payment done"),
      (2, "cart payment done"),
      (1, "cart cart address"),
      (1, "address payment payment payment payment done"),
    ])
    expect run_command("--min 3 --format text", input: shop.csv()) == CommandResult {
      stdout: """
        7 sessions, 27 events
        Showing 4 of 4 steps and 30 of 34 moves

        Step     Sessions  Repeats  Visits  Shown  Hidden
        (start)         7        0       7      6       1
        payment         6        3       9      9       0
        cart            6        1       7      4       3
        done            6        0       6      6       0
        address         5        0       5      5       0

        From     To       Count
        (start)  cart         6
        done     (end)        6
        payment  done         6
        address  payment      4
        cart     address      4
        payment  payment      3
        address  (end)        1

        """,
    }

    expect run_command("--min 2 --format text", input: shop.csv()) == CommandResult {
      stdout: """
        7 sessions, 27 events
        Showing 4 of 4 steps and 32 of 34 moves

        Step     Sessions  Repeats  Visits  Shown  Hidden
        (start)         7        0       7      6       1
        payment         6        3       9      9       0
        cart            6        1       7      6       1
        done            6        0       6      6       0
        address         5        0       5      5       0

        From     To       Count
        (start)  cart         6
        done     (end)        6
        payment  done         6
        address  payment      4
        cart     address      4
        payment  payment      3
        cart     payment      2
        address  (end)        1

        """,
    }
  })
}

test "--min 1 hides nothing" with scenarios {
  with_tool(() => {
    shop = Shop.of([(10, "cart address payment"), (9, "cart payment"), (1, "address payment")])
    expect run_command("--min 1 --format text", input: shop.csv()) == CommandResult {
      stdout: """
        20 sessions, 50 events
        Showing 3 of 3 steps and 70 of 70 moves

        Step     Sessions  Repeats  Visits  Shown  Hidden
        (start)        20        0      20     20       0
        payment        20        0      20     20       0
        cart           19        0      19     19       0
        address        11        0      11     11       0

        From     To       Count
        payment  (end)       20
        (start)  cart        19
        address  payment     11
        cart     address     10
        cart     payment      9
        (start)  address      1

        """,
    }
  })
}

test "--min leaves the goal's columns and the pairs as they are" with scenarios {
  with_tool(() => {
    shop = Shop.of([
      (4, "cart address delivery paid"),
      (2, "cart delivery address paid"),
      (1, "cart address"),
      (1, "cart address delivery paid cart"),
    ])
    expect run_command("--min 3 --format text --goal paid", input: shop.csv()) == CommandResult {
      stdout: """
        8 sessions, 31 events, 7 reached paid (87.5%)
        Showing 4 of 4 steps and 32 of 39 moves

        Step      Sessions  Repeats  Visits  Shown  Hidden  Finished  Left
        (start)          8        0       8      8       0         0     0
        cart             8        1       9      7       2         1     0
        address          8        0       8      6       2         0     1
        delivery         7        0       7      5       2         0     0
        paid             7        0       7      6       1         6     0

        From      To        Count
        (start)   cart          8
        cart      address       6
        paid      (end)         6
        address   delivery      5
        delivery  paid          5
        address   (end)         1
        cart      (end)         1

        Either order  And       This way  Swapped
        address       delivery         5        2

        """,
    }
  })
}

test "--min goes by the counts that the rules leave" with scenarios {
  with_tool(() => {
    write_file("rules.txt", "rename /p/* => product\nignore ping\n")
    shop = Shop.of([
      (1, "/p/1 /p/2 cart pay"),
      (1, "/p/3 ping /p/3 cart cart pay"),
      (1, "/p/1 cart pay"),
      (1, "/p/2 pay"),
      (1, "/p/4 ping pay"),
    ])
    expect run_command("--min 2 --format text --rules rules.txt", input: shop.csv())
      == CommandResult {
        stdout: """
          5 sessions, 16 events
          Showing 3 of 3 steps and 20 of 21 moves
          Rows left out: 0 dropped, 2 ignored, 0 after the goal

          Step     Sessions  Repeats  Visits  Shown  Hidden
          (start)         5        0       5      5       0
          product         5        2       7      7       0
          pay             5        0       5      5       0
          cart            3        1       4      3       1

          From     To       Count
          (start)  product      5
          pay      (end)        5
          cart     pay          3
          product  cart         3
          product  pay          2
          product  product      2

          """,
      }
  })
}

test "--min doesn't draw an arrow to a hidden step" with scenarios {
  with_tool(() => {
    shop = Shop.of([
      (4, "cart address payment"),
      (2, "cart help address payment"),
      (1, "cart address help"),
      (1, "cart payment payment"),
    ])
    expect run_command("--min 2 --format text --steps 3", input: shop.csv()) == CommandResult {
      stdout: """
        8 sessions, 26 events
        Showing 3 of 4 steps and 26 of 34 moves
        Sessions that end at hidden steps: 1

        Step     Sessions  Repeats  Visits  Shown  Hidden
        (start)         8        0       8      8       0
        cart            8        0       8      5       3
        payment         7        1       8      7       1
        address         7        0       7      6       1

        From     To       Count
        (start)  cart         8
        payment  (end)        7
        address  payment      6
        cart     address      5

        """,
    }
  })
}

test "--min draws a rare step's strongest routes, though they're below its count" with scenarios {
  with_tool(() => {
    shop = Shop.of([(5, "cart pay"), (2, "cart help pay"), (1, "cart help"), (1, "pay")])
    expect run_command("--min 5 --format text", input: shop.csv()) == CommandResult {
      stdout: """
        9 sessions, 19 events
        Showing 3 of 3 steps and 27 of 28 moves

        Step     Sessions  Repeats  Visits  Shown  Hidden
        (start)         9        0       9      8       1
        cart            8        0       8      8       0
        pay             8        0       8      8       0
        help            3        0       3      3       0

        From     To     Count
        (start)  cart       8
        pay      (end)      8
        cart     pay        5
        cart     help       3
        help     pay        2
        help     (end)      1

        """,
    }
  })
}

test "--min keeps a step's usual way in, though a rarer way connects it" with scenarios {
  with_tool(() => {
    shop = Shop.of([
      (5, "cart payment confirmed"),
      (3, "cart wallet confirmed"),
      (1, "cart help wallet confirmed"),
      (1, "cart cart confirmed"),
    ])
    expect run_command("--min 5 --format text", input: shop.csv()) == CommandResult {
      stdout: """
        10 sessions, 31 events
        Showing 5 of 5 steps and 39 of 41 moves

        Step       Sessions  Repeats  Visits  Shown  Hidden
        (start)          10        0      10     10       0
        cart             10        1      11      9       2
        confirmed        10        0      10     10       0
        payment           5        0       5      5       0
        wallet            4        0       4      4       0
        help              1        0       1      1       0

        From       To         Count
        (start)    cart          10
        confirmed  (end)         10
        cart       payment        5
        payment    confirmed      5
        wallet     confirmed      4
        cart       wallet         3
        cart       help           1
        help       wallet         1

        """,
    }
  })
}

test "--min keeps a step's usual way out, though someone left there" with scenarios {
  with_tool(() => {
    shop = Shop.of([
      (5, "cart payment confirmed"),
      (4, "cart wallet confirmed"),
      (1, "cart wallet"),
      (1, "cart wallet payment confirmed"),
    ])
    expect run_command("--min 5 --format text --goal confirmed", input: shop.csv())
      == CommandResult {
        stdout: """
          11 sessions, 33 events, 10 reached confirmed (90.9%)
          Showing 4 of 4 steps and 43 of 44 moves

          Step       Sessions  Repeats  Visits  Shown  Hidden  Finished  Left
          (start)          11        0      11     11       0         0     0
          cart             11        0      11     11       0         0     0
          confirmed        10        0      10     10       0        10     0
          payment           6        0       6      6       0         0     0
          wallet            6        0       6      5       1         0     1

          From       To         Count
          (start)    cart          11
          confirmed  (end)         10
          cart       wallet         6
          payment    confirmed      6
          cart       payment        5
          wallet     confirmed      4
          wallet     (end)          1

          """,
      }
  })
}

test "--min keeps the usual ways in when one odd session connects the same steps" with scenarios {
  with_tool(() => {
    shop = Shop.of([
      (4, "home cart payment"),
      (3, "search cart payment"),
      (1, "home"),
      (1, "search"),
      (1, "email payment help cart"),
    ])
    expect run_command("--min 6 --format text", input: shop.csv()) == CommandResult {
      stdout: """
        10 sessions, 27 events
        Showing 6 of 6 steps and 37 of 37 moves

        Step     Sessions  Repeats  Visits  Shown  Hidden
        (start)        10        0      10     10       0
        cart            8        0       8      8       0
        payment         8        0       8      8       0
        home            5        0       5      5       0
        search          4        0       4      4       0
        email           1        0       1      1       0
        help            1        0       1      1       0

        From     To       Count
        cart     payment      7
        payment  (end)        7
        (start)  home         5
        (start)  search       4
        home     cart         4
        search   cart         3
        (start)  email        1
        cart     (end)        1
        email    payment      1
        help     cart         1
        home     (end)        1
        payment  help         1
        search   (end)        1

        """,
    }
  })
}

test "--min 1 gives the same picture and tables as --detail 100" (
  journeys: Journeys,
  step_count: samples.Few,
) with scenarios {
  log = Shop(journeys).csv()
  command = "--steps {step_count + 1} --format {each("svg", "text")}"
  with_tool(() => {
    expect run_command("{command} --min 1", input: log)
      == run_command("{command} --detail 100", input: log)
  })
}

test "--min 1 has the heading of --detail 100 when every arrow is protected" with scenarios {
  with_tool(() => {
    log = log_of("a,cart,1 b,help,1")
    expect run_command("--steps 1 --min 1", input: log)
      == run_command("--steps 1 -d 100", input: log)
  })
}

test "a bad --min is refused, and so is --min with any --detail" with scenarios {
  with_tool(() => {
    for least in ["0", "-1", "1.5", "many", "9223372036854775808"] {
      refusal = run_command("log.csv --min {least} --format text")
      expect refusal.exit_code == 2 and refusal.stdout == "" and refusal.stderr.contains("--min")
    }

    for both in ["--min 1 --detail 90", "--min 1 --detail 100", "-d 0 --min 5"] {
      expect run_command("log.csv {both} --format text")
        == refused(2, "--min can't be used with --detail (see --help)")
    }
  })
}

test "a second --rules is refused, and doesn't take the place of the first" with scenarios {
  with_tool(() => {
    write_file("bots.rules", "drop /robots.txt\n")
    write_file("names.rules", "rename /p/* => product\n")
    log = log_of("s1,/p/1,1 s1,cart,2 s2,/robots.txt,1 s2,/p/2,2")
    expect run_command("--rules bots.rules --rules names.rules --format text", input: log)
      == refused(2, "--rules was given twice (see --help)")
  })
}

test "any option that's given twice is refused by name, however it's written" with scenarios {
  with_tool(() => {
    for (twice, name) in [
      ("--out saved --out other", "--out"),
      ("-o saved --out=saved", "--out"),
      ("--out saved -o other", "--out"),
      ("--format svg --format svg", "--format"),
      ("-d 0 --detail 100", "--detail"),
      ("--min 2 --min 3", "--min"),
      ("--steps 40 --steps 2", "--steps"),
      ("--goal done --goal cart", "--goal"),
      ("--gap 1 --gap 60", "--gap"),
      ("--stop-at-goal --goal done --stop-at-goal", "--stop-at-goal"),
      ("--session-column id --session-column session", "--session-column"),
      ("--step-column page --step-column step", "--step-column"),
      ("--time-column when --time-column time", "--time-column"),
    ] {
      expect run_command("log.csv {twice}") == refused(2, "{name} was given twice (see --help)")
    }

    expect read_file("saved") == "old" and read_file("other") is none
  })
}

test "--out saves what would be printed" with scenarios {
  with_tool(() => {
    expect run_command("log.csv --out saved") == CommandResult {}
    expect read_file("saved") == run_command("log.csv").stdout
  })
}

test "whatever fails, the saved map is the old one or the new one" with scenarios {
  with_tool(() => check_all_or_nothing("log.csv --out saved"))
}

test "each kind of trouble has its exit code, and leaves the files alone" with scenarios {
  with_tool(() => {
    expect run_command("--out saved", input: "session,step,time\na,,1\n")
      == refused(1, "line 2: the step is blank")
    expect run_command("x") == refused(2, `"x": no such file or folder`)
    expect run_command("log.csv --out ./log.csv") == refused(2, "--out would overwrite the log")
    expect run_command("log.csv --detail 101").exit_code == 2
    expect run_command("log.csv --steps 0").exit_code == 2
    for gap in ["0", "-1", "1.5", "30m", "9223372036854775808"] {
      expect run_command("log.csv --gap {gap}").exit_code == 2
    }

    expect run_command("log.csv --steps 9223372036854775807") == run_command("log.csv")
    expect run_command("log.csv --out nowhere/map").exit_code == 3
    expect read_file("saved") == "old" and read_file("log.csv") == small_log
  })
}

test "a file that the events came from is never replaced, however they arrive" (
  rows: Rows,
  later: List<Row>,
) with scenarios {
  with_tool(() => {
    // The file may have more rows than were read, as when the log is still growing.
    log = samples.csv_of(rows + later)
    write_file("events.csv", log)
    command = each("", "- ", "events.csv ") + "--out " + each("events.csv", "./events.csv")
    expect run_command(command, input: samples.csv_of(rows))
      == refused(2, "--out would overwrite the log")
    expect read_file("events.csv") == log
  })
}

test "a log isn't replaced by the map of some of its rows" with scenarios {
  with_tool(() => {
    log = log_of("s1,cart,1 s1,help,2 s1,payment,3 s2,cart,1 s2,payment,2")
    write_file("log.csv", log)
    expect run_command("--out log.csv", input: log.replace("s1,help,2\n", ""))
      == refused(2, "--out would overwrite a log")
    expect read_file("log.csv") == log
  })
}

test "another day's log isn't replaced, though its header is written differently" with scenarios {
  with_tool(() => {
    monday = "Time;Visit;Step;device\r\n1;a;cart;phone\r\n"
    write_file("mon.csv", monday)
    write_file("tue.csv", "visit,step,time\nb,cart,1\nb,payment,2\n")
    expect run_command("tue.csv --out mon.csv --session-column visit")
      == refused(2, "--out would overwrite a log")
    expect read_file("mon.csv") == monday
  })
}

// A way to write a header, which may or may not have the columns that a run asks for.
data Header {
  cells: [samples.Few; 3],
  separator: samples.Few,
  start: samples.Few,
  extra: samples.Few,
}

fn Header.line(self, session_column: Str) -> Text {
  separator = [",", ";", "\t", "|", ",", " "][@separator]
  var cells: List<Text> = [session_column, "step", "time"]
  for at, style in @cells {
    name = copy cells[at]
    cells[at] = match style {
      0..=1 => name
      2 => name.upper_ascii()
      3 => "\"{name}\""
      4 => "\u{a0}{name} "
      else => "{name}s"
    }
  }

  // Two of these are longer than a file's first block, and one of those has line breaks in it.
  extra: List<Text> = [
    "",
    "device",
    "step",
    "\"a \"\"b\"\"\n\"",
    "é".repeat(5000),
    "\"{"a\n".repeat(5000)}\"",
  ]
  cells.insert(@start % 4, extra[@extra])
  cells.swap(0, @separator % 4)
  ["", "\u{feff}", "\n", "\u{feff}\r\n\r\n", "\n".repeat(9000), "#\n"][@start]
    + cells.join(separator)
}

test "--out is refused just if it begins with a header that this run would accept" (
  header: Header,
  rows: Rows,
) with scenarios {
  column = each("session", "visit")
  line = header.line(column)
  below = each(concat([""]), concat(["\n1,2,3,4\n"]), concat(["\r\n\"", [u8(0xff)]]))
  asked = each("session", "visit")
  command = "--session-column {asked}"
  input = samples.csv_of(rows).replace("session", asked)
  with_tool(() => {
    // By itself, a header that's accepted gets as far as this refusal.
    is_accepted = run_command(command, input: line) == refused(1, "line 1: the log has no events")
    write_file("saved", concat([line, below]))
    outcome = run_command("{command} --out saved", input: input)
    if is_accepted {
      expect outcome == refused(2, "--out would overwrite a log")
      expect read_file_bytes("saved") == concat([line, below])
    } else {
      expect outcome == CommandResult {}
        and read_file("saved") == run_command(command, input: input).stdout
    }
  })
}

test "an earlier map is replaced, however the events arrive" (rows: Rows) with scenarios {
  with_tool(() => {
    log = samples.csv_of(rows)
    write_file("events.csv", log)
    write_file("saved", each("", run_command("log.csv --format " + each("svg", "text")).stdout))
    expect run_command(each("", "events.csv ") + "--out saved", input: log) == CommandResult {}
    expect read_file("saved") == run_command("events.csv").stdout
  })
}

test "a reader that goes away ends the tool with 141" with scenarios {
  with_tool(() => {
    process = start_command("log.csv")
    process.close_output()
    expect process.wait_for_exit(1m) == 141
  })
}

// Finds the step that comes next in the same session by looking at every row.
fn step_after(rows: [Row], at: Int) -> Text {
  var next: Int? = none
  for other, row in rows {
    is_later = row.session == rows[at].session and (row.time, other) > (rows[at].time, at)
    if is_later and (next is not some(best) or row.time < rows[best].time) { next = other }
  }

  if next is some(best) { "s{rows[best].step}" } else { "(end)" }
}

test "at full detail, the printed arrows match a plain count of the rows" (drawn: Rows)
    with scenarios {
  written = samples.in_some_order(drawn)
  rows = samples.right_way_up(written)
  var counts = Map<Text, Int>()
  for at, row in rows {
    counts.increment("s{row.step} {step_after(rows, at)}")
    is_first = not rows[..at].any(other => other.session == row.session and other.time <= row.time)
      and not rows.any(other => other.session == row.session and other.time < row.time)
    if is_first { counts.increment("(start) s{row.step}") }
  }

  with_tool(() => {
    printed = run_command("--format text --detail 100", input: samples.csv_of(written)).stdout
    arrows =
      printed.split_text("\n\n").list()[2].lines()[1..].map(line => line.words().list().join(" "))
    expect arrows.sorted() == counts.map((move, count) => "{move} {count}").sorted()
  })
}

test "the options give the map of a log that a script had cleaned, and count every other row" (
  drawn: Rows,
  settings: Settings,
  step_count: samples.Few,
) with scenarios {
  rows = samples.in_some_order(drawn)
  cleaned = settings.clean(rows)
  command = "--format text {each("-d 100", "--min 2")} --steps {step_count + 1}"
  with_tool(() => {
    write_file("rules.txt", settings.rules_file())
    got = run_command(command + settings.options(), input: samples.csv_of(rows))
    expected = run_command(command + settings.goal_option(), input: cleaned.csv)
    expect got.exit_code == expected.exit_code

    line = "Rows left out: {cleaned.dropped} dropped, {cleaned.ignored} ignored, "
      + "{cleaned.after_goal} after the goal"
    expect got.stdout == match expected.stdout.cut_text("\n\n") {
      (heading, some(tables)) if cleaned.events < rows.size => "{heading}\n{line}\n\n{tables}"
      else => expected.stdout
    }

    expect got.stderr.lines().filter(message => message.contains("warning")).join("\n")
      == settings.unused_lines(rows)
        .map(
          number => "checkout-paths: warning: --rules: line {number}: this rule applies to no row"
        )
        .join("\n")
  })
}

test "whatever the options, an oldest-first log gives the same map upside down" (
  rows: Rows,
  settings: Settings,
) with scenarios {
  // Some id has to have two different times, though both of those rows may be left out.
  both_times = [Row { ..rows[0], time: 0 }, Row { ..rows[0], time: 5 }]
  oldest_first = (rows + both_times).sorted_by(row => row.time)
  with_tool(() => {
    write_file("rules.txt", settings.rules_file())
    command = "--format text -d 100" + settings.options()
    expect run_command(command, input: samples.csv_of(oldest_first.reversed()))
      == run_command(command, input: samples.csv_of(oldest_first))
  })
}
