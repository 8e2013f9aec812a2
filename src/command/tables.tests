// What the command prints of the goal, the endings, the steps' names and the pairs.
import server/scenarios { CommandResult, run_command }
import /src/main { refused, with_tool }
import /src/samples { csv_with }
import /src/shops { Shop }

test "the report for a small log" with scenarios {
  with_tool(() => {
    expect run_command("log.csv --format text --detail 0") == CommandResult {
      stdout: """
        4 sessions, 14 events
        Showing 4 of 4 steps and 15 of 18 moves

        Step     Sessions  Repeats  Visits  Shown  Hidden
        (start)         4        0       4      4       0
        cart            4        0       4      3       1
        payment         3        1       4      3       1
        address         3        0       3      2       1
        done            3        0       3      3       0

        From     To       Count
        (start)  cart         4
        done     (end)        3
        address  payment      2
        cart     address      2
        payment  done         2
        cart     (end)        1
        payment  payment      1

        Either order  And      This way  Swapped
        address       payment         2        1

        """,
    }
  })
}

test "--goal tells finishing from leaving, and is shown however rare it is" with scenarios {
  with_tool(() => {
    drawn = run_command("log.csv --goal done").stdout
    expect drawn.contains(each("3 reached done (75.0%)", ">3 finished<", ">1 left<"))

    rare = "session,step,time\na,cart,1\nb,cart,1\nc,cart,1\nc,done,2\n"
    expect not run_command("--steps 1", input: rare).stdout.contains(">done<")
    expect run_command("--steps 1 --goal done", input: rare).stdout.contains(">done<")
    expect run_command("log.csv --goal paid")
      == refused(2, `--goal: the log has no step called "paid"`)
  })
}

test "a buyer who goes on from the goal has finished, and hasn't left" with scenarios {
  with_tool(() => {
    drawn = run_command("--goal done", input: csv_with("a,cart,1 a,done,2 a,receipt,3")).stdout
    expect drawn.contains(">1 finished<") and not drawn.contains(" left<")

    log = csv_with(
      "a,cart,1 a,done,2 a,receipt,3 b,cart,1 b,done,2 b,cart,3 c,cart,1 d,cart,1 d,done,2 e,cart,1"
    )
    expect run_command("--format text -d 100 --goal done", input: log) == CommandResult {
      stdout: """
        5 sessions, 10 events, 3 reached done (60.0%)
        Showing 3 of 3 steps and 15 of 15 moves

        Step     Sessions  Repeats  Visits  Shown  Hidden  Finished  Left
        (start)         5        0       5      5       0         0     0
        cart            5        1       6      6       0         1     2
        done            3        0       3      3       0         1     0
        receipt         1        0       1      1       0         1     0

        From     To       Count
        (start)  cart         5
        cart     (end)        3
        cart     done         3
        done     (end)        1
        done     cart         1
        done     receipt      1
        receipt  (end)        1

        """,
    }
  })
}

test "the sessions that end at hidden steps are totaled" with scenarios {
  with_tool(() => {
    log = csv_with("a,cart,1 a,done,2 a,receipt,3 b,cart,1 b,done,2 c,cart,1 c,help,2 d,cart,1")
    expect run_command("--format text -d 100 --goal done --steps 2", input: log) == CommandResult {
      stdout: """
        4 sessions, 8 events, 2 reached done (50.0%)
        Showing 2 of 4 steps and 8 of 12 moves
        Sessions that end at hidden steps: 2

        Step     Sessions  Repeats  Visits  Shown  Hidden  Finished  Left
        (start)         4        0       4      4       0         0     0
        cart            4        0       4      3       1         0     1
        done            2        0       2      1       1         1     0

        From     To     Count
        (start)  cart       4
        cart     done       2
        cart     (end)      1
        done     (end)      1

        """,
    }
  })
}

test "there's no such total if sessions only pass through the hidden steps" with scenarios {
  with_tool(() => {
    log = csv_with("a,cart,1 a,help,2 a,pay,3 b,cart,1 b,pay,2")
    expect run_command("--format text -d 100 --steps 2", input: log) == CommandResult {
      stdout: """
        2 sessions, 5 events
        Showing 2 of 3 steps and 5 of 7 moves

        Step     Sessions  Repeats  Visits  Shown  Hidden
        (start)         2        0       2      2       0
        cart            2        0       2      1       1
        pay             2        0       2      2       0

        From     To     Count
        (start)  cart       2
        pay      (end)      2
        cart     pay        1

        """,
    }
  })
}

test "a step with the name of the start or the ending is put in quotes" with scenarios {
  with_tool(() => {
    log = csv_with("a,Start,1 a,(start),2 a,(end),3 b,start,1")
    expect run_command("--format text -d 100 --goal (end)", input: log) == CommandResult {
      stdout: """
        2 sessions, 4 events, 1 reached "(end)" (50.0%)
        Showing 4 of 4 steps and 6 of 6 moves

        Step       Sessions  Repeats  Visits  Shown  Hidden  Finished  Left
        (start)           2        0       2      2       0         0     0
        "(end)"           1        0       1      1       0         1     0
        "(start)"         1        0       1      1       0         0     0
        "Start"           1        0       1      1       0         0     0
        start             1        0       1      1       0         0     1

        From       To         Count
        (start)    "Start"        1
        (start)    start          1
        "(end)"    (end)          1
        "(start)"  "(end)"        1
        "Start"    "(start)"      1
        start      (end)          1

        """,
    }
  })
}

test "a pair is listed if a tenth swap it, and a retry isn't one" with scenarios {
  with_tool(() => {
    shop = Shop.of([
      (9, "address delivery"),
      (1, "delivery address"),
      (10, "gift note"),
      (1, "note gift"),
      (2, "pay declined pay"),
    ])
    expect run_command("--format text -d 100", input: shop.csv()) == CommandResult {
      stdout: """
        23 sessions, 48 events
        Showing 6 of 6 steps and 71 of 71 moves

        Step      Sessions  Repeats  Visits  Shown  Hidden
        (start)         23        0      23     23       0
        gift            11        0      11     11       0
        note            11        0      11     11       0
        address         10        0      10     10       0
        delivery        10        0      10     10       0
        pay              2        2       4      4       0
        declined         2        0       2      2       0

        From      To        Count
        (start)   gift         10
        gift      note         10
        note      (end)        10
        (start)   address       9
        address   delivery      9
        delivery  (end)         9
        (start)   pay           2
        declined  pay           2
        pay       (end)         2
        pay       declined      2
        (start)   delivery      1
        (start)   note          1
        address   (end)         1
        delivery  address       1
        gift      (end)         1
        note      gift          1

        Either order  And       This way  Swapped
        address       delivery         9        1

        """,
    }
  })
}
