// The options that thin the map: --detail, --min and --steps.
import server/scenarios { CommandResult, run_command, write_file }
import /src/main { with_tool }
import /src/samples { Rows, csv_with }
import /src/shops { Journeys, Shop }

const retry_picture: Str = embed "retry.svg"

test "--detail adds the busiest arrows until they carry its share, and keeps a rare loop"
    with scenarios {
  with_tool(() => {
    shop = Shop.of([
      (9, "cart address payment"),
      (1, "cart address address payment"),
      (3, "cart payment"),
      (1, "address payment"),
    ])
    expect run_command("--format text --detail 75", input: shop.csv()) == CommandResult {
      stdout: """
        14 sessions, 39 events
        Showing 3 of 3 steps and 52 of 53 moves

        Step     Sessions  Repeats  Visits  Shown  Hidden
        (start)        14        0      14     13       1
        payment        14        0      14     14       0
        cart           13        0      13     13       0
        address        11        1      12     12       0

        From     To       Count
        payment  (end)       14
        (start)  cart        13
        address  payment     11
        cart     address     10
        cart     payment      3
        address  address      1

        """,
    }
  })
}

test "the default detail shows equally busy arrows together" with scenarios {
  with_tool(() => {
    shop = Shop.of([
      (10, "cart address payment"),
      (8, "cart payment"),
      (1, "address payment"),
      (1, "payment"),
    ])
    expect run_command("--format text", input: shop.csv()) == CommandResult {
      stdout: """
        20 sessions, 49 events
        Showing 3 of 3 steps and 69 of 69 moves

        Step     Sessions  Repeats  Visits  Shown  Hidden
        (start)        20        0      20     20       0
        payment        20        0      20     20       0
        cart           18        0      18     18       0
        address        11        0      11     11       0

        From     To       Count
        payment  (end)       20
        (start)  cart        18
        address  payment     11
        cart     address     10
        cart     payment      8
        (start)  address      1
        (start)  payment      1

        """,
    }
  })
}

test "--steps adds the busier of two steps that would connect the others" with scenarios {
  with_tool(() => {
    shop = Shop.of([(2, "home cart cart cart"), (1, "email cart cart cart")])
    expect run_command("--format text --steps 1", input: shop.csv()) == CommandResult {
      stdout: """
        3 sessions, 12 events
        Showing 2 of 3 steps and 13 of 15 moves

        Step     Sessions  Repeats  Visits  Shown  Hidden
        (start)         3        0       3      2       1
        cart            3        6       9      9       0
        home            2        0       2      2       0

        From     To     Count
        cart     cart       6
        cart     (end)      3
        (start)  home       2
        home     cart       2

        """,
    }
  })
}

test "--min hides the arrows and loops below a count, and no ending" with scenarios {
  with_tool(() => {
    shop = Shop.of([
      (3, "cart address payment done"),
      (2, "cart payment done"),
      (1, "cart cart address"),
      (1, "address payment payment payment payment done"),
    ])
    expect run_command("--min 3 --format text", input: shop.csv()) == CommandResult {
      stdout: """
        7 sessions, 27 events
        Showing 4 of 4 steps and 30 of 34 moves

        Step     Sessions  Repeats  Visits  Shown  Hidden
        (start)         7        0       7      6       1
        payment         6        3       9      9       0
        cart            6        1       7      4       3
        done            6        0       6      6       0
        address         5        0       5      5       0

        From     To       Count
        (start)  cart         6
        done     (end)        6
        payment  done         6
        address  payment      4
        cart     address      4
        payment  payment      3
        address  (end)        1

        """,
    }

    expect run_command("--min 2 --format text", input: shop.csv()) == CommandResult {
      stdout: """
        7 sessions, 27 events
        Showing 4 of 4 steps and 32 of 34 moves

        Step     Sessions  Repeats  Visits  Shown  Hidden
        (start)         7        0       7      6       1
        payment         6        3       9      9       0
        cart            6        1       7      6       1
        done            6        0       6      6       0
        address         5        0       5      5       0

        From     To       Count
        (start)  cart         6
        done     (end)        6
        payment  done         6
        address  payment      4
        cart     address      4
        payment  payment      3
        cart     payment      2
        address  (end)        1

        """,
    }
  })
}

test "--min 1 hides nothing" with scenarios {
  with_tool(() => {
    shop = Shop.of([(10, "cart address payment"), (9, "cart payment"), (1, "address payment")])
    expect run_command("--min 1 --format text", input: shop.csv()) == CommandResult {
      stdout: """
        20 sessions, 50 events
        Showing 3 of 3 steps and 70 of 70 moves

        Step     Sessions  Repeats  Visits  Shown  Hidden
        (start)        20        0      20     20       0
        payment        20        0      20     20       0
        cart           19        0      19     19       0
        address        11        0      11     11       0

        From     To       Count
        payment  (end)       20
        (start)  cart        19
        address  payment     11
        cart     address     10
        cart     payment      9
        (start)  address      1

        """,
    }
  })
}

test "--min leaves the goal's columns and the pairs as they are" with scenarios {
  with_tool(() => {
    shop = Shop.of([
      (4, "cart address delivery paid"),
      (2, "cart delivery address paid"),
      (1, "cart address"),
      (1, "cart address delivery paid cart"),
    ])
    expect run_command("--min 3 --format text --goal paid", input: shop.csv()) == CommandResult {
      stdout: """
        8 sessions, 31 events, 7 reached paid (87.5%)
        Showing 4 of 4 steps and 32 of 39 moves

        Step      Sessions  Repeats  Visits  Shown  Hidden  Finished  Left
        (start)          8        0       8      8       0         0     0
        cart             8        1       9      7       2         1     0
        address          8        0       8      6       2         0     1
        delivery         7        0       7      5       2         0     0
        paid             7        0       7      6       1         6     0

        From      To        Count
        (start)   cart          8
        cart      address       6
        paid      (end)         6
        address   delivery      5
        delivery  paid          5
        address   (end)         1
        cart      (end)         1

        Either order  And       This way  Swapped
        address       delivery         5        2

        """,
    }
  })
}

test "--min goes by the counts that the rules leave" with scenarios {
  with_tool(() => {
    write_file("rules.txt", "rename /p/* => product\nignore ping\n")
    shop = Shop.of([
      (1, "/p/1 /p/2 cart pay"),
      (1, "/p/3 ping /p/3 cart cart pay"),
      (1, "/p/1 cart pay"),
      (1, "/p/2 pay"),
      (1, "/p/4 ping pay"),
    ])
    expect run_command("--min 2 --format text --rules rules.txt", input: shop.csv())
      == CommandResult {
        stdout: """
          5 sessions, 16 events
          Showing 3 of 3 steps and 20 of 21 moves
          Rows left out: 0 dropped, 2 ignored, 0 after the goal

          Step     Sessions  Repeats  Visits  Shown  Hidden
          (start)         5        0       5      5       0
          product         5        2       7      7       0
          pay             5        0       5      5       0
          cart            3        1       4      3       1

          From     To       Count
          (start)  product      5
          pay      (end)        5
          cart     pay          3
          product  cart         3
          product  pay          2
          product  product      2

          """,
      }
  })
}

test "--min doesn't draw an arrow to a hidden step" with scenarios {
  with_tool(() => {
    shop = Shop.of([
      (4, "cart address payment"),
      (2, "cart help address payment"),
      (1, "cart address help"),
      (1, "cart payment payment"),
    ])
    expect run_command("--min 2 --format text --steps 3", input: shop.csv()) == CommandResult {
      stdout: """
        8 sessions, 26 events
        Showing 3 of 4 steps and 26 of 34 moves
        Sessions that end at hidden steps: 1

        Step     Sessions  Repeats  Visits  Shown  Hidden
        (start)         8        0       8      8       0
        cart            8        0       8      5       3
        payment         7        1       8      7       1
        address         7        0       7      6       1

        From     To       Count
        (start)  cart         8
        payment  (end)        7
        address  payment      6
        cart     address      5

        """,
    }
  })
}

test "--min draws a rare step's strongest routes, though they're below its count" with scenarios {
  with_tool(() => {
    shop = Shop.of([(5, "cart pay"), (2, "cart help pay"), (1, "cart help"), (1, "pay")])
    expect run_command("--min 5 --format text", input: shop.csv()) == CommandResult {
      stdout: """
        9 sessions, 19 events
        Showing 3 of 3 steps and 27 of 28 moves

        Step     Sessions  Repeats  Visits  Shown  Hidden
        (start)         9        0       9      8       1
        cart            8        0       8      8       0
        pay             8        0       8      8       0
        help            3        0       3      3       0

        From     To     Count
        (start)  cart       8
        pay      (end)      8
        cart     pay        5
        cart     help       3
        help     pay        2
        help     (end)      1

        """,
    }
  })
}

test "--min keeps a step's usual way in, though a rarer way connects it" with scenarios {
  with_tool(() => {
    shop = Shop.of([
      (5, "cart payment confirmed"),
      (3, "cart wallet confirmed"),
      (1, "cart help wallet confirmed"),
      (1, "cart cart confirmed"),
    ])
    expect run_command("--min 5 --format text", input: shop.csv()) == CommandResult {
      stdout: """
        10 sessions, 31 events
        Showing 5 of 5 steps and 39 of 41 moves

        Step       Sessions  Repeats  Visits  Shown  Hidden
        (start)          10        0      10     10       0
        cart             10        1      11      9       2
        confirmed        10        0      10     10       0
        payment           5        0       5      5       0
        wallet            4        0       4      4       0
        help              1        0       1      1       0

        From       To         Count
        (start)    cart          10
        confirmed  (end)         10
        cart       payment        5
        payment    confirmed      5
        wallet     confirmed      4
        cart       wallet         3
        cart       help           1
        help       wallet         1

        """,
    }
  })
}

test "--min keeps a step's usual way out, though someone left there" with scenarios {
  with_tool(() => {
    shop = Shop.of([
      (5, "cart payment confirmed"),
      (4, "cart wallet confirmed"),
      (1, "cart wallet"),
      (1, "cart wallet payment confirmed"),
    ])
    expect run_command("--min 5 --format text --goal confirmed", input: shop.csv())
      == CommandResult {
        stdout: """
          11 sessions, 33 events, 10 reached confirmed (90.9%)
          Showing 4 of 4 steps and 43 of 44 moves

          Step       Sessions  Repeats  Visits  Shown  Hidden  Finished  Left
          (start)          11        0      11     11       0         0     0
          cart             11        0      11     11       0         0     0
          confirmed        10        0      10     10       0        10     0
          payment           6        0       6      6       0         0     0
          wallet            6        0       6      5       1         0     1

          From       To         Count
          (start)    cart          11
          confirmed  (end)         10
          cart       wallet         6
          payment    confirmed      6
          cart       payment        5
          wallet     confirmed      4
          wallet     (end)          1

          """,
      }
  })
}

test "--min keeps the usual ways in when one odd session connects the same steps" with scenarios {
  with_tool(() => {
    shop = Shop.of([
      (4, "home cart payment"),
      (3, "search cart payment"),
      (1, "home"),
      (1, "search"),
      (1, "email payment help cart"),
    ])
    expect run_command("--min 6 --format text", input: shop.csv()) == CommandResult {
      stdout: """
        10 sessions, 27 events
        Showing 6 of 6 steps and 37 of 37 moves

        Step     Sessions  Repeats  Visits  Shown  Hidden
        (start)        10        0      10     10       0
        cart            8        0       8      8       0
        payment         8        0       8      8       0
        home            5        0       5      5       0
        search          4        0       4      4       0
        email           1        0       1      1       0
        help            1        0       1      1       0

        From     To       Count
        cart     payment      7
        payment  (end)        7
        (start)  home         5
        (start)  search       4
        home     cart         4
        search   cart         3
        (start)  email        1
        cart     (end)        1
        email    payment      1
        help     cart         1
        home     (end)        1
        payment  help         1
        search   (end)        1

        """,
    }
  })
}

test "--min 1 gives the same picture and tables as --detail 100" (
  journeys: Journeys,
  step_count: samples.Few,
) with scenarios {
  log = Shop(journeys).csv()
  command = "--steps {step_count + 1} --format {each("svg", "text")}"
  with_tool(() => {
    expect run_command("{command} --min 1", input: log)
      == run_command("{command} --detail 100", input: log)
  })
}

test "--min 1 has the heading of --detail 100 when every arrow is protected" with scenarios {
  with_tool(() => {
    log = csv_with("a,cart,1 b,help,1")
    expect run_command("--steps 1 --min 1", input: log)
      == run_command("--steps 1 -d 100", input: log)
  })
}

test "--min 1 draws a whole picture of a retry, a loop, a goal and a hidden step" with scenarios {
  with_tool(() => {
    shop = Shop.of([(2, "cart pay declined pay"), (1, "cart cart"), (1, "help")])
    expect run_command("--min 1 --steps 3 --goal pay", input: shop.csv())
      == CommandResult { stdout: retry_picture }
  })
}
