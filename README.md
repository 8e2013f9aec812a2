# Checkout paths

This command reads a log of session events, and draws the paths that shoppers really take through a checkout. The map shows which step follows which, where people try again, and where they leave. Rare moves are hidden to keep it readable, but every step that you can see stays on a path from the start to an ending.

![The map of a made-up shop](examples/shop.svg)

## Running it
Build the program with `stet build`, which writes tmp/main. These commands then make up a log of 5,000 sessions, and draw the picture above.

    python3 examples/shop.py > tmp/shop.csv
    tmp/main tmp/shop.csv --goal confirmed --out tmp/shop.svg

A log is a CSV file with a row for each event. examples/small.csv has four sessions, and begins like this:

    session,step,time
    ann,cart,2027-01-05T09:00:00Z
    bo,cart,2027-01-05T09:00:20Z
    ann,address,2027-01-05T09:01:00Z

This command prints its map as tables, in place of a picture:

    $ tmp/main examples/small.csv --goal done --format text
    4 sessions, 14 events, 3 reached done (75.0%)
    Showing 4 of 4 steps and 18 of 18 moves

    Step     Sessions  Repeats  Visits  Shown  Hidden  Finished  Left
    (start)         4        0       4      4       0         0     0
    cart            4        0       4      4       0         0     1
    payment         3        1       4      4       0         0     0
    address         3        0       3      3       0         0     0
    done            3        0       3      3       0         3     0

    From     To       Count
    (start)  cart         4
    done     (end)        3
    address  payment      2
    cart     address      2
    payment  done         2
    address  done         1
    cart     (end)        1
    cart     payment      1
    payment  address      1
    payment  payment      1

    Either order  And      This way  Swapped
    address       payment         2        1

Three of the four shoppers finished, and the other left at the cart. One tried the payment twice, and one paid before giving an address.

With no file, the program reads the log from standard input. It exits with 1 for a bad log or if no event remains, 2 for a bad option, a bad rule or a file that it can't read, and 3 if it can't write the map.

| Option | What it does |
|-|-|
| `--goal STEP` | Names the step that completes a checkout. It's always shown, and a session that reaches it at any point has finished. |
| `--format text` | Gives the map as tables. |
| `-o`, `--out FILE` | Saves the map to a file. See "Saving the map". |
| `--steps N` | Shows the N busiest steps, 40 by default. See "Thinning the map" for this and the next two. |
| `-d`, `--detail N` | Draws fewer or more arrows, from 0 to 100. The default is 90. |
| `--min N` | Hides arrows whose counts are below N, a whole number from 1. It can't be used with `--detail`. |
| `--rules FILE` | Renames, ignores or drops rows. See "Cleaning a raw export" for this and the next two. |
| `--gap N` | Starts a new session after a pause of more than N seconds, a whole number from 1. If the times are numbers, N is in their unit. |
| `--stop-at-goal` | Ends each session at its first arrival at `--goal`. |
| `--session-column`, `--step-column`, `--time-column` | Give the columns' names, if yours differ. |

An option that's given twice is refused, so put all your rules in one file.

## The log
The log needs a header. Its rows can be in any order, and other columns are ignored. A time is RFC 3339, with or without its zone, or a number such as Unix time. Without `--gap`, all the rows that share an id are one session, however long it pauses.

A session's events at the same time are taken in the order of their rows, or from the bottom row up if the log is newest first. It's newest first if no id's time ever rises from one of its rows to its next, and at least one id's time falls.

A row with no session id is refused. That's a blank id, or `null`, `none`, `undefined`, `(not set)`, `\N` or `-`, ignoring case and the spaces around it.

## Reading the map
- A **move** is one step coming straight after another in the same session. An arrow's number is how many times its move was made.
- A step's **repeats** are visits by a session that had been there before. An orange **loop**, marked "again", counts those that came at once.
- A step's **ending** counts the sessions that ended there. With `--goal`, those that had reached the goal are **finished**, in green, and only the others have **left**, in red. The table of steps then has a column for each.
- A step's **hidden departures** are its moves that aren't drawn. With the arrows that leave the step, they add up to its visits.
- If any sessions end at hidden steps, the heading says how many. With the endings on the map, they add up to all the sessions.
- Purple arrows join a **pair** of steps that are done in **either order**. Some sessions first reach B straight from A, others first reach A straight from B, and the rarer order is at least a tenth of the two. So going back and forth, as in `payment, declined, payment`, makes no pair. The list below the map counts the sessions for each order.
- A step's name is put in double quotes if it's `Start`, `(start)` or `(end)`, or begins with a double quote, so that it can't pass for the start or the ending. Leave those quotes out of `--goal`.

### Going back
An arrow **goes back** if it points up the page. It's then orange, unless it joins a pair. Only an arrow that's on a circle of drawn arrows can go back. Two kinds of arrow matter most:
- An arrow is in the **usual order** if more than half of the sessions that reach both of its steps first reach them in that order, as with `cart → payment`.
- Any other arrow on a circle is a **retry** if more than half of its moves return to a step that their session had reached before, as with `declined → payment`.

The start is above every step. The other arrows then get their directions one at a time, in the order below. An arrow points the opposite way only if earlier ones have already put its steps the other way around.
1. Arrows in the usual order point down, busiest first. So one goes back only if it's on a circle of such arrows, and none of them is rarer.
2. Retries point up, busiest first.
3. Each step's **way in** points down, beginning with those nearest the start. That's the last arrow of the step's strongest route from the start, which the next section explains. Ways in also come first among equally busy arrows in 1 and 2.
4. The rest point down, busiest first.

## Thinning the map
Only `--steps` hides steps. It shows the busiest ones, the goal, and any others that it takes to connect them.

Some arrows are **protected**, which means that they're drawn however rare they are. These are each visible step's ending, and its **strongest routes** through visible steps, one from the start and one to an ending. A route is as strong as its rarest arrow. Loops are protected too, unless you use `--min`.

Any other arrow between visible steps is drawn if its count reaches the **cutoff**, which you choose in one of two ways:
- `--detail N` adds the busiest unprotected arrows until they carry N% of all those arrows' moves. Arrows with the same count are shown or hidden together. So 0 draws only the protected arrows, and 100 draws them all.
- `--min N` makes N the cutoff, and `--min 1` is the same as `--detail 100`. The counts are those that remain after cleaning. A step's repeats are given in full even if its loop is hidden.

## Cleaning a raw export
The file for `--rules` is UTF-8, with a rule on each line. Blank lines, and lines that begin with `#`, are skipped.

    rename /order/*/confirmed => confirmed
    ignore heartbeat*
    drop /robots.txt

A pattern has to match a row's whole step, and case matters. `*` stands for any run of characters, even none, and every other character stands for itself. A rename is split at its first `=>`, and lines, patterns and names lose the spaces around them. Only the first rule that matches a row applies, and a new name isn't matched again. Steps that end up with the same name are one step, and `--goal` goes by the new names. A rule that applies to no row gets a warning on standard error.

The work is done in this order:
1. Every row is checked, and all of them decide whether the log is newest first.
2. If a `drop` applies to a row, every row with that id is **dropped**.
3. `--gap` splits each id's events into sessions. Events that will be ignored still keep a session alive.
4. A row that an `ignore` applies to is **ignored**, so the events on either side of it follow each other directly. A session with no events left isn't counted.
5. `--stop-at-goal` leaves out each session's events **after the goal**.

The map and all its figures come from what remains. If any row was left out, the heading ends with a line like this:

    Rows left out: 3,000 dropped, 0 ignored, 1,212 after the goal

## Saving the map
`--out` saves the whole map or nothing. So that a slip can't cost you a log or your rules, it refuses to replace these files:
- It refuses the log or the rules that this run read, and any file that begins with all that was read of one, even a copy.
- It refuses any ordinary file that begins with a header which this run would accept for a log, even if the file has no rows, bad rows or bytes that aren't UTF-8.
- It refuses a file that isn't empty and can't be read, since that may be a log.

It does replace a log that this run couldn't read as it is, such as one with no header, with other names for its columns, or that's compressed or in UTF-16. It also replaces rules that were changed on their way through a pipe.

## Limits
There are two known bugs:
- A rules file whose lines end in a bare CR is read as one line, so it loses its rules, and there may be no warning.
- An event in a leap second can be put after a later one.

Some bad logs pass for good ones, with no warning:
- Two stray quotes swallow the rows between them. A last row that's cut short can give a wrong time or a new step. Overlapping exports invent repeats.
- Times in mixed units, such as seconds among milliseconds, put steps out of order. So does a stand-in for a missing time, such as `0`, or a clock change in times with no zone.
- `--gap` takes a time like 20270107095959 as a plain number, so the turn of an hour looks like a long pause.
- Events at the same time can be reversed if an export has shuffled them, or if one row of a newest-first log is out of place.
- Other stand-ins for a missing id, such as `0` or `unknown`, join their shoppers into one session.

The map can mislead:
- A few sessions that begin in the middle of a retry can make its steps a pair.
- A pair is missed if other steps come between its two. One of its arrows can then go back, though nobody returned to a step.
- The goal's share can round to 100.0% or 0.0%, though the counts beside it are right.
- One long name makes the picture very wide.
- `--steps` and `--min` aren't hard limits, since no step may be stranded. So a crawler can fill the map, and a `drop` rule or a lower `--steps` can leave its pages out.

Some runs are large or slow:
- The whole log is held in memory. A log of 8.5 million events (360 MB) took 3 seconds and 1 GB.
- Thousands of rules are slow. Fifty rules on three million different addresses took 5 seconds and 800 MB, but 5,000 rules on one million took up to 46 seconds.
- Dense pictures are slow to lay out. Tangled maps of 1,000 steps have taken from 17 to 63 seconds, and 200 steps with random moves between them took over 100. A crawler's 153,000 steps took 7 seconds as a picture, and a second as tables.

## What's proved, and what's tested
The proofs run from the log's text, and the rules once they've been read, to the map's steps, arrows and counts. They stop before the picture and the tables are written, and they don't say that a run gives a map at all, or how long it takes.

These are proved of the log, for every run that gives a map:
- No row is skipped, repeated or made up, and each is read from the columns that were named. A row is a CSV record, so lines inside a quoted cell aren't rows, even if the quotes were strays.
- Each row is counted exactly once, and for the right reason: as a visit, or as dropped, ignored or after the goal.
- Sessions are never mixed. Each follows one id's rows in order of time, crosses no pause that `--gap` splits, and only passes over ignored events.
- Events at the same time are ordered as "The log" says. So turning an oldest-first log upside down keeps each id's events in the same order, if some id has two different times.
- The sessions are exactly those that the work in "Cleaning a raw export" leaves, with their steps' new names. Only the first rule that matches a step applies to it.
- Without `--rules`, `--gap` and `--stop-at-goal`, each id is one session, with all of its rows.

These are proved of the counts:
- An arrow's count is exactly the number of times that its move was made inside those sessions, and it's never 0. Both of its ends are on the map.
- A step's visits are its events in those sessions, and its shown and hidden departures add up to its visits. A session counts once among those that reach a step, however often it comes back.
- Of the sessions that end at a step, those that had reached the goal are counted as finished, and the others as having left. For a visible step, the two add up to its ending. The endings on the map and those at hidden steps add up to all the sessions.

These are proved of what's shown:
- No two steps are given the same name, and none is given `Start`, `(start)` or `(end)`. Two names can still look alike when they're printed.
- The start, the goal and every visible step's ending are on the map. A step is only hidden if `--steps` others that are at least as busy are shown.
- With `--detail`, a move between visible steps is drawn just if it's protected or its count reaches the cutoff, which is one count for the whole map. `--detail 100` draws them all.
- A higher `--detail` keeps the same steps, and takes no arrow away.
- Every map has the steps and arrows of `--detail 0`, apart from loops below `--min`. `--min N` adds every other move between visible steps, or from the start, whose count is N or more, and nothing else.
- `--min` gives the same steps as `--detail 100`, and each of its arrows has the same count there.
- Every visible step is on a path of shown arrows from the start to an ending, however much is thinned. This rests on a check on every run, that the search for routes gave each step a way in and a way out. If that check failed, there would be no map.

The rest is only tested:
- The tests check finding the separator, what a time means, which logs are refused, and the line that a refusal names.
- They check reading the rules, matching their patterns, the warnings about unused ones, and that a step with no remaining event isn't counted.
- They check passing on the options, finding the goal by its name, saving the output, and not saving it over a log or the rules.
- With any mix of the three cleaning options, the whole command has to give the tables of a log that was cleaned beforehand. src/exports.tests is a plain model of that cleaning, and test/export.py tries three million rows.
- The protected routes have to be the strongest, the cutoff of `--detail` has to give the share that was asked for, and a lower `--min` mustn't take an arrow away.
- Each step beyond `--steps` has to be needed, and the tests check how ties between steps or routes are broken. test/crawlers.py checks that choosing those steps takes seconds on large sites.
- The whole map has to be the same when a log is turned upside down, and no other names may get quotes.
- The tests check the usual order, which arrows go back, and the pairs in either order.
- They check that the heading is true of the map, and the sums and shares that are made from the proved counts: repeats, the heading's totals and the goal's share.
- They check the layout, the picture and the tables. They read the finished SVG as a viewer would (src/viewer.tests), and compare it with a plain count of made-up shops (src/shops.tests). That covers which boxes each line joins, its thickness, its color against the key, the numbers in its words, and that no box or count is clipped or covered by another. test/large.py checks counts, sums, endings, paths and lines for logs of up to a million events.

Nothing checks that text fits its box in a real font, since the viewer chooses the font.

Run `stet prove` for the proofs, and `stet test --scripts` for the tests. A module's tests are beside it in src/, those of the whole command are in src/main.tests and src/command/, and the scripts in test/ try the built program.
