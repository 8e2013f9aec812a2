# Checkout paths

Reads a log of session events, and draws the paths that shoppers really take through a checkout. It drops rare transitions, but never strands a step.

![The map of a made-up shop](examples/shop.svg)

## Running it
Build it with `stet build`, which writes tmp/main.

    python3 examples/shop.py > tmp/shop.csv    # a made-up log of 5,000 sessions
    tmp/main tmp/shop.csv --goal confirmed --out tmp/shop.svg
    tmp/main tmp/shop.csv --detail 0 --steps 5 > tmp/outline.svg
    tmp/main tmp/shop.csv --min 100 > tmp/common.svg
    tmp/main --format text < examples/small.csv

The log is CSV with a header, and has a row for each event, in any order. Other columns are ignored. A time is RFC 3339, with or without its zone, or a number such as Unix time.

    session,step,time
    ann,cart,2027-01-05T09:00:00Z
    bo,cart,2027-01-05T09:00:20Z
    ann,address,2027-01-05T09:01:00Z

A session's events at the same time are taken in the order of their rows, or from the bottom row up if the log is newest first. It's newest first if no id's time ever rises from one of its rows to its next, and at least one id's time falls.

A row with no session id is refused. That's a blank id, or `null`, `none`, `undefined`, `(not set)`, `\N` or `-`, ignoring case and the spaces around it.

| Option | What it does |
|-|-|
| `-d`, `--detail N` | From 0 to 100, and 90 by default. At 0 only the protected arrows are drawn. Above that, the busiest of the others are added until they carry N% of those others' moves. |
| `--min N` | In place of `--detail`, draws the arrows and loops whose counts are N or more, a whole number from 1. Below N it draws only each visible step's ending and strongest routes, as `--detail 0` does. `--min 1` is the same as `--detail 100`. |
| `--steps N` | Shows the N busiest steps, 40 by default, and any others that it takes to connect them. |
| `--goal STEP` | Names the step that completes a checkout. It's always shown, and a session that reaches it at any point has finished. |
| `--rules FILE` | Renames, ignores or drops rows, as below. |
| `--gap N` | Starts a new session after a pause of more than N seconds, a whole number from 1. If the times are numbers, N is in their unit. |
| `--stop-at-goal` | Ends each session at its first arrival at `--goal`. |
| `--format text` | Gives the same map as tables. |
| `-o`, `--out FILE` | Saves to a file, whole or not at all. It refuses to replace the log, the rules, or any ordinary file that begins with a header which this run would accept for a log. |
| `--session-column`, `--step-column`, `--time-column` | Give the columns' names, if yours differ. |

An option that's given twice is refused, so put all your rules in one file.

It exits with 1 for a bad log or if no event remains, 2 for a bad option, a bad rule or a file that it can't read, and 3 if it can't write the map.

The whole log is held in memory: 8.5 million events (360 MB) took 3 seconds and 1 GB. A tangled map of 1,000 steps took 17 seconds to lay out. Three passes by a crawler over 200,000 pages put 153,000 steps on the map, which took a second as tables, and 7 seconds as a picture.

## Cleaning a raw export
The file for `--rules` is UTF-8, with a rule on each line. Blank lines, and lines that begin with `#`, are skipped.

    rename /order/*/confirmed => confirmed
    ignore heartbeat*
    drop /robots.txt

A pattern has to match a row's whole step, and case matters. `*` stands for any run of characters, even none, and every other character stands for itself. A rename is split at its first `=>`, and lines, patterns and names lose the spaces around them. Only the first rule that matches a row applies, and a new name isn't matched again. Steps that end up with the same name are one step, and `--goal` goes by the new names. A rule that applies to no row gets a warning on standard error.

The work is done in this order:
1. Every row is checked, and all of them decide whether the log is newest first.
2. If a `drop` applies to a row, every row with that id is **dropped**.
3. `--gap` splits each id's events into sessions. Events that will be ignored still keep a session alive.
4. A row that an `ignore` applies to is **ignored**, so the events on either side of it follow each other directly. A session with no events left isn't counted.
5. `--stop-at-goal` leaves out each session's events **after the goal**.

The map and all its figures come from what remains. If any row was left out, the heading ends with a line like this:

    Rows left out: 3,000 dropped, 0 ignored, 1,212 after the goal

Fifty rules on three million rows, nearly all with different addresses, took 5 seconds and 800 MB.

## Reading the map
- An arrow's number is how many times one step came straight after the other in the same session.
- A step's **repeats** are visits by a session that had been there before. A loop marked **again** counts those that came at once.
- A step's ending counts the sessions that ended there. With `--goal`, those that had reached the goal are **finished**, in green, and only the others have **left**, in red. The table of steps then has a column for each.
- If any **sessions end at hidden steps**, the heading says how many. With the endings on the map, they add up to all the sessions.
- **Hidden departures** were thinned away. With the arrows that leave the step, they add up to its visits.
- An arrow between two steps is in the **usual order** if more than half of the sessions that reach both first reach them in that order. Such an arrow **goes back**, up the page and in orange, only if it's on a circle of drawn arrows in the usual order, and none of them is rarer. Any other arrow goes back only if it's on a circle of drawn arrows. A retry such as `declined → payment` then does, unless the usual order or another retry has already put its steps the other way around. Loops are always orange, and pairs purple.
- Purple arrows join two steps that are done in **either order**. The list below the map counts the sessions that first reached one straight from the other, so going back and forth doesn't count.
- A step's name is put in **double quotes** if it's `Start`, `(start)` or `(end)`, or begins with a double quote, so that it can't pass for the start or the ending. Leave those quotes out of `--goal`.
- With `--detail`, the **protected** arrows are a visible step's loop, its ending, and its strongest routes through visible steps, from the start and to an ending. A route is as strong as its rarest arrow.
- With `--min`, an arrow below N is one of those endings or routes, and never a loop. The counts are those that remain after cleaning, and a step's repeats are given in full even if its loop is hidden.

## Limits
- Nothing can put right a clock change in times with no zone, or tied rows that an export has shuffled.
- Other stand-ins for a missing id, such as `0` or `unknown`, still join shoppers into one session.
- Nothing can tell where piped rows came from, so `--out` goes by the file's header. It does replace a file that this run couldn't read as it is, such as a log with no header, with other names for its columns, or that's compressed or in UTF-16. It also replaces rules that were changed on their way through a pipe.
- A pair in either order is missed if other steps come between its two.
- `--steps` isn't a hard limit, since no step may be stranded, so a crawler can fill the map. A `drop` rule or a lower `--steps` can leave its pages out.
- `--min` isn't a hard limit either, since it hides no step, and each step keeps its strongest routes.

## What's proved, and what's tested
The proofs run from the log's text, and the rules once they've been read, to the map's steps, arrows and counts. They stop before the picture and the tables are written, and they don't say that a run gives a map at all, or how long it takes.

Proved of the log, for every run that gives a map:
- No row is skipped, repeated or made up, and each is read from the columns that were named. A row is a CSV record, so lines inside a quoted cell aren't rows, even if the quotes were strays.
- Each row is counted exactly once, and for the right reason: as a visit, or as dropped, ignored or after the goal.
- Sessions are never mixed. Each follows one id's rows in order of time, crosses no pause that `--gap` splits, and only passes over ignored events.
- Events at the same time are ordered as "Running it" says. So turning an oldest-first log upside down keeps each id's events in the same order, if some id has two different times.
- The sessions are exactly those that the work in "Cleaning a raw export" leaves, with their steps' new names. Only the first rule that matches a step applies to it.
- Without `--rules`, `--gap` and `--stop-at-goal`, each id is one session, with all of its rows.

Proved of the counts:
- An arrow's count is exactly the number of times that its move was made inside those sessions, and it's never 0. Both of its ends are on the map.
- A step's visits are its events in those sessions, and its shown and hidden departures add up to its visits. A session counts once among those that reach a step, however often it comes back.
- Of the sessions that end at a step, those that had reached the goal are counted as finished, and the others as having left. For a visible step, the two add up to its ending. The endings on the map and those at hidden steps add up to all the sessions.

Proved of what's shown:
- No two steps are given the same name, and none is given `Start`, `(start)` or `(end)`. Two names can still look alike when they're printed.
- The start, the goal and every visible step's ending are on the map. A step is only hidden if `--steps` others that are at least as busy are shown.
- With `--detail`, a move between visible steps is drawn just if it's protected or its count reaches the cutoff, which is one count for the whole map. `--detail 100` draws them all.
- A higher `--detail` keeps the same steps, and takes no arrow away.
- Every map has the steps and arrows of `--detail 0`, apart from loops below `--min`. `--min N` adds every other move between visible steps, or from the start, whose count is N or more, and nothing else.
- `--min` gives the same steps as `--detail 100`, and each of its arrows has the same count there.
- Every visible step is on a path of shown arrows from the start to an ending, however much is thinned. This rests on a check on every run, that the search for routes gave each step a way in and a way out. If that check failed, there would be no map.

Only tested:
- finding the separator, what a time means, which logs are refused, and the line that a refusal names
- reading the rules, matching their patterns, the warnings about unused ones, and that a step with no remaining event isn't counted
- passing on the options, finding the goal by its name, saving the output, and not saving it over a log or the rules
- that the whole command, with any mix of the three cleaning options, gives the tables of a log that was cleaned beforehand. src/exports.tests is a plain model of that cleaning, and test/export.py tries three million rows.
- that the protected routes are the strongest, and that the cutoff of `--detail` gives the share that was asked for
- that each step beyond `--steps` is needed, and how ties between steps or routes are broken. test/crawlers.py checks that choosing those steps takes seconds on large sites.
- that a lower `--min` takes no arrow away, and that the picture's heading is true of the map
- that the whole map is the same when a log is turned upside down, and that no other names get quotes
- the usual order, and which arrows go back
- pairs in either order, and the sums and shares that are made from the proved counts: repeats, the heading's totals and the goal's share
- the layout, the picture and the tables. The tests read the finished SVG as a viewer would (src/viewer.tests), and compare it with a plain count of made-up shops (src/shops.tests). They check which boxes each line joins, its thickness, its color against the key, the numbers in its words, and that no box or count is clipped or covered by another. test/large.py checks counts, sums, endings, paths and lines for logs of up to a million events.

An arrow between two steps is colored as going back because it points up the page, which doesn't always mean that anyone went back. Nothing checks that text fits its box in a real font, since the viewer chooses the font.
