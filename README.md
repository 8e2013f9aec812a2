# Checkout paths

Reads a log of session events, and draws the paths that shoppers really take through a checkout. It drops rare transitions, but never strands a step.

![The map of a made-up shop](examples/shop.svg)

## Running it
Build it with `stet build`, which writes tmp/main.

    python3 examples/shop.py > tmp/shop.csv    # a made-up log of 5,000 sessions
    tmp/main tmp/shop.csv --goal confirmed --out tmp/shop.svg
    tmp/main tmp/shop.csv --detail 0 --steps 5 > tmp/outline.svg
    tmp/main --format text < examples/small.csv

The log is CSV with a header, and has a row for each event, in any order. Other columns are ignored. A time is RFC 3339, with or without its zone, or a number such as Unix time.

    session,step,time
    ann,cart,2027-01-05T09:00:00Z
    bo,cart,2027-01-05T09:00:20Z
    ann,address,2027-01-05T09:01:00Z

| Option | What it does |
|-|-|
| `-d`, `--detail N` | From 0 to 100, and 90 by default. At 0 only the protected arrows are drawn. Above that, the busiest of the others are added until they carry N% of those others' moves. |
| `--steps N` | Shows the N busiest steps, 40 by default, and any others that it takes to connect them. |
| `--goal STEP` | Names the step that completes a checkout. It's always shown, and sessions that end there have finished and not left. |
| `--format text` | Gives the same map as tables. |
| `-o`, `--out FILE` | Saves to a file, whole or not at all. |
| `--session-column`, `--step-column`, `--time-column` | Give the columns' names, if yours differ. |

It exits with 1 for a bad log, 2 for a bad option or a file that it can't read, and 3 if it can't write the map.

The whole log is held in memory: 8.5 million events (360 MB) took 3 seconds and 1 GB. A tangled map of 1,000 steps took 17 seconds to lay out.

## Reading the map
- An arrow's number is how many times one step came straight after the other in the same session.
- A step's **repeats** are visits by a session that had been there before. A loop marked **again** counts those that came at once.
- **Left** counts the sessions that ended at a step.
- **Hidden departures** were thinned away. With the arrows that leave the step, they add up to its visits.
- Purple arrows join two steps that are done in **either order**. The list below the map counts the sessions that first reached one straight from the other, so going back and forth doesn't count.
- The **protected** arrows are a visible step's loop, its ending, and its strongest routes from the start and to an ending. A route is as strong as its rarest arrow.

## What's proved, and what's tested
Proved, for every run that gives a map:
- An event joins its own session and no other, and a session's path is made from its own events, sorted by time.
- A shown arrow's count is exactly the number of times that its move appears inside those paths.
- Each step's visits are the number of times that it appears in them, and its shown and hidden departures add up to its visits.

Checked on every run: the search for routes gives every step a way in and a way out, along moves that happened. Given that check, it's proved that every visible step is on a path of shown arrows from the start to an ending, however much is thinned.

Only tested:
- reading the CSV and its times, and numbering the steps
- which steps and arrows are chosen, that the routes are the strongest, and that more detail takes nothing away
- repeats, and pairs in either order
- the layout, and that the picture and the tables show the proved numbers. test/large.py reads the finished SVG for logs of up to a million events, and checks its counts, sums and paths against a count of its own.
