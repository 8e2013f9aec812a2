# Notes

## Open questions
None.

## Rules that must always hold
1. Sessions are never mixed: one shopper's step never counts as following another's.
2. Every arrow's count is the number of times that its second step came straight after its first in the log. No arrow is made up to bridge a gap.
3. Every step that I can see is on a drawn path from the start to an ending, however much is thinned.
4. Each step's shown and hidden departures add up to its visits.
5. Asking for more detail never takes anything off the map, and full detail hides no arrow between visible steps.
6. A log that can't be understood is refused, with the line at fault. No row is skipped quietly.
7. Every session's ending is counted exactly once: on a step that I can see, or in the line about hidden steps. No session that reached the goal is shown as having left.
8. Turning an oldest-first log's rows upside down gives the same map, so long as some session has two different times.

## Other rules
- A session is whatever shares an id, however long it pauses. Its ending is wherever it stops, so leaving is an ending too.
- Two steps are in either order if some sessions first reach B straight from A, and others first reach A straight from B. So `payment, declined, payment` is a retry, and not a pair. The rarer order has to be at least a tenth of the two.
- If `address, address_ok` and `delivery, delivery_ok` are done in either order, no pair is found, and one arrow between them is drawn as going back, though nobody returned to a step.
- Only `--steps` hides a step, and the level of detail never does.
- Session ids are compared exactly. Step names, `--goal` and times lose the spaces around them, including no-break ones, and columns' names also ignore case.
- Cells may be separated by commas, semicolons, tabs or bars, and the header decides which. The log has to be UTF-8. Empty lines are skipped, and every row has as many cells as the header. Only columns that are ignored may share a name.
- The order of the rows only affects the output through events of one session at the same time. If no session has two different times, the log doesn't count as newest first, however it was exported.
- Times are compared to nine decimal places, so those that differ only after that are the same time.
- Two identical rows are two visits.
- All of a log's times have to be in one style: numbers, times with a zone, or times with none. Times with no zone are compared as written, so a clock change can put them out of order.
- A log with no events is refused, and so is a `--goal` that isn't one of its steps, or an `--out` that is the log. Any file that begins with all that was read counts as the log, even a copy. A log that's changed on its way through a pipe isn't recognized.
- Unprotected arrows with the same count are shown or hidden together. Among equally busy steps, `--steps` takes them in order of their names.
- A step outside `--steps` is shown only if one that was asked for would be stranded without it. These come from the routes that have the fewest such steps, and where there's a choice, the rarest is dropped first. That needn't give the smallest possible map. The protected routes are the strongest among the visible steps.
- An arrow is drawn as going back if it would close a circle of protected ways in and busier arrows.
- The tables list every pair in either order whose steps are both visible. The picture lists those with an arrow on the map, and counts the rest.
- An ending that has both finished sessions and others is drawn as two arrows, with the green one above. It's still one move, so its tooltip, like its row in the table of arrows, gives their sum.
- Quotes inside a step's name are left as they are, so `"a"` is shown as `""a""`. Sorting uses the name without the added quotes.
- Other names that only look alike aren't told apart. Two spellings of `café`, with the accent as one character or two, are two steps that look the same, and `(end)` with an invisible character in it gets no quotes.
