# Notes

## Rules that must always hold
1. Sessions are never mixed: no arrow joins two ids, or crosses a pause that `--gap` splits.
2. Every arrow's count is the number of times that its second step came straight after its first among the remaining events. Only an ignored event is ever passed over, never a step that `--steps` hides.
3. Every step that I can see is on a drawn path from the start to an ending, however much is thinned, by `--detail` or by `--min`.
4. Each step's shown and hidden departures add up to its visits.
5. Asking for more detail, by a higher `--detail` or a lower `--min`, never takes anything off the map, and full detail hides no arrow between visible steps.
6. A log that can't be understood is refused, with the line at fault. No row is skipped quietly.
7. Every session's ending is counted exactly once: on a step that I can see, or in the line about hidden steps. No session that reached the goal is shown as having left.
8. Turning an oldest-first log's rows upside down gives the same map, so long as some id has two different times.
9. Every row is counted exactly once: among the heading's events, or as dropped, ignored or after the goal.
10. A rare path never turns a busier arrow in the usual order into going back.
11. However a map is thinned, each visible step keeps its strongest routes from the start and to an ending, among those that go through visible steps.
12. `--out` never replaces a log that this run could have read.

## Other rules
- With `--min`, the picture's heading gives N if N is above 1 and anything is hidden, even if only `--steps` hid it. The tables never give the cutoff.
- Session ids are compared exactly. Step names, `--goal` and times lose the spaces around them, including no-break ones, and columns' names also ignore case.
- Cells may be separated by commas, semicolons, tabs or bars, and the header decides which. The log has to be UTF-8. Empty lines are skipped, and every row has as many cells as the header. Only columns that are ignored may share a name.
- The order of the rows only affects the output through events of one id at the same time.
- Times are compared to nine decimal places, so those that differ only after that are the same time.
- Two identical rows are two visits.
- All of a log's times have to be in one style: numbers, times with a zone, or times with none. Times with no zone are compared as written.
- A log with no events is refused, and so is a `--goal` that no remaining event has.
- A rule's first word is in lower case, and any kind of space may follow it. A `#` only begins a comment at the start of a line, and a `*` in a new name is just a character. A file with no rules is allowed.
- Rules go by the step as the log has it. So `ignore ping` doesn't touch a row that another rule renames to `ping`, and an ignored row is never an arrival at the goal.
- A rule has applied to a row even if that row is then left out, so it gets no warning. One that only matches rows which earlier rules took does get one. The warnings are also given when no event remains or the goal isn't found, since they may say why.
- The options and the rules are checked before the log is read. If no event remains, the exit code is 1, with or without `--goal`.
- The heading's total of steps only counts those that a remaining event has.
- Among equally busy steps, `--steps` takes them in order of their names. A step outside `--steps` is shown only if one that was asked for would be stranded without it. These come from the routes that have the fewest such steps, and where there's a choice, busier ones are favored. The choice among equally busy ones is arbitrary, but the same on every run. That needn't give the smallest possible map.
- The tables list every pair in either order whose steps are both visible. The picture lists those with an arrow on the map, and counts the rest.
- An ending that has both finished sessions and others is drawn as two arrows, with the green one above. It's still one move, so its tooltip, like its row in the table of arrows, gives their sum.
- Quotes inside a step's name are left as they are, so `"a"` is shown as `""a""`. Sorting uses the name without the added quotes.
- Other names that only look alike aren't told apart. Two spellings of `café`, with the accent as one character or two, are two steps that look the same, and `(end)` with an invisible character in it gets no quotes.
