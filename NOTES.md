# Notes

## Open questions
- **What is an ending?** The brief names no final step. Here it's the end of a session, wherever that falls, so leaving is an ending too.
- **What counts as "either order"?** Taken literally, `payment, declined, payment` has both orders, but that's a retry. Here a pair needs sessions that reach A and then B for the first time, and others that reach B and then A. The rarer order has to be at least a tenth of the two, so that one stray session doesn't make a pair.
- **May a step be hidden?** The brief speaks of "every visible step", so here it may, but only by a limit on the number of steps, and never by the level of detail.

## Rules that must always hold
1. Sessions are never mixed: one shopper's step never counts as following another's.
2. Every arrow's count is the number of times that its second step came straight after its first in the log. No arrow is made up to bridge a gap.
3. Every step that I can see is on a drawn path from the start to an ending, however much is thinned.
4. Each step's shown and hidden departures add up to its visits.
5. Asking for more detail never takes anything off the map, and full detail hides no arrow between visible steps.
6. A log that can't be understood is refused, with the line at fault. No row is skipped quietly.
