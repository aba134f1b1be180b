# Notes

## Open questions about the spec
None.

## Rules that must always hold
1. If I start or release events at their latest times, I meet every deadline.
2. If I start or release any constrained event later than its latest time, I miss a deadline.
3. The cycle time is exactly the reported loop's delay over its span, and that loop really exists. In a matrix, each link spans one round.
4. No other loop is slower than the reported one, and if there's a loop that spans a round or more, one is reported.
5. An absent link never acts as a delay of zero, or of any other length.
6. Each event waits for the slowest thing before it, whether I apply, chain, overlay or repeat matrices, or run a network.
7. I never get a rounded or wrapped number. An answer is only refused as too large if it really doesn't fit.
8. However many rounds of a matrix I run, the last event stays within a fixed distance of that many cycle times, if the reported loop's events all have a start.
9. Two cycle times are equal exactly when they're the same number.
10. Every call gives me an answer or a problem, unless memory runs out. It never hangs, and only panics for a bad index, size or power.
11. A timetable meets every link in every round, and a period is refused as too short exactly when it's below the cycle time. Only a step below 1, or a period that isn't a multiple of the step, is refused before that.
12. If every span is 1, a network's cycle time is the matrix's.
13. A network is refused as a deadlock exactly when some loop has no span and a delay above 0.
14. With a step, every event happens at a multiple of the step in every round.
15. A step of 1 gives just what asking without a step gives.
16. If I'm told that no period fits a step, none does. If I'm told that a step is too coarse, a long enough period meets every link in that step.
17. With 5,000 events, 20,000 links and 100 rounds, each call on a network takes under ten seconds, however the events and links are numbered.

## Other rules
- Times are whole numbers. If parts of a system run at different paces, the slowest sets the cycle time.
- There's no limit on size, so a caller that takes sizes from outside has to limit them.
- A reported loop is listed in the order that it runs, beginning with its lowest-numbered event, and repeats no event.
- If several loops qualify, one of them is reported, and it's always the same one for the same input.
- `from_rows([])` has no rows and no columns. `unlinked(0, n)` makes a matrix with columns but no rows.
- A power of 0 is the identity. A negative power is the caller's mistake, and panics.
- If one of a network's links has several faults, its `from` is reported first, then its `to`, and then its span.
- A period that's too short, or a table's first row of the wrong length, is reported even if some number would also be too large.
- A period that's too short may name any loop that needs longer, so a period that suits that loop can still be refused. The same goes for a step that's too coarse.
- A network's cycle time is too large when its value is outside an Int's range, in either direction. Its numerator may be larger than an Int.
- A timetable is too large if any offset or slack is. With a step, it doesn't matter whether the timetable without one would be.
- A timetable with a step is refused for the first of these that applies: a step below 1, a period that isn't a multiple of it, a period that's too short, a step that no period fits, a step that's too coarse, and a number that's too large.
- The period that mends a step that's too coarse may be beyond an Int, or its timetable may be too large.
- A period of 0 or below can be a multiple of the step too.
- The cycle time of a ring with skips, like the second review's, takes under two seconds on an idle machine with 5,000 events, and under ten with 25,000.
