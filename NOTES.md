# Notes

## Open questions about the spec
- **When is a network's cycle time too large?** When its value is outside an Int's range, in either direction, so that `rounded_up()` always has an answer. A numerator may be larger than an Int, as it may for a matrix.
- **Should a period that's too short name the slowest loop?** The ticket asks for a loop that needs longer, and it may be any of them. So a period that suits the named loop can still be refused. `critical_cycle` names the slowest.

## Rules that must always hold
1. If I start or release events at their latest times, I meet every deadline.
2. If I start or release any constrained event later than its latest time, I miss a deadline.
3. The cycle time is exactly the reported loop's delay over its span, and that loop really exists. In a matrix, each link spans one round.
4. No other loop is slower than the reported one, and if there's a loop that spans a round or more, one is reported.
5. An absent link never acts as a delay of zero, or of any other length.
6. Each event waits for the slowest thing before it, whether I apply, chain, overlay or repeat matrices, or run a network.
7. I never get a rounded or wrapped number. An answer is only refused as too large if it really doesn't fit.
8. However many rounds of a matrix I run, the last event stays within a fixed distance of that many cycle times, if the reported loop's events all have a start.
9. Two cycle times are equal exactly when they're the same number.
10. Every call gives me an answer or a problem, unless memory runs out. It never hangs, and only panics for a bad index, size or power.
11. A timetable meets every link in every round, and a period is refused as too short exactly when it's below the cycle time.
12. If every span is 1, a network's cycle time is the matrix's.
13. A network is refused as a deadlock exactly when some loop has no span and a delay above 0.

## Other rules
- Times are whole numbers. If parts of a system run at different paces, the slowest sets the cycle time.
- There's no limit on size, so a caller that takes sizes from outside has to limit them.
- A reported loop is listed in the order that it runs, beginning with its lowest-numbered event, and repeats no event.
- If several loops qualify, one of them is reported, and it's always the same one for the same input.
- `from_rows([])` has no rows and no columns. `unlinked(0, n)` makes a matrix with columns but no rows.
- A power of 0 is the identity. A negative power is the caller's mistake, and panics.
- If one of a network's links has several faults, its `from` is reported first, then its `to`, and then its span.
- A period that's too short, or a table's first row of the wrong length, is reported even if some number would also be too large.
- A timetable is too large if any offset or slack is.
- With 5,000 events, 20,000 links and 100 rounds, each call on a network takes under ten seconds, however they're numbered.
