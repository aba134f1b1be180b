# Notes

## Open questions about the spec
- **Are times whole numbers?** The spec asks for exact answers and names no unit. Delays and times are Ints in a unit that the caller picks, and only the cycle time is a fraction.
- **Which cycle time does a system have if its parts run at different paces?** The slowest part's. A part that doesn't wait for the reported loop may run faster.
- **Should a bad index, a negative size or a negative number of rounds be a `Problem`?** They panic, as a list's bad index does. The alternative is that `get`, `set`, `unlinked` and `identity` can fail too.
- **Should there be a limit on a matrix's size?** There's none, so a size that needs more memory than there is stops the program. A caller that takes sizes from outside has to limit them.

## Rules that must always hold
1. If I start at the latest times, I meet every deadline.
2. If I start any constrained event later than its latest time, I miss a deadline.
3. The cycle time is exactly the average delay around the reported loop, and that loop really exists.
4. No other loop is slower than the reported one, and if there's a loop, one is reported.
5. An absent link never acts as a delay of zero, or of any other length.
6. Each event waits for the slowest thing before it, whether I apply, chain, overlay or repeat matrices.
7. I never get a rounded or wrapped number. An answer is only refused as too large if it really doesn't fit.
8. However many rounds I run, the last event stays within a fixed distance of that many cycle times, if the reported loop's events all have a start.
9. Two cycle times are equal exactly when they're the same number.
10. Every call gives me an answer or a problem, unless memory runs out. It never hangs, and only panics for a bad index, size or number of rounds.

## Other rules
- A reported loop is listed in the order that it runs, beginning with its lowest-numbered event.
- If several loops tie for slowest, one of them is reported, and it's always the same one for the same matrix.
- `from_rows([])` has no rows and no columns. `unlinked(0, n)` makes a matrix with columns but no rows.
- A power of 0 is the identity. A negative power is the caller's mistake, and panics.
