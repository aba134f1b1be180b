# Notes

## Open questions about the spec
None.

## Rules that must always hold
1. If I start or release events at their latest times, I meet every deadline. If I start or release any constrained event later, I miss one.
2. The cycle time is exactly the reported loop's delay over its span, that loop really exists, and no other is slower. If there's a loop that spans a round or more, one is reported.
3. In a matrix, each link spans one round. So if every span is 1, a network's cycle time is the matrix's.
4. An absent link never acts as a delay of zero, or of any other length.
5. Each event waits for the slowest thing before it, whether I apply, chain, overlay or repeat matrices, or run a network.
6. I never get a rounded or wrapped number. An answer is only refused as too large if it really doesn't fit.
7. However many rounds of a matrix I run, the last event stays within a fixed distance of that many cycle times, if the reported loop's events all have a start.
8. Two cycle times are equal exactly when they're the same number.
9. Every call gives me an answer or a problem, unless memory runs out. It never hangs, and only panics for a bad index, size or power.
10. A network is refused as a deadlock exactly when some loop has no span and a delay above 0.
11. A timetable meets every link in every round. With a step, every event happens at a multiple of the step in every round, and a step of 1 gives just what no step gives.
12. A period is refused as too short exactly when it's below the cycle time, unless a refusal that README.md lists before that one applies.
13. If I'm told that no period fits a step, none does. If I'm told that a step is too coarse, a long enough period meets every link in that step.
14. With 5,000 events, 20,000 links and 100 rounds, each call on a network takes under ten seconds, however the events and links are numbered.

## Other rules
- If several loops qualify, any of them may be named, but it's always the same one for the same input. So a period that suits the loop named in one refusal can still be refused, as too short or for a step that's too coarse.
- `from_rows([])` has no rows and no columns. `unlinked(0, n)` makes a matrix with columns but no rows.
- A power of 0 is the identity.
- If one of a network's links has several faults, its `from` is reported first, then its `to`, and then its span.
- A period that's too short, or a table's first row of the wrong length, is reported even if some number would also be too large.
- A network's cycle time is too large when its value is outside an Int's range, in either direction. Its numerator may be larger than an Int.
- A period of 0 or below can be a multiple of the step too.
- Take a ring in which each event has two links to the next event and two that skip further ahead, and every link spans a round or more. On an idle machine, its cycle time takes under two seconds with 5,000 events, and under ten with 25,000.
