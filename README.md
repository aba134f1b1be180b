# maxplus
Timing matrices for processes in which each event waits for the slowest of the things before it, such as a production line or a repeating timetable. Addition takes the maximum and multiplication adds, so one round is one product. The package chains, overlays and repeats rounds, works back from deadlines to the latest starts, and finds the exact long-run time per round and the loop that sets it. In a matrix, every link leads one round on. In a [network](#networks), a link may stay within a round or span many.

Add it to your project, where DIR is this folder:

    stet add DIR timing/maxplus

```stet
import timing/maxplus { Link, Matrix }

// Two stations, 0 and 1. A train leaves each one when the trains that it waits for are in.
fn main() {
  line = Matrix.from_links(2, [
    Link { from: 0, to: 0, delay: 2 },
    Link { from: 0, to: 1, delay: 4 },
    Link { from: 1, to: 0, delay: 5 },
  ])

  // When do they leave, three rounds after both left at minute 0?
  three_rounds = line.power(3)
  for station, departure in three_rounds.apply([0, 0]) {
    if departure is some(minute) { Console.print("station {station} at {minute}") }
  }

  // How late can they begin, if station 1's train has to leave by minute 60?
  for station, start in three_rounds.latest_starts([:any_time, :by(60)]) {
    Console.print("station {station} {start}")
  }

  if line.critical_cycle() is some(cycle) {
    Console.print("{cycle.time} minutes a round, set by the loop {cycle.events}")
  }
}
```
```text
station 0 at 14
station 1 at 13
station 0 by 47
station 1 by 49
9/2 minutes a round, set by the loop [0, 1]
```
demo/main.stet is a longer example, about a bakery. Build it with `stet build demo/main.stet -o tmp/demo`, and run `tmp/demo`.

## The calls on a matrix
Events are numbered from 0. **The entry in row `to` and column `from` is the delay from `from` to `to`,** as in the textbooks' x(k+1) = A ⊗ x(k). Delays and times are Ints in a unit of your choice, and may be negative. An absent link is `none`, which is not a delay of 0. A stage with different numbers of inputs and outputs is a matrix that isn't square.

| Call | What it gives |
|-|-|
| `Matrix.from_links(n, links)` | A square matrix. Of several links between the same two events, the slowest counts. |
| `Matrix.from_rows([[2, 5], [4, none]])` | A matrix with these rows. `to_rows()` gives them back. |
| `Matrix.unlinked(rows, columns)`, `Matrix.identity(n)` | The matrices that change nothing in an overlay, and in a chain. |
| `a.get(row, column)`, `a.set(row, column, delay)` | One entry. As with a list, an index that's out of range panics. |
| `a.overlay(b)` | The links of both: a ⊕ b. |
| `a.then(b)` | Stage a followed by stage b: b ⊗ a. |
| `a.power(rounds)` | That many rounds in a row. |
| `a.apply(starts)` | When each row's event happens. A start of `none` holds nothing up, and an event gets `none` if nothing that it waits for has a start. |
| `a.latest_starts(deadlines)` | The latest start of each column's event. Deadlines and starts are both `:by(time)` or `:any_time`, so one stage's starts can be the deadlines of the stage before. `time()` turns one into a start for `apply`. |
| `a.critical_cycle()` | The long-run `time` per round and the `events` of a loop that sets it, or `none` if there's no loop. If parts of the system run at different paces, it's the slowest. |

A cycle time is a `Fraction` in lowest terms, with `numerator`, `denominator`, `is_less_than(other)` and `rounded_up()`.

A call that's refused fails with a `Problem`: `:uneven_row(row)`, `:unknown_event(event)`, `:size_mismatch(expected, found)`, `:not_square`, or `:overflow` if a number in the answer doesn't fit in an Int.

## Networks
A network's link has a `span` too, from 0 to 1,000,000 rounds: **`to` in round k waits until `delay` after `from` in round k − `span`.** Every link counts, even if several join the same events. Links are numbered from 0, in the order that you give them.

```stet
import timing/maxplus { Deadline, Network, NetworkLink }

// Event 0 cuts a part, 1 welds it and 2 paints it.
fn main() {
  line = Network.from_links(3, [
    NetworkLink { from: 0, to: 1, delay: 4, span: 0 },  // These two are about one part.
    NetworkLink { from: 1, to: 2, delay: 6, span: 0 },
    NetworkLink { from: 2, to: 0, delay: 5, span: 2 },  // There are two pallets.
    NetworkLink { from: 0, to: 0, delay: 4, span: 1 },  // Each machine takes one part at a time.
    NetworkLink { from: 1, to: 1, delay: 6, span: 1 },
    NetworkLink { from: 2, to: 2, delay: 5, span: 1 },
  ])

  if line.critical_cycle() is some(cycle) {
    Console.print("{cycle.time} minutes a part, set by links {cycle.links}")
  }

  timetable = line.timetable(8)
  Console.print("every 8 minutes: offsets {timetable.offsets}, slacks {timetable.slacks}")

  // If the first part is cut at minute 0, when is each of two parts painted?
  for part, times in line.run([[0, none, none], [none, none, none]]) {
    if times[2] is some(minute) { Console.print("part {part} is painted at {minute}") }
  }

  // How late can each be cut, if the second has to be painted by minute 40?
  var deadlines = List.filled(2, List.filled(3, Deadline.any_time))
  deadlines[1][2] = :by(40)
  for part, latest in line.latest_times(deadlines) { Console.print("cut part {part} {latest[0]}") }
}
```
```text
15/2 minutes a part, set by links [0, 1, 2]
every 8 minutes: offsets [0, 4, 10], slacks [0, 0, 1, 4, 2, 3]
part 0 is painted at 10
part 1 is painted at 16
cut part 0 by 24
cut part 1 by 30
```

| Call | What it gives |
|-|-|
| `Network.from_links(n, links)` | A network, whose `event_count` and `links` you can read. A loop whose spans are all 0 is a deadlock if its delays total more than 0. A total of 0 or less is allowed, so a link back with a delay of −5 says "at most five minutes later". |
| `n.critical_cycle()` | The long-run `time` per round, and the `links` and `events` of a loop that sets it. That's the greatest total delay over total span of any loop that spans a round, or `none` if no loop does. |
| `n.timetable(period)` | The earliest `offsets`, none below 0, at which events can happen in round k at offset + k × period. They may exceed the period. `slacks` has the time that each link has to spare. |
| `n.timetable_in_steps(period, step)` | The same, with the earliest offsets that are multiples of the step. See [whole minutes](#timetables-in-whole-minutes). |
| `n.run(releases)` | Given a row for each round, with a release time or `none` for each event, the earliest times that meet all links and releases. A link from before round 0 holds nothing up, and an event that no release reaches gets `none`. |
| `n.latest_times(deadlines)` | Given a row for each round, with `:by(time)` or `:any_time` for each event, the latest times that meet them all. A link into a round past the table constrains nothing. `time()` turns each into a release for `run`. |

A call that's refused fails with a `NetworkProblem`:
- `:unknown_event(link, event)` or `:span_out_of_range(link, span)`, for the first bad link.
- `:deadlock(named)`, or `:period_too_short(named)` for a loop that needs longer. A `Loop` has `links` and `events`, in running order from its lowest event.
- `:size_mismatch(expected, found)`, for a row of the wrong length.
- `:overflow`, if a time, an offset, a slack or the cycle time is outside an Int's range.

### Timetables in whole minutes
With a step, every event happens at a multiple of it in every round. Everything stays in your own unit. Slacks come from the delays that you gave, so they needn't be multiples of the step.

```stet
import timing/maxplus { Network, NetworkLink }

// The delays are in seconds, so a step of 60 gives whole minutes.
fn main() {
  line = Network.from_links(3, [
    NetworkLink { from: 0, to: 1, delay: 230, span: 0 },
    NetworkLink { from: 1, to: 2, delay: 350, span: 0 },
    NetworkLink { from: 2, to: 0, delay: 290, span: 2 },
    NetworkLink { from: 0, to: 0, delay: 230, span: 1 },
    NetworkLink { from: 1, to: 1, delay: 350, span: 1 },
    NetworkLink { from: 2, to: 2, delay: 290, span: 1 },
  ])

  timetable = line.timetable_in_steps(480, step: 60)
  Console.print("offsets {timetable.offsets}, slacks {timetable.slacks}")
}
```
```text
offsets [0, 240, 600], slacks [10, 10, 70, 250, 130, 190]
```

This call can fail with a `StepProblem` or a `NetworkProblem`. It gives the first of these that applies:
1. `StepProblem.step_below_one(step)`.
2. `StepProblem.period_not_multiple(period, step)`, since later rounds would fall between the steps.
3. `NetworkProblem.period_too_short(named)`, just as without a step.
4. `StepProblem.no_period_fits(named)`, for a loop that spans no rounds, and whose delays total more than 0 once each is rounded up to whole steps. A stop of 150 to 170 seconds is one, in whole minutes. Only another step can help.
5. `StepProblem.step_too_coarse(named)`, for a loop that spans a round and fits the period, but not once each delay is rounded up to whole steps. A longer period or another step is needed. This line's cycle time is 435, but in steps of 20 its loop takes 900 for two rounds, so a period of 440 is refused and 460 isn't.
6. `NetworkProblem.overflow`, if one of this timetable's offsets or slacks is outside an Int's range.

## Size
A matrix stores every entry, so n events take memory in proportion to n², which is about 400 MB for 5,000. `then` and `critical_cycle` take time in proportion to n² plus n times the number of links. `power` takes one or two products each time the rounds double. Links multiply from round to round, so a high power of a matrix with few links can cost as much as one with all of them.

| Measured on one core | `then` | `critical_cycle` | `power(1_000_000)` |
|-|-|-|-|
| 500 events, all linked | 0.4 s | 0.5 s | 5 to 12 s |
| 1,000 events, all linked | 4 s | 3 s | |
| 1,000 events, 4,000 links | | | 60 s |
| 5,000 events, 20,000 links | 2 s, and 1.5 GB in all | 2 s, and 430 MB in all | |

A network takes memory in proportion to its events and links, plus the table in `run` and `latest_times`. Those two take time in proportion to the rounds times the events and links, and a logarithm of that. `from_links` and the timetables can take time in proportion to events times links, and `critical_cycle` can take that for each pace that it tries, but most networks take far less. A search has room for 2^32 − 1 events, and more than that counts as running out of memory.

| Measured on one core | `from_links`, `timetable` | `critical_cycle` | `run` or `latest_times`, 100 rounds |
|-|-|-|-|
| 5,000 events, 20,000 links: the slowest that I could make | 0.4 s | 1.3 s | 0.6 s, and 40 MB in all |
| 25,000 events, 100,000 links: the slowest that I could make | 9 s | 20 s | 4 s, and 160 MB in all |
| 5,000 events in a ring, with skips of 1, 1, 2 and 17 | 0.01 s | 0.03 to 0.1 s | 0.1 s |
| 25,000 events in such a ring | 0.05 s | 0.15 to 1 s | 0.9 s |

I tried 33 shapes, each numbered in order, in reverse and at random. They included rings with fixed and random skips, grids, hubs and random links. The slowest for `from_links`, `timetable` and `critical_cycle` were rings with skips whose events all lead to one hub. The order in which those calls take the links comes from a cryptographic hash of the whole network, so events can't be numbered to suit it.

`timetable_in_steps` takes about as long as `timetable`. It can take twice as long to refuse a period as too short, and three times as long to say that no period fits or that the step is too coarse.

## What's proved
The proofs cover any size and any delays, and rely on the claims of Stet's own libraries.

Every call ends, with an answer or a problem. It only panics if memory runs out, or for one of the caller's mistakes that are listed below, such as a negative number of events. A program that says `must not panic` can make every call, as importer/main.stet does.

For matrices:
- Start times meet every deadline exactly when none is after its latest start. So starting at the latest times meets them all, and starting any constrained event later misses one.
- The reported loop exists and repeats no event, and the cycle time is exactly its average delay. No other loop has a higher average, and `none` means that there's no loop.
- In the long run, no event is slower than the cycle time, and the reported loop keeps to it. Events off the loop may run faster. With n events, allow a leeway of (n − 1) × (longest delay − cycle time). Then after k rounds, whenever `a.power(k).apply(starts)` gives an answer:
  - No event is later than the last start + k × cycle time + leeway.
  - If all of the loop's events have a start, none of them is earlier than their first start + k × cycle time − leeway. For at least one of them, that holds with no leeway.
  - If there's no loop, every event gets `none` once k is n or more.
- A cycle time is in lowest terms, and two of them are `==` exactly when they're the same number. `is_less_than` and `rounded_up` are exact.
- In `apply`, `then` and `overlay`, each result is that of the slowest link or route, and is `none` exactly if there isn't one. So an absent link never acts as a delay.
- A power equals that many rounds chained one at a time. Applying a chain gives the same times as applying its stages in turn, where neither way overflows.
- A call is refused exactly when its sizes or events don't match, or a number in the answer itself doesn't fit in an Int. The `Problem` is of the right kind, and any row, event or sizes that it names really are at fault.

For networks:
- A network is refused exactly when it has a bad link or a deadlock. The refusal names the first bad link and a fault of it, or else a loop that is a deadlock.
- Any loop that's named exists, is in running order from its lowest event, and repeats no event.
- The cycle time is exactly the named loop's delay over its span, and no loop that spans a round is slower. `none` means that no loop spans a round. If every span is 1, it's the cycle time of the matrix with the same links.
- A timetable meets every link in every round. Without a step, its offsets are the earliest that do with none below 0, and its slacks are exact.
- A period is refused as too short exactly when some loop needs longer, and the named loop does. So that's exactly when it's below the cycle time. Only a step below 1, or a period that isn't a multiple of the step, is refused before that.
- With a step, every event happens at a multiple of it in every round. The offsets are the earliest such multiples that meet every link with none below 0, and the slacks are exact.
- Unless an earlier refusal applies, you're told that no period fits a step exactly when some loop spans no rounds and its delays, each rounded up to whole steps, total more than 0. The named loop is one, and no period has a timetable in that step.
- A step is only refused as too coarse if no timetable with that period and step meets every link, and one with a longer period does, though its numbers may not fit in an Int. The named loop spans a round, and doesn't fit the period once each of its delays is rounded up to whole steps.
- A step of 1 gives the same timetable as no step, or the same refusal.
- `run` gives the earliest times that meet all links and releases, with `none` as earlier than any time. `latest_times` gives the latest that meet all links and deadlines, with `:any_time` as later than any.
- A run meets every deadline exactly when no release is after its latest time. So releasing at the latest times meets them all, and releasing any constrained event later misses one.
- A table is refused as a size mismatch exactly when a row's length is wrong, and the length that it names is such a row's.
- The only other refusal is `:overflow`, and only if a number in the exact answer is outside an Int's range.

## What's only tested, or checked as it runs
- Tested: how values print, and which fault is reported if a network's link or a table has several.
- Measured, and not proved: time and memory. The searches that only save time, by suggesting which links to take first, are tested against a plain model. No answer relies on their being right.
- Checked on every call, with a panic: an index that's out of range in `get` or `set`, and a negative size or number of rounds.
