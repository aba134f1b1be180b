# maxplus
This Stet package works out the timing of a process in which each event waits for the slowest of the things before it, such as a production line or a repeating timetable. You give it the links between events, each with a delay. It tells you when each event happens, how late each can start and still meet your deadlines, and the exact long-run time per round, which is called the cycle time. It also names the loop of links that sets that time.

## A matrix or a network?
- Choose a [matrix](#matrices) if every link leads from one round, or one stage, to the next. Matrices can be chained, overlaid and repeated, so you can look a million rounds ahead without running each one. A matrix stores an entry for every pair of events.
- Choose a [network](#networks) if some links stay within a round or span several, or if you want a repeating timetable, or releases and deadlines in more than one round. A network stores only its links, so it also suits many events with few links.

In both, events are numbered from 0. Delays and times are Ints in a unit of your choice, and may be negative.

## Getting started
These commands make a project and add the package to it. DIR is the full path of this folder.

    stet new trains tool empty
    cd trains
    stet add DIR timing/maxplus

Save this example, or either of the later ones, as src/main.stet, and run it with `stet run src/main.stet`. Each example is followed by what it prints.

```stet
import timing/maxplus { Link, Matrix }

// Two stations, 0 and 1. A train leaves each one when the trains that it waits for are in.
fn main() {
  line = Matrix.from_links(2, [
    Link { from: 0, to: 0, delay: 2 },
    Link { from: 0, to: 1, delay: 4 },
    Link { from: 1, to: 0, delay: 5 },
  ])

  // When do they leave, three rounds after both left at minute 0?
  three_rounds = line.power(3)
  for station, departure in three_rounds.apply([0, 0]) {
    if departure is some(minute) { Console.print("station {station} at {minute}") }
  }

  // How late can they begin, if station 1's train has to leave by minute 60?
  for station, start in three_rounds.latest_starts([:any_time, :by(60)]) {
    Console.print("station {station} {start}")
  }

  if line.critical_cycle() is some(cycle) {
    Console.print("{cycle.time} minutes a round, set by the loop {cycle.events}")
  }
}
```
```text
station 0 at 14
station 1 at 13
station 0 by 47
station 1 by 49
9/2 minutes a round, set by the loop [0, 1]
```
demo/main.stet is a longer example, about a bakery. Run it from this folder with `stet run demo/main.stet`.

## Matrices
**The entry in row `to` and column `from` is the delay from `from` to `to`.** An absent link is `none`, which is not a delay of 0. A stage with different numbers of inputs and outputs is a matrix that isn't square. In max-plus algebra, addition (⊕) takes the maximum and multiplication (⊗) adds, so one round is the product x(k+1) = A ⊗ x(k).

- `Matrix.from_links(n, links)` makes a square matrix of n events. If several links join the same two events, the slowest counts.
- `Matrix.from_rows([[2, 5], [4, none]])` makes a matrix with these rows, and `a.to_rows()` gives them back.
- `Matrix.unlinked(rows, columns)` makes the matrix that changes nothing in an overlay, and `Matrix.identity(n)` makes the one that changes nothing in a chain.
- `a.get(row, column)` reads one entry, and `a.set(row, column, delay)` changes it. As with a list, an index that's out of range panics.
- `a.overlay(b)` has the links of both matrices, which is a ⊕ b.
- `a.then(b)` is stage a followed by stage b, which is b ⊗ a.
- `a.power(rounds)` is that many rounds in a row.
- `a.apply(starts)` says when each row's event happens. A start of `none` holds nothing up, and an event gets `none` if nothing that it waits for has a start.
- `a.latest_starts(deadlines)` gives the latest start of each column's event. Deadlines and starts are both `:by(time)` or `:any_time`, so one stage's starts can be the deadlines of the stage before. Calling `time()` on one turns it into a start for `apply`.
- `a.critical_cycle()` gives the cycle `time` and the `events` of a loop that sets it, or `none` if there's no loop. The events are in running order from the lowest, and none is repeated. If parts of the system run at different paces, the slowest sets the time.

A cycle time is a `Fraction` in lowest terms, with `numerator`, `denominator`, `is_less_than(other)` and `rounded_up()`.

A call that's refused fails with a `Problem`. That's `:uneven_row(row)`, `:unknown_event(event)`, `:size_mismatch(expected, found)`, `:not_square`, or `:overflow` if a number in the answer doesn't fit in an Int.

## Networks
A network's link has a `span` too, from 0 to 1,000,000 rounds: **`to` in round k waits until `delay` after `from` in round k − `span`.** Every link counts, even if several join the same events. Links are numbered from 0, in the order that you give them.

```stet
import timing/maxplus { Deadline, Network, NetworkLink }

// Event 0 cuts a part, 1 welds it and 2 paints it.
fn main() {
  line = Network.from_links(3, [
    NetworkLink { from: 0, to: 1, delay: 4, span: 0 },  // These two are about one part.
    NetworkLink { from: 1, to: 2, delay: 6, span: 0 },
    NetworkLink { from: 2, to: 0, delay: 5, span: 2 },  // There are two pallets.
    NetworkLink { from: 0, to: 0, delay: 4, span: 1 },  // Each machine takes one part at a time.
    NetworkLink { from: 1, to: 1, delay: 6, span: 1 },
    NetworkLink { from: 2, to: 2, delay: 5, span: 1 },
  ])

  if line.critical_cycle() is some(cycle) {
    Console.print("{cycle.time} minutes a part, set by links {cycle.links}")
  }

  timetable = line.timetable(8)
  Console.print("every 8 minutes: offsets {timetable.offsets}, slacks {timetable.slacks}")

  // If the first part is cut at minute 0, when is each of two parts painted?
  for part, times in line.run([[0, none, none], [none, none, none]]) {
    if times[2] is some(minute) { Console.print("part {part} is painted at {minute}") }
  }

  // How late can each be cut, if the second has to be painted by minute 40?
  var deadlines = List.filled(2, List.filled(3, Deadline.any_time))
  deadlines[1][2] = :by(40)
  for part, latest in line.latest_times(deadlines) { Console.print("cut part {part} {latest[0]}") }
}
```
```text
15/2 minutes a part, set by links [0, 1, 2]
every 8 minutes: offsets [0, 4, 10], slacks [0, 0, 1, 4, 2, 3]
part 0 is painted at 10
part 1 is painted at 16
cut part 0 by 24
cut part 1 by 30
```

- `Network.from_links(n, links)` makes a network, whose `event_count` and `links` you can read. A loop whose spans are all 0 is a deadlock if its delays total more than 0. A total of 0 or less is allowed, so a link back with a delay of −5 says "at most five minutes later".
- `network.critical_cycle()` gives the cycle `time`, and the `links` and `events` of a loop that sets it. The time is the greatest total delay over total span of any loop that spans a round. If no loop does, the answer is `none`.
- `network.timetable(period)` gives the earliest `offsets`, none below 0, at which events can happen in round k at offset + k × period. They may exceed the period. Its `slacks` say how much time each link has to spare.
- `network.timetable_in_steps(period, step)` does the same with offsets that are multiples of the step, such as [whole minutes](#timetables-in-whole-minutes).
- `network.run(releases)` takes a row for each round, with a release time or `none` for each event. It gives the earliest times that meet all links and releases. A link from before round 0 holds nothing up, and an event that no release reaches gets `none`.
- `network.latest_times(deadlines)` takes a row for each round, with `:by(time)` or `:any_time` for each event. It gives the latest times that meet them all. A link into a round past the table constrains nothing. Calling `time()` on each turns it into a release for `run`.

A call that's refused fails with a `NetworkProblem`.
- `:unknown_event(link, event)` and `:span_out_of_range(link, span)` name the first bad link.
- `:deadlock(named)` names a loop that's a deadlock, and `:period_too_short(named)` names one that needs a longer period. A `Loop` has `links` and `events`, in running order from its lowest event, and repeats no event.
- `:size_mismatch(expected, found)` means that a row has the wrong length.
- `:overflow` means that a time, an offset, a slack or the cycle time is outside an Int's range.

### Timetables in whole minutes
With a step, every event happens at a multiple of it in every round. Everything stays in your own unit. Slacks come from the delays that you gave, so they needn't be multiples of the step.

```stet
import timing/maxplus { Network, NetworkLink }

// The delays are in seconds, so a step of 60 gives whole minutes.
fn main() {
  line = Network.from_links(3, [
    NetworkLink { from: 0, to: 1, delay: 230, span: 0 },
    NetworkLink { from: 1, to: 2, delay: 350, span: 0 },
    NetworkLink { from: 2, to: 0, delay: 290, span: 2 },
    NetworkLink { from: 0, to: 0, delay: 230, span: 1 },
    NetworkLink { from: 1, to: 1, delay: 350, span: 1 },
    NetworkLink { from: 2, to: 2, delay: 290, span: 1 },
  ])

  timetable = line.timetable_in_steps(480, step: 60)
  Console.print("offsets {timetable.offsets}, slacks {timetable.slacks}")
}
```
```text
offsets [0, 240, 600], slacks [10, 10, 70, 250, 130, 190]
```

This call can fail with a `StepProblem` or a `NetworkProblem`. It gives the first of these that applies.
1. `StepProblem.step_below_one(step)` means that the step is 0 or negative.
2. `StepProblem.period_not_multiple(period, step)` means that later rounds would fall between the steps.
3. `NetworkProblem.period_too_short(named)` means that the period is too short even without a step.
4. `StepProblem.no_period_fits(named)` names a loop that spans no rounds, and whose delays total more than 0 once each is rounded up to whole steps. A stop of 150 to 170 seconds is such a loop, in whole minutes. Only another step can help.
5. `StepProblem.step_too_coarse(named)` names a loop that spans a round and fits the period, but not once each delay is rounded up to whole steps. You need a longer period or another step. This line's cycle time is 435, but in steps of 20 its loop takes 900 for two rounds, so a period of 440 is refused and 460 isn't. The period that's needed, or its timetable, may be too large for an Int.
6. `NetworkProblem.overflow` means that one of this timetable's offsets or slacks is outside an Int's range. It doesn't matter whether they would be without the step.

## Limits and times
The package sets no limit on size, so a program that takes sizes from outside has to limit them itself.

A matrix stores every entry, so n events take memory in proportion to n², which is about 400 MB for 5,000. `then` and `critical_cycle` take time in proportion to n² plus n times the number of links. `power` takes one or two products each time the rounds double. Links multiply from round to round, so a high power of a matrix with few links can cost as much as one with all of them.

| Measured on one core | `then` | `critical_cycle` | `power(1_000_000)` |
|-|-|-|-|
| 500 events, all linked | 0.4 s | 0.5 s | 5 to 12 s |
| 1,000 events, all linked | 4 s | 3 s | |
| 1,000 events, 4,000 links | | | 60 s |
| 5,000 events, 20,000 links | 2 s, and 1.5 GB in all | 2 s, and 430 MB in all | |

A network takes memory in proportion to its events and links, plus the table in `run` and `latest_times`. Those two take time in proportion to the rounds times the events and links, and a logarithm of that. `from_links` and the timetables can take time in proportion to events times links, and `critical_cycle` can take that many times over, but most networks take far less. More than 2^32 − 1 events can count as running out of memory.

| Measured on one core | `from_links`, `timetable` | `critical_cycle` | `run` or `latest_times`, 100 rounds |
|-|-|-|-|
| 5,000 events, 20,000 links, in the slowest shape known | 0.4 s | 1.3 s | 0.6 s, and 40 MB in all |
| 25,000 events, 100,000 links, in the slowest shape known | 9 s | 20 s | 4 s, and 160 MB in all |
| 5,000 events in a ring, with skips of 1, 1, 2 and 17 | 0.01 s | 0.03 to 0.1 s | 0.1 s |
| 25,000 events in such a ring | 0.05 s | 0.15 to 1 s | 0.9 s |

`timetable_in_steps` takes about as long as `timetable`. It can take twice as long to refuse a period as too short, and three times as long to say that no period fits or that the step is too coarse.

## What's proved
The proofs cover any size and any delays, and rely on the claims of Stet's own libraries.

Every call ends, with an answer or a problem. It only panics if memory runs out, or for one of the caller's mistakes that are listed below, such as a negative number of events. A program that says `must not panic` can make every call, as importer/main.stet does.

These rules are proved for matrices:
- Start times meet every deadline exactly when none is after its latest start. So starting at the latest times meets them all, and starting any constrained event later misses one.
- The reported loop exists and repeats no event, and the cycle time is exactly its average delay. No other loop has a higher average, and `none` means that there's no loop.
- In the long run, no event is slower than the cycle time, and the reported loop keeps to it. Events off the loop may run faster. With n events, allow a leeway of (n − 1) × (longest delay − cycle time). Then after k rounds, whenever `a.power(k).apply(starts)` gives an answer:
  - No event is later than the last start + k × cycle time + leeway.
  - If all of the loop's events have a start, none of them is earlier than their first start + k × cycle time − leeway. For at least one of them, that holds with no leeway.
  - If there's no loop, every event gets `none` once k is n or more.
- A cycle time is in lowest terms, and two of them are `==` exactly when they're the same number. `is_less_than` and `rounded_up` are exact.
- In `apply`, `then` and `overlay`, each result is that of the slowest link or route, and is `none` exactly if there isn't one. So an absent link never acts as a delay.
- A power equals that many rounds chained one at a time. Applying a chain gives the same times as applying its stages in turn, where neither way overflows.
- A call is refused exactly when its sizes or events don't match, or a number in the answer itself doesn't fit in an Int. The `Problem` is of the right kind, and any row, event or sizes that it names really are at fault.

These are proved for networks:
- A network is refused exactly when it has a bad link or a deadlock. The refusal names the first bad link and a fault of it, or else a loop that is a deadlock.
- Any loop that's named exists, is in running order from its lowest event, and repeats no event.
- The cycle time is exactly the named loop's delay over its span, and no loop that spans a round is slower. `none` means that no loop spans a round. If every span is 1, it's the cycle time of the matrix with the same links.
- A timetable meets every link in every round. Without a step, its offsets are the earliest that do with none below 0, and its slacks are exact.
- A period is refused as too short exactly when some loop needs longer, and the named loop does. So that's exactly when it's below the cycle time. Only a step below 1, or a period that isn't a multiple of the step, is refused before that.
- With a step, every event happens at a multiple of it in every round. The offsets are the earliest such multiples that meet every link with none below 0, and the slacks are exact.
- Unless an earlier refusal applies, you're told that no period fits a step exactly when some loop spans no rounds and its delays, each rounded up to whole steps, total more than 0. The named loop is one, and no period has a timetable in that step.
- A step is only refused as too coarse if no timetable with that period and step meets every link, and one with a longer period does, though its numbers may not fit in an Int. The named loop spans a round, and doesn't fit the period once each of its delays is rounded up to whole steps.
- A step of 1 gives the same timetable as no step, or the same refusal.
- `run` gives the earliest times that meet all links and releases, with `none` as earlier than any time. `latest_times` gives the latest that meet all links and deadlines, with `:any_time` as later than any.
- A run meets every deadline exactly when no release is after its latest time. So releasing at the latest times meets them all, and releasing any constrained event later misses one.
- A table is refused as a size mismatch exactly when a row's length is wrong, and the length that it names is such a row's.
- The only other refusal is `:overflow`, and only if a number in the exact answer is outside an Int's range.

## What's only tested, or checked as it runs
- How values print is only tested. So is which fault is reported if a network's link or a table has several.
- Time and memory are measured, and not proved. Scripts test that each call on a network of 5,000 events, 20,000 links and 100 rounds takes under ten seconds, in a range of shapes and numberings.
- An index that's out of range in `get` or `set` is checked on every call, and panics. So does a negative size or number of rounds.

To check all of this yourself, run `stet prove` and then `stet test --scripts` in this folder.
