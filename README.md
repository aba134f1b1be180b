# maxplus
Timing matrices for processes in which each event waits for the slowest of the things before it, such as a production line or a repeating timetable. Addition takes the maximum and multiplication adds, so one round is one product. The package chains, overlays and repeats rounds, works back from deadlines to the latest starts, and finds the exact long-run time per round and the loop that sets it.

Add it to your project, where DIR is this folder:

    stet add DIR timing/maxplus

```stet
import timing/maxplus { Link, Matrix }

// Two stations, 0 and 1. A train leaves each one when the trains that it waits for are in.
fn main() {
  line = Matrix.from_links(2, [
    Link { from: 0, to: 0, delay: 2 },
    Link { from: 0, to: 1, delay: 4 },
    Link { from: 1, to: 0, delay: 5 },
  ])

  // When do they leave, three rounds after both left at minute 0?
  three_rounds = line.power(3)
  for station, departure in three_rounds.apply([0, 0]) {
    if departure is some(minute) { Console.print("station {station} at {minute}") }
  }

  // How late can they begin, if station 1's train has to leave by minute 60?
  for station, start in three_rounds.latest_starts([:any_time, :by(60)]) {
    Console.print("station {station} {start}")
  }

  if line.critical_cycle() is some(cycle) {
    Console.print("{cycle.time} minutes a round, set by the loop {cycle.events}")
  }
}
```
```text
station 0 at 14
station 1 at 13
station 0 by 47
station 1 by 49
9/2 minutes a round, set by the loop [0, 1]
```
demo/main.stet is a longer example, about a bakery. Build it with `stet build demo/main.stet -o tmp/demo`, and run `tmp/demo`.

## The calls
Events are numbered from 0. **The entry in row `to` and column `from` is the delay from `from` to `to`,** as in the textbooks' x(k+1) = A ⊗ x(k). Delays and times are Ints in a unit of your choice, and may be negative. An absent link is `none`, which is not a delay of 0. A stage with different numbers of inputs and outputs is a matrix that isn't square.

| Call | What it gives |
|-|-|
| `Matrix.from_links(n, links)` | A square matrix. Of several links between the same two events, the slowest counts. |
| `Matrix.from_rows([[2, 5], [4, none]])` | A matrix with these rows. `to_rows()` gives them back. |
| `Matrix.unlinked(rows, columns)`, `Matrix.identity(n)` | The matrices that change nothing in an overlay, and in a chain. |
| `a.get(row, column)`, `a.set(row, column, delay)` | One entry. As with a list, an index that's out of range panics. |
| `a.overlay(b)` | The links of both: a ⊕ b. |
| `a.then(b)` | Stage a followed by stage b: b ⊗ a. |
| `a.power(rounds)` | That many rounds in a row. |
| `a.apply(starts)` | When each row's event happens. A start of `none` holds nothing up, and an event gets `none` if nothing that it waits for has a start. |
| `a.latest_starts(deadlines)` | The latest start of each column's event. Deadlines and starts are both `:by(time)` or `:any_time`, so one stage's starts can be the deadlines of the stage before. `time()` turns one into a start for `apply`. |
| `a.critical_cycle()` | The long-run `time` per round and the `events` of a loop that sets it, or `none` if there's no loop. If parts of the system run at different paces, it's the slowest. |

A cycle time is a `Fraction` in lowest terms, with `numerator`, `denominator`, `is_less_than(other)` and `rounded_up()`.

A call that's refused fails with a `Problem`: `:uneven_row(row)`, `:unknown_event(event)`, `:size_mismatch(expected, found)`, `:not_square`, or `:overflow` if a number in the answer doesn't fit in an Int.

## Size
A matrix stores every entry, so n events take memory in proportion to n², which is about 400 MB for 5,000. `then` and `critical_cycle` take time in proportion to n² plus n times the number of links. `power` takes one or two products each time the rounds double. Links multiply from round to round, so a high power of a matrix with few links can cost as much as one with all of them.

| Measured on one core | `then` | `critical_cycle` | `power(1_000_000)` |
|-|-|-|-|
| 500 events, all linked | 0.4 s | 0.5 s | 5 to 12 s |
| 1,000 events, all linked | 4 s | 3 s | |
| 1,000 events, 4,000 links | | | 60 s |
| 5,000 events, 20,000 links | 2 s, and 1.5 GB in all | 2 s, and 430 MB in all | |

## What's proved
These hold for matrices of any size, with any delays.
- Every call ends, with an answer or a `Problem`, and none panics. That leaves out running out of memory, and the caller's mistakes that are listed below. A program that says `must not panic` can make every call, as importer/main.stet does.
- Start times meet every deadline exactly when none is after its latest start. So starting at the latest times meets them all, and starting any constrained event later misses one.
- The reported loop exists and repeats no event, and the cycle time is exactly its average delay. No other loop has a higher average, and `none` means that there's no loop.
- Times grow by the cycle time for each round, give or take a leeway that doesn't grow. With n events, the leeway is (n − 1) × (longest delay − cycle time). Whenever `a.power(k).apply(starts)` gives an answer:
  - No event is later than the last start + k × cycle time + leeway.
  - If all of the reported loop's events have a start, none of them is earlier than their first start + k × cycle time − leeway. At least one of them isn't early even without the leeway. Events off the loop may run faster.
  - If there's no loop, every event gets `none` once k is n or more.
- A cycle time is in lowest terms, and two of them are `==` exactly when they're the same number. `is_less_than` and `rounded_up` are exact.
- In `apply`, `then` and `overlay`, each result is that of the slowest link or route, and is `none` exactly if there isn't one. So an absent link never acts as a delay.
- A power equals that many rounds chained one at a time. Applying a chain gives the same times as applying its stages in turn, where neither way overflows.
- A call is refused exactly when its sizes or events don't match, or a number in the answer itself doesn't fit in an Int. It only gives `:overflow` for the last of those. Otherwise the `Problem` is of the right kind, and any row, event or sizes that it names really are at fault.

## What's only tested, or checked as it runs
- Tested: how values print.
- Measured, and not proved: time and memory.
- Checked on every call, with a panic: an index that's out of range in `get` or `set`, and a negative size or number of rounds.
