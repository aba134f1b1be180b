# Reviews

## 2027-01-07, after timetables in whole minutes
I found no wrong answer, and one bug about speed.

### What I tried
All of it was from a separate program that adds the package, as a user would.
- 300,000 small matrices and networks, through every call that works out an answer, against an exact model written in Python. They included ties, empty sizes, negative delays and periods, spans of 1,000,000, any step, and numbers at both ends of an Int. Every answer and refusal agreed, and every named loop qualified.
- 20 shapes of about 5,000 events and up to 20,000 links, with 100 rounds: random, tied, layered, hubs, parallel links and rings with skips. The slowest call took 1.6 s. Then I renumbered rings, which found the bug below.
- README.md's three examples, the demo, links and tables with several faults, and the panics that README.md lists. They all behave as it says.

### Bug 1. Renumbering the events takes a call past ten seconds
The numbering has to be chosen on purpose, so nobody will meet this by chance. The answers that I looked at are still right.

**Input.** This is a ring of 5,000 events and 20,000 links, with a cycle time of 5,000,000.
```stet
fn ring() -> List<NetworkLink> {
  var rng = random.new(0)
  for link in 0..20_000 { rng = random.new(i128(rng.next()) + link / 4) }
  turns = List<Int>.filled_by(5000, _ => rng.below(Int.max_value()))
  var event_at = List<Int>.filled_by(5000, event => event)
  event_at.sort_by(event => -turns[event])  // This line only renumbers the events.

  var links = List<NetworkLink>()
  for place, from in event_at {
    for skip in [1, 5, 11, 23] {
      to = event_at[(place + skip) % 5000]
      span = (place + skip) / 5000
      links.push(NetworkLink { from, to, delay: 1001 * skip - skip * skip, span })
    }
  }

  links.sort_by(link => link.from)
  links
}
```
Make it with `Network.from_links(5000, ring())`, and then call `timetable_in_steps(4_999_990, 10)`.

**The right answer** is `period_too_short`, in under ten seconds. NOTES.md promises that for each call at this size, "however they're numbered", and TICKET.md applies the ten seconds to steps.

**What it did.** It gave that refusal after 14 seconds, in a program made by `stet build` on an idle machine.

| Call | As above | Without the line that renumbers |
|-|-|-|
| `timetable_in_steps(4_999_990, 10)` | **14.2 s** | 0.5 s |
| `from_links` | 8.4 s | 0.2 s |
| `critical_cycle()` | 7.5 s | 0.7 s |
| `timetable(5_000_000)` | 7.2 s | 0.2 s |

It isn't only steps. I also gave each place a skip of 1 and three random skips from 2 to 40, with delays of 1,000,000 × skip − skip². In the same numbering, `from_links` took 10.4 to 11.0 s, and `timetable` 10.2 s. README.md gives 0.7 s for those two on its slowest network.

### For the owner to decide
These follow NOTES.md, so I don't count them as bugs.
- **A period that only the step rules out isn't called too short.** The ticket's line with period 440 and step 20 is refused as `step_too_coarse`, though period 460 works with the same step. A caller that lengthens the period on `period_too_short` alone gives up there. This is the open question in NOTES.md.
- **That refusal can suggest a longer period when none can help.** Take the links (0, 1, 150, 0), (1, 0, −170, 0), (2, 3, 61, 0) and (3, 2, 59, 1), with step 60. Period 120 names links 2 and 3, which a longer period mends. Only period 180 then names links 0 and 1, which no period does. Both are `step_too_coarse`, so a caller that retries with longer periods never finishes, unless it adds up the named loop's spans.

## 2027-01-07, a second review of the same code
I found no wrong answer, and one more bug about speed. The code hasn't changed, so bug 1 and the questions above still stand.

### What I tried
I looked where the first review didn't, again from a separate program that adds the package.
- About 1,500 networks of 5,000 events and up to 20,000 links, in a search for slow ones that varied the shape, the delays and the spans. They included networks with no loop, and were numbered in order, in reverse or at random. That found the bug below.
- 3,000 networks of 30 to 300 events, against an exact model in Python. Every cycle time, timetable, run and table of latest times agreed, and the loop named in each of about 7,500 refusals qualified.
- Runs of 2,000,001 rounds, forward and back, in which spans of 1,000,000 take effect. A ring of 1,000,000 events with delays at the top of an Int. Full matrices of 500 and 1,000 events in which every loop ties. All gave the answers that they were built to have, and the matrices kept to README.md's times.
- Forging or editing a `Network`, a `Fraction` or a matrix's size from outside, none of which compiles. `stet release` passes on a fresh clone.

### Bug 2. A network's cycle time takes minutes, with events numbered in order
It takes a network larger than the 5,000 events for which NOTES.md promises ten seconds, but of a size that README.md lists. The answer is right.

**Input.** This is a ring in which each event has two links to the next, and two that skip ahead.
```stet
fn ring(event_count: Size) -> List<NetworkLink> {
  var rng = random.new(0), links = List<NetworkLink>()
  for from in 0..event_count {
    for skip in [1, 1, 2, 2 + rng.below(2.pow(rng.below(9)))] {
      delay = 1_000_000 - 1000 * skip - rng.below(300)
      links.push(NetworkLink { from, to: (from + skip) % event_count, delay, span: 1 })
    }
  }

  links
}
```
Make it with `Network.from_links(25_000, ring(25_000))`, and then call `critical_cycle()`.

**The right answer** is 6243131459/6250, in seconds. That's the average of the slower link from each event to the next. README.md does allow time in proportion to events times links, but gives 20 s for its slowest network of this size. A short Python program (Howard's policy iteration, in exact fractions) finds the same time in 0.3 s.

**What it did.** It gave that answer after 150 s, and 164 s in another run, in programs made by `stet build` on an idle machine.

| Events | `critical_cycle()` | README.md's slowest | `timetable`, at the cycle time rounded up |
|-|-|-|-|
| 5,000 | 4.9 s | 2 s | 0.01 s |
| 10,000 | 21 s | | 0.01 s |
| 25,000 | **150 to 164 s** | 20 s | 0.03 s |

Unlike bug 1, it doesn't depend on the numbering. At 5,000 events, it takes 5.4 s in a random numbering, and 3.7 s in bug 1's.

### For the owner to decide
- **The ten seconds at 5,000 events have little room, even if nobody chooses the numbering.** On similar rings with mixed spans and negative delays, numbered at random, `critical_cycle` took up to 9.2 s on an idle machine, and up to 11.5 s with four of them running on its four cores. I never saw it pass ten seconds when idle, so I don't count that promise as broken here. A slower machine would break it.
