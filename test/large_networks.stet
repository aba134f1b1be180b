// Makes each call on networks of 5,000 events and up to 20,000 links, with 100 rounds. Their
// answers are known by construction, and each call has to take under ten seconds.

import maxplus { Deadline, Network, NetworkLink, NetworkProblem, StepProblem }
import random
import ./checks { check, timed }

const event_count = 5000
const round_count = 100
const last = event_count - 1

// This is the ticket's case 8.
fn check_ring() {
  var links = List.filled_by(last, to => NetworkLink { from: to + 1, to, delay: 1, span: 0 })
  links.push(NetworkLink { from: 0, to: last, delay: 1, span: 3 })
  ring = timed("ring", () => Network.from_links(event_count, links))

  cycle = timed("ring's cycle", () => ring.critical_cycle()) else panic("the ring is a loop")
  check("ring's cycle", "{cycle.time}" == "5000/3" and cycle.links.size == event_count)

  timetable = timed("ring's timetable", () => ring.timetable(1667))
  check("ring's offsets", timetable.offsets == List.filled_by(event_count, event => last - event))
  check("ring's slacks", timetable.slacks == List.filled(last, 0) + [1])

  var releases = List.filled(round_count, List<Int?>.filled(event_count, none))
  releases[0][last] = 0
  times = timed("ring's run", () => ring.run(releases))
  check("ring's run", times[99][0] == 169_999 and times[98].all(time => time is none))
}

fn check_ring_in_minutes() {
  var links = List.filled_by(last, to => NetworkLink { from: to + 1, to, delay: 60, span: 0 })
  links.push(NetworkLink { from: 0, to: last, delay: 45, span: 3 })
  ring = Network.from_links(event_count, links)

  timetable = timed("ring in minutes", () => ring.timetable_in_steps(100_020, 60))
  offsets = List.filled_by(event_count, event => 60 * (last - event))
  check("ring's offsets in minutes", timetable.offsets == offsets)
  check("ring's slacks in minutes", timetable.slacks == List.filled(last, 0) + [75])
}

// Each place on a ring has a link to the next four, and a skip saves a little time. So nearly every
// link that's added moves all that's after it, which is slow in a shuffled order.
fn band(event_at: [Int], step: Int, closing_span: Int) -> List<NetworkLink> {
  var links = List<NetworkLink>()
  for place in reverse 0..event_count {
    for skip in reverse 0..4 {
      to = place + 1 + skip
      links.push(NetworkLink {
        from: event_at[place],
        to: event_at[to % event_count],
        delay: step + skip * (step - 7),
        span: if to > last { closing_span } else { 0 },
      })
    }
  }

  links
}

fn check_band(event_at: [Int], step: Int) {
  network = timed("band", () => Network.from_links(event_count, band(event_at, step, 1)))
  lap = step * event_count

  cycle = timed("band's cycle", () => network.critical_cycle()) else panic("the band has loops")
  check("band's cycle", "{cycle.time}" == "{lap}" and cycle.links.size == event_count)

  timetable = timed("band's timetable", () => network.timetable(lap))
  var releases = List.filled(round_count, List<Int?>.filled(event_count, 0))
  var deadlines = List.filled(round_count, List.filled(event_count, Deadline.by(0)))
  times = timed("band's run", () => network.run(releases))
  latest = timed("band's latest times", () => network.latest_times(deadlines))
  for place, event in event_at {
    check("band's offsets", timetable.offsets[event] == place * step)
    for round in 0..round_count {
      check("band's run", times[round][event] == round * lap + place * step)
      check(
        "band's latest times",
        latest[round][event] == :by((round - 99) * lap + (place - last) * step),
      )
    }
  }

  _ = timed(
    "band's short period",
    () => network.timetable(lap - 1),
  ) catch :period_too_short(named) {
    check("band's short period", named.links == cycle.links)
    return
  }

  panic("a period below the cycle time was allowed")
}

// A link to the next place takes 999, which is 1,000 in steps of 2. A refusal needs more searches.
fn check_band_in_steps(event_at: [Int]) {
  network = Network.from_links(event_count, band(event_at, 999, 1))

  timetable = timed("band in steps", () => network.timetable_in_steps(1000 * event_count, 2))
  for place, event in event_at {
    check("band in steps", timetable.offsets[event] == place * 1000)
  }

  for period in [1000 * event_count - 2, 999 * event_count - 2] {
    _ = timed("band's refusal", () => network.timetable_in_steps(period, 2)) catch problem {
      (named, is_too_short) = match problem {
        StepProblem.step_too_coarse(found) => (found, false)
        NetworkProblem.period_too_short(found) => (found, true)
        else => fail problem
      }

      check("band's refusal", is_too_short == (period < 999 * event_count))
      check("band's refused loop", named.links.size == event_count)
      continue
    }

    panic("a period with no room for the steps was allowed")
  }
}

fn check_deadlock(event_at: [Int]) {
  _ = timed(
    "deadlock",
    () => Network.from_links(event_count, band(event_at, 7, 0)),
  ) catch :deadlock(named) {
    check("deadlock", named.events[0] == named.events.min() and named.links.size >= event_count / 4)
    return
  }

  panic("a deadlock was allowed")
}

fn main() {
  check_ring()
  check_ring_in_minutes()

  forward = List<Int>.filled_by(event_count, event => event)
  var shuffled = copy forward, rng = random.new(1)
  rng.shuffle(edit shuffled)
  check_band(forward, 10)
  check_band(forward.reversed(), 1 << 44)
  check_band(shuffled, 1000)
  for event_at in [forward, forward.reversed(), shuffled] { check_band_in_steps(event_at) }
  check_deadlock(shuffled)
}
