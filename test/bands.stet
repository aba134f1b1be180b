// A band is a ring of places in which a lap is one round. Each place has a link to the next, which
// takes a `hop`, and three that skip ahead and save a little time. So nearly every link that's
// added moves all that's after it, which is slow in a shuffled order.

import maxplus { Deadline, Loop, Network, NetworkLink, NetworkProblem, StepProblem }
import ./checks { check, refusal, timed }

const round_count = 100

// Each place has a list of how far ahead its links lead. `saving` is the time that a skip saves.
pub fn band(skips: [[Int; 4]], hop: Int, saving: fn(Int) -> Int) -> List<NetworkLink> {
  var links = List<NetworkLink>()
  for from in 0..skips.size {
    for skip in skips[from] {
      to = from + skip
      delay = hop * skip - saving(skip)
      links.push(NetworkLink { from, to: to % skips.size, delay, span: to / skips.size })
    }
  }

  links
}

// Makes every call on a band whose places have been given these events.
pub fn check_band(name: Str, links: [NetworkLink], event_at: [Int], hop: Int, step: Int) {
  event_count = event_at.size
  lap = hop * event_count
  network = timed(name, () => Network.from_links(event_count, links))

  cycle = timed("{name}: cycle", () => network.critical_cycle()) else panic("a band has loops")
  check("{name}: cycle", "{cycle.time}" == "{lap}" and cycle.links.size == event_count)
  every_hop = Loop { links: cycle.links, events: cycle.events }

  timetable = timed("{name}: timetable", () => network.timetable(lap))
  check("{name}: timetable", are_spaced(timetable.offsets, event_at, hop))
  short = refusal("{name}: short period", () => network.timetable(lap - 1))
  check("{name}: short period", short == :period_too_short(every_hop))

  // In steps, each hop is rounded up to whole ones.
  long_hop = hop.round_up(step)
  long_lap = long_hop * event_count
  in_steps = timed("{name}: steps", () => network.timetable_in_steps(long_lap, step))
  check("{name}: steps", are_spaced(in_steps.offsets, event_at, long_hop))
  too_short = refusal("{name}: short in steps", () => network.timetable_in_steps(lap - step, step))
  check(
    "{name}: short in steps",
    too_short is NetworkProblem.period_too_short(named) and named == every_hop,
  )
  if long_hop == hop {
    check("{name}: steps", in_steps == timetable)
  } else {
    coarse = refusal("{name}: coarse step", () => network.timetable_in_steps(long_lap - step, step))
    check(
      "{name}: coarse step",
      coarse is StepProblem.step_too_coarse(named) and named == every_hop,
    )
  }

  check_tables(name, network, event_at, hop)
}

fn are_spaced(offsets: [Int], event_at: [Int], hop: Int) -> Bool {
  event_at.map(event => offsets[event]) == List.filled_by(event_at.size, place => place * hop)
}

// Every event has a release, or a deadline, of 0 in every round.
fn check_tables(name: Str, network: Network, event_at: [Int], hop: Int) {
  lap = hop * event_at.size
  releases = List.filled(round_count, List<Int?>.filled(event_at.size, 0))
  deadlines = List.filled(round_count, List.filled(event_at.size, Deadline.by(0)))
  times = timed("{name}: run", () => network.run(releases))
  latest = timed("{name}: latest times", () => network.latest_times(deadlines))

  last_time = round_count * lap - hop
  for round in 0..round_count {
    expected = List<Int>.filled_by(event_at.size, place => round * lap + place * hop)
    check(
      "{name}: run",
      event_at.map(event => times[round][event]) == expected.map(time => some(time)),
    )
    check(
      "{name}: latest times",
      event_at.map(event => latest[round][event])
        == expected.map(time => Deadline.by(time - last_time)),
    )
  }
}
