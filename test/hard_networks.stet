// Times calls on networks whose shape or numbering is chosen to make the package slow.

import maxplus { Network, NetworkLink, NetworkProblem }
import random
import ./checks { check, timed }

// Returns the event at each place, such that the package's shuffle gives the last place the first
// turn. It copies that shuffle, for four links from each event, listed in the order of the events.
fn against_the_shuffle(event_count: Size) -> List<Int> {
  var rng = random.new(0)
  for link in 0..4 * event_count { rng = random.new(i128(rng.next()) + link / 4) }

  turns = List<Int>.filled_by(event_count, _ => rng.below(Int.max_value()))
  List<Int>.filled_by(event_count, event => event).sorted_by(event => -turns[event])
}

// Turns links between places into links between the events at those places.
fn renumbered(links: [NetworkLink], event_at: [Int]) -> List<NetworkLink> {
  links
    .map(link => NetworkLink { ..link, from: event_at[link.from], to: event_at[link.to] })
    .sorted_by(link => link.from)
}

fn check_renumbered_ring() {
  var links = List<NetworkLink>()
  for from in 0..5000 {
    for skip in [1, 5, 11, 23] {
      to = from + skip
      links.push(NetworkLink {
        from,
        to: to % 5000,
        delay: 1001 * skip - skip * skip,
        span: to / 5000,
      })
    }
  }

  name = "renumbered ring"
  event_at = against_the_shuffle(5000)
  ring = timed(name, () => Network.from_links(5000, renumbered(links, event_at)))
  cycle = timed("{name}'s cycle", () => ring.critical_cycle()) else panic("a ring has loops")
  check("{name}'s cycle", "{cycle.time}" == "5000000")

  timetable = timed("{name}'s timetable", () => ring.timetable(5_000_000))
  for place, event in event_at {
    check("{name}'s offsets", timetable.offsets[event] == 1000 * place)
  }

  in_steps = timed("{name} in steps", () => ring.timetable_in_steps(5_000_000, 10))
  check("{name} in steps", in_steps == timetable)

  _ = timed(
    "{name}'s refusal",
    () => ring.timetable_in_steps(4_999_990, 10),
  ) catch NetworkProblem.period_too_short(_) {
    return
  }

  panic("a period below the cycle time was allowed")
}

fn main() { check_renumbered_ring() }
