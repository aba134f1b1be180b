// Makes each call on networks of 5,000 events and up to 20,000 links, with 100 rounds. Their
// answers are known by construction, and each call has to take under ten seconds.

import maxplus { Network, NetworkLink }
import random
import ./bands { band, check_band }
import ./checks { check, refusal, timed }
import ./numbering { Numbering, renumbered }

const event_count = 5000
const round_count = 100
const last = event_count - 1

// Each event waits for the next higher one, and a lap takes three rounds.
fn check_ring() {
  var links = List.filled_by(last, to => NetworkLink { from: to + 1, to, delay: 1, span: 0 })
  links.push(NetworkLink { from: 0, to: last, delay: 1, span: 3 })
  ring = timed("ring", () => Network.from_links(event_count, links))

  cycle = timed("ring's cycle", () => ring.critical_cycle()) else panic("the ring is a loop")
  check("ring's cycle", "{cycle.time}" == "5000/3" and cycle.links.size == event_count)

  timetable = timed("ring's timetable", () => ring.timetable(1667))
  check("ring's offsets", timetable.offsets == List.filled_by(event_count, event => last - event))
  check("ring's slacks", timetable.slacks == List.filled(last, 0) + [1])

  var releases = List.filled(round_count, List<Int?>.filled(event_count, none))
  releases[0][last] = 0
  times = timed("ring's run", () => ring.run(releases))
  check("ring's run", times[99][0] == 169_999 and times[98].all(time => time is none))
}

fn check_ring_in_minutes() {
  var links = List.filled_by(last, to => NetworkLink { from: to + 1, to, delay: 60, span: 0 })
  links.push(NetworkLink { from: 0, to: last, delay: 45, span: 3 })
  ring = Network.from_links(event_count, links)

  timetable = timed("ring in minutes", () => ring.timetable_in_steps(100_020, 60))
  offsets = List.filled_by(event_count, event => 60 * (last - event))
  check("ring's offsets in minutes", timetable.offsets == offsets)
  check("ring's slacks in minutes", timetable.slacks == List.filled(last, 0) + [75])
}

// Each place leads to the next four, and the links are listed from the far end.
fn near_band(hop: Int) -> List<NetworkLink> {
  band(List.filled(event_count, [1, 2, 3, 4]), hop, skip => 7 * (skip - 1)).reversed()
}

// If a lap stays within one round, every way round is a deadlock.
fn check_deadlock(event_at: [Int]) {
  links = renumbered(near_band(7), event_at).map(link => NetworkLink { ..link, span: 0 })
  problem = refusal("deadlock", () => Network.from_links(event_count, links))
  check(
    "deadlock",
    problem is :deadlock(named)
      and named.events[0] == named.events.min()
      and named.links.size >= event_count / 4,
  )
}

fn main() {
  check_ring()
  check_ring_in_minutes()

  var rng = random.new(1)
  for (order, even_hop) in [(Numbering.in_order, 10), (:reversed, 1 << 44), (:at_random, 1000)] {
    event_at = order.events(event_count, near_band(even_hop), edit rng)
    for hop in [even_hop, 999] {
      links = renumbered(near_band(hop), event_at)
      check_band("band of {hop} numbered {order}", links, event_at, hop, step: 2)
    }

    check_deadlock(event_at)
  }
}
