// Times calls on networks whose shape or numbering is chosen to make the package slow.

import maxplus { Deadline, Network, NetworkCycle, NetworkLink, NetworkProblem, StepProblem }
import random
import ./checks { check, timed }
import ./numbering { Numbering, fully_renumbered, renumbered }

fn check_renumbered_ring(edit rng: random.Rng) {
  var links = List<NetworkLink>()
  for from in 0..5000 {
    for skip in [1, 5, 11, 23] {
      to = from + skip
      links.push(NetworkLink {
        from,
        to: to % 5000,
        delay: 1001 * skip - skip * skip,
        span: to / 5000,
      })
    }
  }

  name = "renumbered ring"
  event_at = Numbering.against_old_shuffle.events(5000, links, edit rng)
  ring = timed(name, () => Network.from_links(5000, fully_renumbered(links, event_at)))
  cycle = timed("{name}'s cycle", () => ring.critical_cycle()) else panic("a ring has loops")
  check("{name}'s cycle", "{cycle.time}" == "5000000")

  timetable = timed("{name}'s timetable", () => ring.timetable(5_000_000))
  for place, event in event_at {
    check("{name}'s offsets", timetable.offsets[event] == 1000 * place)
  }

  in_steps = timed("{name} in steps", () => ring.timetable_in_steps(5_000_000, 10))
  check("{name} in steps", in_steps == timetable)

  _ = timed(
    "{name}'s refusal",
    () => ring.timetable_in_steps(4_999_990, 10),
  ) catch NetworkProblem.period_too_short(_) {
    return
  }

  panic("a period below the cycle time was allowed")
}

// Each place on a ring has a link to the next, which takes `hop`, and three that skip ahead and
// save a little time. A lap is one round.
fn drawn_band(event_count: Size, hop: Int, edit rng: random.Rng) -> List<NetworkLink> {
  reach = 4 << rng.below(6)
  var links = List<NetworkLink>()
  for from in 0..event_count {
    for skip in [1, 2 + rng.below(reach), 2 + rng.below(reach), 2 + rng.below(reach)] {
      to = from + skip
      delay = (hop + 1) * skip - skip * skip
      links.push(NetworkLink { from, to: to % event_count, delay, span: to / event_count })
    }
  }

  links
}

fn outcome_in_twos(network: Network, period: Int) -> Text {
  _ = network.timetable_in_steps(period, 2) catch problem {
    return match problem {
      NetworkProblem.period_too_short(_) => "too short"
      StepProblem.no_period_fits(_) => "no period"
      StepProblem.step_too_coarse(_) => "too coarse"
      else => fail problem
    }
  }

  "timetable"
}

// Makes every call, and gets each refusal that takes a search.
fn check_drawn_band(numbering: Numbering, edit rng: random.Rng) {
  name = "band numbered {numbering}"
  hop = 1001 + 2 * rng.below(1 << rng.below(42))
  lap = 5000 * hop
  var links = drawn_band(5000, hop, edit rng)
  event_at = numbering.events(5000, links, edit rng)
  band = timed(name, () => Network.from_links(5000, fully_renumbered(links, event_at)))

  cycle = timed(name, () => band.critical_cycle()) else panic("a band has loops")
  check(name, "{cycle.time}" == "{lap}")

  timetable = timed(name, () => band.timetable(lap))
  times = timed(name, () => band.run(List.filled(100, List<Int?>.filled(5000, 0))))
  latest = timed(name, () => band.latest_times(List.filled(100, List.filled(5000, Deadline.by(0)))))
  for place, event in event_at {
    check(name, timetable.offsets[event] == place * hop)
    check(name, times[99][event] == 99 * lap + place * hop)
    check(name, latest[0][event] == :by((place + 1) * hop - 100 * lap))
  }

  check(name, timed(name, () => outcome_in_twos(band, lap - 2)) == "too short")
  check(name, timed(name, () => outcome_in_twos(band, lap + 4998)) == "too coarse")
  check(name, timed(name, () => outcome_in_twos(band, lap + 5000)) == "timetable")

  // Now the last hop can't be stretched to an even length.
  links[19_999] = NetworkLink { from: 4999, to: 4998, delay: -hop, span: 0 }
  stuck = timed(name, () => Network.from_links(5000, fully_renumbered(links, event_at)))
  check(name, timed(name, () => outcome_in_twos(stuck, lap)) == "no period")

  // Now the hops together take just longer than they may.
  links[19_999] = NetworkLink { from: 4999, to: 0, delay: 1 - 4999 * hop, span: 0 }
  _ = timed(
    name,
    () => Network.from_links(5000, fully_renumbered(links, event_at)),
  ) catch :deadlock(named) {
    check(name, named.links.size == 5000)
    return
  }

  panic("a deadlock was allowed")
}

// This takes too long in a shuffled order, so it shows that a Scout's advice is taken.
fn check_large_band(edit rng: random.Rng) {
  links = drawn_band(25_000, 1000, edit rng)
  band = timed("large band", () => Network.from_links(25_000, links), 2s)
  timetable = timed("large band", () => band.timetable(25_000_000), 2s)
  check("large band", timetable.offsets == List.filled_by(25_000, place => 1000 * place))
}

fn skipping_ring(event_count: Size, base: Int) -> List<NetworkLink> {
  var links = List<NetworkLink>()
  for from in 0..event_count {
    for k, skip in [1, 1, 2, 17] {
      delay = base - 1000 * skip - ((k + 3) * from * from + 7 * from) % 307
      links.push(NetworkLink { from, to: (from + skip) % event_count, delay, span: 1 })
    }
  }

  links
}

// This is the second review's ring.
fn ring_with_random_skips(event_count: Size) -> List<NetworkLink> {
  var rng = random.new(0), links = List<NetworkLink>()
  for from in 0..event_count {
    for skip in [1, 1, 2, 2 + rng.below(2.pow(rng.below(9)))] {
      delay = 1_000_000 - 1000 * skip - rng.below(300)
      links.push(NetworkLink { from, to: (from + skip) % event_count, delay, span: 1 })
    }
  }

  links
}

// A ring of 5,000 events has two seconds, and a larger one has ten.
fn timed_cycle(name: Str, event_count: Size, links: [NetworkLink]) -> NetworkCycle {
  ring = Network.from_links(event_count, links)
  limit = if event_count <= 5000 { 2s } else { 10s }
  timed(name, () => ring.critical_cycle(), limit) else panic("a ring has loops")
}

fn check_skipping_rings(edit rng: random.Rng) {
  large = timed_cycle("large ring", 25_000, skipping_ring(25_000, 1_000_000))
  check("large ring", "{large.time}" == "4994509583/5000" and large.links.size == 25_000)

  reviewed = timed_cycle("random skips", 25_000, ring_with_random_skips(25_000))
  check("random skips", "{reviewed.time}" == "6243131459/6250")

  links = skipping_ring(5000, 0)
  for order in [Numbering.in_order, :reversed, :in_strides] {
    cycle = timed_cycle("small ring", 5000, renumbered(links, order.events(5000, links, edit rng)))
    check("small ring", "{cycle.time}" == "-5490387/5000" and cycle.links.size == 5000)
  }

  mixed = links.map(link => NetworkLink { ..link, span: 1 + link.from % 3 })
  check("mixed spans", timed_cycle("mixed spans", 5000, mixed).time.text() == "-610043/1111")
}

// A ring like those has a great many long loops whose times barely differ.
fn check_drawn_ring(event_count: Size, numbering: Numbering, edit rng: random.Rng) {
  unit = 1000 << rng.below(40)
  base = unit * (rng.below(2001) - 1000)
  reach = 1 << rng.below(9)
  spans = 1 << rng.below(20)
  var links = List<NetworkLink>()
  for from in 0..event_count {
    span = 1 + rng.below(spans)
    for skip in [1, 1, 2, 2 + rng.below(reach)] {
      delay = base - unit * skip - rng.below(unit / 3)
      links.push(NetworkLink { from, to: (from + skip) % event_count, delay, span })
    }
  }

  name = "ring of {event_count} numbered {numbering}"
  links = fully_renumbered(links, numbering.events(event_count, links, edit rng))
  cycle = timed_cycle(name, event_count, links)
  total_delay = cycle.links.sum(number => i128(links[number].delay))
  total_span = cycle.links.sum(number => links[number].span)
  check(name, cycle.time.numerator * total_span == total_delay * cycle.time.denominator)
}

// This is built to slow the scouts. A hub has to be passed on again for each link of a long chain,
// and the links that close the chain make them try a great many paces.
fn check_chain_with_hub(numbering: Numbering, edit rng: random.Rng) {
  (last, hub, end) = (4997, 4998, 4999)
  var links = List<NetworkLink>()
  for from in 0..last {
    links.push(NetworkLink { from, to: from + 1, delay: 1 << 50, span: 0 })
    links.push(NetworkLink { from, to: hub, delay: 0, span: 0 })
  }

  rises = List<Int>.filled_by(120, at => (2 + at % 2) << (at / 2))
  for rise in rises + rises.reversed().map(less => (1 << 62) - less) {
    links.push(NetworkLink { from: last, to: 0, delay: Int.min_value() + rise, span: 1 })
  }

  for delay in links.size..19_997 {
    links.push(NetworkLink { from: hub, to: end, delay, span: 0 })
  }

  name = "chain with a hub numbered {numbering}"
  event_at = numbering.events(last, links, edit rng) + [last, hub, end]
  chain = timed(name, () => Network.from_links(5000, fully_renumbered(links, event_at)))
  cycle = timed(name, () => chain.critical_cycle()) else panic("the chain is closed")
  check(name, "{cycle.time}" == "{(last << 50) - (1 << 62) - 2}")
}

fn main() {
  var rng = random.new(1)
  for numbering in [Numbering.in_order, :reversed, :at_random, :against_old_shuffle] {
    for event_count in [5000, 5000, 5000, 15_000] {
      check_drawn_ring(event_count, numbering, edit rng)
    }

    for _ in 0..2 { check_drawn_band(numbering, edit rng) }
    check_chain_with_hub(numbering, edit rng)
  }

  check_large_band(edit rng)
  check_skipping_rings(edit rng)
  check_renumbered_ring(edit rng)
}
