// Times calls on networks whose shape or numbering is chosen to make the package slow.

import maxplus { Network, NetworkCycle, NetworkLink, StepProblem }
import random
import ./bands { band, check_band }
import ./checks { check, refusal, timed }
import ./numbering { Numbering, fully_renumbered, renumbered }

// The further a link skips, the more it saves for each place.
fn growing_saving(skip: Int) -> Int { skip * (skip - 1) }

fn check_fixed_band(edit rng: random.Rng) {
  links = band(List.filled(5000, [1, 5, 11, 23]), 1000, growing_saving)
  event_at = Numbering.against_old_shuffle.events(5000, links, edit rng)
  check_band("fixed band", fully_renumbered(links, event_at), event_at, 1000, step: 10)
}

fn drawn_band(event_count: Size, hop: Int, edit rng: random.Rng) -> List<NetworkLink> {
  reach = 4 << rng.below(6)
  skips = List<[Int; 4]>.filled_by(event_count, _ => {
    [1, 2 + rng.below(reach), 2 + rng.below(reach), 2 + rng.below(reach)]
  })

  band(skips, hop, growing_saving)
}

// The hop is odd, so a step of 2 has to stretch it.
fn check_drawn_band(numbering: Numbering, edit rng: random.Rng) {
  name = "drawn band numbered {numbering}"
  hop = 1001 + 2 * rng.below(1 << rng.below(42))
  var links = drawn_band(5000, hop, edit rng)
  event_at = numbering.events(5000, links, edit rng)
  check_band(name, fully_renumbered(links, event_at), event_at, hop, step: 2)

  // Now the last hop can't be stretched to an even length.
  links[19_999] = NetworkLink { from: 4999, to: 4998, delay: -hop, span: 0 }
  stuck = timed(name, () => Network.from_links(5000, fully_renumbered(links, event_at)))
  no_period = refusal(name, () => stuck.timetable_in_steps(5000 * hop, 2))
  check("{name}: no period", no_period is StepProblem.no_period_fits(_))

  // Now the hops together take just longer than they may.
  links[19_999] = NetworkLink { from: 4999, to: 0, delay: 1 - 4999 * hop, span: 0 }
  deadlock = refusal(name, () => Network.from_links(5000, fully_renumbered(links, event_at)))
  check("{name}: deadlock", deadlock is :deadlock(named) and named.links.size == 5000)
}

// This takes too long in a shuffled order, so it shows that a Scout's advice is taken.
fn check_large_band(edit rng: random.Rng) {
  links = drawn_band(25_000, 1000, edit rng)
  network = timed("large band", () => Network.from_links(25_000, links), 2s)
  timetable = timed("large band", () => network.timetable(25_000_000), 2s)
  check("large band", timetable.offsets == List.filled_by(25_000, place => 1000 * place))
}

fn skipping_ring(event_count: Size, base: Int) -> List<NetworkLink> {
  var links = List<NetworkLink>()
  for from in 0..event_count {
    for k, skip in [1, 1, 2, 17] {
      delay = base - 1000 * skip - ((k + 3) * from * from + 7 * from) % 307
      links.push(NetworkLink { from, to: (from + skip) % event_count, delay, span: 1 })
    }
  }

  links
}

// This is the second review's ring.
fn ring_with_random_skips(event_count: Size) -> List<NetworkLink> {
  var rng = random.new(0), links = List<NetworkLink>()
  for from in 0..event_count {
    for skip in [1, 1, 2, 2 + rng.below(2.pow(rng.below(9)))] {
      delay = 1_000_000 - 1000 * skip - rng.below(300)
      links.push(NetworkLink { from, to: (from + skip) % event_count, delay, span: 1 })
    }
  }

  links
}

// A ring of 5,000 events has two seconds, and a larger one has ten.
fn timed_cycle(name: Str, event_count: Size, links: [NetworkLink]) -> NetworkCycle {
  ring = Network.from_links(event_count, links)
  limit = if event_count <= 5000 { 2s } else { 10s }
  timed(name, () => ring.critical_cycle(), limit) else panic("a ring has loops")
}

fn check_skipping_rings(edit rng: random.Rng) {
  large = timed_cycle("large ring", 25_000, skipping_ring(25_000, 1_000_000))
  check("large ring", "{large.time}" == "4994509583/5000" and large.links.size == 25_000)

  reviewed = timed_cycle("random skips", 25_000, ring_with_random_skips(25_000))
  check("random skips", "{reviewed.time}" == "6243131459/6250")

  links = skipping_ring(5000, 0)
  for order in [Numbering.in_order, :reversed, :in_strides] {
    cycle = timed_cycle("small ring", 5000, renumbered(links, order.events(5000, links, edit rng)))
    check("small ring", "{cycle.time}" == "-5490387/5000" and cycle.links.size == 5000)
  }

  mixed = links.map(link => NetworkLink { ..link, span: 1 + link.from % 3 })
  check("mixed spans", timed_cycle("mixed spans", 5000, mixed).time.text() == "-610043/1111")
}

// A ring like those has a great many long loops whose times barely differ.
fn check_drawn_ring(event_count: Size, numbering: Numbering, edit rng: random.Rng) {
  unit = 1000 << rng.below(40)
  base = unit * (rng.below(2001) - 1000)
  reach = 1 << rng.below(9)
  spans = 1 << rng.below(20)
  var links = List<NetworkLink>()
  for from in 0..event_count {
    span = 1 + rng.below(spans)
    for skip in [1, 1, 2, 2 + rng.below(reach)] {
      delay = base - unit * skip - rng.below(unit / 3)
      links.push(NetworkLink { from, to: (from + skip) % event_count, delay, span })
    }
  }

  name = "ring of {event_count} numbered {numbering}"
  links = fully_renumbered(links, numbering.events(event_count, links, edit rng))
  cycle = timed_cycle(name, event_count, links)
  total_delay = cycle.links.sum(number => i128(links[number].delay))
  total_span = cycle.links.sum(number => links[number].span)
  check(name, cycle.time.numerator * total_span == total_delay * cycle.time.denominator)
}

// This is built to slow the scouts. A hub has to be passed on again for each link of a long chain,
// and the links that close the chain make them try a great many paces.
fn check_chain_with_hub(numbering: Numbering, edit rng: random.Rng) {
  (last, hub, end) = (4997, 4998, 4999)
  var links = List<NetworkLink>()
  for from in 0..last {
    links.push(NetworkLink { from, to: from + 1, delay: 1 << 50, span: 0 })
    links.push(NetworkLink { from, to: hub, delay: 0, span: 0 })
  }

  rises = List<Int>.filled_by(120, at => (2 + at % 2) << (at / 2))
  for rise in rises + rises.reversed().map(less => (1 << 62) - less) {
    links.push(NetworkLink { from: last, to: 0, delay: Int.min_value() + rise, span: 1 })
  }

  for delay in links.size..19_997 {
    links.push(NetworkLink { from: hub, to: end, delay, span: 0 })
  }

  name = "chain with a hub numbered {numbering}"
  event_at = numbering.events(last, links, edit rng) + [last, hub, end]
  chain = timed(name, () => Network.from_links(5000, fully_renumbered(links, event_at)))
  cycle = timed(name, () => chain.critical_cycle()) else panic("the chain is closed")
  check(name, "{cycle.time}" == "{(last << 50) - (1 << 62) - 2}")
}

fn main() {
  var rng = random.new(1)
  for numbering in [Numbering.in_order, :reversed, :at_random, :against_old_shuffle] {
    for event_count in [5000, 5000, 5000, 15_000] {
      check_drawn_ring(event_count, numbering, edit rng)
    }

    for _ in 0..2 { check_drawn_band(numbering, edit rng) }
    check_chain_with_hub(numbering, edit rng)
  }

  check_large_band(edit rng)
  check_skipping_rings(edit rng)
  check_fixed_band(edit rng)
}
