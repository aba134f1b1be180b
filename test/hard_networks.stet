// Times calls on networks whose shape or numbering is chosen to make the package slow. A call has
// ten seconds, unless its check gives it less.
//
// README.md's slowest times come from a wider trial of 33 shapes, each numbered in order, in
// reverse and at random. They included rings with fixed and random skips, grids, hubs and random
// links. The slowest to search were rings with skips whose events all lead to one hub.

import maxplus { Network, NetworkLink, StepProblem }
import random
import ./bands { band, check_band }
import ./checks { check, refusal, timed }
import ./numbering { Numbering, fully_renumbered }
import ./skipping_rings { check_drawn_ring, check_known_rings }

// The further a link skips, the more it saves for each place.
fn growing_saving(skip: Int) -> Int { skip * (skip - 1) }

fn check_fixed_band(edit rng: random.Rng) {
  links = band(List.filled(5000, [1, 5, 11, 23]), 1000, growing_saving)
  event_at = Numbering.against_old_shuffle.events(5000, links, edit rng)
  check_band("fixed band", fully_renumbered(links, event_at), event_at, 1000, step: 10)
}

fn drawn_band(event_count: Size, hop: Int, edit rng: random.Rng) -> List<NetworkLink> {
  reach = 4 << rng.below(6)
  skips = List<[Int; 4]>.filled_by(event_count, _ => {
    [1, 2 + rng.below(reach), 2 + rng.below(reach), 2 + rng.below(reach)]
  })

  band(skips, hop, growing_saving)
}

// The hop is odd, so a step of 2 has to stretch it.
fn check_drawn_band(numbering: Numbering, edit rng: random.Rng) {
  name = "drawn band numbered {numbering}"
  hop = 1001 + 2 * rng.below(1 << rng.below(42))
  var links = drawn_band(5000, hop, edit rng)
  event_at = numbering.events(5000, links, edit rng)
  check_band(name, fully_renumbered(links, event_at), event_at, hop, step: 2)

  // Now the last hop can't be stretched to an even length.
  links[19_999] = NetworkLink { from: 4999, to: 4998, delay: -hop, span: 0 }
  stuck = timed(name, () => Network.from_links(5000, fully_renumbered(links, event_at)))
  no_period = refusal(name, () => stuck.timetable_in_steps(5000 * hop, 2))
  check("{name}: no period", no_period is StepProblem.no_period_fits(_))

  // Now the hops together take just longer than they may.
  links[19_999] = NetworkLink { from: 4999, to: 0, delay: 1 - 4999 * hop, span: 0 }
  deadlock = refusal(name, () => Network.from_links(5000, fully_renumbered(links, event_at)))
  check("{name}: deadlock", deadlock is :deadlock(named) and named.links.size == 5000)
}

// This takes too long in a shuffled order, so it shows that a Scout's advice is taken.
fn check_large_band(edit rng: random.Rng) {
  links = drawn_band(25_000, 1000, edit rng)
  network = timed("large band", () => Network.from_links(25_000, links), 2s)
  timetable = timed("large band", () => network.timetable(25_000_000), 2s)
  check("large band", timetable.offsets == List.filled_by(25_000, place => 1000 * place))
}

// This is built to slow the scouts. A hub has to be passed on again for each link of a long chain,
// and the links that close the chain make them try a great many paces.
fn check_chain_with_hub(numbering: Numbering, edit rng: random.Rng) {
  (last, hub, end) = (4997, 4998, 4999)
  var links = List<NetworkLink>()
  for from in 0..last {
    links.push(NetworkLink { from, to: from + 1, delay: 1 << 50, span: 0 })
    links.push(NetworkLink { from, to: hub, delay: 0, span: 0 })
  }

  rises = List<Int>.filled_by(120, at => (2 + at % 2) << (at / 2))
  for rise in rises + rises.reversed().map(less => (1 << 62) - less) {
    links.push(NetworkLink { from: last, to: 0, delay: Int.min_value() + rise, span: 1 })
  }

  for delay in links.size..19_997 {
    links.push(NetworkLink { from: hub, to: end, delay, span: 0 })
  }

  name = "chain with a hub numbered {numbering}"
  event_at = numbering.events(last, links, edit rng) + [last, hub, end]
  chain = timed(name, () => Network.from_links(5000, fully_renumbered(links, event_at)))
  cycle = timed(name, () => chain.critical_cycle()) else panic("the chain is closed")
  check(name, "{cycle.time}" == "{(last << 50) - (1 << 62) - 2}")
}

fn main() {
  var rng = random.new(1)
  for numbering in [Numbering.in_order, :reversed, :at_random, :against_old_shuffle] {
    for event_count in [5000, 5000, 5000, 15_000] {
      check_drawn_ring(event_count, numbering, edit rng)
    }

    for _ in 0..2 { check_drawn_band(numbering, edit rng) }
    check_chain_with_hub(numbering, edit rng)
  }

  check_large_band(edit rng)
  check_known_rings()
  check_fixed_band(edit rng)
}
