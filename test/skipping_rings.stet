// In a skipping ring, each place has two links to the next, one that skips to the place after, and
// one that skips further. They all span a round or more, and the longer skips are quicker. So there
// are a great many long loops whose times barely differ, which makes the cycle time hard to find.

import maxplus { Network, NetworkCycle, NetworkLink }
import random
import ./checks { check, timed }
import ./numbering { Numbering, fully_renumbered, renumbered }

// What differs between places. Each of the four links is made a little quicker by its jitter.
data Place { span: Int = 1, far_skip: Int, jitters: List<Int> }

// A link takes `base`, less `unit` for each place that it moves on.
fn skipping_ring(places: [Place], base: Int, unit: Int) -> List<NetworkLink> {
  var links = List<NetworkLink>()
  for from, place in places {
    for at, skip in [1, 1, 2, place.far_skip] {
      delay = base - unit * skip - place.jitters[at]
      links.push(NetworkLink { from, to: (from + skip) % places.size, delay, span: place.span })
    }
  }

  links
}

fn fixed_places(event_count: Size) -> List<Place> {
  List.filled_by(event_count, from => Place {
    far_skip: 17,
    jitters: List.filled_by(4, at => ((at + 3) * from * from + 7 * from) % 307),
  })
}

// A ring of 5,000 events has two seconds, and a larger one has ten.
fn timed_cycle(name: Str, event_count: Size, links: [NetworkLink]) -> NetworkCycle {
  ring = Network.from_links(event_count, links)
  limit = if event_count <= 5000 { 2s } else { 10s }
  timed(name, () => ring.critical_cycle(), limit) else panic("a ring has loops")
}

// These rings are always the same, so their cycle times are known.
pub fn check_known_rings() {
  large = timed_cycle("large ring", 25_000, skipping_ring(fixed_places(25_000), 1_000_000, 1000))
  check("large ring", "{large.time}" == "4994509583/5000" and large.links.size == 25_000)

  var rng = random.new(0)
  places = List.filled_by(25_000, _ => Place {
    far_skip: 2 + rng.below(2.pow(rng.below(9))),
    jitters: List<Int>.filled_by(4, _ => rng.below(300)),
  })

  varied = timed_cycle("random skips", 25_000, skipping_ring(places, 1_000_000, 1000))
  check("random skips", "{varied.time}" == "6243131459/6250")

  links = skipping_ring(fixed_places(5000), 0, 1000)
  for order in [Numbering.in_order, :reversed, :in_strides] {
    name = "small ring numbered {order}"
    cycle = timed_cycle(name, 5000, renumbered(links, order.events(5000, links, edit rng)))
    check(name, "{cycle.time}" == "-5490387/5000" and cycle.links.size == 5000)
  }

  mixed = links.map(link => NetworkLink { ..link, span: 1 + link.from % 3 })
  check("mixed spans", timed_cycle("mixed spans", 5000, mixed).time.text() == "-610043/1111")
}

pub fn check_drawn_ring(event_count: Size, order: Numbering, edit rng: random.Rng) {
  unit = 1000 << rng.below(40)
  base = unit * (rng.below(2001) - 1000)
  reach = 1 << rng.below(9)
  spans = 1 << rng.below(20)
  places = List.filled_by(event_count, _ => Place {
    span: 1 + rng.below(spans),
    far_skip: 2 + rng.below(reach),
    jitters: List<Int>.filled_by(4, _ => rng.below(unit / 3)),
  })

  name = "ring of {event_count} numbered {order}"
  ring = skipping_ring(places, base, unit)
  links = fully_renumbered(ring, order.events(event_count, ring, edit rng))
  cycle = timed_cycle(name, event_count, links)
  total_delay = cycle.links.sum(number => i128(links[number].delay))
  total_span = cycle.links.sum(number => links[number].span)
  check(name, cycle.time.numerator * total_span == total_delay * cycle.time.denominator)
}
