// Runs each operation on a large system whose answers are known by construction.

import maxplus { Deadline, Link, Matrix }
import random
import ./checks { check }

// Returns a ring whose links take 100, apart from one that takes 101, with quicker shortcuts. Only
// the whole ring has an average above 100.
fn ring_with_shortcuts(event_count: Size, shortcut_count: Size) -> Matrix {
  var rng = random.new(1), links = List<Link>()
  for from in 0..event_count {
    links.push(Link {
      from,
      to: (from + 1) % event_count,
      delay: if from == 0 { 101 } else { 100 },
    })
  }

  for _ in 0..shortcut_count {
    links.push(Link {
      from: rng.below(event_count),
      to: rng.below(event_count),
      delay: rng.below(100),
    })
  }

  Matrix.from_links(event_count, links)
}

fn main() {
  sparse = ring_with_shortcuts(2000, 6000)
  cycle = sparse.critical_cycle() else panic("the ring is a loop")
  check("cycle time", "{cycle.time}" == "200001/2000")
  check("loop", cycle.events == List<Size>.filled_by(2000, event => event))

  starts = sparse.latest_starts(List.filled(2000, Deadline.by(0)))
  check("latest starts", starts[0] == :by(-101) and starts[1..].all(start => start == :by(-100)))

  finishes = sparse.then(sparse).apply(List<Int?>.filled(2000, 0))
  check(
    "two rounds",
    finishes.count(time => time == 201) == 2 and finishes.count(time => time == 200) == 1998,
  )

  laps = 1_000_000
  many_laps = ring_with_shortcuts(150, 50_000).power(150 * laps)
  for event in 0..150 { check("power", many_laps.get(event, event) == 15_001 * laps) }
}
