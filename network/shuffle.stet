// The order in which a search first tries a network's links.
//
// Adding a chain from its far end would move all of it for each link. So the events take turns in a
// shuffled order, and a link comes once both of its ends have. That keeps long chains in pieces
// until late.

import random
import sha256 { Sha256 }
import ./loops { NetworkLink, are_valid }

// Returns the number of each link. The same network always gets the same order.
pub fn shuffled_numbers(event_count: Size, links: [NetworkLink]) -> List<Size> {
  proved require are_valid(links, event_count)
  claim every number in result { number < links.size }
  claim every number in 0..links.size { result.has(number) }

  var rng = random.new(seed_of(event_count, links))
  turns = List<Int>.filled_by(event_count, _ => rng.below(Int.max_value()))
  var numbers = List<Size>.filled_by(links.size, number => number)
  rng.shuffle(edit numbers)
  numbers.sort_by_int(number => max(turns[links[number].from], turns[links[number].to]))
  numbers
}

// This is a cryptographic hash of the whole network, so that renumbering it to suit one shuffle
// only brings another. With a weaker hash, a spare link could be chosen to bring the first one
// back.
fn seed_of(event_count: Size, links: [NetworkLink]) -> u64 {
  var hash = Sha256()
  hash.add(u64(event_count).le_bytes())
  for link in links {
    for field in [link.from, link.to, link.delay, link.span] {
      hash.add(u64.wrap(field).le_bytes())
    }
  }

  hash.digest().load_le64(0)
}
