// The scripts build a network as links between places, and then choose the event at each place.

import maxplus { NetworkLink }
import random

pub type Numbering = in_order | reversed | at_random | in_strides | against_old_shuffle

// Returns the event at each place.
pub fn Numbering.events(
  self,
  event_count: Size,
  links: [NetworkLink],
  edit rng: random.Rng,
) -> List<Int> {
  var event_at = List<Int>.filled_by(event_count, place => place)
  match self {
    :in_order => {}
    :reversed => event_at.reverse()
    :at_random => rng.shuffle(edit event_at)
    // The stride is a prime, so it reaches every event unless it divides their count.
    :in_strides => event_at = event_at.map(place => 1237 * place % event_count)
    :against_old_shuffle => {
      turns = turns_in_old_shuffle(event_count, links)
      event_at.sort_by(event => -turns[event])
    }
  }

  event_at
}

// The package no longer has this shuffle, which was seeded only by the events that links come from.
// Giving the last place the first turn was its worst case. To today's shuffle that's just another
// random numbering, and it's kept to catch a return to the old seed.
fn turns_in_old_shuffle(event_count: Size, links: [NetworkLink]) -> List<Int> {
  var rng = random.new(0)
  for link in links { rng = random.new(i128(rng.next()) + link.from) }

  List<Int>.filled_by(event_count, _ => rng.below(Int.max_value()))
}

// Turns links between places into links between the events at those places, in the same order.
pub fn renumbered(links: [NetworkLink], event_at: [Int]) -> List<NetworkLink> {
  links.map(link => NetworkLink { ..link, from: event_at[link.from], to: event_at[link.to] })
}

// Renumbers the links too, by the events that they come from, so that their order hides the shape.
pub fn fully_renumbered(links: [NetworkLink], event_at: [Int]) -> List<NetworkLink> {
  renumbered(links, event_at).sorted_by(link => link.from)
}
