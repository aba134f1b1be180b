// Finds offsets that let a network's events repeat at some pace, or a loop that's too slow for it.
//
// Links are added one at a time. If the offsets don't meet a new link, its `to` is held up, and
// that spreads along the links that are already met. If it gets back to the link's `from`, it has
// gone round a loop that can't keep the pace.

part search
part slowest

import big { Integer }
import random
import ./loops { Loop, NetworkLink, Pace, max_span }

pub type Schedule {
  pub readonly links: List<NetworkLink>,
  pub readonly pace: Pace,

  // Each event's offset, multiplied by the pace's span. Even an i128 can be too small for that.
  pub readonly offsets: List<Integer>,

  // Whether each link has been added. The offsets meet all those that have.
  pub readonly is_added: List<Bool>,

  // The numbers of the links that come from each event.
  outgoing: List<List<Size>>,
}

// Returns a schedule in which every offset is 0, and no link has been added yet.
pub fn Schedule.new(event_count: Size, links: [NetworkLink], pace: Pace) -> Schedule {
  Schedule {
    links,
    pace,
    offsets: List.filled(event_count, Integer.from_int(0)),
    is_added: List.filled(links.size, false),
    outgoing: outgoing_links(event_count, links),
  }
}

// Turns every link around. With the offsets negated, each has the same slack as before.
pub fn Schedule.reversed(self) -> Schedule {
  links = @links.map(link => NetworkLink { ..link, from: link.to, to: link.from })
  Schedule {
    links,
    pace: @pace,
    offsets: @offsets.map(offset => offset.neg()),
    is_added: @is_added,
    outgoing: outgoing_links(@offsets.size, links),
  }
}

fn outgoing_links(event_count: Size, links: [NetworkLink]) -> List<List<Size>> {
  var outgoing = List.filled(event_count, List<Size>())
  for number, link in links { outgoing[link.from].push(number) }
  outgoing
}

// Adds each link that spans no more than this, or stops at a loop of them that's too slow.
pub fn Schedule.add_all(edit self, longest_span: Int) -> Loop? {
  for number in shuffled_numbers(@links) {
    if @links[number].span > longest_span { continue }
    if @add(number) is some(too_slow) { return too_slow }
  }

  none
}

// Adding a chain from its far end would move all of it for each link. In a shuffled order, few
// links move much. The seed comes from the numbering, so that no one numbering undoes the shuffle.
fn shuffled_numbers(links: [NetworkLink]) -> List<Size> {
  var rng = random.new(0)
  for link in links { rng = random.new(i128(rng.next()) + link.from) }

  var numbers = List<Size>.filled_by(links.size, number => number)
  rng.shuffle(edit numbers)
  numbers
}

// Moves events as little as it takes to meet one more link. If that can't be done, it changes
// nothing, and returns the loop through that link that's furthest behind the pace.
fn Schedule.add(edit self, number: Size) -> Loop? {
  link = @links[number]
  holds = @spread([Hold { event: link.to, by: @slack(number).neg() }], only_later: true)
  if holds.has(link.from) { return Loop.along(@links, @path_closed_by(number, holds)) }

  for event, hold in holds { @offsets[event] = @offsets[event].add(hold.by) }
  @is_added[number] = true
  none
}

// The time that a link has to spare, multiplied by the pace's span. It's negative if it isn't met.
pub fn Schedule.slack(self, number: Size) -> Integer {
  link = @links[number]
  @offsets[link.to].sub(@offsets[link.from]).sub(Integer.from_i128(@pace.gap(link)))
}

// Returns the links along which this link's `from` was held up, followed by the link itself.
fn Schedule.path_closed_by(self, number: Size, holds: Holds) -> List<Size> {
  depth = holds[@links[number].from].depth
  var path = List<Size>.filled(depth + 1, number)
  for step in reverse 0..depth { path[step] = holds[@links[path[step + 1]].from].link }
  path
}
