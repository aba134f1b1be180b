// Finds offsets that let a network's events repeat at some pace, or a loop that's too slow for it.
//
// Links are added one at a time. If the offsets don't meet a new link, its `to` is held up, and
// that spreads along the links that are already met. If it gets back to the link's `from`, it has
// gone round a loop that can't keep the pace.

part search
part slowest

import random
import ./whole { Whole, zero }
import ./loops { Loop, NetworkLink, Pace, max_span }

pub type Schedule {
  pub readonly links: List<NetworkLink>,
  pub readonly pace: Pace,

  // Each event's offset, multiplied by the pace's span. Even an i128 can be too small for that.
  pub readonly offsets: List<Whole>,

  // Whether each link has been added. The offsets meet all those that have.
  pub readonly is_added: List<Bool>,

  // The numbers of the links that come from each event.
  outgoing: List<List<Size>>,
}

// Returns a schedule in which every offset is 0, and no link has been added yet.
pub fn Schedule.new(event_count: Size, links: [NetworkLink], pace: Pace) -> Schedule {
  Schedule {
    links,
    pace,
    offsets: List.filled(event_count, zero),
    is_added: List.filled(links.size, false),
    outgoing: outgoing_links(event_count, links),
  }
}

// Turns every link around. With the offsets negated, each has the same slack as before.
pub fn Schedule.reversed(self) -> Schedule {
  links = @links.map(link => NetworkLink { ..link, from: link.to, to: link.from })
  Schedule {
    links,
    pace: @pace,
    offsets: @offsets.map(offset => zero.minus(offset)),
    is_added: @is_added,
    outgoing: outgoing_links(@offsets.size, links),
  }
}

fn outgoing_links(event_count: Size, links: [NetworkLink]) -> List<List<Size>> {
  var outgoing = List.filled(event_count, List<Size>())
  for number, link in links { outgoing[link.from].push(number) }
  outgoing
}

// Adds each link that spans no more than this, or stops at a loop of them that's too slow.
pub fn Schedule.add_all(edit self, longest_span: Int) -> Loop? {
  for number in shuffled_numbers(@offsets.size, @links) {
    if @links[number].span > longest_span { continue }
    if @add(number) is some(too_slow) { return too_slow }
  }

  none
}

// Adding a chain from its far end would move all of it for each link. So the events take turns in a
// shuffled order, and a link comes once both of its ends have. That keeps long chains in pieces
// until late. The seed comes from the numbering, so that no one numbering undoes the shuffle.
fn shuffled_numbers(event_count: Size, links: [NetworkLink]) -> List<Size> {
  var rng = random.new(0)
  for link in links { rng = random.new(i128(rng.next()) + link.from) }

  turns = List<Int>.filled_by(event_count, _ => rng.below(Int.max_value()))
  var numbers = List<Size>.filled_by(links.size, number => number)
  rng.shuffle(edit numbers)
  numbers.sort_by_int(number => max(turns[links[number].from], turns[links[number].to]))
  numbers
}

// Moves events as little as it takes to meet one more link. If that can't be done, it changes
// nothing, and returns the loop through that link that's furthest behind the pace.
fn Schedule.add(edit self, number: Size) -> Loop? {
  link = @links[number]
  holds = @spread([Hold { event: link.to, by: zero.minus(@slack(number)) }], only_later: true)
  if holds.has(link.from) { return Loop.along(@links, @path_closed_by(number, holds)) }

  for event, hold in holds { @offsets[event] = @offsets[event].plus(hold.by) }
  @is_added[number] = true
  none
}

// The time that a link has to spare, multiplied by the pace's span. It's negative if it isn't met.
pub fn Schedule.slack(self, number: Size) -> Whole {
  link = @links[number]
  @offsets[link.to].minus(@offsets[link.from]).minus(Whole.of(@pace.gap(link)))
}

// Returns the links along which this link's `from` was held up, followed by the link itself.
fn Schedule.path_closed_by(self, number: Size, holds: Holds) -> List<Size> {
  depth = holds[@links[number].from].depth
  var path = List<Size>.filled(depth + 1, number)
  for step in reverse 0..depth { path[step] = holds[@links[path[step + 1]].from].link }
  path
}
