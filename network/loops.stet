// A network's links, and the loops that they make.

part proofs/loops

pub const max_span = 1_000_000

// No loop that a search finds has more links than this, since the search keeps each of the loop's
// events in a Map, and a Map has no room for more. That's what keeps a loop's totals within a Pace.
pub const max_loop_size = 1 << 32

// A `proved require` that calls code, even `Size.largest()`, fails test/importer.sh.
const largest_size = 1 << 56

// Event `to` in round k has to wait until `delay` after event `from` in round k − `span`.
pub data NetworkLink { from: Int, to: Int, delay: Int, span: Int }

// The numbers of a loop's links in running order, and the event that each one comes from. They
// start with the lowest event, and none is repeated.
pub data Loop { links: List<Size>, events: List<Size> }

// Makes a Loop from the numbers of its links, which may begin anywhere on it.
pub fn Loop.along(links: [NetworkLink], path: [Size]) -> Loop {
  proved require is_closed(links, path) and repeats_no_event(links, path)
  proved require are_valid(links, largest_size)
  claim is_loop_of(links, result) and result.links.size == path.size
  claim delay_of(links, result.links) == delay_of(links, path)
  claim span_of(links, result.links) == span_of(links, path)
  claim every number in result.links { path.has(number) }

  lowest = path.find_min_by(number => links[number].from) else panic("a loop has a link")
  rotated = path[lowest..] + path[..lowest]
  proof path_rotates(links, path, lowest)
  Loop { links: rotated, events: rotated.map(number => Size(links[number].from)) }
}

// Allows `delay` for every `span` rounds. It needn't be in lowest terms. The limits are the totals
// of `max_loop_size` links.
pub data Pace { delay: i128, span: Size } where -(1 << 95) <= delay <= 1 << 95 and span <= 1 << 52

// Returns the total delay and span of these links.
pub fn Pace.along(links: [NetworkLink], path: [Size]) -> Pace {
  proved require every number in path { number < links.size }
  proved require path.size <= max_loop_size and are_valid(links, largest_size)
  claim result.delay == delay_of(links, path) and result.span == span_of(links, path)

  var delay: i128 = 0, span = 0
  for number in path {
    delay += links[number].delay
    span += links[number].span
  }

  Pace { delay, span }
}

// How far the link's `to` has to be behind its `from` in the same round, if rounds follow each
// other at this pace. It's multiplied by the pace's span, which keeps it whole.
pub fn Pace.gap(self, link: NetworkLink) -> i128 {
  require 0 <= link.span <= max_span
  claim result == @gap_of(link)

  i128(link.delay) * @span - @delay * link.span
}

// What's promised about links and loops is written in these terms. A path is a list of link
// numbers.

pub spec fn is_valid(link: NetworkLink, event_count: Int) -> Bool {
  0 <= link.from < event_count and 0 <= link.to < event_count and 0 <= link.span <= max_span
}

pub spec fn are_valid(links: [NetworkLink], event_count: Int) -> Bool {
  every link in links { is_valid(link, event_count) }
}

// Each link comes from where the one before it leads.
pub spec fn is_path(links: [NetworkLink], path: [Size]) -> Bool {
  (every number in path { number < links.size })
    and every step in 1..path.size { links[path[step]].from == links[path[step - 1]].to }
}

// The path leads back to where it began. It may pass an event more than once.
pub spec fn is_closed(links: [NetworkLink], path: [Size]) -> Bool {
  path.size >= 1 and is_path(links, path) and links[path[path.size - 1]].to == links[path[0]].from
}

pub spec fn repeats_no_event(links: [NetworkLink], path: [Size]) -> Bool {
  require every number in path { number < links.size }

  every later in 0..path.size {
    every earlier in 0..later { links[path[earlier]].from != links[path[later]].from }
  }
}

pub spec fn is_loop_of(links: [NetworkLink], named: Loop) -> Bool {
  is_closed(links, named.links)
    and repeats_no_event(links, named.links)
    and named.events.size == named.links.size
    and (every step, number in named.links { named.events[step] == links[number].from })
    and every event in named.events { named.events[0] <= event }
}

pub spec fn delay_of(links: [NetworkLink], path: [Size]) -> Int {
  path.sum(number => if number < links.size { links[number].delay } else { 0 })
}

pub spec fn span_of(links: [NetworkLink], path: [Size]) -> Int {
  path.sum(number => if number < links.size { links[number].span } else { 0 })
}

pub spec fn Pace.gap_of(self, link: NetworkLink) -> Int { link.delay * @span - @delay * link.span }

// This is above 0 if the path has more delay than the pace allows for its span.
pub spec fn Pace.excess(self, links: [NetworkLink], path: [Size]) -> Int {
  delay_of(links, path) * @span - @delay * span_of(links, path)
}

pub spec fn has_no_deadlock(links: [NetworkLink]) -> Bool {
  every path: List<Size> {
    if is_closed(links, path) and span_of(links, path) == 0 { delay_of(links, path) <= 0 }
  }
}

// The loop spans a round, and no other that does has more delay for each round.
pub spec fn is_slowest(links: [NetworkLink], slowest: [Size]) -> Bool {
  span_of(links, slowest) >= 1 and every path: List<Size> {
    if is_closed(links, path) and span_of(links, path) >= 1 {
      delay_of(links, path) * span_of(links, slowest)
        <= delay_of(links, slowest) * span_of(links, path)
    }
  }
}
