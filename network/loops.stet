// A network's links, and the loops that they make.

pub const max_span = 1_000_000

// Event `to` in round k has to wait until `delay` after event `from` in round k − `span`.
pub data NetworkLink { from: Int, to: Int, delay: Int, span: Int }

pub spec fn is_valid(link: NetworkLink, event_count: Int) -> Bool {
  0 <= link.from < event_count and 0 <= link.to < event_count and 0 <= link.span <= max_span
}

pub spec fn are_valid(links: [NetworkLink], event_count: Int) -> Bool {
  every link in links { is_valid(link, event_count) }
}

// The numbers of a loop's links in running order, and the event that each one comes from. They
// start with the lowest event, and none is repeated.
pub data Loop { links: List<Size>, events: List<Size> }

// Makes a Loop from the numbers of its links, which may begin anywhere on it.
pub fn Loop.along(links: [NetworkLink], path: [Size]) -> Loop {
  lowest = path.find_min_by(number => links[number].from) else panic("a loop has a link")
  rotated = path[lowest..] + path[..lowest]
  Loop { links: rotated, events: rotated.map(number => Size(links[number].from)) }
}

// Allows `delay` for every `span` rounds. It needn't be in lowest terms. The limits are the totals
// of 2^32 links, which is more than a search can hold.
pub data Pace { delay: i128, span: Size } where -(1 << 95) <= delay <= 1 << 95 and span <= 1 << 52

// Returns the total delay and span of these links.
pub fn Pace.along(links: [NetworkLink], path: [Size]) -> Pace {
  var delay: i128 = 0, span = 0
  for number in path {
    delay += links[number].delay
    span += links[number].span
  }

  Pace { delay, span }
}

// How far the link's `to` has to be behind its `from` in the same round, if rounds follow each
// other at this pace. It's multiplied by the pace's span, which keeps it whole.
pub fn Pace.gap(self, link: NetworkLink) -> i128 { i128(link.delay) * @span - @delay * link.span }
