// A slow, plain model of a network, written from the rules that README.md gives. It shares no code
// with the package's searches, so that one slip can't change both.

import maxplus { Loop, Network, NetworkLink }
import ./helpers { Side, Small, least, most }

pub type Event = Int where 0 <= it <= 4
pub type EventCount = Int where 1 <= it <= 5
pub type Span = Int where 0 <= it <= 3

// Generated numbers for a network. If it's huge, delays of 5 and 6 stand for the largest Ints, and
// a span of 3 for the longest one.
pub data Sketch {
  event_count: EventCount,
  drawn: [(Event, Event, Small, Span)?; 12],
  is_huge: Bool,
}

pub fn Sketch.links(self) -> List<NetworkLink> {
  @drawn.filter_map(link => link).map(((from, to, delay, span)) => NetworkLink {
    from: from % @event_count,
    to: to % @event_count,
    delay: @number(delay),
    span: if @is_huge and span == 3 { 1_000_000 } else { span },
  })
}

pub fn Sketch.number(self, drawn: Small) -> Int {
  if not @is_huge or drawn.abs() < 5 { return drawn }
  if drawn > 0 { most - (6 - drawn) } else { least + (6 + drawn) }
}

// Returns the network with as many of its links as can be kept in turn without a deadlock.
pub fn Sketch.without_deadlocks(self) -> Sketch {
  var kept = Sketch { ..self, drawn: [none; 12] }
  for at, link in @drawn {
    kept.drawn[at] = link
    if kept.loops().any(found => found.span == 0 and found.delay > 0) { kept.drawn[at] = none }
  }

  kept
}

pub fn Sketch.network(self) -> Network { Network.from_links(@event_count, @links()) }

pub data Totals { named: Loop, delay: i128, span: Int }

// Returns every loop that repeats no event, each from its lowest event.
pub fn Sketch.loops(self) -> List<Totals> {
  var found = List<Totals>()
  for first in 0..@event_count {
    start = Totals { named: Loop { links: [], events: [first] }, delay: 0, span: 0 }
    add_loops(@links(), start, edit found)
  }

  found
}

fn add_loops(links: [NetworkLink], path: Totals, edit found: List<Totals>) {
  events = path.named.events
  for number, link in links {
    if link.from != events[events.size - 1] { continue }

    var longer = copy path
    longer.named.links.push(number)
    longer.delay += link.delay
    longer.span += link.span
    if link.to == events[0] {
      found.push(longer)
    } else if link.to > events[0] and not events.has(link.to) {
      longer.named.events.push(link.to)
      add_loops(links, longer, edit found)
    }
  }
}

// Returns the loops that take longer than `delay` for every `span` rounds.
pub fn Sketch.loops_slower_than(self, delay: i128, span: Int = 1) -> List<Totals> {
  @loops().filter(found => found.delay * span > delay * found.span)
}

// Returns the loops that span a round, and tie for the most delay in each.
pub fn Sketch.slowest_loops(self) -> List<Totals> {
  spanning = @loops().filter(found => found.span >= 1)
  spanning.filter(
    found => spanning.all(other => other.delay * found.span <= found.delay * other.span)
  )
}

// Holds events back until every link is met. The period mustn't be too short.
pub fn Sketch.offsets(self, period: Int) -> List<i128> {
  var offsets = List<i128>.filled(@event_count, 0)
  for _ in 0..@event_count {
    for link in @links() {
      needed = offsets[link.from] + link.delay - i128(link.span) * period
      offsets[link.to] = max(offsets[link.to], needed)
    }
  }

  offsets
}

// Holds events back to the next multiple of the step until every link is met. Returns none if that
// never settles.
pub fn Sketch.offsets_in_steps(self, period: Int, step: Int) -> List<i128>? {
  var offsets = List<i128>.filled(@event_count, 0)
  for _ in 0..=@event_count {
    before = copy offsets
    for link in @links() {
      needed = offsets[link.from] + link.delay - i128(link.span) * period
      if offsets[link.to] < needed { offsets[link.to] = needed + (step - needed % step) % step }
    }

    if offsets == before { return offsets }
  }

  none
}

pub fn Sketch.slacks(self, period: Int, offsets: [i128]) -> List<i128> {
  @links()
    .map(link => offsets[link.to] + i128(link.span) * period - offsets[link.from] - link.delay)
}

// Generated times for up to 5 rounds. An entry only counts if its flag is set, so most are absent.
pub data Table { round_count: Side, drawn: [[(Small?, Bool); 5]; 5] }

pub fn Sketch.rows(self, table: Table) -> List<List<Int?>> {
  table.drawn[..table.round_count].map(row => {
    row[..@event_count].map(((time, counts)) => if counts {
      time.map(t => @number(t))
    } else {
      none
    })
  })
}

// Holds events back until every link is met in every round.
pub fn Sketch.times(self, releases: [List<Int?>]) -> List<List<i128?>> {
  var times = widened(releases)
  for round in 0..times.size {
    for _ in 0..@event_count {
      for link in @links() {
        if link.span <= round and times[round - link.span][link.from] is some(time) {
          arrival = time + link.delay
          times[round][link.to] = max(times[round][link.to] else arrival, arrival)
        }
      }
    }
  }

  times
}

// Brings deadlines forward until they leave time for every link into every round.
pub fn Sketch.latest(self, deadlines: [List<Int?>]) -> List<List<i128?>> {
  var latest = widened(deadlines)
  for round in reverse 0..latest.size {
    for _ in 0..@event_count {
      for link in @links() {
        if round + link.span < latest.size and latest[round + link.span][link.to] is some(due) {
          start = due - link.delay
          latest[round][link.from] = min(latest[round][link.from] else start, start)
        }
      }
    }
  }

  latest
}

pub fn widened(rows: [List<Int?>]) -> List<List<i128?>> {
  rows.map(row => row.map(entry => entry.map(time => i128(time))))
}

pub fn is_too_large(rows: [List<i128?>]) -> Bool {
  rows.any(row => row.any(entry => entry is some(time) and Int.of(time) is none))
}
