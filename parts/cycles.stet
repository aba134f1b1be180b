// Finds the loop with the highest average delay, which sets the long-run time per round.
//
// This is a form of Karp's algorithm. With n events, a route of n links has to pass some event
// twice, and so it has a loop in it. Take the slowest such route to each event, and cut one loop
// out of each. No loop in the whole matrix is slower than the slowest of those.

part of maxplus

// Each of the events waits for the one before it, and the first waits for the last. They start with
// the lowest number, and none is repeated. The time is the average delay of those links.
pub data Cycle { events: List<Size>, time: Fraction }

// A link into some event.
type Wait { from: Size, delay: Int }

// The slowest routes of as many links as there are events. Each may begin at any event.
type Routes {
  // Whether any such route ends at each event.
  is_reached: List<Bool>,

  // The slowest route of `k + 1` links to `event` comes by way of `came_from[k][event]`.
  came_from: List<List<u32>>,
}

// Returns the long-run time per round and a loop that sets it, or none if there's no loop.
pub fn Matrix.critical_cycle(self) -> Cycle? fails Problem {
  if @row_count != @column_count { fail :not_square }

  routes = @slowest_routes()
  var slowest: Cycle? = none
  for end in 0..@row_count {
    if not routes.is_reached[end] { continue }

    cycle = @cycle_in(routes.route_to(end))
    if slowest is some(known) and not known.time.is_less_than(cycle.time) { continue }
    slowest = cycle
  }

  slowest
}

fn Matrix.slowest_routes(self) -> Routes {
  require @row_count == @column_count

  waits = @rows.map(waits_in)
  var totals = List<i128?>.filled(@row_count, 0), came_from = List<List<u32>>()
  for _ in 0..@row_count {
    (longer, sources) = one_link_longer(waits, totals)
    totals = longer
    came_from.push(sources)
  }

  Routes { is_reached: totals.map(total => total is not none), came_from }
}

// Most entries of a large matrix are absent, so the search only goes through its links.
fn waits_in(row: [Int?]) -> List<Wait> {
  var waits = List<Wait>()
  for from, link in row {
    if link is some(delay) { waits.push(Wait { from, delay }) }
  }

  waits
}

// Given the delay of the slowest route to each event, returns the same for routes with one more
// link, and where that link comes from. The source means nothing for an event with no such route.
fn one_link_longer(waits: [List<Wait>], totals: [i128?]) -> (List<i128?>, List<u32>) {
  var longer = List<i128?>(), sources = List<u32>()
  for links in waits {
    (total, source) = slowest_wait(links, totals)
    longer.push(total)
    sources.push(u32(source))
  }

  (longer, sources)
}

fn slowest_wait(waits: [Wait], totals: [i128?]) -> (i128?, Size) {
  var slowest: i128? = none, source: Size = 0
  for wait in waits {
    total = totals[wait.from] else continue
    arrival = total + wait.delay
    if slowest is some(known) and known >= arrival { continue }
    slowest = arrival
    source = wait.from
  }

  (slowest, source)
}

// Returns the events along the slowest route to `end`, from first to last.
fn Routes.route_to(self, end: Size) -> List<Size> {
  var route = List<Size>.filled(@came_from.size + 1, end)
  for step in reverse 0..@came_from.size { route[step] = @came_from[step][route[step + 1]] }
  route
}

// Cuts the first loop out of a route.
fn Matrix.cycle_in(self, route: [Size]) -> Cycle {
  (begin, end) = first_repeat(route, @row_count)
  time = fraction.average(@delay_along(route[begin..=end]), end - begin)
  Cycle { events: lowest_first(route[begin..end]), time }
}

// Returns both positions of the first event that a route comes back to.
fn first_repeat(route: [Size], event_count: Size) -> (Size, Size) {
  var seen_at = List<Size?>.filled(event_count, none)
  for at, event in route {
    if seen_at[event] is some(earlier) { return (earlier, at) }
    seen_at[event] = at
  }

  panic("a route with more stops than there are events repeats one")
}

fn Matrix.delay_along(self, route: [Size]) -> i128 {
  var total: i128 = 0
  for step in 1..route.size {
    total += @get(route[step], route[step - 1]) else panic("a route only follows links")
  }

  total
}

fn lowest_first(events: [Size]) -> List<Size> {
  lowest = events.find_min_by(event => event) else panic("a loop has an event")
  events[lowest..] + events[..lowest]
}
