// Finds the loop with the highest average delay, which sets the long-run time per round.
//
// This is a form of Karp's algorithm. With n events, a route of n links has to pass some event
// twice, and so it has a loop in it. Take the slowest such route to each event, and cut one loop
// out of each. No loop in the whole matrix is slower than the slowest of those.

part of maxplus

// Each of the events waits for the one before it, and the first waits for the last. They start with
// the lowest number, and none is repeated. The time is the average delay of those links.
pub data Cycle { events: List<Size>, time: Fraction }

// A link into some event.
type Wait { from: Size, delay: Int }

// The slowest routes of as many links as there are events. Each may begin at any event.
type Routes {
  // Whether any such route ends at each event.
  is_reached: List<Bool>,

  // The slowest route of `k + 1` links to `event` comes by way of `came_from[k][event]`.
  came_from: List<List<Size>>,
}

// Returns the long-run time per round and a loop that sets it, or none if there's no loop.
pub fn Matrix.critical_cycle(self) -> Cycle? fails Problem {
  claim succeeds == (@row_count == @column_count)
  claim if fails { fails :not_square }

  // The loop is real, and the time is exactly its average delay.
  claim if succeeds and result is some(cycle) { is_cycle_of(@rows, cycle) }

  // No loop is missed, and none is slower.
  claim if succeeds {
    every events: List<Size> {
      if is_loop(@rows, events) {
        result is some(cycle)
          and loop_delay(@rows, events) * cycle.time.denominator
            <= cycle.time.numerator * events.size
      }
    }
  }

  // This is what the claims in parts/long_run.stet follow from.
  claim if succeeds {
    every end in 0..@row_count { keeps_pace(@rows, end, pace_of(result)) }
  }

  if @row_count != @column_count { fail :not_square }

  routes = @slowest_routes()
  var slowest: Cycle? = none
  for end in 0..@row_count {
    // If this is true of every event, no loop is slower. proofs/karp.stet says why.
    invariant every done in 0..end { keeps_pace(@rows, done, pace_of(slowest)) }

    if not routes.is_reached[end] { continue }

    route = routes.route_to(end)
    proof traced_route_is_slowest(@rows, routes.came_from, route)
    cycle = @cycle_in(route)
    if slowest is some(known) and not known.time.is_less_than(cycle.time) {
      proof keeps_slower_pace(@rows, end, pace_of(cycle), pace_of(known))
      continue
    }

    prove every done in 0..end { keeps_pace(@rows, done, pace_of(cycle)) } by {
      keeps_slower_pace(@rows, done, pace_of(slowest), pace_of(cycle))
    }

    slowest = cycle
  }

  prove every events: List<Size> {
    if is_loop(@rows, events) {
      loop_delay(@rows, events) * pace_of(slowest).links <= pace_of(slowest).delay * events.size
    }
  } by {
    no_loop_is_slower(@rows, pace_of(slowest), events)
  }

  slowest
}

fn Matrix.slowest_routes(self) -> Routes {
  require @row_count == @column_count
  claim result.is_reached.size == @row_count and result.came_from.size == @row_count
  claim every end in 0..@row_count {
    result.is_reached[end] == (longest(@rows, @row_count)[end] is not none)
  }

  claim every step in 0..@row_count {
    are_sources(@rows, longest(@rows, step), result.came_from[step])
  }

  waits = @rows.map(waits_in)
  var totals = List<i128?>.filled(@row_count, 0), came_from = List<List<Size>>()
  for length in 0..@row_count {
    invariant totals == longest(@rows, length) and came_from.size == length

    proof longest_has_room(@rows, length)
    (longer, sources) = one_link_longer(waits, totals, proof_only(@rows))
    totals = longer
    came_from.push(sources)
  }

  Routes { is_reached: totals.map(total => total is not none), came_from }
}

// Most entries of a large matrix are absent, so the search only goes through its links.
fn waits_in(row: [Int?]) -> List<Wait> {
  claim are_waits(row, result)

  var waits = List<Wait>()
  for from, link in row {
    if link is some(delay) { waits.push(Wait { from, delay }) }
  }

  waits
}

// Given the delay of the slowest route to each event, returns the same for routes with one more
// link, and where that link comes from. The source means nothing for an event with no such route.
fn one_link_longer(
  waits: [List<Wait>],
  totals: [i128?],
  rows: ProofOnly<List<List<Int?>>>,
) -> (List<i128?>, List<Size>) {
  proved require waits.size == rows.size and totals.size == rows.size and has_width(rows, rows.size)
  proved require every to in 0..rows.size { are_waits(rows[to], waits[to]) }
  proved require has_room(totals)
  claim result.0.size == rows.size
    and every to in 0..rows.size { result.0[to] == finish(rows[to], totals) }
  claim are_sources(rows, totals, result.1)

  var longer = List<i128?>(), sources = List<Size>()
  sources.reserve(waits.size)
  for links in waits {
    (total, source) = slowest_wait(links, totals)
    longer.push(total)
    sources.push(source)
  }

  (longer, sources)
}

fn slowest_wait(waits: [Wait], totals: [i128?]) -> (i128?, Size) {
  proved require every wait in waits { wait.from < totals.size }
  proved require has_room(totals)
  claim is_slowest_wait(waits, totals, result.0, result.1)

  var slowest: i128? = none, source: Size = 0
  for wait in waits {
    total = totals[wait.from] else continue
    arrival = total + wait.delay
    if slowest is some(known) and known >= arrival { continue }
    slowest = arrival
    source = wait.from
  }

  (slowest, source)
}

// Returns the events along the slowest route to `end`, from first to last.
fn Routes.route_to(self, end: Size) -> List<Size> {
  proved require end < @came_from.size
  proved require every sources in @came_from {
    sources.size == @came_from.size and every source in sources { source < @came_from.size }
  }

  claim result.size == @came_from.size + 1 and result[@came_from.size] == end
  claim every step in 0..@came_from.size { @came_from[step].get(result[step + 1]) == result[step] }

  var route = List<Size>.filled(@came_from.size + 1, end)
  for step in reverse 0..@came_from.size { route[step] = @came_from[step][route[step + 1]] }

  route
}

// Cuts the first loop out of a route.
fn Matrix.cycle_in(self, route: [Size]) -> Cycle {
  proved require is_slowest_route(@rows, route)
  claim is_cycle_of(@rows, result)
  claim keeps_pace(@rows, route[@row_count], pace_of(result))

  (begin, end) = first_repeat(route, @row_count)
  time = fraction.average(@delay_along(route[begin..=end]), end - begin)
  cycle = Cycle { events: @lowest_first(route[begin..end]), time }
  prove route[begin..end] + [route[begin]] == route[begin..=end]
  proof cut_loop_sets_pace(@rows, route, begin, end, pace_of(cycle))
  cycle
}

// Returns both positions of the first event that a route comes back to.
fn first_repeat(route: [Size], event_count: Size) -> (Size, Size) {
  proved require route.size > event_count and every event in route { event < event_count }
  claim result.0 < result.1 < route.size and route[result.0] == route[result.1]
  claim has_no_repeats(route[..result.1])

  var seen_at = List<Size?>.filled(event_count, none)
  for at, event in route {
    if seen_at[event] is some(earlier) { return (earlier, at) }
    seen_at[event] = at
  }

  proof pigeonhole_in_range(route, event => event, 0, event_count)
  panic("a route with more stops than there are events repeats one")
}

fn Matrix.delay_along(self, route: [Size]) -> i128 {
  proved require is_route(@rows, route)
  claim result == route_delay(@rows, route) and is_sum_of_ints(result, route.size - 1)

  var total: i128 = 0
  for step in 1..route.size {
    total += @get(route[step], route[step - 1]) else panic("a route only follows links")
  }

  total
}

fn Matrix.lowest_first(self, events: [Size]) -> List<Size> {
  proved require is_loop(@rows, events) and has_no_repeats(events)
  claim is_loop(@rows, result) and has_no_repeats(result) and result.size == events.size
  claim loop_delay(@rows, result) == loop_delay(@rows, events)
  claim every event in result { result[0] <= event }

  lowest = events.find_min_by(event => event) else panic("a loop has an event")
  proof loop_rotates(@rows, events, lowest)
  events[lowest..] + events[..lowest]
}

// What `critical_cycle` promises is written in these terms.

spec fn is_cycle_of(rows: [List<Int?>], cycle: Cycle) -> Bool {
  is_loop(rows, cycle.events)
    and has_no_repeats(cycle.events)
    and (every event in cycle.events { cycle.events[0] <= event })
    and cycle.time.numerator * cycle.events.size
      == loop_delay(rows, cycle.events) * cycle.time.denominator
}

spec fn is_loop(rows: [List<Int?>], events: [Size]) -> Bool {
  events.size >= 1 and is_route(rows, events + [events[0]])
}

spec fn loop_delay(rows: [List<Int?>], events: [Size]) -> Int {
  require is_loop(rows, events)

  route_delay(rows, events + [events[0]])
}

// Each event on a route has a link from the one before it.
spec fn is_route(rows: [List<Int?>], route: [Size]) -> Bool {
  route.size >= 1
    and has_width(rows, rows.size)
    and (every event in route { event < rows.size })
    and every step in 1..route.size { rows[route[step]][route[step - 1]] is not none }
}

spec fn route_delay(rows: [List<Int?>], route: [Size]) -> Int {
  require is_route(rows, route)

  last = route.size - 1
  if last == 0 { return 0 }
  route_delay(rows, route[..last]) + (rows[route[last]][route[last - 1]] else 0)
}

spec fn has_no_repeats(events: [Size]) -> Bool {
  every later in 0..events.size {
    every earlier in 0..later { events[earlier] != events[later] }
  }
}
