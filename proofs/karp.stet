// Why no loop is slower than the one that `critical_cycle` finds.
//
// Say that there are n events. Cutting a loop out of the slowest route of n links to an event
// leaves a shorter route to it. So at that loop's pace, or any slower one, some shorter route runs
// at least as late as the long one (`keeps_pace`). If that's true of every event, each has a
// greatest `lag` over routes of any length. No link can add more to the lag than the pace allows,
// and around a loop the lags cancel, so no loop is slower than the pace.

part of maxplus

// An allowance of `delay` for every `links` links. Before a loop has been found it's -1 for 0
// links, which is below any real pace. A network's Pace counts the rounds that links span instead.
spec data MatrixPace { delay: Int, links: Int }

spec fn pace_of(cycle: Cycle?) -> MatrixPace {
  found = cycle else return MatrixPace { delay: -1, links: 0 }
  MatrixPace { delay: found.time.numerator, links: found.time.denominator }
}

// The delay of the slowest route of this many links to each event, from anywhere.
spec fn longest(rows: [List<Int?>], length: Int) -> List<Int?> {
  require length >= 0, has_width(rows, rows.size)
  claim result.size == rows.size

  if length == 0 { return rows.map(_ => some(0)) }
  shorter = longest(rows, length - 1)
  rows.map(row => finish(row, shorter))
}

// What the search's steps work out.

spec fn are_waits(row: [Int?], waits: [Wait]) -> Bool {
  (every wait in waits { wait.from < row.size and row[wait.from] == wait.delay })
    and every from in 0..row.size {
      if row[from] is not none {
        any wait in waits { wait.from == from }
      }
    }
}

spec fn is_slowest_wait(waits: [Wait], totals: [Int?], slowest: Int?, source: Int) -> Bool {
  require every wait in waits { wait.from < totals.size }

  is_enough = every wait in waits {
    if totals[wait.from] is some(total) { slowest is some(time) and total + wait.delay <= time }
  }

  time = slowest else return is_enough and source == 0
  is_enough and any wait in waits {
    wait.from == source and totals[wait.from] is some(total) and total + wait.delay == time
  }
}

spec fn is_source(row: [Int?], totals: [Int?], source: Int) -> Bool {
  0 <= source < row.size
    and row.size == totals.size
    and if finish(row, totals) is some(time) {
      row[source] is some(delay) and totals[source] is some(total) and total + delay == time
    } else {
      true
    }
}

spec fn are_sources(rows: [List<Int?>], totals: [Int?], sources: [Size]) -> Bool {
  sources.size == rows.size
    and every to in 0..rows.size { is_source(rows[to], totals, sources[to]) }
}

// The route has a link for each event, and each part of it from its beginning is the slowest there
// is.
spec fn is_slowest_route(rows: [List<Int?>], route: [Size]) -> Bool {
  is_route(rows, route)
    and route.size == rows.size + 1
    and every step in 0..rows.size { is_slowest_step(rows, step, route[step], route[step + 1]) }
}

spec fn is_slowest_step(rows: [List<Int?>], step: Int, from: Int, to: Int) -> Bool {
  require step >= 0, has_width(rows, rows.size)

  0 <= from < rows.size
    and 0 <= to < rows.size
    and longest(rows, step)[from] is some(total)
    and rows[to][from] is some(delay)
    and longest(rows, step + 1)[to] == total + delay
}

proof fn traced_route_is_slowest(rows: [List<Int?>], came_from: [List<Size>], route: [Size]) {
  require has_width(rows, rows.size), came_from.size == rows.size, route.size == rows.size + 1
  require every step in 0..rows.size { are_sources(rows, longest(rows, step), came_from[step]) }
  require every step in 0..rows.size { came_from[step].get(route[step + 1]) == route[step] }
  require route[rows.size] < rows.size, longest(rows, rows.size)[route[rows.size]] is not none
  claim is_slowest_route(rows, route)

  prove every back in 0..=rows.size {
    route[rows.size - back] < rows.size
      and longest(rows, rows.size - back)[route[rows.size - back]] is not none
  }

  prove every step in 0..rows.size { is_slowest_step(rows, step, route[step], route[step + 1]) }
}

// Cutting out a loop.

// The slowest route of n links to `end` is behind a shorter one by no more than the pace allows.
spec fn keeps_pace(rows: [List<Int?>], end: Int, pace: MatrixPace) -> Bool {
  require has_width(rows, rows.size), 0 <= end < rows.size

  long = longest(rows, rows.size)[end] else return true
  any length in 0..rows.size {
    longest(rows, length)[end] is some(short)
      and (long - short) * pace.links <= pace.delay * (rows.size - length)
  }
}

proof fn keeps_slower_pace(rows: [List<Int?>], end: Int, pace: MatrixPace, slower: MatrixPace) {
  require has_width(rows, rows.size), 0 <= end < rows.size, keeps_pace(rows, end, pace)
  require pace.links >= 1 or (pace.links == 0 and pace.delay < 0)
  require slower.links >= 1, pace.delay * slower.links <= slower.delay * pace.links
  claim keeps_pace(rows, end, slower)
}

proof fn cut_loop_sets_pace(
  rows: [List<Int?>],
  route: [Size],
  begin: Int,
  end: Int,
  pace: MatrixPace,
) {
  require is_slowest_route(rows, route), 0 <= begin < end < route.size, route[begin] == route[end]
  require pace.links >= 1,
    pace.delay * (end - begin) == route_delay(rows, route[begin..=end]) * pace.links
  claim keeps_pace(rows, route[rows.size], pace)

  shortcut(rows, route, begin, end, rows.size)
}

// Without its loop, the route gets to each later stop in fewer links, and only loses that loop's
// delay.
proof fn shortcut(rows: [List<Int?>], route: [Size], begin: Int, end: Int, stop: Int) {
  require is_slowest_route(rows, route),
    0 <= begin < end <= stop < route.size,
    route[begin] == route[end]
  claim longest(rows, stop)[route[stop]] is some(long)
    and longest(rows, stop - (end - begin))[route[stop]] is some(short)
    and long - short <= route_delay(rows, route[begin..=end])
  decreases stop

  if stop == end {
    delay_between(rows, route, begin, end)
  } else {
    shortcut(rows, route, begin, end, stop - 1)
  }
}

proof fn delay_between(rows: [List<Int?>], route: [Size], begin: Int, end: Int) {
  require is_slowest_route(rows, route), 0 <= begin <= end < route.size, begin < rows.size
  claim longest(rows, begin)[route[begin]] is some(before_loop)
    and longest(rows, end)[route[end]] == before_loop + route_delay(rows, route[begin..=end])
  decreases end

  if end > begin { delay_between(rows, route, begin, end - 1) }
}

proof fn link_extends(rows: [List<Int?>], length: Int, from: Int, to: Int) {
  require has_width(rows, rows.size), length >= 0, 0 <= from < rows.size, 0 <= to < rows.size
  claim if longest(rows, length)[from] is some(total) and rows[to][from] is some(delay) {
    longest(rows, length + 1)[to] is some(longer) and total + delay <= longer
  }
}

// No loop is slower than a pace that every event keeps.

// How far behind the pace any route of at most `length` links gets to an event, times `pace.links`.
spec fn lag(rows: [List<Int?>], pace: MatrixPace, event: Int, length: Int) -> Int {
  require has_width(rows, rows.size), 0 <= event < rows.size, length >= 0
  claim every shorter in 0..=length {
    if longest(rows, shorter)[event] is some(total) {
      total * pace.links - pace.delay * shorter <= result
    }
  }

  claim any shorter in 0..=length {
    longest(rows, shorter)[event] is some(total)
      and total * pace.links - pace.delay * shorter == result
  }

  if length == 0 { return 0 }
  others = lag(rows, pace, event, length - 1)
  total = longest(rows, length)[event] else return others
  max(others, total * pace.links - pace.delay * length)
}

proof fn link_keeps_pace(rows: [List<Int?>], pace: MatrixPace, from: Int, to: Int, delay: Int) {
  require has_width(rows, rows.size), 0 <= from < rows.size, 0 <= to < rows.size
  require rows[to][from] == delay, pace.links >= 0, keeps_pace(rows, to, pace)
  claim lag(rows, pace, from, rows.size - 1) + delay * pace.links - pace.delay
    <= lag(rows, pace, to, rows.size - 1)

  prove every length in 0..rows.size {
    if longest(rows, length)[from] is some(total) {
      total * pace.links - pace.delay * length + delay * pace.links - pace.delay
        <= lag(rows, pace, to, rows.size - 1)
    }
  } by {
    link_extends(rows, length, from, to)
    if longest(rows, length)[from] is some(total)
        and longest(rows, length + 1)[to] is some(longer) {
      mul_monotonic(total + delay, longer, pace.links)
      prove longer * pace.links - pace.delay * (length + 1) <= lag(rows, pace, to, rows.size - 1)
    }
  }
}

proof fn route_keeps_pace(rows: [List<Int?>], pace: MatrixPace, route: [Size]) {
  require is_route(rows, route),
    pace.links >= 0,
    every end in 0..rows.size { keeps_pace(rows, end, pace) }
  claim lag(rows, pace, route[0], rows.size - 1)
      + route_delay(rows, route) * pace.links
      - pace.delay * (route.size - 1)
    <= lag(rows, pace, route[route.size - 1], rows.size - 1)
  decreases route.size

  spec last = route.size - 1
  if last > 0 and rows[route[last]][route[last - 1]] is some(delay) {
    route_keeps_pace(rows, pace, route[..last])
    link_keeps_pace(rows, pace, route[last - 1], route[last], delay)
  }
}

proof fn no_loop_is_slower(rows: [List<Int?>], pace: MatrixPace, events: [Size]) {
  require is_loop(rows, events),
    pace.links >= 0,
    every end in 0..rows.size { keeps_pace(rows, end, pace) }
  claim loop_delay(rows, events) * pace.links <= pace.delay * events.size

  route_keeps_pace(rows, pace, events + [events[0]])
}

// A loop is the same wherever it begins.

proof fn loop_rotates(rows: [List<Int?>], events: [Size], first: Int) {
  require is_loop(rows, events), 0 <= first < events.size
  claim is_loop(rows, events[first..] + events[..first])
  claim loop_delay(rows, events[first..] + events[..first]) == loop_delay(rows, events)

  spec route = events + [events[0]]
  spec rotated = events[first..] + events[..first] + [events[first]]
  spec seam = events.size - first

  route_splits(rows, route, first)
  route_splits(rows, rotated, seam)
}

proof fn route_splits(rows: [List<Int?>], route: [Size], at: Int) {
  require is_route(rows, route), 0 <= at < route.size
  claim route_delay(rows, route) == route_delay(rows, route[..=at]) + route_delay(rows, route[at..])
  decreases route.size

  if at < route.size - 1 { route_splits(rows, route[..route.size - 1], at) }
}
