// Finds the loop with the most delay for each round that it spans.
//
// It adds links at the pace of the slowest loop so far. Whenever a link closes a loop that's slower
// still, that one sets the pace. A slower pace only gives the links already added more slack, so
// the work on those isn't lost.

part of schedule

// Returns none if no loop spans a round. The links mustn't have a deadlock.
pub fn slowest_loop(event_count: Size, links: [NetworkLink]) -> Loop? {
  // This is quicker than any real pace, so every loop that spans a round is too slow for it.
  var schedule = Schedule(event_count, links, Pace { delay: -1, span: 0 })
  var slowest = try schedule.add_all(longest_span: max_span)

  schedule = Schedule(event_count, links, Pace.along(links, slowest.links))
  for number in shuffled_numbers(event_count, links) {
    while schedule.add(number) is some(slower) {
      schedule.slow_to(Pace.along(links, slower.links))
      slowest = slower
    }
  }

  slowest
}

// Keeps the offsets, rounded down to the new pace's unit. Each link's gap is a whole number of
// those, so a link that was met still is.
fn Schedule.slow_to(edit self, pace: Pace) {
  @offsets = @offsets.map(offset => offset.scaled(pace.span, @pace.span))
  @pace = pace
}
