// Finds the loop with the most delay for each round that it spans.
//
// It adds links at the pace of the slowest loop so far. Whenever a link closes a loop that's slower
// still, that one sets the pace. A slower pace only gives the links already added more slack, so
// the work on those isn't lost.
//
// That's quick unless many links each close a slightly slower loop, as in a ring with skips. So a
// PaceScout gets as much time, and if it finishes first, the search starts again from its loop.

part of schedule

// This is quicker than any real pace, so every loop that spans a round is too slow for it.
const impossible_pace = Pace { delay: -1, span: 0 }

// Returns none if no loop spans a round.
pub fn slowest_loop(event_count: Size, links: [NetworkLink]) -> Loop? {
  proved require are_valid(links, event_count) and has_no_deadlock(links)
  claim if result is some(found) {
    is_loop_of(links, found)
      and found.links.size <= max_loop_size
      and is_slowest(links, found.links)
  } else {
    every path: List<Size> {
      if is_closed(links, path) { span_of(links, path) == 0 }
    }
  }

  var probe = Schedule(event_count, links, impossible_pace)
  first = probe.add_all(longest_span: max_span) else {
    proof no_loop_is_too_slow(probe)

    return none
  }

  var slowest = first, schedule = Schedule(event_count, links, Pace.along(links, slowest.links))
  var scout = PaceScout(event_count, links, first.links)
  numbers = shuffled_numbers(event_count, links)
  for at, number in numbers {
    invariant schedule.links == links and schedule.is_set_by(slowest)
    invariant every done in numbers[..at] { schedule.is_added[done] }

    if scout.catch_up(schedule.effort) is some(advice) {
      return slowest_from(event_count, links, loop_among(event_count, links, advice) else slowest)
    }

    schedule.add_slowing_down(number, edit slowest)
  }

  proof no_loop_is_too_slow(schedule)
  slowest
}

// Returns a loop of these links that spans a round. A PaceScout's advice isn't proved to be one, so
// a schedule has to find it again.
fn loop_among(event_count: Size, links: [NetworkLink], numbers: [Size]) -> Loop? {
  proved require are_valid(links, event_count) and every number in numbers { number < links.size }
  claim if result is some(found) { can_set_pace(links, found) }

  var probe = Schedule(event_count, links, impossible_pace)
  for number in numbers {
    if probe.add(number) is some(found) { return found }
  }

  none
}

// Moves from this loop to ever slower ones, until the whole network keeps the pace of one. Each
// gets a new schedule, since a PaceScout's loop is nearly always the slowest already.
fn slowest_from(event_count: Size, links: [NetworkLink], take slowest: Loop) -> Loop {
  proved require are_valid(links, event_count) and has_no_deadlock(links)
  proved require can_set_pace(links, slowest)
  claim can_set_pace(links, result) and is_slowest(links, result.links)

  var pace = Pace.along(links, slowest.links)
  loop {
    invariant sets_pace(links, slowest, pace)
    decreases headroom(pace)

    var schedule = Schedule(event_count, links, pace)
    slowest = schedule.add_all(longest_span: max_span) else {
      proof no_loop_is_too_slow(schedule)

      return slowest
    }

    pace = schedule.slower_pace(slowest)
  }
}

// Adds a link, and slows the schedule down for each loop that the link closes too slowly.
fn Schedule.add_slowing_down(edit self, number: Size, edit slowest: Loop) {
  proved require number < @links.size and has_no_deadlock(@links) and @is_set_by(slowest)
  claim @links == old @links and @is_set_by(slowest)
  claim @is_added == (old @is_added).with_item_at(number, true)

  loop {
    invariant @links == old @links and @is_added == old @is_added and @is_set_by(slowest)
    decreases headroom(@pace)

    slowest = @add(number) else return
    @slow_to(@slower_pace(slowest))
  }
}

// Returns the pace of a loop that's too slow for this schedule. Each such step uses up headroom,
// which is why a search can't go on taking them.
fn Schedule.slower_pace(self, found: Loop) -> Pace {
  proved require has_no_deadlock(@links) and @pace.span >= 1 and @is_too_slow(found)
  claim sets_pace(@links, found, result) and @pace.delay * result.span < result.delay * @pace.span
  claim headroom(result) < headroom(@pace)

  pace = Pace.along(@links, found.links)
  proof headroom_shrinks(@pace, pace)
  pace
}

// Keeps the offsets, rounded down to the new pace's unit. Each link's gap is a whole number of
// those, so a link that was met still is.
fn Schedule.slow_to(edit self, pace: Pace) {
  proved require @pace.span >= 1
    and pace.span >= 1
    and @pace.delay * pace.span <= pace.delay * @pace.span
  proved require every offset in @offsets { offset.value() >= 0 }
  claim @links == old @links and @is_added == old @is_added and @pace == pace
  claim every offset in @offsets { offset.value() >= 0 }

  offsets = @offsets.map(offset => offset.scaled(pace.span, @pace.span))
  prove every number, link in @links {
    if @is_added[number] { slack_of(link, offsets, pace) >= 0 }
  } by {
    link_stays_met(link, @offsets, @pace, offsets, pace)
  }

  @offsets = offsets
  @pace = pace
  @effort.add(Effort.of(:rescale_offset, offsets.size))
}
