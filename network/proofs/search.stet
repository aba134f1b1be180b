// Why `spread` finds every hold that the links call for, and no others.

part of schedule

spec fn counts(by: Int, only_later: Bool) -> Bool { by > 0 or not only_later }

// One hold is what's left of the other after a link that has been added.
spec fn Schedule.follows(self, before: Hold, hold: Hold) -> Bool {
  hold.link < @links.size
    and @is_added[hold.link]
    and @links[hold.link].from == before.event
    and @links[hold.link].to == hold.event
    and hold.depth == before.depth + 1
    and hold.by.value() == before.by.value() - @slack_at(hold.link)
}

// The hold is one of the starts, or follows one that's known.
spec fn Schedule.is_traced(
  self,
  starts: [Hold],
  holds: Holds,
  hold: Hold,
  only_later: Bool,
) -> Bool {
  0 <= hold.event < @offsets.size
    and hold.depth <= holds.size
    and counts(hold.by.value(), only_later)
    and if hold.depth == 0 {
      starts.has(hold)
    } else {
      hold.link < @links.size
        and holds.get(@links[hold.link].from) is some(before)
        and @follows(before, hold)
    }
}

spec fn Schedule.are_traced(self, starts: [Hold], holds: Holds, only_later: Bool) -> Bool {
  every event, hold in holds {
    hold.event == event and hold.depth < holds.size and @is_traced(starts, holds, hold, only_later)
  }
}

// The event has a hold that's this long, or one is waiting.
spec fn is_covered(holds: Holds, waiting: [Hold], event: Int, by: Int, only_later: Bool) -> Bool {
  require Int.min_value() <= event <= Int.max_value()

  not counts(by, only_later)
    or (holds.get(event) is some(hold) and hold.by.value() >= by)
    or any hold in waiting { hold.event == event and hold.by.value() >= by }
}

spec fn Schedule.are_complete(
  self,
  starts: [Hold],
  holds: Holds,
  waiting: [Hold],
  only_later: Bool,
) -> Bool {
  (every start in starts {
    is_covered(holds, waiting, start.event, start.by.value(), only_later)
  })
    and every number, link in @links {
      if @is_added[number] and holds.get(link.from) is some(hold) {
        is_covered(holds, waiting, link.to, hold.by.value() - @slack_at(number), only_later)
      }
    }
}

spec fn are_longest(holds: Holds, waiting: [Hold]) -> Bool {
  every _, hold in holds {
    every item in waiting { item.by.value() <= hold.by.value() }
  }
}

spec fn is_taken(before: [Hold], hold: Hold, rest: [Hold]) -> Bool {
  before.has(hold)
    and rest.size < before.size
    and (every item in before { item.by.value() <= hold.by.value() })
    and (every item in before { item == hold or rest.has(item) })
    and every item in rest { before.has(item) }
}

spec fn Schedule.is_offered(
  self,
  hold: Hold,
  number: Int,
  holds: Holds,
  waiting: [Hold],
  only_later: Bool,
) -> Bool {
  require 0 <= number < @links.size

  to = @links[number].to
  not @is_added[number]
    or holds.has(to)
    or is_covered(holds, waiting, to, hold.by.value() - @slack_at(number), only_later)
}

spec fn Schedule.is_passed_on(
  self,
  hold: Hold,
  holds: Holds,
  before: [Hold],
  after: [Hold],
  only_later: Bool,
) -> Bool {
  (every item in before { after.has(item) })
    and (every item in after {
      before.has(item) or (@follows(hold, item) and counts(item.by.value(), only_later))
    })
    and every number, link in @links {
      if link.from == hold.event { @is_offered(hold, number, holds, after, only_later) }
    }
}

proof fn one_hold_for_each_event(holds: Holds, event_count: Int) {
  require event_count >= 0, every event, _ in holds { 0 <= event < event_count }
  claim holds.size <= event_count

  pigeonhole_in_range(holds.keys(), event => event, 0, event_count)
}

// The event's hold is already known, and is no shorter.
proof fn dropping_is_safe(
  plan: Schedule,
  starts: [Hold],
  holds: Holds,
  before: [Hold],
  hold: Hold,
  rest: [Hold],
  only_later: Bool,
) {
  require is_taken(before, hold, rest), holds.has(hold.event), are_longest(holds, before)
  require plan.are_complete(starts, holds, before, only_later)
  claim plan.are_complete(starts, holds, rest, only_later) and are_longest(holds, rest)
}

proof fn settling_is_safe(
  plan: Schedule,
  starts: [Hold],
  known: Holds,
  before: [Hold],
  hold: Hold,
  rest: [Hold],
  holds: Holds,
  after: [Hold],
  only_later: Bool,
) {
  require is_taken(before, hold, rest), plan.is_passed_on(hold, holds, rest, after, only_later)
  require not known.has(hold.event), holds.get(hold.event) == hold, holds.size == known.size + 1
  require every event: Int { event == hold.event or holds.get(event) == known.get(event) }
  require plan.are_traced(starts, known, only_later), are_longest(known, before)
  require every item in before { plan.is_traced(starts, known, item, only_later) }
  require plan.are_complete(starts, known, before, only_later)
  claim plan.are_traced(starts, holds, only_later)
  claim every item in after { plan.is_traced(starts, holds, item, only_later) }
  claim are_longest(holds, after)
  claim plan.are_complete(starts, holds, after, only_later)
}

// Any times that allow for the starts and meet the links allow for every hold.
proof fn holds_are_needed(
  plan: Schedule,
  starts: [Hold],
  holds: Holds,
  only_later: Bool,
  times: [Int?],
) {
  require plan.are_traced(starts, holds, only_later), plan.is_met_by(times)
  require every start in starts { plan.allows_for(times, start) }
  claim every _, hold in holds { plan.allows_for(times, hold) } by {
    hold_is_needed(plan, starts, holds, only_later, times, hold)
  }
}

proof fn hold_is_needed(
  plan: Schedule,
  starts: [Hold],
  holds: Holds,
  only_later: Bool,
  times: [Int?],
  hold: Hold,
) {
  require plan.are_traced(starts, holds, only_later), plan.is_met_by(times)
  require every start in starts { plan.allows_for(times, start) }
  require plan.is_traced(starts, holds, hold, only_later)
  claim plan.allows_for(times, hold)
  decreases hold.depth

  if hold.depth > 0 and holds.get(plan.links[hold.link].from) is some(before) {
    hold_is_needed(plan, starts, holds, only_later, times, before)
  }
}

spec fn Schedule.allows_for(self, times: [Int?], hold: Hold) -> Bool {
  times.size == @offsets.size
    and 0 <= hold.event < times.size
    and is_no_later(@offsets[hold.event].value() + hold.by.value(), times[hold.event])
}

spec fn Schedule.are_starts(self, ready: [Int?], starts: [Hold]) -> Bool {
  require ready.size <= @offsets.size

  (every start in starts {
    0 <= start.event < ready.size
      and start.depth == 0
      and ready[start.event] == @offsets[start.event].value() + start.by.value()
  })
    and every event, time in ready {
      time is none or any start in starts { start.event == event }
    }
}

proof fn holds_give_earliest(
  plan: Schedule,
  ready: [Int?],
  starts: [Hold],
  holds: Holds,
  times: [Int?],
) {
  require ready.size == plan.offsets.size, times.size == ready.size, plan.are_starts(ready, starts)
  require plan.are_traced(starts, holds, false), plan.are_complete(starts, holds, [], false)
  require every event, time in times {
    if holds.get(event) is some(hold) {
      time == plan.offsets[event].value() + hold.by.value()
    } else {
      time is none
    }
  }

  claim plan.are_earliest(ready, times)

  prove every other: Times {
    if plan.is_met_by(other.of) and is_row_no_later(ready, other.of) {
      is_row_no_later(times, other.of)
    }
  } by {
    holds_are_needed(plan, starts, holds, false, other.of)
  }
}
