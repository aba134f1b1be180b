import maxplus { Loop, NetworkProblem }
import ./helpers { least, line_with, most, network_of, stop_between }
import ./network_model { Sketch }

test "a span is from 0 to a million rounds" {
  expect line_with(1_000_000).links[2].span == 1_000_000
  pallets = each(-1, 1_000_001, least, most)
  expect line_with(pallets) fails :span_out_of_range(2, pallets)
}

test "a link to or from an unknown event is refused" {
  event = each(-1, 2, least, most)
  link = each((event, 0, 1, 1), (0, event, 1, 1))
  expect network_of(2, [(0, 1, 1, 1), link]) fails :unknown_event(1, event)
}

test "the first fault of the first bad link is the one that's reported" {
  expect network_of(2, [(0, 1, 1, -1), (7, 0, 1, 1)]) fails :span_out_of_range(0, -1)
  expect network_of(2, [(0, 8, 1, -1), (7, 0, 1, 1)]) fails :unknown_event(0, 8)
  expect network_of(2, [(7, 8, 1, -1)]) fails :unknown_event(0, 7)
}

test "a network can be empty" {
  expect network_of(0, []).event_count == 0
  expect network_of(0, [(0, 0, 1, 1)]) fails :unknown_event(0, 0)
}

test "a line with no pallets is a deadlock" {
  expect line_with(0) fails :deadlock(Loop { links: [0, 1, 2], events: [0, 1, 2] })
}

test "a loop within a round is allowed if its delays total 0 or less" {
  expect stop_between(3, each(5, 3)) succeeds
  expect stop_between(3, 2) fails :deadlock(Loop { links: [0, 1], events: [0, 1] })
  expect network_of(1, [(0, 0, 0, 0)]) succeeds
  expect network_of(1, [(0, 0, 0, 0), (0, 0, 1, 0)]) fails :deadlock(Loop {
    links: [1],
    events: [0],
  })
}

test "a deadlock is listed in running order from its lowest event" {
  expect network_of(4, [(3, 2, 1, 0), (2, 1, 1, 0), (0, 3, 9, 0), (1, 3, 1, 0)]) fails :deadlock(
    Loop { links: [3, 0, 1], events: [1, 3, 2] }
  )
}

test "a bad link is reported even after a deadlock" {
  expect network_of(1, [(0, 0, 1, 0), (0, 0, 1, -1)]) fails :span_out_of_range(1, -1)
}

test "a loop's total is exact, however large its delays are" {
  out_and_back = [(0, 1, most, 0), (1, 2, most, 0), (2, 3, least, 0), (3, 4, least, 0)]
  expect network_of(5, out_and_back + [(4, 0, 2, 0)]) succeeds
  expect network_of(5, out_and_back + [(4, 0, 3, 0)]) fails :deadlock(_)
}

test "a deadlock is one that a search of every loop finds" (sketch: Sketch) {
  deadlocks = sketch.loops().filter(found => found.span == 0 and found.delay > 0)
  _ = sketch.network() catch :deadlock(named) {
    expect deadlocks.any(found => found.named == named)
    return
  }

  expect deadlocks.is_empty()
}

test "a network's problem says what's wrong" {
  expect "{NetworkProblem.unknown_event(3, 9)}" == "link 3 names event 9, but there's no such event"
  expect "{NetworkProblem.span_out_of_range(2, -1)}"
    == "link 2 spans -1 rounds, which isn't from 0 to 1000000"
  expect "{NetworkProblem.deadlock(Loop { links: [4, 2], events: [0, 1] })}"
    == "links [4, 2] make events [0, 1] wait for each other forever"
  expect "{NetworkProblem.period_too_short(Loop { links: [4, 2], events: [0, 1] })}"
    == "links [4, 2] through events [0, 1] need a longer period"
  expect "{NetworkProblem.size_mismatch(3, 2)}" == "expected a size of 3, but found 2"
  expect "{NetworkProblem.overflow}" == "the answer doesn't fit in an Int"
}
