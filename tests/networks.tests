import maxplus { NetworkProblem }
import ./helpers { least, line_with, most, network_of }

test "a span is from 0 to a million rounds" {
  expect line_with(1_000_000).links[2].span == 1_000_000
  pallets = each(-1, 1_000_001, least, most)
  expect line_with(pallets) fails :span_out_of_range(2, pallets)
}

test "a link to or from an unknown event is refused" {
  event = each(-1, 2, least, most)
  link = each((event, 0, 1, 1), (0, event, 1, 1))
  expect network_of(2, [(0, 1, 1, 1), link]) fails :unknown_event(1, event)
}

test "the first fault of the first bad link is the one that's reported" {
  expect network_of(2, [(0, 1, 1, -1), (7, 0, 1, 1)]) fails :span_out_of_range(0, -1)
  expect network_of(2, [(0, 8, 1, -1), (7, 0, 1, 1)]) fails :unknown_event(0, 8)
  expect network_of(2, [(7, 8, 1, -1)]) fails :unknown_event(0, 7)
}

test "a network can be empty" {
  expect network_of(0, []).event_count == 0
  expect network_of(0, [(0, 0, 1, 1)]) fails :unknown_event(0, 0)
}

test "a network's problem says what's wrong" {
  expect "{NetworkProblem.unknown_event(3, 9)}" == "link 3 names event 9, but there's no such event"
  expect "{NetworkProblem.span_out_of_range(2, -1)}"
    == "link 2 spans -1 rounds, which isn't from 0 to 1000000"
}
