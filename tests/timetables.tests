import maxplus { Loop, Timetable }
import ./helpers { Small, least, line_with, most, network_of, stop_between }
import ./network_model { Sketch }

test "the line's timetable has the earliest offsets, and each link's slack" {
  expect line_with(2).timetable(8) == Timetable { offsets: [0, 4, 10], slacks: [0, 0, 1, 4, 2, 3] }
  expect line_with(3).timetable(6) == Timetable { offsets: [0, 4, 10], slacks: [0, 0, 3, 2, 0, 1] }
}

test "a period that's too short is refused, with a loop that needs longer" {
  expect line_with(2).timetable(7) fails :period_too_short(Loop {
    links: [0, 1, 2],
    events: [0, 1, 2],
  })
}

test "any period will do if no loop spans a round" {
  expect stop_between(3, 5).timetable(each(1, 0, least, most))
    == Timetable { offsets: [0, 3, 0], slacks: [0, 2] }
  expect network_of(2, [(0, 1, 1, 2)]).timetable(-3) == Timetable { offsets: [0, 7], slacks: [0] }
  expect network_of(0, []).timetable(1) == Timetable { offsets: [], slacks: [] }
}

test "a timetable is only too large if an offset or a slack is" {
  expect network_of(2, [(0, 1, most, 0), (1, 0, most, 2)]).timetable(most)
    == Timetable { offsets: [0, most], slacks: [0, 0] }
  expect network_of(3, [(0, 1, most, 0), (1, 2, 1, 0)]).timetable(1) fails :overflow
  expect network_of(1, [(0, 0, 0, 1)]).timetable(most).slacks == [most]
  expect network_of(1, [(0, 0, -1, 1)]).timetable(most) fails :overflow
}

test "a cycle time that rounds up to the largest Int only fits that period" {
  network = network_of(2, [(0, 1, most, 0), (1, 0, most - 1, 2)])
  expect network.critical_cycle() is some(cycle)
    and "{cycle.time}" == "18446744073709551613/2"
    and cycle.time.rounded_up() == most
  expect network.timetable(most) == Timetable { offsets: [0, most], slacks: [0, 1] }
  expect network.timetable(most - 1) fails :period_too_short(Loop { links: [0, 1], events: [0, 1] })
}

test "every period is too short if the cycle time is too large" {
  expect network_of(2, [(0, 1, most, 0), (1, 0, most, 1)])
    .timetable(each(least, 0, most)) fails :period_too_short(Loop { links: [0, 1], events: [0, 1] })
}

test "a timetable is the one that the plain model finds" (drawn: Sketch, length: Small) {
  sketch = drawn.without_deadlocks()
  period = sketch.number(length)
  too_slow = sketch.loops_slower_than(period)
  offsets = sketch.offsets(period)
  slacks = sketch.slacks(period, offsets)

  timetable = sketch.network().timetable(period) catch problem {
    if problem is :period_too_short(named) {
      expect too_slow.any(found => found.named == named)
    } else {
      expect problem is :overflow and too_slow.is_empty()
      expect (offsets + slacks).any(number => number > most)
    }

    return
  }

  expect too_slow.is_empty()
  expect timetable.offsets.map(offset => i128(offset)) == offsets
  expect timetable.slacks.map(slack => i128(slack)) == slacks
}
