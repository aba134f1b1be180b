// Which loop is named when several qualify. Users are only promised that it's always the same one
// for the same input, so these just show whether a change has kept today's choices.

import maxplus { Link, Loop, Matrix, Network }
import ./helpers { network_of }

// Each of 200 events waits for itself, so all of the loops tie.
fn tied(span: Int) -> Network {
  network_of(200, List.filled_by(200, event => (event, event, 5, span)))
}

test "a network's cycle time and refusals name the same tied loops as ever" {
  expect tied(1).critical_cycle() is some(cycle) and "{cycle.time}" == "5" and cycle.links == [66]
  expect tied(1).timetable(4) fails :period_too_short(Loop { links: [66], events: [66] })
  expect tied(0) fails :deadlock(Loop { links: [4], events: [4] })
}

test "a matrix's cycle time names the same tied loop as ever" {
  links = List.filled_by(200, event => Link { from: event, to: event, delay: 5 })
  expect Matrix.from_links(200, links).critical_cycle() is some(cycle)
    and "{cycle.time}" == "5"
    and cycle.events == [0]
}
