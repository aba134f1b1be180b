import maxplus { Link, Matrix, Network, NetworkLink }
import ./helpers { least, line_with, most, network_of, stop_between }
import ./network_model { Sketch }

fn cycle_of(network: Network) -> Text {
  cycle = network.critical_cycle() else return "none"
  "{cycle.time} by links {cycle.links} through {cycle.events}"
}

test "the pallets set the line's pace, until there are enough of them" {
  expect cycle_of(line_with(2)) == "15/2 by links [0, 1, 2] through [0, 1, 2]"
  expect cycle_of(line_with(3)) == "6 by links [4] through [1]"
}

test "there's no cycle time unless a loop spans a round" {
  expect cycle_of(stop_between(3, each(5, 3))) == "none"
  expect cycle_of(network_of(each(0..3), [])) == "none"
  expect cycle_of(network_of(2, [(0, 1, 4, 1)])) == "none"
}

test "every link counts, even between the same events" {
  expect cycle_of(network_of(1, [(0, 0, 13, 3), (0, 0, 4, 1)])) == "13/3 by links [0] through [0]"
}

test "a cycle time may be 0 or less" {
  expect cycle_of(network_of(2, [(1, 0, -9, 4), (0, 1, 3, 0)]))
    == "-3/2 by links [1, 0] through [0, 1]"
  expect cycle_of(network_of(1, [(0, 0, 0, 0), (0, 0, 0, 7)])) == "0 by links [1] through [0]"
}

test "a cycle time is only too large if it's outside an Int's range" {
  delay = each(most, least)
  expect cycle_of(network_of(2, [(0, 1, delay, 0), (1, 0, delay, 2)]))
    == "{delay} by links [0, 1] through [0, 1]"

  network = network_of(2, [(0, 1, delay, 0), (1, 0, each(delay, delay.sign()), 1)])
  expect network.critical_cycle() fails :overflow
}

test "a loop that's too quick to fit doesn't hide a slower one" {
  expect cycle_of(network_of(3, [(0, 1, least, 0), (1, 0, least, 1), (2, 2, least, 1)]))
    == "{least} by links [2] through [2]"
}

test "loops that barely differ are told apart" {
  expect cycle_of(network_of(2, [(0, 0, most - 1, 1_000_000), (1, 1, most, 1_000_000)]))
    == "{most}/1000000 by links [1] through [1]"
  expect cycle_of(network_of(2, [(0, 0, 999_998, 999_999), (1, 1, 999_999, 1_000_000)]))
    == "999999/1000000 by links [1] through [1]"
}

test "the loop is one of the slowest that a search of every loop finds" (drawn: Sketch) {
  sketch = drawn.without_deadlocks()
  slowest = sketch.slowest_loops()
  answer = sketch.network().critical_cycle() catch :overflow {
    expect Int.of(slowest[0].delay.floor_div(slowest[0].span)) is none
      or slowest[0].delay > i128(most) * slowest[0].span
    return
  }

  expect (answer is none) == sketch.loops().all(found => found.span == 0)
  cycle = answer else return
  expect slowest.any(
    found => found.named.links == cycle.links and found.named.events == cycle.events
  )
  expect cycle.time.numerator * slowest[0].span == slowest[0].delay * cycle.time.denominator
}

test "if every span is 1, the cycle time is the matrix's" (sketch: Sketch) {
  links = sketch.links()
  network =
    Network.from_links(sketch.event_count, links.map(link => NetworkLink { ..link, span: 1 }))
  matrix = Matrix.from_links(sketch.event_count, links.map(link => Link {
    from: link.from,
    to: link.to,
    delay: link.delay,
  }))

  expect network.critical_cycle()?.time == matrix.critical_cycle()?.time
}
