import ./helpers { least, line_with, most, network_of, stop_between }
import ./network_model { Sketch, Table, is_too_large, widened }

test "the line runs as early as its links and releases allow" {
  expect line_with(2)
      .run([[0, none, none], [none, none, none], [none, none, none], [none, 30, none]])
    == [[0, 4, 10], [4, 10, 16], [15, 19, 25], [21, 30, 36]]
}

test "each row needs a release or none for each event" {
  expect line_with(2).run([[0, none]]) fails :size_mismatch(3, 2)
  expect line_with(2).run([[most, none, none], [1, 2, 3, 4], []]) fails :size_mismatch(3, 4)
}

test "an empty table gives an empty one" {
  expect line_with(2).run([]).is_empty()
  expect network_of(0, []).run([[], []]) == [[], []]
}

test "a train that leaves late can't arrive too early, and an event with no links has no time" {
  expect stop_between(3, 5).run([[none, 20, none]]) == [[15, 20, none]]
}

test "a link from before round 0 holds nothing up" {
  expect network_of(1, [(0, 0, 13, 3), (0, 0, 4, 1)]).run([[0], [none], [none], [none], [none]])
    == [[0], [4], [8], [13], [17]]
}

test "a link of the longest span takes effect in a run that's long enough" {
  var releases = List.filled(1_000_001, List<Int?>.filled(1, none))
  releases[0][0] = 5
  times = network_of(1, [(0, 0, 7, 1_000_000)]).run(releases)
  expect times.size == 1_000_001 and times[0] == [5] and times[1_000_000] == [12]
  expect times[1..1_000_000].all(row => row == [none])
}

test "a run is only too large if one of its times is" {
  network = network_of(2, [(0, 1, least, 0)])
  expect network.run([[0, none]]) == [[0, least]]
  expect network.run([[-1, none]]) fails :overflow
  expect network.run([[least, 7]]) == [[least, 7]]

  chain = network_of(3, [(0, 1, most, 0), (1, 2, most, 0)])
  expect chain.run([[least, none, none]]) == [[least, -1, most - 1]]
  expect chain.run([[least + 2, none, none]]) fails :overflow
}

test "a run gives the plain model's times" (drawn: Sketch, table: Table) {
  sketch = drawn.without_deadlocks()
  releases = sketch.rows(table)
  times = sketch.network().run(releases) catch :overflow {
    expect is_too_large(sketch.times(releases))
    return
  }

  expect widened(times) == sketch.times(releases)
}
