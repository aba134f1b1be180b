import maxplus { Deadline, Network }
import ./helpers { least, line_with, most, network_of, stop_between }
import ./network_model { Sketch, Table, is_too_large, widened }

// Works back, with none for any time both in the deadlines and in the answer.
fn latest(network: Network, due: [List<Int?>]) -> List<List<Int?>> {
  deadlines = due.map(row => row.map(entry => if entry is some(time) {
    Deadline.by(time)
  } else {
    :any_time
  }))

  network.latest_times(deadlines).map(row => row.map(deadline => deadline.time()))
}

test "the line's latest times leave time for each deadline" {
  free: List<Int?> = [none, none, none]
  expect latest(line_with(2), [free, [none, 12, none], [none, none, 40], free])
    == [[2, 6, 25], [8, 12, 35], [30, 34, 40], free]
}

test "a train that has to arrive by some time has to leave soon after" {
  expect stop_between(3, 5).latest_times([[:by(10), :any_time, :any_time]])
    == [[:by(10), :by(15), :any_time]]
}

test "each row needs a deadline for each event, and the first wrong one is reported" {
  expect latest(line_with(2), [[0, none]]) fails :size_mismatch(3, 2)
  expect latest(line_with(2), [[none, none, least], [1, 2, 3, 4], []]) fails :size_mismatch(3, 4)
}

test "an empty table gives an empty one" { expect line_with(2).latest_times([]).is_empty() }

test "a link into a round past the table constrains nothing" {
  network = network_of(2, [(0, 1, 9, 2)])
  expect latest(network, [[none, 0], [none, 0]]) == [[none, 0], [none, 0]]
  expect latest(network, [[none, 0], [none, 0], [none, 0]]) == [[-9, 0], [none, 0], [none, 0]]
}

test "a link of the longest span takes effect in a table that's long enough" {
  var due = List.filled(1_000_001, List<Int?>.filled(1, none))
  due[1_000_000][0] = 12
  times = latest(network_of(1, [(0, 0, 7, 1_000_000)]), due)
  expect times.size == 1_000_001 and times[0] == [5] and times[1_000_000] == [12]
  expect times[1..1_000_000].all(row => row == [none])
}

test "working back is only too large if a latest time is" {
  forward = network_of(2, [(0, 1, most, 0)])
  expect latest(forward, [[none, -1]]) == [[least, -1]]
  expect latest(forward, [[none, -2]]) fails :overflow

  backward = network_of(2, [(0, 1, least, 0)])
  expect latest(backward, [[none, -1]]) == [[most, -1]]
  expect latest(backward, [[none, 0]]) fails :overflow
  expect latest(backward, [[least, most]]) == [[least, most]]
}

test "working back gives the plain model's times" (drawn: Sketch, table: Table) {
  sketch = drawn.without_deadlocks()
  due = sketch.rows(table)
  times = latest(sketch.network(), due) catch :overflow {
    expect is_too_large(sketch.latest(due))
    return
  }

  expect widened(times) == sketch.latest(due)
}

test "releasing at the latest times meets every deadline, and one later misses one" (
  drawn: Sketch,
  table: Table,
) {
  sketch = Sketch { ..drawn, is_huge: false }.without_deadlocks()
  network = sketch.network()
  due = sketch.rows(table)
  releases = latest(network, due)
  expect meets(network.run(releases), due)

  for round, row in releases {
    for event, release in row {
      var later = copy releases
      later[round][event] = (release else 1000) + 1
      expect meets(network.run(later), due) == (release is none)
    }
  }
}

fn meets(times: [List<Int?>], due: [List<Int?>]) -> Bool {
  for round, row in times {
    for event, entry in row {
      if entry is some(time) and due[round][event] is some(limit) and time > limit { return false }
    }
  }

  true
}
