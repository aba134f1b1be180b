import maxplus { Deadline, Matrix }
import ./helpers { Cells, Side, Small, least, matrix_of, most }

test "the tightest deadline sets each start" {
  matrix = Matrix.from_rows([[2, 5], [3, 3]])
  expect matrix.latest_starts([:by(10), :by(9)]) == [:by(6), :by(5)]
}

test "an event that no deadline depends on can start at any time" {
  matrix = Matrix.from_rows([[4, none, none], [9, 1, none]])
  expect matrix.latest_starts([:by(3), :any_time]) == [:by(-1), :any_time, :any_time]
}

test "there has to be a deadline for each row" {
  expect Matrix.unlinked(2, 1).latest_starts([:by(0)]) fails :size_mismatch(2, 1)
}

test "a start is only refused if the answer itself doesn't fit" {
  expect Matrix.from_rows([[1]]).latest_starts([:by(least)]) fails :overflow
  expect Matrix.from_rows([[-1]]).latest_starts([:by(most)]) fails :overflow
  expect Matrix.from_rows([[least], [1]]).latest_starts([:by(most), :by(5)]) == [:by(4)]
}

test "the latest starts can be run forward again" {
  matrix = Matrix.from_rows([[2, 5, none], [3, 3, none]])
  starts = matrix.latest_starts([:by(10), :by(20)]).map(start => start.time())
  expect starts == [8, 5, none]
  expect matrix.apply(starts) == [10, 11]
}

test "one stage's latest starts can be the deadlines of the stage before" {
  cut = Matrix.from_rows([[2], [5]])
  join = Matrix.from_rows([[7, 1], [none, 3], [none, none]])
  deadlines: List<Deadline> = [:by(20), :by(12), :by(0)]
  expect join.latest_starts(deadlines) == [:by(13), :by(9)]
  expect cut.latest_starts(join.latest_starts(deadlines)) == [:by(4)]
  expect cut.then(join).latest_starts(deadlines) == [:by(4)]
}

test "a finish with no deadline may not fit, even from the latest starts" {
  matrix = Matrix.from_rows([[0], [most]])
  expect matrix.latest_starts([:by(1), :any_time]) == [:by(1)]
  expect matrix.apply([1]) fails :overflow
}

test "a deadline reads as words" {
  expect "{Deadline.by(7)}, {Deadline.any_time}" == "by 7, at any time"
}

test "the latest starts are on time, and one tick later isn't" (
  cells: Cells,
  row_count: Side,
  column_count: Side,
  dues: [Small?; 5],
) {
  matrix = matrix_of(cells, row_count, column_count)
  deadlines = dues[..row_count].map(due => if due is some(time) {
    Deadline.by(time)
  } else {
    Deadline.any_time
  })

  latest = matrix.latest_starts(deadlines)
  starts = latest.map(start => if start is :by(time) { some(time) } else { some(1000) })
  expect meets(matrix.apply(starts), deadlines)

  for event, start in latest {
    :by(time) = start else continue
    var later = copy starts
    later[event] = time + 1
    expect not meets(matrix.apply(later), deadlines)
  }
}

fn meets(finishes: [Int?], deadlines: [Deadline]) -> Bool {
  for event, finish in finishes {
    if finish is some(time) and deadlines[event] is :by(due) and time > due { return false }
  }

  true
}
