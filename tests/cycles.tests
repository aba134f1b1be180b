import maxplus { Cycle, Link, Matrix }
import ./helpers { Cells, Side, least, matrix_of, most }

fn cycle_of(event_count: Size, links: [(Int, Int, Int)]) -> Text {
  matrix =
    Matrix.from_links(event_count, links.map(((from, to, delay)) => Link { from, to, delay }))
  cycle = matrix.critical_cycle() else return "no loop"
  "{cycle.time} around {cycle.events}"
}

test "the cycle time is a fraction, and the loop is in the order that it runs" {
  expect cycle_of(3, [(0, 2, 1), (2, 1, 2), (1, 0, 4), (1, 1, 2)]) == "7/3 around [0, 2, 1]"
}

test "the highest average wins, and not the highest total" {
  expect cycle_of(3, [(0, 1, 5), (1, 0, 5), (2, 2, 6)]) == "6 around [2]"
}

test "a slow link that isn't on a loop doesn't set the pace" {
  expect cycle_of(4, [(0, 1, 900), (1, 2, 1), (2, 1, 2), (2, 3, 900)]) == "3/2 around [1, 2]"
}

test "absent links don't make a loop of no delay" {
  expect cycle_of(each(0..3), []) == "no loop"
  expect cycle_of(3, [(0, 1, 4), (1, 2, 4), (0, 2, 0)]) == "no loop"
  expect cycle_of(3, [(0, 1, -4), (1, 0, -1)]) == "-5/2 around [0, 1]"
  expect cycle_of(2, [(1, 1, 0)]) == "0 around [1]"
}

test "the largest delays still give an exact time" {
  expect cycle_of(2, [(0, 1, most), (1, 0, most - 1), (0, 0, most - 1)])
    == "18446744073709551613/2 around [0, 1]"
  expect cycle_of(2, [(0, 1, least), (1, 0, least)]) == "{least} around [0, 1]"
}

test "only a square matrix has a cycle time" {
  expect Matrix.unlinked(2, 3).critical_cycle() fails :not_square
}

test "the loop is one of the slowest that a search of every loop finds" (cells: Cells, side: Side) {
  matrix = matrix_of(cells, side, side)
  var loops = List<ModelLoop>()
  for first in 0..side { add_loops(matrix, [first], 0, edit loops) }

  cycle = matrix.critical_cycle() else {
    expect loops.is_empty()
    return
  }

  expect loops.any(found => found.events == cycle.events and excess(found, cycle) == 0)
  expect loops.all(found => excess(found, cycle) <= 0)
  expect Int(cycle.time.numerator).gcd(cycle.time.denominator) == 1
}

// 60 rounds is a whole number of laps of any loop of up to 5 events.
test "in the long run, the last event takes the cycle time for each round" (
  cells: Cells,
  side: Side,
) {
  matrix = matrix_of(cells, side, side)
  early = last_finish(matrix, 6000)
  late = last_finish(matrix, 6060)
  match matrix.critical_cycle() {
    some(cycle) => {
      gain = (late else panic("a loop never stops")) - (early else panic("a loop never stops"))
      expect gain * cycle.time.denominator == 60 * cycle.time.numerator
    }
    none => expect early is none
  }
}

fn last_finish(matrix: Matrix, rounds: Size) -> Int? {
  finishes = matrix.power(rounds).apply(List<Int?>.filled(matrix.column_count, 0))
  finishes.filter_map(finish => finish).max()
}

// A loop that the plain search below finds, with its total delay.
data ModelLoop { events: List<Size>, total: Int }

// Adds every loop that begins with this path, repeats no event and has none below its first.
fn add_loops(matrix: Matrix, path: List<Size>, total: Int, edit loops: List<ModelLoop>) {
  for next in path[0]..matrix.row_count {
    delay = matrix.get(next, path[path.size - 1]) else continue
    if next == path[0] {
      loops.push(ModelLoop { events: path, total: total + delay })
    } else if not path.has(next) {
      add_loops(matrix, path + [next], total + delay, edit loops)
    }
  }
}

// This is positive if the loop's average is above the cycle's time.
fn excess(found: ModelLoop, cycle: Cycle) -> i128 {
  i128(found.total) * cycle.time.denominator - cycle.time.numerator * found.events.size
}
