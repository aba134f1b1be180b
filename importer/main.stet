// A user's program that may not panic or hang. test/importer.sh proves it in a project of its own.
//
// It makes every public call, with any arguments that README.md allows. The package's own proofs
// assume each call's `require`, so this is what shows that none asks too much of its caller. Add
// each new call here.

must not panic
must terminate

import maxplus {
  Deadline, Fraction, Link, Matrix, Network, NetworkLink, NetworkProblem, Problem, StepProblem,
}

pub fn make(row_count: Size, column_count: Size, rows: List<List<Int?>>, links: [Link]) {
  _ = Matrix.unlinked(row_count, column_count)
  _ = Matrix.identity(row_count)
  _ = Matrix.from_rows(rows) catch _ {}
  _ = Matrix.from_links(row_count, links) catch _ {}
}

pub fn read_and_write(edit matrix: Matrix, row: Size, column: Size, delay: Int?) {
  _ = matrix.to_rows()
  if row < matrix.row_count and column < matrix.column_count {
    _ = matrix.get(row, column)
    matrix.set(row, column, delay)
  }
}

pub fn combine(a: Matrix, b: Matrix, rounds: Int) {
  _ = a.overlay(b) catch _ {}
  _ = a.then(b) catch _ {}
  if rounds >= 0 {
    _ = a.power(rounds) catch _ {}
  }
}

pub fn schedule(matrix: Matrix, starts: [Int?], deadlines: [Deadline]) {
  _ = matrix.apply(starts) catch _ {}
  _ = matrix.latest_starts(deadlines) catch _ {}
  _ = matrix.critical_cycle() catch _ {}
}

pub fn plan(
  event_count: Size,
  links: [NetworkLink],
  period: Int,
  step: Int,
  releases: [List<Int?>],
  deadlines: [List<Deadline>],
) {
  network = Network.from_links(event_count, links) catch _ { return }
  _ = network.critical_cycle() catch _ {}
  _ = network.timetable(period) catch _ {}
  _ = network.timetable_in_steps(period, step) catch _ {}
  _ = network.run(releases) catch _ {}
  _ = network.latest_times(deadlines) catch _ {}
}

pub fn explain(problem: NetworkProblem, other: StepProblem) -> Text { "{problem} {other}" }

pub fn inspect(a: Fraction, b: Fraction, deadline: Deadline, problem: Problem) -> Text {
  _ = deadline.time()
  "{a} {a.rounded_up()} {a.is_less_than(b)} {a == b} {deadline} {problem}"
}

fn main() {
  cycle = Matrix.identity(2).critical_cycle() else return
  Console.print("{cycle.time.rounded_up()}")
}
