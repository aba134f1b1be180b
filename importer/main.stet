// A user's program that may not panic. test/importer.sh proves it in a project of its own.

must not panic

import maxplus { Matrix }

fn main() {
  cycle = Matrix.identity(2).critical_cycle() else return
  Console.print("{cycle.time.rounded_up()}")
}
