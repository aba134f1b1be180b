import system { FakeLog, FakeStdout }

test "the demo prints the bakery's pace, finishes and latest starts" {
  var stdout = FakeStdout.new()
  code = with Console = edit stdout, Log = FakeLog.new() { main() }
  expect code == 0
  expect stdout.out.utf8_lossy().lines() == [
    "Now: 71/3 minutes a round, set by the loop through mixed, baked, packed",
    "With cleaning: 30 minutes a round, set by the loop through baked",
    "Ten rounds after they all happen at minute 0:",
    "  mixed at 233",
    "  baked at 253",
    "  packed at 247",
    "For the tenth round to be packed by minute 480, begin with:",
    "  mixed by 233",
    "  baked by 242",
    "  packed by 247",
  ]
}
