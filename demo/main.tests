import system { FakeLog, FakeStdout }

test "the demo shows each verdict" {
  var stdout = FakeStdout.new()
  code = with Console = edit stdout, Log = FakeLog.new() { main() }
  expect code == 0
  expect stdout.out.utf8_lossy().trim_end() == """
    A candidate has to agree in 25 of 64 symbols.
    37 wrong, 2 unreadable: identified as 826012345600123
      826012345600123 agrees in 25, on the truck
    45 wrong: no candidates
    A stray, 30 wrong: not on this truck
      372000987654321 agrees in 34, not on the truck
    Crowded by the stray: identified as 826012345600124
      826012345600124 agrees in 29, on the truck
      372000987654321 agrees in 29, not on the truck
    Crowded by a herdmate: ambiguous
      826012345600125 agrees in 30, on the truck
      826012345600124 agrees in 29, on the truck
    """
}
