import system { FakeLog, FakeStdout }

test "the demo finds a divisor, and then explains its bug" {
  var stdout = FakeStdout.new()
  code = with Console = edit stdout, Log = FakeLog.new() { main() }
  expect code == 0

  printed = stdout.out.utf8_lossy()
  expect printed.contains("gcd(1071, 462) = 21\n")
  expect printed.contains("`jump L0 [b3 b1]` at byte 26: b3 is empty\n")
  expect printed.contains("a result of `div b0 b1` at byte 21 needs 1 more cycle\n")
}
