import system { FakeLog, FakeStdout }

test "the demo draws three pictures" {
  var stdout = FakeStdout.new()
  code = with Console = edit stdout, Log = FakeLog.new() { main() }
  expect code == 0

  printed = stdout.out.utf8_lossy()
  expect printed.contains("100000 inside + 0 outside = 100000 samples")
  expect printed.count("= 100000 samples") == 2

  // A radius of 67 pixels is halved 8 times, with 4 choices and then 3 at each level.
  expect printed.contains("8748 pieces, and the first is sw/se/sw/se/sw/se/sw/se")
}
