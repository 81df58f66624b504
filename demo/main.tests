import system { FakeLog, FakeStdout }

test "the demo explains the stop, and ends as it began" {
  var stdout = FakeStdout.new()
  code = with Console = edit stdout, Log = FakeLog.new() { main() }
  expect code == 0

  printed = stdout.out.utf8_lossy()
  expect printed.contains("  Stopped: rent is locked\n  Stopped: food can't go below 250\n")
  lines = printed.lines()
  expect lines[1..7] == lines.last_items(6)
}
