import system { FakeLog, FakeStdout }

test "the extents follow the work, and every message arrives" {
  var stdout = FakeStdout.new()
  code = with Console = edit stdout, Log = FakeLog.new() { main() }
  output = stdout.out.utf8_lossy()
  expect code == 0
  expect output.contains(" 40s  AAAAAAAAAAAAAAAA") and output.contains(" 90s  BBBBBBBBBBBBBBBB")
  for tally in ["Ada: 243 of 243", "Ben: 502 of 502", "Cho: 342 of 342"] {
    expect output.contains(tally)
  }
}
