import system { FakeLog, FakeStdout }

test "the demo's raffle matches its true rolls" {
  var stdout = FakeStdout.new()
  code = with Console = edit stdout, Log = FakeLog.new() { main() }
  expect code == 0
  expect stdout.out.utf8_lossy() == "can't take back 13: the most is 12\nB and G\n"
}
