import system { FakeLog, FakeStdout }

test "the demo's die sticks, is reset and carries on" {
  var stdout = FakeStdout.new()
  code = with Console = edit stdout, Log = FakeLog.new() { main() }
  expect code == 0
  expect stdout.out.utf8_lossy().contains("Then output halted after 10240 symbols")
  expect stdout.out.utf8_lossy().ends_with("That made 2779 bytes, at 2.07 bits a roll.\n")
}
