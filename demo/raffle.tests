import system { FakeLog, FakeStdout }

test "the demo prints what README.md says" {
  var stdout = FakeStdout.new()
  code = with Console = edit stdout, Log = FakeLog.new() { main() }
  expect code == 0
  expect stdout.out.utf8_lossy() == "18 bits from 12 rolls\nB and G\n"
}
