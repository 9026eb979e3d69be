import system { FakeLog, FakeStdout }

test "the demo rolls on until it has shuffled a whole deck" {
  var stdout = FakeStdout.new()
  code = with Console = edit stdout, Log = FakeLog.new() { main() }
  expect code == 0

  printed = stdout.out.utf8_lossy()
  lines = printed.lines()
  expect lines[0] == "Rolling 113 times (not enough bits: need at least 226 more)."
  expect Set.of(lines[lines.size - 1].words().map(card => "{card}")).size == 52
}
