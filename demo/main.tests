import system { FakeLog, FakeStdout }

test "the demo interleaves its tenants, and ends with everyone even" {
  var stdout = FakeStdout.new()
  with Console = edit stdout, Log = FakeLog.new() { main() }
  printed = stdout.out.utf8_lossy()
  rows = printed.lines()
  expect rows.size == 13
  expect rows[1] == "frame 1    300      100     -100        0"
  expect rows[5] == "letter 1   100   -350/3    125/3       75"
  expect rows[12] == "frame 6    300        0        0        0"
}
