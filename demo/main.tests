import system { FakeLog, FakeStdout }

test "the ranking with the more appealing pages wins" {
  var stdout = FakeStdout.new()
  code = with Console = edit stdout, Log = FakeLog.new() { main() }
  expect code == 0
  expect stdout.out.ends_with("The new ranking won 440 trials, lost 130 and tied 430.\n")
}
