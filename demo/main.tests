import system { FakeLog, FakeStdout }

test "the ranking with the more appealing pages wins" {
  var stdout = FakeStdout.new()
  code = with Console = edit stdout, Log = FakeLog.new() { main() }
  expect code == 0
  expect stdout.out.ends_with("The new ranking won 465 trials, lost 127 and tied 408.\n")
}
