import system { FakeLog, FakeStdout }

test "the ranking with the more appealing pages wins" {
  var stdout = FakeStdout.new()
  code = with Console = edit stdout, Log = FakeLog.new() { main() }
  expect code == 0
  expect stdout.out.ends_with(
    "The new ranking won 465 trials, lost 127 and tied 408.\n"
      + "Of the visitors, 155 were for it, 22 against, 23 undecided and 0 silent.\n"
      + "Ranking a wins at risk 0.05: 155 votes for a and 22 for b, "
      + "a's share 0.875706 (interval 0.817883 to 0.920441), p = 7.89863e-26\n"
  )
}
