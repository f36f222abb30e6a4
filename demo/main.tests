import system { FakeLog, FakeStdout }

test "the saves outlive the big drive, and the games don't" {
  var stdout = FakeStdout.new()
  code = with Console = edit stdout, Log = FakeLog.new() { main() }
  printed = stdout.out.utf8_lossy()
  expect code == 0 and printed.contains("The saves still say: Mind the creepers.")
  expect printed.ends_with("To reinstall: /games/doom, /games/myst, /games/quake\n")
}
