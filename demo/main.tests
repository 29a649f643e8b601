import system { FakeLog, FakeStdout }

test "the demo retires a correction and explains an answer" {
  var stdout = FakeStdout.new()
  code = with Console = edit stdout, Log = FakeLog.new() { main() }
  expect code == 0
  printed = stdout.out.utf8_lossy()
  expect printed.contains("That retires 60 at 1000 lux.")
  expect printed.contains("100 lux gives 50, not 40, for 35 at 20 lux and 65 at 300 lux.")
}
