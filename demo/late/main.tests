import system { FakeLog, FakeStdout }

test "leaving late prints what README.md says" {
  var stdout = FakeStdout.new()
  code = with Console = edit stdout, Log = FakeLog.new() { main() }
  expect code == 0
  expect stdout.out.utf8_lossy().lines() == [
    "Out at 480, Garage at 490, Florist at 600, home at 655",
    "Out at 555, Garage at 565, Florist at 600, home at 655",
  ]
}
