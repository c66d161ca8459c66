import system { FakeLog, FakeStdout }

test "the weekend prints what README.md says" {
  var stdout = FakeStdout.new()
  code = with Console = edit stdout, Log = FakeLog.new() { main() }
  expect code == 0
  expect stdout.out.utf8_lossy().lines()
    == ["Day 0: Market at 555", "Day 1: Museum at 1990", "Castle would overrun day 0 by 80"]
}
