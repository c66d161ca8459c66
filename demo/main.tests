import system { FakeLog, FakeStdout }

test "the demo prints a timed round, and what was left out" {
  var stdout = FakeStdout.new()
  code = with Console = edit stdout, Log = FakeLog.new() { main() }
  expect code == 0
  expect stdout.out.utf8_lossy().lines() == [
    "09:10-09:20  Ticket office",
    "09:30-10:00  Market",
    "10:10-11:40  Museum",
    "11:55-12:25  Gardens",
    "Back at 12:45, with a reward of 18",
    "Castle would need 105 more minutes, which is 90 over the allowance",
    "Fish auction would need a detour of 70 minutes, but the opening hours rule it out",
  ]
}
