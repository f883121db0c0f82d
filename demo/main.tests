import system { FakeLog, FakeStdout }

test "the flood warning goes around the city" {
  var stdout = FakeStdout.new()
  code = with Console = edit stdout, Log = FakeLog.new() { main() }
  expect code == 0
  expect stdout.out.utf8_lossy().lines() == [
    "Switch on: ridge, mill, ferry",
    "Also woken: ivy, juniper (at least 3100 people, with no figure for juniper)",
    "Warn some other way: gorge",
    "The usual list is worse: it wakes 413100 people outside.",
    "To match the plan, drop city and add mill, ferry.",
  ]
}
