import system { FakeLog, FakeStdout }

test "the flood warning goes around the city, and stays on through a failure and a move" {
  var stdout = FakeStdout.new()
  code = with Console = edit stdout, Log = FakeLog.new() { main() }
  expect code == 0
  expect stdout.out.utf8_lossy().lines() == [
    "Switch on: ridge, mill, ferry",
    "Also woken: ivy, juniper (at least 3100 people, with no figure for juniper)",
    "Warn some other way: gorge",
    "The usual list is worse: it wakes 413100 people outside.",
    "To match the plan, drop city and add mill, ferry.",
    "",
    "The ridge mast fails.",
    "First switch on: quarry",
    "Then switch off: ridge",
    "Newly woken: knoll (900 people)",
    "Warn some other way: alder, gorge",
    "Cut off until a mast is repaired: alder",
    "",
    "The flood moves downstream.",
    "First switch on: city",
    "Then switch off: mill, ferry, quarry",
  ]
}
