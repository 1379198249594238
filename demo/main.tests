import system { FakeLog, FakeStdout }

test "the two agencies publish what was worked out by hand" {
  var stdout = FakeStdout.new()
  code = with Console = edit stdout, Log = FakeLog.new() { main() }
  expect code == 0
  expect stdout.out.utf8_lossy().lines() == [
    "An agency that estimates what it can:",
    "  day 1: 4.20",
    "  day 2: 6.12 estimated ice",
    "  day 3: 3.10 incomplete",
    "  day 4: missing:too_few ice incomplete",
    "  day 5: <=0.35",
    "  day 6: 26.85 provisional extrapolated",
    "An agency that wants every reading, free of ice:",
    "  day 1: 4.20",
    "  day 2: missing:too_few ice incomplete",
    "  day 3: missing:too_few incomplete",
    "  day 4: missing:too_few ice incomplete",
    "  day 5: <=0.35",
    "  day 6: >=25.05 provisional",
    "24 readings are stored in 96 bytes.",
  ]
}
