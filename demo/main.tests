import system { FakeStdout }

test "the demo's stall causes misses, its meter dies and returns, and its replays still match" {
  set_time_limit(120s)
  var stdout = FakeStdout.new()
  code = with Console = edit stdout { main() }
  printed = stdout.out.utf8_lossy()
  expect code == 0 and printed.count("identical") == 3
  expect not printed.contains(" 0 missed deadlines")
  expect printed.contains("the village meter is lost at 1.33s\n         the plant plays safe")
  expect printed.count("the village meter returns at 1.7") == 1
  expect printed.contains("the plant is back to normal")
  expect printed.contains("bus.total -> turbine.diverted")
}
