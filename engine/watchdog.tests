// Returns the signals of the losses at `now`, and when the next is due.
fn Watchdog.losses_at(edit self, now: Int) -> (List<u32>, Int?) {
  var signals = List<u32>()
  next = @take_due(now, signal => signals.push(signal))
  (signals.sorted(), next)
}

test "a sensor is lost once, a timeout after it was last heard, and returns when it's heard again" {
  var watchdog = Watchdog.new()
  watchdog.add(1, Timeout { length: 30, loss: 1, comeback: 2 })
  watchdog.add(2, Timeout { length: 40, loss: 3, comeback: 4 })
  expect watchdog.hear(1, 10) is none
  expect watchdog.losses_at(10) == ([], 40)
  expect watchdog.losses_at(40) == ([1, 3], none)
  expect watchdog.hear(2, 50) == 4
  expect watchdog.losses_at(50) == ([], 90)
  expect watchdog.hear(2, 90) is none
  expect watchdog.losses_at(90) == ([], 130)
}

test "a sensor with no timeout is never lost" {
  var watchdog = Watchdog.new()
  watchdog.add(1, Timeout { length: 30, loss: 1, comeback: 2 })
  expect watchdog.hear(each(u32(0), u32(2)), 10) is none
  expect watchdog.losses_at(30) == ([1], none)
}

test "however long a timeout is, readings add no checks" {
  var watchdog = Watchdog.new()
  watchdog.add(0, Timeout { length: 1 << 60, loss: 1, comeback: 2 })
  watchdog.add(1, Timeout { length: 1 << 50, loss: 3, comeback: 4 })
  for now in 0..1000 {
    expect watchdog.hear(0, now) is none
    expect watchdog.losses_at(now) == ([], 1 << 50) and watchdog.checks.size == 2
  }
}
