// Returns the signals of the failures and losses at `now`, and when the next is due.
fn Watchdog.losses_at(edit self, now: Int) -> (List<u32>, Int?) {
  var signals = List<u32>()
  next = @take_due(now, signal => signals.push(signal))
  (signals.sorted(), next)
}

test "a sensor is lost once, a timeout after it was last heard, and returns when it's heard again" {
  var watchdog = Watchdog.new()
  watchdog.add(1, Timeout { length: 30, failure_signal: 8, loss_signal: 1, return_signal: 2 })
  watchdog.add(2, Timeout { length: 40, failure_signal: 9, loss_signal: 3, return_signal: 4 })
  expect watchdog.hear(1, 10) is none
  expect watchdog.losses_at(10) == ([], 40)
  expect watchdog.losses_at(40) == ([1, 3], none)
  expect watchdog.hear(2, 50) == 4
  expect watchdog.losses_at(50) == ([], 90)
  expect watchdog.hear(2, 90) is none
  expect watchdog.losses_at(90) == ([], 130)
}

test "a sensor with no timeout is never lost" {
  var watchdog = Watchdog.new()
  watchdog.add(1, Timeout { length: 30, failure_signal: 8, loss_signal: 1, return_signal: 2 })
  expect watchdog.hear(each(u32(0), u32(2)), 10) is none
  expect watchdog.losses_at(30) == ([1], none)
}

test "however long a timeout is, readings add no checks" {
  var watchdog = Watchdog.new()
  watchdog.add(0, Timeout { length: 1 << 60, failure_signal: 8, loss_signal: 1, return_signal: 2 })
  watchdog.add(1, Timeout { length: 1 << 50, failure_signal: 9, loss_signal: 3, return_signal: 4 })
  for now in 0..1000 {
    expect watchdog.hear(0, now) is none
    expect watchdog.losses_at(now) == ([], 1 << 50) and watchdog.checks.size == 2
  }
}

test "a failure loses its sensor, unless that's lost already, and its timeout then ends nothing" {
  var watchdog = Watchdog.new()
  watchdog.add(0, Timeout { length: 30, failure_signal: 8, loss_signal: 1, return_signal: 2 })
  watchdog.add(1, Timeout { length: 40, failure_signal: 9, loss_signal: 3, return_signal: 4 })
  for (sensor, at) in [(u32(1), 40), (u32(0), 20), (u32(0), 25)] {
    watchdog.add_failure(sensor, at)
  }

  expect watchdog.losses_at(10) == ([], 20)
  expect watchdog.losses_at(20) == ([1, 8], 25)
  expect watchdog.losses_at(25) == ([8], 40)
  expect watchdog.losses_at(40) == ([3, 9], none)
}

// The first sensor's check stays ahead of the second's, which so is never dropped.
test "a sensor that keeps failing and returning adds no checks, and its timeout still ends" {
  var watchdog = Watchdog.new()
  watchdog.add(0, Timeout { length: 2000, failure_signal: 8, loss_signal: 1, return_signal: 2 })
  watchdog.add(1, Timeout { length: 3000, failure_signal: 9, loss_signal: 3, return_signal: 4 })
  for now in 0..1000 by 2 {
    watchdog.add_failure(1, now)
    expect watchdog.losses_at(now) == ([3, 9], 2000)
    expect watchdog.hear(1, now + 1) == 4 and watchdog.checks.size == 2
  }

  expect watchdog.losses_at(2000) == ([1], 3999)
  expect watchdog.losses_at(3999) == ([3], none)
}
