fn gate_with(promises: [Int]) -> Gate {
  var gate = Gate.new(List.filled(promises.size, none))
  for sensor, through in promises { gate.promise(sensor, through) }
  gate
}

test "a server sleeps through quiet readings that come shortly before its next work" {
  gate = gate_with([5400, 9000])
  alarm = Alarm.plan(gate, now: 5000, patience: 2000, next: 5300, next_active: 6000)
  expect alarm.time == 6000
  expect not alarm.rings_for_reading(5401, is_quiet: true)
  expect alarm.rings_for_reading(5401, is_quiet: false)
  expect not alarm.rings_for_reading(6000, is_quiet: false)
}

test "a quiet reading doesn't wait for work that's far off" {
  gate = gate_with([5400])
  expect Alarm.plan(gate, now: 5000, patience: 0, next: 5300, next_active: 6301).time == 5300
  alarm = Alarm.plan(gate, now: 5000, patience: 0, next: 9000, next_active: 9000)
  expect alarm.rings_for_reading(7999, is_quiet: true)
}

test "an instant whose time has come waits for its last laggard, or for its patience" {
  gate = gate_with([5400, 5900, 7000])
  var alarm = Alarm.plan(gate, now: 6010, patience: 2000, next: 6000, next_active: 6000)
  expect alarm.time == 8001
  expect not alarm.rings_for_promise(7000, 8000)
  expect not alarm.rings_for_promise(5400, 5999)
  expect not alarm.rings_for_promise(5999, 6000)
  expect alarm.rings_for_promise(5900, 9000)
}

test "a server doesn't wake in the hope of a sensor that's overdue" {
  gate = gate_with([100])
  expect Alarm.plan(gate, now: 5000, patience: 2000, next: 6000, next_active: 6000).time == 8001
}

test "a server wakes when a laggard's timeout and patience have passed, and then leaves it out" {
  var gate = Gate.new([5000, none])
  var alarm = Alarm.plan(gate, now: 6000, patience: 2000, next: 6000, next_active: 6000)
  expect alarm.time == 7001 and alarm.laggards == 2
  gate.seal(5000)
  alarm = Alarm.plan(gate, now: 7001, patience: 2000, next: 6000, next_active: 6000)
  expect alarm.time == 8001 and alarm.rings_for_promise(-1, 6000)
}
