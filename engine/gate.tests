test "each sensor's stamps have to rise, but sensors needn't keep in step" {
  var gate = Gate.new([none, none])
  gate.admit(0, 50)
  gate.admit(1, 0)
  expect gate.admit(0, 50) fails :out_of_order
  expect gate.admit(0, 49) fails :out_of_order
  expect gate.admit(1, 1) succeeds
}

test "nothing gets in before the start, or at a sealed time" {
  var gate = Gate.new([none])
  expect gate.admit(0, -1) fails :too_late
  gate.seal(10)
  gate.seal(5)
  expect gate.admit(0, 10) fails :too_late
  expect gate.admit(0, 11) succeeds
}

test "an instant waits for the slowest sensor, but only while there's patience" {
  var gate = Gate.new([none, none])
  gate.admit(0, 100)
  gate.promise(1, 90)
  expect gate.last_runnable(now: 80, patience: 20) == 80
  expect gate.last_runnable(now: 100, patience: 20) == 90
  expect gate.last_runnable(now: 120, patience: 20) == 99
  expect Gate.new([]).last_runnable(now: 7, patience: 20) == 7
}

test "a sensor has been heard from up to and including the time that it promised" {
  var gate = Gate.new([none])
  gate.promise(0, 90)
  expect gate.has_heard_from_all(90) and not gate.has_heard_from_all(91)
  expect gate.first_open_time(0, now: 50) == 91 and gate.first_open_time(0, now: 95) == 95
}

test "a sensor with a timeout is waited for up to one timeout after its last word, or after zero" {
  var gate = Gate.new([30])
  expect gate.last_runnable(now: 50, patience: 20) == 29
  expect gate.last_runnable(now: 51, patience: 20) == 51
  gate.promise(0, 10)
  expect gate.last_runnable(now: 60, patience: 20) == 39
  expect gate.last_runnable(now: 61, patience: 20) == 61
}

test "nothing waits for it once all those instants have run, however long the patience is" {
  var gate = Gate.new([30])
  gate.seal(29)
  expect not gate.has_heard_from_all(31) and gate.last_runnable(now: 40, patience: 1000) < 30
  gate.seal(30)
  expect gate.has_heard_from_all(31) and gate.last_runnable(now: 40, patience: 1000) == 40
}

test "nothing waits for a failed sensor until it sends or promises a later stamp" {
  var gate = Gate.new([30])
  gate.admit_failure(0, 20)
  gate.promise(0, 20)
  expect gate.admit(0, 20) fails :out_of_order
  expect gate.has_heard_from_all(21) and gate.last_runnable(now: 30, patience: 1000) == 30
  if each(false, true) { gate.admit(0, 21) } else { gate.promise(0, 21) }
  expect gate.last_runnable(now: 30, patience: 1000) == 21
}
