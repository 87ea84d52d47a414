// Returns the next instant's time, and the signals and values that arrive in it, by signal.
fn Agenda.next_instant<Value: Owned>(edit self) -> (Int, List<(u32, Value?)>)? {
  now = try @next_time()
  var arrivals = List<(u32, Value?)>()
  @take_next((signal, take value) => arrivals.push((signal, value)))
  (now, arrivals.sorted_by(arrival => arrival.0))
}

test "timers, readings and delayed values are merged by time" {
  var agenda = Agenda<Text>.new([4, 5])
  (early, late) = (agenda.add_lane(), agenda.add_lane())
  agenda.add_timer(7, first: 5, period: 10)
  agenda.send(late, 5, 2, "b")
  agenda.send(late, 5, 3, "c")
  agenda.send(late, 20, 2, "d")
  agenda.send(early, 5, 1, "a")
  agenda.add_reading(1, 3, "e")
  agenda.add_reading(1, 15, "f")
  agenda.add_reading(0, 15, "g")
  expect agenda.next_instant() == (3, [(5, "e")])
  expect agenda.next_instant() == (5, [(1, "a"), (2, "b"), (3, "c"), (7, none)])
  expect agenda.next_instant() == (15, [(4, "g"), (5, "f"), (7, none)])
  expect agenda.next_instant() == (20, [(2, "d")])
  expect agenda.next_instant() == (25, [(7, none)])
}

test "a queue that has run dry can be used again, and a timer with no period ends" {
  var agenda = Agenda<Text>.new([])
  lane = agenda.add_lane()
  agenda.add_timer(7, first: 0, period: none)
  agenda.send(lane, 0, 1, "a")
  expect agenda.next_instant() == (0, [(1, "a"), (7, none)])
  expect agenda.next_instant() is none
  agenda.send(lane, 9, 1, "b")
  expect agenda.next_instant() == (9, [(1, "b")])
}

test "a loss is due by itself, unless its sensor has a reading at that very instant" {
  var agenda = Agenda<Text>.new([4])
  agenda.add_timeout(0, Timeout { length: 30, failure_signal: 7, loss_signal: 5, return_signal: 6 })
  agenda.add_reading(0, 30, "a")
  agenda.add_reading(0, 61, "b")
  expect agenda.next_instant() == (30, [(4, "a")])
  expect agenda.next_time_without([true]) == 60
  expect agenda.next_instant() == (60, [(5, none)])
  expect agenda.next_instant() == (61, [(4, "b"), (6, none)])
  expect agenda.next_instant() == (91, [(5, none)])
  expect agenda.next_instant() is none
}

test "a failure is due even if its sensor's readings are left out" {
  var agenda = Agenda<Text>.new([4])
  agenda.add_timeout(0, Timeout { length: 30, failure_signal: 7, loss_signal: 5, return_signal: 6 })
  agenda.add_reading(0, 10, "a")
  agenda.add_failure(0, 20)
  agenda.add_reading(0, 25, "b")
  expect agenda.next_time_without([true]) == 20
  expect agenda.next_instant() == (10, [(4, "a")])
  expect agenda.next_instant() == (20, [(5, none), (7, none)])
  expect agenda.next_instant() == (25, [(4, "b"), (6, none)])
  expect agenda.next_instant() == (55, [(5, none)])
  expect agenda.next_instant() is none
}
