// Returns the next instant's time, and the signals and values that arrive in it.
fn Agenda.take_next<Value: Owned>(edit self) -> (Int, List<(u32, Value?)>)? {
  now = try @next_time()
  var arrivals = List<(u32, Value?)>()
  @take_due(now, (signal, take value) => arrivals.push((signal, value)))
  (now, arrivals)
}

test "timers and queues are merged by time, and then by lane" {
  var agenda = Agenda<Text>.new()
  (early, late) = (agenda.add_queue(), agenda.add_queue())
  agenda.add_timer(7, first: 5, period: 10)
  agenda.send(late, 5, 2, "b")
  agenda.send(late, 5, 3, "c")
  agenda.send(late, 20, 2, "d")
  agenda.send(early, 5, 1, "a")
  expect agenda.take_next() == (5, [(1, "a"), (2, "b"), (3, "c"), (7, none)])
  expect agenda.take_next() == (15, [(7, none)])
  expect agenda.take_next() == (20, [(2, "d")])
  expect agenda.take_next() == (25, [(7, none)])
}

test "a queue that has run dry can be used again, and a timer with no period ends" {
  var agenda = Agenda<Text>.new()
  lane = agenda.add_queue()
  agenda.add_timer(7, first: 0, period: none)
  agenda.send(lane, 0, 1, "a")
  expect agenda.take_next() == (0, [(1, "a"), (7, none)])
  expect agenda.take_next() is none
  agenda.send(lane, 9, 1, "b")
  expect agenda.take_next() == (9, [(1, "b")])
}
