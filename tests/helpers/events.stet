// Collects a run's events, and picks out those of one kind. It isn't a .tests file, since the
// scripts in test/ use it too.

import reactor { Design, Event, Runtime }

pub fn events_through(edit runtime: Runtime<Int, Int>, through: Duration) -> List<Event<Int>> {
  var events = List<Event<Int>>()
  runtime.run(through, event => events.push(event))
  events
}

pub fn replayed<State: Owned + Copy, Value: Owned + Copy>(
  design: Design<State, Value>,
  recording: [Event<Value>],
  through: Duration,
  threads: Size = 1,
) -> List<Event<Value>> {
  var events = List<Event<Value>>()
  design.replay(recording, through, threads, event => events.push(event))
  events
}

// What an `emit` fails with, when a test has it turn an event down.
pub data Jammed {}

// The time and value of each command.
pub fn commands_in(events: [Event<Int>]) -> List<(Duration, Int)> {
  events.filter_map(event => if event is :command(sent) { (sent.at, sent.value) } else { none })
}

pub fn readings_in(events: [Event<Int>]) -> List<Duration> {
  events.filter_map(event => if event is :reading(it) { it.at } else { none })
}

pub fn losses_in(events: [Event<Int>]) -> List<Duration> {
  events.filter_map(event => if event is :lost(it) { it.at } else { none })
}

pub fn returns_in(events: [Event<Int>]) -> List<Duration> {
  events.filter_map(event => if event is :returned(it) { it.at } else { none })
}

pub fn misses_in(events: [Event<Int>]) -> List<Duration> {
  events.filter_map(event => if event is :miss(it) { it.at } else { none })
}
