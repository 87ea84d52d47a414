// Serves a runtime in simulated time, and plays its sensors' threads.

import reactor { Event, Inbox, Runtime, Sensor }
import tasks
import ./designs { IntDesign }
import ./events { replayed }

pub locked port Sensors = Inbox<Int>

// This keeps what was reported inside `tasks.isolated`, even if that then panics.
pub locked port Reported = Journal { add, all }

pub data Journal { events: List<Event<Int>> = [] }

pub fn Journal.add(edit self, event: Event<Int>) { @events.push(event) }
pub fn Journal.all(self) -> List<Event<Int>> { @events }

// If the server wakes at that time too, it goes first.
pub fn sleep_until(time: Duration) {
  _ = tasks.sleep(time - Sensors.now())
  for _ in 0..10 { _ = tasks.yield_now() }
}

pub fn read_at(time: Duration, sensor: Sensor) {
  sleep_until(time)
  Sensors.inject(sensor, time, 7)
}

pub fn fail_at(time: Duration, sensor: Sensor) -> Duration {
  sleep_until(time)
  Sensors.inject_failure(sensor)
}

// A reading that's sent when the clock reads `when`.
pub data Sending { when: Duration, stamp: Duration }

// Returns the stamps that were too late.
pub fn send(sensor: Sensor, sendings: [Sending]) -> List<Duration> {
  var too_late = List<Duration>()
  for Sending { when, stamp } in sendings {
    sleep_until(when)
    Sensors.inject(sensor, stamp, 7) catch :too_late { too_late.push(stamp) }
  }

  too_late
}

// Each event with the time when it came out, and the time when serving ended.
pub data Outcome { emitted: List<(Event<Int>, Duration)>, ended_at: Duration }

pub fn served(edit runtime: Runtime<Int, Int>, through: Duration = forever) -> Outcome {
  var emitted = List<(Event<Int>, Duration)>()
  runtime.serve(Sensors, through, event => emitted.push((event, Sensors.now())))
  Outcome { emitted, ended_at: Sensors.now() }
}

// Serves a runtime that hasn't run yet, and expects a replay on its design to agree.
pub fn serve_and_replay(
  design: IntDesign,
  edit runtime: Runtime<Int, Int>,
  through: Duration = forever,
) -> Outcome {
  outcome = served(edit runtime, through)
  expect replayed(design, outcome.events(), runtime.finished_through()) == outcome.events()
  outcome
}

pub fn Outcome.events(self) -> List<Event<Int>> { @emitted.map(((event, _)) => event) }

// Each command's stamp and value, and the time when it came out.
pub fn Outcome.commands(self) -> List<(Duration, Int, Duration)> {
  @emitted.filter_map(((event, when)) => {
    if event is :command(sent) { (sent.at, sent.value, when) } else { none }
  })
}

// Each event's kind and stamp, and the time when it came out.
pub fn Outcome.timeline(self) -> List<(Text, Duration, Duration)> {
  @emitted.map(((event, when)) => match event {
    :reading(it) => ("reading", it.at, when)
    :failed(it) => ("failed", it.at, when)
    :lost(it) => ("lost", it.at, when)
    :returned(it) => ("returned", it.at, when)
    :miss(it) => ("miss", it.at, when)
    :command(it) => ("command", it.at, when)
  })
}
