// Serving an inbox again, with the same runtime or with a copy.

import reactor { Event, Inbox, Instant, Output, Runtime, Sensor }
import sim
import tasks
import ./helpers { IntDesign, commands_in }

locked port Sensors = Inbox<Int>
locked port Reported = Journal { add, all }

type Journal { events: List<Event<Int>> = [] }

fn Journal.add(edit self, event: Event<Int>) { @events.push(event) }
fn Journal.all(self) -> List<Event<Int>> { @events }

type IntRuntime = Runtime<Int, Int>

fn send_one(edit _state: Int, edit now: Instant<Int>, output: Output) { now.set(output, 1) }

// A sensor, and a timer that sends a command if it has a period.
fn plant(timeout: Duration, period: Duration?) -> (IntDesign, Sensor) {
  var design = IntDesign.new()
  (clock, sensor) = (design.component("clock", 0), design.sensor(timeout))
  output = design.output(clock, "out")
  design.connect(output, design.actuator("dial"))
  if period is not none {
    design.reaction(clock, "tick", send_one(_, _, output), timers: [design.timer(clock, period)])
  }

  (design, sensor)
}

// Serves with a copy of a runtime, and returns whether that panicked.
fn copy_panics(original: IntRuntime, through: Duration) -> Bool {
  tasks.isolated(() => {
    var runtime = copy original
    runtime.serve(Sensors, through, event => Reported.add(event))
  }) catch tasks.StopReport { reason: :panic, .. } {
    return true
  }

  false
}

fn ticks(first: Duration, count: Size) -> List<(Duration, Int)> {
  List.filled_by(count, k => (first + k * 10ms, 1))
}

test "a copy from before an inbox was served panics, and the runtime or a later copy goes on" {
  sim.set_max_delay(0ms)
  sim.allow_panics(1)
  (design, sensor) = plant(timeout: 1s, period: 10ms)
  started = design.start()
  var runtime = copy started
  with Sensors = runtime.inbox(patience: 2ms), Reported = Journal {} {
    Sensors.inject(sensor, 10ms, 7)
    runtime.serve(Sensors, 100ms, _ => {})
    expect copy_panics(started, 150ms) and Reported.all() == []
    if each(false, true) {
      expect not copy_panics(runtime, 150ms)
    } else {
      runtime.serve(Sensors, 150ms, event => Reported.add(event))
    }

    expect commands_in(Reported.all()) == ticks(110ms, 5)
  }
}

test "a runtime may go on with a new inbox, and later with its old one" {
  sim.set_max_delay(0ms)
  (design, sensor) = plant(timeout: 1s, period: 10ms)
  var runtime = design.start(), events = List<Event<Int>>()
  with Sensors = runtime.inbox(patience: 2ms) {
    Sensors.inject(sensor, 10ms, 7)
    runtime.serve(Sensors, 100ms, _ => {})
    with Sensors = runtime.inbox(patience: 2ms) {
      runtime.serve(Sensors, 150ms, event => events.push(event))
    }

    expect commands_in(events) == ticks(110ms, 5)
    runtime.serve(Sensors, 200ms, event => events.push(event))
    expect commands_in(events) == ticks(110ms, 10)
  }
}
