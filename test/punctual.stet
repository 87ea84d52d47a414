// Checks on the real clock that a server doesn't oversleep by a fraction of a millisecond, which
// the simulator's clock can't show. A busy machine can make any one try late, so the best one
// counts.

import reactor { Design, Inbox, Input, Instant, Output }
import unix

locked port Sensors = Inbox<Int>

// How a sensor's readings lead to a command. By loss, that's a microsecond after each one.
type Route = straight | by_reaction | by_delay | by_loss

fn pass_on(edit _state: Int, edit now: Instant<Int>, input: Input, output: Output) {
  if now.get(input) is some(value) { now.set(output, value) }
}

fn play_safe(edit _state: Int, edit now: Instant<Int>, output: Output) { now.set(output, 0) }

// Returns how long the last command follows its instant. Serving ends 950 µs after the reading, so
// a server that took it for a quiet one would sleep until then.
fn lag(route: Route, stamp: Duration) -> Duration {
  var design = Design<Int, Int>.new()
  sensor = design.sensor(if route == :by_loss { 1us } else { none })
  gate = design.actuator("gate")
  match route {
    :straight => design.connect(sensor, gate)
    :by_delay => design.connect(sensor, gate, 1us)
    :by_reaction | :by_loss => {
      relay = design.component("relay", 0)
      (input, output) = (design.input(relay, "in"), design.output(relay, "out"))
      if route == :by_loss {
        design.reaction(relay, "play_safe", play_safe(_, _, output), losses: [input])
      } else {
        design.reaction(relay, "pass_on", pass_on(_, _, input, output), inputs: [input])
      }

      design.connect(sensor, input)
      design.connect(output, gate)
    }
  }

  var runtime = design.start(), found = forever
  with Sensors = runtime.inbox(patience: forever, batch_reports: true, max_ahead: stamp) {
    Sensors.inject(sensor, stamp, 1)
    Sensors.promise(sensor, forever)
    runtime.serve(Sensors, stamp + 950us, event => {
      if event is :command(sent) { found = Sensors.now() - sent.at }
    })
  }

  found
}

// A sleep usually ends within 100 µs of its time, and the faults in question add 700 or more.
fn is_punctual(route: Route, stamp: Duration) -> Bool {
  for _ in 0..1000 {
    if lag(route, stamp) < 500us { return true }
  }

  false
}

// Once the priority is lowered, Linux stretches a sleep of 4 s by up to 20 ms. Some other interrupt
// may end it in time by luck, so this asks for three good tries in a row, of unequal lengths.
fn is_punctual_after_a_rest() -> Bool {
  _ = unix.ProcessControl.nice(1)
  var in_a_row = 0
  for k in 0..13 {
    in_a_row = if lag(:by_reaction, 4s + k * 7ms) < 2ms { in_a_row + 1 } else { 0 }
    if in_a_row == 3 { return true }
  }

  false
}

fn main() -> u8 {
  for route in Route.all {
    for stamp in [250us, 2250us] {
      if not is_punctual(route, stamp) {
        Log.line("a command that came {route.name} at {stamp} was late every time")
        return 1
      }
    }
  }

  if not is_punctual_after_a_rest() {
    Log.line("commands that came after a long sleep kept being late")
    return 1
  }

  0
}
