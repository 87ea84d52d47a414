// Running on the bench: values, delays, timers, readings and reports.

import reactor { Command, Event, Input, Instant, Notice, Output, Reading, Runtime, Timer }
import ./helpers/designs { IntDesign, Stage, add_multiplier, multiply, send_one }
import ./helpers/events { Jammed, commands_in, events_through }

fn commands_through(edit runtime: Runtime<Int, Int>, through: Duration) -> List<(Duration, Int)> {
  commands_in(events_through(edit runtime, through))
}

fn add_up(edit runs: Int, edit now: Instant<Int>, a: Input, b: Input, sum: Output) {
  runs += 1
  now.set(sum, (now.get(a) else 0) + (now.latest(b) else 0))
}

test "a reaction that's fed by a short path and a long one runs once, and sees both" {
  var design = IntDesign.new()
  adder = design.component("adder", 0)
  (a, b) = (design.input(adder, "a"), design.input(adder, "b"))
  sum = design.output(adder, "sum")
  design.reaction(adder, "add", add_up(_, _, a, b, sum), inputs: [a, b])
  (second, first) = (add_multiplier(edit design, 10), add_multiplier(edit design, 2))
  (sensor, gate) = (design.sensor(), design.actuator("gate"))
  design.connect(sensor, a)
  design.connect(sensor, first.input)
  design.connect(first.output, second.input)
  design.connect(second.output, b)
  design.connect(sum, gate)

  var runtime = design.start()
  runtime.inject(sensor, 5ms, 3)
  expect events_through(edit runtime, 1s) == [
    :reading(Reading { at: 5ms, sensor, value: 3 }),
    :command(Command { at: 5ms, actuator: gate, value: 63 }),
  ]
  expect runtime.state(adder) == 1
}

test "a value goes around a delayed loop once for each delay" {
  var design = IntDesign.new()
  echo = design.component("echo", 0)
  (seed, back) = (design.input(echo, "seed"), design.input(echo, "back"))
  output = design.output(echo, "out")
  design.reaction(echo, "seed", multiply(_, _, Stage { input: seed, output }, 1), inputs: [seed])
  design.reaction(echo, "back", multiply(_, _, Stage { input: back, output }, 2), inputs: [back])
  sensor = design.sensor()
  design.connect(sensor, seed)
  design.connect(output, back, 10ms)
  design.connect(output, design.actuator("gate"))

  var runtime = design.start()
  runtime.inject(sensor, 1ms, 1)
  runtime.inject(sensor, 21ms, 100)

  // At 21 ms both reactions set the output, and only the later one's value is sent anywhere.
  expect commands_through(edit runtime, 31ms) == [(1ms, 1), (11ms, 2), (21ms, 4), (31ms, 8)]
  expect runtime.next_time() == 41ms
}

fn count(edit ticks: Int, edit now: Instant<Int>, reset: Timer, output: Output) {
  ticks = if now.is_due(reset) { 0 } else { ticks + 1 }
  now.set(output, ticks)
}

test "timers are due from their first time, and one with no period is due once" {
  var design = IntDesign.new()
  counter = design.component("counter", 0)
  tick = design.timer(counter, 10ms, first: 5ms)
  reset = design.timer(counter, none, first: 25ms)
  output = design.output(counter, "ticks")
  design.reaction(counter, "count", count(_, _, reset, output), timers: [tick, reset])
  design.connect(output, design.actuator("dial"))

  var runtime = design.start()
  expect commands_through(edit runtime, 54ms)
    == [(5ms, 1), (15ms, 2), (25ms, 0), (35ms, 1), (45ms, 2)]
}

test "a reading for a time that has been run is refused, and changes nothing" {
  var design = IntDesign.new()
  sensor = design.sensor()
  design.connect(sensor, design.actuator("gate"))

  var runtime = design.start()
  expect commands_through(edit runtime, 10ms) == []
  expect runtime.inject(sensor, 10ms, 1) fails :too_late
  runtime.inject(sensor, 12ms, 2)
  expect runtime.inject(sensor, 11ms, 3) fails :out_of_order
  expect commands_through(edit runtime, 1s) == [(12ms, 2)]
}

test "a command that couldn't be sent is offered again" {
  var design = IntDesign.new()
  sensor = design.sensor()
  design.connect(sensor, design.actuator("gate"))

  var runtime = design.start()
  runtime.inject(sensor, 1ms, 7)
  expect runtime.run(1s, event => if event is :command(_) { fail Jammed {} }) fails Jammed {}
  runtime.inject(sensor, 2ms, 8)
  expect commands_through(edit runtime, 1s) == [(1ms, 7), (2ms, 8)]
}

test "an instant is the next that's due until all of its events are reported" {
  (has_timer, accepted) = (each(false, true), each(0, 1))
  var design = IntDesign.new()
  (guard, sensor, actuator) =
    (design.component("guard", 0), design.sensor(30ms), design.actuator("gate"))
  (input, output) = (design.input(guard, "in"), design.output(guard, "out"))
  design.reaction(guard, "play_safe", send_one(_, _, output), losses: [input])
  design.connect(sensor, input)
  design.connect(output, actuator)
  if has_timer {
    unused = design.output(guard, "unused")
    design.reaction(guard, "tick", send_one(_, _, unused), timers: [design.timer(guard, 25ms)])
  }

  at_the_loss: List<Event<Int>> = [
    :lost(Notice { at: 40ms, sensor }),
    :command(Command { at: 40ms, actuator, value: 1 }),
  ]
  var runtime = design.start()
  runtime.inject(sensor, 10ms, 7)
  expect runtime.run(40ms, event => if event == at_the_loss[accepted] {
    fail Jammed {}
  }) fails Jammed {}

  expect runtime.finished_through() == 40ms and runtime.next_time() == 40ms
  expect events_through(edit runtime, 40ms) == at_the_loss[accepted..]
  expect runtime.next_time() == if has_timer { some(50ms) } else { none }
}

test "a value that's delayed past the end of time never arrives" {
  last = (1 << 60) * 1us
  var design = IntDesign.new()
  sensor = design.sensor()
  design.connect(sensor, design.actuator("gate"), last)

  var runtime = design.start()
  runtime.inject(sensor, 0s, 1)
  runtime.inject(sensor, last, 2)
  expect commands_through(edit runtime, last) == [(last, 1)]
}

test "many sensors' readings of one instant come in the order that the sensors were added" {
  var design = IntDesign.new()
  sensors = List.filled_by(150, _ => design.sensor())
  var runtime = design.start()
  for index, sensor in reverse sensors { runtime.inject(sensor, 1ms, index) }
  expect events_through(edit runtime, 1s)
    == sensors.map(sensor => Event.reading(Reading { at: 1ms, sensor, value: Int(sensor.id) }))
}
