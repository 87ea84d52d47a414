// The small reactions, components and designs that the tests share.

import reactor { Design, Input, Instant, Output, Sensor }

pub type IntDesign = Design<Int, Int>

pub data Stage { input: Input, output: Output }

pub fn idle<State>(edit _state: State, edit _now: Instant<Int>) {}

pub fn send_one<State>(edit _state: State, edit now: Instant<Int>, output: Output) {
  now.set(output, 1)
}

pub fn multiply(edit _state: Int, edit now: Instant<Int>, stage: Stage, factor: Int) {
  if now.get(stage.input) is some(value) { now.set(stage.output, value * factor) }
}

pub fn add_multiplier(edit design: IntDesign, factor: Int) -> Stage {
  component = design.component("times {factor}", 0)
  stage = Stage { input: design.input(component, "in"), output: design.output(component, "out") }
  design.reaction(component, "multiply", multiply(_, _, stage, factor), inputs: [stage.input])
  stage
}

// Adds a reaction that sends a command on a timer.
pub fn add_ticker(edit design: IntDesign, period: Duration?, first: Duration = 0s) {
  clock = design.component("clock", 0)
  (output, timer) = (design.output(clock, "out"), design.timer(clock, period, first))
  design.reaction(clock, "tick", send_one(_, _, output), timers: [timer])
  design.connect(output, design.actuator("dial"))
}

// Adds a reaction that runs each second with a deadline of 1.5 s, and uses no sensor. The
// simulator's clock moves in whole milliseconds, so seconds here stand for a plant's milliseconds.
pub fn add_bystander(edit design: IntDesign) {
  governor = design.component("governor", 0)
  reaction = design.reaction(governor, "run", idle, timers: [design.timer(governor, 1s)])
  design.set_deadline(reaction, 1.5s, idle)
}

// Adds a sensor whose loss starts a reaction that sends a command, unless it has no timeout.
pub fn add_guarded_sensor(
  edit design: IntDesign,
  timeout: Duration?,
  delay: Duration = 0s,
) -> Sensor {
  (guard, sensor) = (design.component("guard", 0), design.sensor(timeout))
  (input, output) = (design.input(guard, "in"), design.output(guard, "out"))
  if timeout is not none {
    design.reaction(guard, "play_safe", send_one(_, _, output), losses: [input])
  }

  design.connect(sensor, input, delay)
  design.connect(output, design.actuator("gate"))
  sensor
}

// A design with just such a sensor.
pub fn guarded(timeout: Duration?) -> (IntDesign, Sensor) {
  var design = IntDesign.new()
  sensor = add_guarded_sensor(edit design, timeout)
  (design, sensor)
}

// What a reaction saw of one input.
pub data Sight { is_lost: Bool, age: Duration?, value: Int? = none, latest: Int? }
pub type Diary = Map<Duration, List<Sight>>

pub fn look(edit diary: Diary, edit now: Instant<Int>, inputs: [Input]) {
  expect not diary.has(now.time())
  diary[now.time()] = inputs.map(input => Sight {
    is_lost: now.is_lost(input),
    age: now.age(input),
    value: now.get(input),
    latest: now.latest(input),
  })
}
