// Late reactions and their fallbacks.

import reactor { Command, Due, Event, Instant, Miss, Output, Reading }
import sim
import ./helpers/designs { IntDesign, Stage, send_one }
import ./helpers/events { commands_in, misses_in, replayed }
import ./helpers/serving { Sensors, serve_and_replay, sleep_until }

fn regulate(edit runs: Int, edit now: Instant<Int>, stage: Stage) {
  runs += 1
  now.set(stage.output, now.get(stage.input) else panic("only a reading starts it"))
}

fn shut(edit _runs: Int, edit now: Instant<Int>, stage: Stage) { now.set(stage.output, 0) }

test "a late reaction takes its fallback instead, and the miss is reported" {
  var design = IntDesign.new()
  valve = design.component("valve", 0)
  stage = Stage { input: design.input(valve, "in"), output: design.output(valve, "out") }
  reaction = design.reaction(valve, "regulate", regulate(_, _, stage), inputs: [stage.input])
  design.set_deadline(reaction, 3ms, shut(_, _, stage))
  (sensor, actuator) = (design.sensor(), design.actuator("gate"))
  design.connect(sensor, stage.input)
  design.connect(stage.output, actuator)

  var runtime = design.start(), asked = List<Due>(), events = List<Event<Int>>()
  runtime.inject(sensor, 1ms, 40)
  runtime.inject(sensor, 2ms, 50)
  runtime.run_with_deadlines(
    1s,
    due => {
      asked.push(due)
      due.at == 1ms
    },
    event => events.push(event),
  )

  expect asked
    == [Due { at: 1ms, reaction, deadline: 3ms }, Due { at: 2ms, reaction, deadline: 3ms }]
  expect events == [
    :reading(Reading { at: 1ms, sensor, value: 40 }),
    :miss(Miss { at: 1ms, reaction }),
    :command(Command { at: 1ms, actuator, value: 0 }),
    :reading(Reading { at: 2ms, sensor, value: 50 }),
    :command(Command { at: 2ms, actuator, value: 50 }),
  ]
  expect runtime.state(valve) == 1
}

fn send_zero(edit _state: Int, edit now: Instant<Int>, output: Output) { now.set(output, 0) }

// A reaction on a timer that sends 1, or 0 if it misses its deadline.
fn timed(period: Duration, deadline: Duration?) -> IntDesign {
  var design = IntDesign.new()
  clock = design.component("clock", 0)
  (output, timer) = (design.output(clock, "out"), design.timer(clock, period))
  reaction = design.reaction(clock, "tick", send_one(_, _, output), timers: [timer])
  if deadline is some(length) {
    design.set_deadline(reaction, length, send_zero(_, _, output))
  }

  design.connect(output, design.actuator("dial"))
  design
}

// Serving begins only when the inbox's clock reads 35 ms.
fn recording_of_late_start() -> List<Event<Int>> {
  sim.set_max_delay(0ms)
  design = timed(period: 10ms, deadline: 15ms)
  var runtime = design.start()
  with Sensors = runtime.inbox(patience: 2ms) {
    sleep_until(35ms)
    serve_and_replay(design, edit runtime, 40ms).events()
  }
}

test "a server that starts late runs every instant that it owes, and misses just the overdue ones" {
  recording = recording_of_late_start()
  expect misses_in(recording) == [0ms, 10ms]
  expect commands_in(recording) == [(0ms, 0), (10ms, 0), (20ms, 1), (30ms, 1), (40ms, 1)]
}

test "a replay leaves out a miss whose reaction no longer runs at that instant" {
  events = replayed(timed(period: 20ms, deadline: 15ms), recording_of_late_start(), 40ms)
  expect misses_in(events) == [0ms] and commands_in(events) == [(0ms, 0), (20ms, 1), (40ms, 1)]
}

test "a replay refuses a miss whose reaction no longer has a deadline" {
  (design, recording) = (timed(period: 10ms, deadline: none), recording_of_late_start())
  var shown = ""
  _ = replayed(design, recording, 40ms) catch refusal { shown = "{refusal}" }
  expect shown
    == "event 0 of the recording doesn't fit: the design has no such reaction with a deadline"
}
