// Serving on the clock: waiting for sensors with no timeout, closing the inbox and being canceled.

import reactor { Event, Instant, Reading, Runtime, Sensor }
import sim
import tasks
import ./helpers/designs { IntDesign, Stage, add_multiplier, add_ticker, multiply }
import ./helpers/events { Jammed }
import ./helpers/serving { Sensors, served }

// One sensor, whose readings are doubled, or negated if that would start over 3 ms late.
fn doubler() -> (Runtime<Int, Int>, Sensor) {
  var design = IntDesign.new()
  component = design.component("doubler", 0)
  stage = Stage { input: design.input(component, "in"), output: design.output(component, "out") }
  reaction = design.reaction(component, "run", multiply(_, _, stage, 2), inputs: [stage.input])
  design.set_deadline(reaction, 3ms, multiply(_, _, stage, -1))
  sensor = design.sensor()
  design.connect(sensor, stage.input)
  design.connect(stage.output, design.actuator("gate"))
  (design.start(), sensor)
}

test "a reading waits for its time, and one that comes past the deadline takes the fallback" {
  sim.set_max_delay(0ms)
  (started, sensor) = doubler()
  var runtime = started
  with Sensors = runtime.inbox(patience: 10ms) {
    (commands, _) = tasks.all(
      () => served(edit runtime, 100ms).commands(),
      () => {
        Sensors.inject(sensor, 20ms, 1)
        _ = tasks.sleep(33ms)
        Sensors.inject(sensor, 30ms, 2)
        _ = tasks.sleep(11ms)
        Sensors.inject(sensor, 40ms, 3)
      },
    )

    expect commands == [(20ms, 2, 20ms), (30ms, 4, 33ms), (40ms, -3, 44ms)]
    expect runtime.finished_through() == 100ms
  }
}

test "a silent sensor holds an instant up for the patience, and is then too late for it" {
  sim.set_max_delay(0ms)
  has_promised = each(false, true)
  var design = IntDesign.new()
  (prompt, silent) = (design.sensor(), design.sensor())
  design.connect(prompt, design.actuator("gate"))
  var runtime = design.start()
  with Sensors = runtime.inbox(patience: 10ms) {
    if has_promised { Sensors.promise(silent, 5ms) }
    Sensors.inject(prompt, 5ms, 1)
    [(_, _, sent_at)] = served(edit runtime, 5ms).commands() else panic("there's one command")
    expect if has_promised { sent_at == 5ms } else { 15ms < sent_at <= 16ms }
    expect Sensors.inject(silent, 5ms, 2) fails :too_late
  }
}

test "readings that are stamped on arrival all get in, until the inbox is closed" {
  sim.set_max_delay(0ms)
  (started, sensor) = doubler()
  var runtime = started
  with Sensors = runtime.inbox(patience: 0s) {
    (commands, stamps) = tasks.all(
      () => served(edit runtime).commands(),
      () => {
        _ = tasks.sleep(7ms)
        burst = [Sensors.inject_now(sensor, 1), Sensors.inject_now(sensor, 2)]
        _ = tasks.sleep(2ms)
        Sensors.close()
        burst
      },
    )

    expect stamps == [7ms, 7001us]
    expect commands.map(((at, value, _)) => (at, value)) == [(7ms, 2), (7001us, 4)]
    expect runtime.finished_through() == 9ms
    expect Sensors.inject_now(sensor, 3) fails :closed
  }
}

test "serving that's interrupted says so, and can go on later with nothing lost" {
  sim.set_max_delay(0ms)
  (started, sensor) = doubler()
  var runtime = started
  with Sensors = runtime.inbox(patience: 0s) {
    Sensors.inject(sensor, 50ms, 1)
    expect tasks.limit_waits(10ms, () => served(edit runtime)) fails tasks.CancelReason(_)
    expect served(edit runtime, 60ms).commands() == [(50ms, 2, 50ms)]
  }
}

test "after a run on the bench, the inbox's clock carries on from there" {
  sim.set_max_delay(0ms)
  (started, sensor) = doubler()
  var runtime = started
  runtime.run(1h, _ => {})
  with Sensors = runtime.inbox(patience: 0s) {
    expect Sensors.inject(sensor, 1h, 1) fails :too_late
    Sensors.inject(sensor, 1h + 2ms, 1)
    expect served(edit runtime, 1h + 5ms).commands() == [(1h + 2ms, 2, 1h + 2ms)]
  }
}

test "closing the inbox doesn't drop a reading that it has accepted" {
  sim.set_max_delay(0ms)
  (started, sensor) = doubler()
  var runtime = started
  with Sensors = runtime.inbox(patience: forever) {
    Sensors.inject(sensor, 8ms, 1)
    Sensors.close()
    expect served(edit runtime).commands() == [(8ms, 2, 8ms)]
  }
}

test "a reading that goes straight to an actuator isn't kept waiting for the next instant" {
  sim.set_max_delay(0ms)
  var design = IntDesign.new()
  sensor = design.sensor()
  design.connect(sensor, design.actuator("gate"))
  var runtime = design.start()
  with Sensors = runtime.inbox(patience: forever, batch_reports: each(false, true)) {
    Sensors.inject(sensor, 4ms, 1)
    Sensors.promise(sensor, forever)
    expect served(edit runtime, 5ms).commands() == [(4ms, 1, 4ms)]
  }
}

test "nor is one that starts a reaction" {
  sim.set_max_delay(0ms)
  (started, sensor) = doubler()
  var runtime = started
  with Sensors = runtime.inbox(patience: forever, batch_reports: each(false, true)) {
    Sensors.inject(sensor, 4ms, 1)
    Sensors.promise(sensor, forever)
    expect served(edit runtime, 5ms).commands() == [(4ms, 2, 4ms)]
  }
}

// A server wakes a millisecond early anyway, so the simulator only shows it waiting for the next
// instant if the news comes within that last millisecond.
test "nor is one that comes while the server is busy" {
  sim.set_max_delay(0ms)
  (started, sensor) = doubler()
  var runtime = started, sent_at = List<Duration>()
  with Sensors = runtime.inbox(patience: forever, batch_reports: each(false, true)) {
    Sensors.inject(sensor, 1ms, 1)
    runtime.serve(Sensors, 5ms, event => if event is :command(sent) {
      sent_at.push(Sensors.now())
      if sent.at == 1ms {
        _ = tasks.sleep(3ms)
        Sensors.inject(sensor, 4ms, 2)
        Sensors.promise(sensor, forever)
      }
    })
  }

  expect sent_at == [1ms, 4ms]
}

test "nor is one whose last laggard answers while the server is busy" {
  sim.set_max_delay(0ms)
  var design = IntDesign.new()
  (sensor, laggard) = (design.sensor(), design.sensor())
  stage = add_multiplier(edit design, 2)
  design.connect(sensor, stage.input)
  design.connect(stage.output, design.actuator("gate"))
  var runtime = design.start(), sent_at = List<Duration>()
  with Sensors = runtime.inbox(patience: forever, batch_reports: each(false, true)) {
    for at in [1ms, 4ms] { Sensors.inject(sensor, at, 1) }
    Sensors.promise(sensor, forever)
    Sensors.promise(laggard, 1ms)
    runtime.serve(Sensors, 5ms, event => if event is :command(sent) {
      sent_at.push(Sensors.now())
      if sent.at == 1ms {
        _ = tasks.sleep(3ms)
        Sensors.promise(laggard, forever)
      }
    })
  }

  expect sent_at == [1ms, 4ms]
}

test "once the inbox is closed, nothing waits for a silent sensor" {
  sim.set_max_delay(0ms)
  var design = IntDesign.new()
  (prompt, _) = (design.sensor(), design.sensor())
  design.connect(prompt, design.actuator("gate"))
  var runtime = design.start()
  with Sensors = runtime.inbox(patience: 1h) {
    Sensors.inject(prompt, 5ms, 1)
    Sensors.close()
    expect served(edit runtime).commands() == [(5ms, 1, 5ms)]
  }
}

test "a server that's busy when its inbox is closed stops then, and doesn't go to sleep" {
  sim.set_max_delay(0ms)
  (started, sensor) = doubler()
  var runtime = started
  with Sensors = runtime.inbox(patience: 0s) {
    Sensors.inject(sensor, 2ms, 1)
    runtime.serve(Sensors, 1h, _ => Sensors.close())
    expect Sensors.now() == 2ms and runtime.finished_through() == 2ms
  }
}

test "a cancel is noticed in the middle of a backlog, and the rest can be served later" {
  sim.set_max_delay(0ms)
  (started, sensor) = doubler()
  var runtime = started
  with Sensors = runtime.inbox(patience: 0s) {
    for k in 1..=10 { Sensors.inject(sensor, k * 1ms, k) }
    _ = tasks.sleep(20ms)

    // Each command takes 2 ms to send, so the time runs out during the third.
    expect tasks.limit_waits(5ms, () => {
      runtime.serve(Sensors, forever, event => if event is :command(_) { _ = tasks.sleep(2ms) })
    }) fails tasks.CancelReason(_)

    expect runtime.finished_through() == 3ms
    expect served(edit runtime, 30ms).commands().map(((at, _, _)) => at.ms())
      == [4, 5, 6, 7, 8, 9, 10]
  }
}

test "closing the inbox doesn't drop a reading that was queued before it was made" {
  sim.set_max_delay(0ms)
  (started, sensor) = doubler()
  var runtime = started
  runtime.inject(sensor, 8ms, 1)
  with Sensors = runtime.inbox(patience: forever) {
    Sensors.close()
    expect served(edit runtime).commands() == [(8ms, 2, 8ms)]
  }
}

test "a quiet reading's report is only put off into a command's way if reports are batched" {
  sim.set_max_delay(0ms)
  batch_reports = each(false, true)
  var design = IntDesign.new()
  quiet = design.sensor()
  add_ticker(edit design, period: none, first: 5ms)
  var runtime = design.start(), sent_at = List<Duration>()
  with Sensors = runtime.inbox(patience: 0s, batch_reports) {
    for at in [3ms, 4ms] { Sensors.inject(quiet, at, 1) }
    Sensors.promise(quiet, forever)

    // Each reading takes a millisecond to log, so there's just time for both.
    runtime.serve(Sensors, 10ms, event => {
      if event is :command(_) { sent_at.push(Sensors.now()) } else { _ = tasks.sleep(1ms) }
    })
  }

  expect sent_at == [if batch_reports { 6ms } else { 5ms }]
}

test "an old reading is run if its instant is still open, even after the patience" {
  sim.set_max_delay(0ms)
  (started, sensor) = doubler()
  var runtime = started
  with Sensors = runtime.inbox(patience: 1ms) {
    _ = tasks.sleep(200ms)
    Sensors.inject(sensor, 5ms, 1)
    expect served(edit runtime, 200ms).commands() == [(5ms, -1, 200ms)]
    expect Sensors.inject(sensor, 6ms, 2) fails :too_late
  }
}

test "an inbox stays open when serving ends, and can be closed and served to the end" {
  sim.set_max_delay(0ms)
  (started, sensor) = doubler()
  var runtime = started
  with Sensors = runtime.inbox(patience: 0s) {
    expect served(edit runtime, 5ms).commands() == []
    Sensors.inject(sensor, 8ms, 1)
    Sensors.close()
    expect served(edit runtime).commands() == [(8ms, 2, 8ms)]
  }
}

fn break_down(edit _state: Int, edit _now: Instant<Int>) { panic("the reaction broke down") }

test "a reading that causes a panic isn't reported, but its sensor's own copy replays the panic" {
  var design = IntDesign.new()
  (component, sensor) = (design.component("fragile", 0), design.sensor())
  input = design.input(component, "in")
  design.reaction(component, "break_down", break_down, inputs: [input])
  design.connect(sensor, input)
  sim.allow_panics(2)
  with Sensors = design.start().inbox(patience: 0s) {
    saved = Reading { at: Sensors.now(), sensor, value: 1 }
    Sensors.inject(sensor, saved.at, saved.value)
    expect tasks.isolated(() => {
      var runtime = design.start()
      runtime.serve(Sensors, 1s, _ => fail Jammed {})
    }) fails tasks.StopReport { reason: :panic, .. }

    expect tasks.isolated(() => {
      design.replay([Event.reading(saved)], saved.at, emit: _ => {})
    }) fails tasks.StopReport { reason: :panic, .. }
  }
}
