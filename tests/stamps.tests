// How far ahead of an inbox's clock a reading may be stamped.

import reactor { Refusal, Sensor }
import sim
import tasks
import ./helpers/designs { IntDesign }
import ./helpers/events { commands_in, events_through, readings_in, replayed }
import ./helpers/serving { Sensors, served }

// One sensor, whose readings go straight to an actuator.
fn meter() -> (IntDesign, Sensor) {
  var design = IntDesign.new()
  sensor = design.sensor()
  design.connect(sensor, design.actuator("dial"))
  (design, sensor)
}

test "a wild stamp is refused, and neither silences its sensor nor holds up the close" {
  sim.set_max_delay(0ms)
  (design, sensor) = meter()
  var runtime = design.start(), reason = ""
  with Sensors = runtime.inbox(patience: 1ms) {
    Sensors.inject(sensor, 1_800_000_000s, 1) catch refusal { reason = "{refusal}" }
    expect reason == "the reading's stamp is too far ahead of the clock"
    Sensors.inject(sensor, 100ms, 2)
    Sensors.close()
    expect served(edit runtime).commands() == [(100ms, 2, 100ms)] and Sensors.now() == 100ms
  }
}

test "a stamp may be right at the limit, and so may one that's made on arrival" {
  sim.set_max_delay(0ms)
  (design, sensor) = meter()
  with Sensors = design.start().inbox(patience: 1ms) {
    _ = tasks.sleep(2s)
    expect Sensors.inject(sensor, 3s + 1us, 1) fails :too_far_ahead
    expect Sensors.inject(sensor, 3s, 2) succeeds
    expect Sensors.inject(sensor, 2.5s, 3) fails :out_of_order
    expect Sensors.inject_now(sensor, 4) fails :too_far_ahead
    _ = tasks.sleep(1ms)
    Sensors.promise(sensor, 3001ms - 1us)
    expect Sensors.inject_now(sensor, 5) == 3001ms
  }
}

test "the caller may give another limit" {
  sim.set_max_delay(0ms)
  max_ahead = each(0s, 1h)
  (design, sensor) = meter()
  with Sensors = design.start().inbox(patience: 1ms, max_ahead: max_ahead) {
    _ = tasks.sleep(2s)
    expect Sensors.inject(sensor, 2s + max_ahead + 1us, 1) fails :too_far_ahead
    expect Sensors.inject(sensor, 2s + max_ahead, 2) succeeds
  }
}

test "a negative limit is out of range" {
  runtime = meter().0.start()
  limits = [0us, -1us]
  sim.allow_panics(1)
  stopped = limits.filter(max_ahead => {
    tasks.isolated(() => { _ = runtime.inbox(patience: 0s, max_ahead: max_ahead) }) catch _ {
      return true
    }

    false
  })

  expect stopped == [-1us]
}

test "no limit lets in a stamp after forever, and the other reasons come first" {
  sim.set_max_delay(0ms)
  (design, sensor) = meter()
  with Sensors = design.start().inbox(patience: 1ms, max_ahead: forever) {
    _ = tasks.sleep(2s)
    expect Sensors.inject(sensor, forever + 1us, 1) fails :too_far_ahead
    Sensors.promise(sensor, forever)
    expect Sensors.inject_now(sensor, 2) fails :too_far_ahead
    expect Sensors.inject(sensor, 5s, 3) fails :out_of_order
    Sensors.promise(sensor, forever + 1h)
    expect Sensors.inject(sensor, forever + 1s, 4) fails :out_of_order
    Sensors.close()
    expect Sensors.inject(sensor, forever + 2h, 5) fails :closed
  }
}

test "the bench and a replay have no limit" {
  at = each(1h, 1_800_000_000s)
  (design, sensor) = meter()
  var runtime = design.start()
  runtime.inject(sensor, at, 1)
  events = events_through(edit runtime, at)
  expect commands_in(events) == [(at, 1)]
  expect replayed(design, events, at) == events
}

type Pause = Int where 0 <= it <= 700
type Nudge = Int where -2 <= it <= 2
type Stamp = on_arrival | near_the_clock(Nudge) | near_the_limit(Nudge) | anywhere(Duration)
data Step { pause_ms: Pause, stamp: Stamp }

// Returns the stamps that were accepted.
fn play(steps: [Step], sensor: Sensor) -> List<Duration> {
  var accepted = List<Duration>()
  for Step { pause_ms, stamp } in steps {
    _ = tasks.sleep(pause_ms * 1ms)
    now = Sensors.now()
    at = attempt(sensor, stamp, now) catch _ { continue }
    accepted.push(at)
  }

  accepted
}

fn attempt(sensor: Sensor, stamp: Stamp, now: Duration) -> Duration fails Refusal {
  at = match stamp {
    :on_arrival => return Sensors.inject_now(sensor, 0)
    :near_the_clock(nudge) => now + nudge * 1us
    :near_the_limit(nudge) => now + 1s + nudge * 1us
    :anywhere(at) => at
  }

  Sensors.inject(sensor, at, 0)
  at
}

test "whatever a sensor has sent, it's heard again in a second, and closing takes no longer" (
  steps: List<Step>,
) {
  sim.set_max_delay(0ms)
  (design, sensor) = meter()
  var runtime = design.start()
  with Sensors = runtime.inbox(patience: 1ms) {
    (ran, (accepted, closed_at)) = tasks.all(
      () => readings_in(served(edit runtime).events()),
      () => {
        var stamps = play(steps, sensor)
        _ = tasks.sleep(1001ms)
        stamps.push(Sensors.now())
        expect Sensors.inject(sensor, Sensors.now(), 0) succeeds
        stamps.append(play(steps, sensor))
        Sensors.close()
        (stamps, Sensors.now())
      },
    )

    expect ran == accepted and Sensors.now() <= closed_at + 1s
  }
}
