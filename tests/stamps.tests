// How far ahead of an inbox's clock a reading may be stamped.

import reactor { Inbox, Refusal, Runtime, Sensor }
import sim
import tasks
import ./helpers { IntDesign }

locked port Sensors = Inbox<Int>

// One sensor, whose readings go straight to an actuator.
fn meter() -> (Runtime<Int, Int>, Sensor) {
  var design = IntDesign.new()
  sensor = design.sensor()
  design.connect(sensor, design.actuator("dial"))
  (design.start(), sensor)
}

test "a wild stamp is refused, and neither silences its sensor nor holds up the close" {
  sim.set_max_delay(0ms)
  (started, sensor) = meter()
  var runtime = started, reason = "", sent = List<(Duration, Int, Duration)>()
  with Sensors = runtime.inbox(patience: 1ms) {
    Sensors.inject(sensor, 1_800_000_000s, 1) catch refusal { reason = "{refusal}" }
    expect reason == "the reading's stamp is too far ahead of the clock"
    Sensors.inject(sensor, 100ms, 2)
    Sensors.close()
    runtime.serve(Sensors, emit: event => {
      if event is :command(it) { sent.push((it.at, it.value, Sensors.now())) }
    })

    expect sent == [(100ms, 2, 100ms)] and Sensors.now() == 100ms
  }
}

type Pause = Int where 0 <= it <= 700
type Nudge = Int where -2 <= it <= 2
type Stamp = on_arrival | near_the_clock(Nudge) | near_the_limit(Nudge) | anywhere(Duration)
data Step { pause_ms: Pause, stamp: Stamp }

// Returns the stamps that were accepted.
fn play(steps: [Step], sensor: Sensor) -> List<Duration> {
  var accepted = List<Duration>()
  for Step { pause_ms, stamp } in steps {
    _ = tasks.sleep(pause_ms * 1ms)
    now = Sensors.now()
    at = attempt(sensor, stamp, now) catch _ { continue }
    accepted.push(at)
  }

  accepted
}

fn attempt(sensor: Sensor, stamp: Stamp, now: Duration) -> Duration fails Refusal {
  at = match stamp {
    :on_arrival => return Sensors.inject_now(sensor, 0)
    :near_the_clock(nudge) => now + nudge * 1us
    :near_the_limit(nudge) => now + 1s + nudge * 1us
    :anywhere(at) => at
  }

  Sensors.inject(sensor, at, 0)
  at
}

test "whatever a sensor has sent, it's heard again in a second, and closing takes no longer" (
  steps: List<Step>,
) {
  sim.set_max_delay(0ms)
  (started, sensor) = meter()
  var runtime = started, ran = List<Duration>()
  with Sensors = runtime.inbox(patience: 1ms) {
    (_, (accepted, closed_at)) = tasks.all(
      () => runtime.serve(Sensors, emit: event => if event is :reading(it) { ran.push(it.at) }),
      () => {
        var stamps = play(steps, sensor)
        _ = tasks.sleep(1001ms)
        stamps.push(Sensors.now())
        expect Sensors.inject(sensor, Sensors.now(), 0) succeeds
        stamps.append(play(steps, sensor))
        Sensors.close()
        (stamps, Sensors.now())
      },
    )

    expect ran == accepted and Sensors.now() <= closed_at + 1s
  }
}
