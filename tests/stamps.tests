// How far ahead of an inbox's clock a reading may be stamped.

import reactor { Inbox, Runtime, Sensor }
import sim
import ./helpers { IntDesign }

locked port Sensors = Inbox<Int>

// One sensor, whose readings go straight to an actuator.
fn meter() -> (Runtime<Int, Int>, Sensor) {
  var design = IntDesign.new()
  sensor = design.sensor()
  design.connect(sensor, design.actuator("dial"))
  (design.start(), sensor)
}

test "a wild stamp is refused, and neither silences its sensor nor holds up the close" {
  sim.set_max_delay(0ms)
  (started, sensor) = meter()
  var runtime = started, reason = "", sent = List<(Duration, Int, Duration)>()
  with Sensors = runtime.inbox(patience: 1ms) {
    Sensors.inject(sensor, 1_800_000_000s, 1) catch refusal { reason = "{refusal}" }
    expect reason == "the reading's stamp is too far ahead of the clock"
    Sensors.inject(sensor, 100ms, 2)
    Sensors.close()
    runtime.serve(Sensors, emit: event => {
      if event is :command(it) { sent.push((it.at, it.value, Sensors.now())) }
    })

    expect sent == [(100ms, 2, 100ms)] and Sensors.now() == 100ms
  }
}
