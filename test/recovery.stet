// Recovers from trouble at full size, and on the real clock.

import cores
import reactor { Design, Event, Inbox, Instant, Sensor }
import tasks

locked port Sensors = Inbox<Int>
locked port SensorThreads = cores.Crew<Sensor>

fn idle(edit _state: Int, edit _now: Instant<Int>) {}

// The meter's reads fail at once, millions of times. Then it works, but lags by many timeouts.
fn read_meter(meter: Sensor) {
  failed_at = Sensors.inject_failure(meter)
  for _ in 0..3_000_000 {
    if Sensors.inject_failure(meter) != failed_at { panic("a repeat took a new stamp") }
  }

  var stamp = Sensors.now(), first_came: Duration? = none
  while stamp < (first_came else stamp) + 1s {
    stamp += 1ms
    if tasks.sleep(stamp + 20ms - Sensors.now()) is not :woke { break }
    Sensors.inject(meter, stamp, 7) catch :too_late {
      if stamp > (first_came else stamp) { panic("a lagging meter was shut out") }
    }

    first_came = first_came else Sensors.now()
  }

  Sensors.close()
}

fn meter_returns() -> Bool {
  var design = Design<Int, Int>.new()
  (governor, meter) = (design.component("governor", 0), design.sensor(timeout: 3ms))
  design.reaction(governor, "run", idle, timers: [design.timer(governor, 1ms)])
  started = design.start()
  events = with Sensors = started.inbox(patience: 1m), SensorThreads = cores.Crew<Sensor>.new() {
    cores.with_threads(
      SensorThreads,
      () => {
        if not SensorThreads.start(meter) { panic("there's a thread for the meter") }
        var runtime = copy started, recording = List<Event<Int>>()
        runtime.serve(Sensors, emit: event => recording.push(event))
        recording
      },
      sensor => read_meter(sensor) catch refusal { panic("the meter was refused: {refusal}") },
    )
  }

  events.count(event => event is :failed(_)) == 1
    and events.count(event => event is :returned(_)) == 1
}

data Jammed {}

// Every other event that's offered is turned down.
fn offer(edit offers: Int) {
  offers += 1
  if offers % 2 == 1 { fail Jammed {} }
}

// All of the sensors are lost in one instant, and the caller runs until nothing is due.
fn every_loss_is_reported(count: Size, with_deadlines: Bool) -> Bool {
  var design = Design<Int, Int>.new()
  for _ in 0..count { _ = design.sensor(timeout: 30ms) }
  var runtime = design.start(), offers = 0
  while runtime.next_time() is some(next) {
    if with_deadlines {
      runtime.run_with_deadlines(next, _ => false, _ => offer(edit offers)) catch _ {}
    } else {
      runtime.run(next, _ => offer(edit offers)) catch _ {}
    }
  }

  offers == 2 * count
}

fn main() -> u8 {
  if not meter_returns() {
    Log.line("the meter didn't fail once and return once")
    return 1
  }

  if not [false, true].all(with_deadlines => every_loss_is_reported(200_000, with_deadlines)) {
    Log.line("nothing was due while a loss was still to be reported")
    return 1
  }

  0
}
