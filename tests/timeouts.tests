// When a sensor is lost and when it returns, on the bench and in a replay.

import bytes
import codec
import reactor { Event, Notice, Reading, Runtime, Sensor }
import sim
import tasks
import ./helpers { IntDesign, events_through }

fn meter(timeout: Duration?) -> (IntDesign, Sensor) {
  var design = IntDesign.new()
  sensor = design.sensor(timeout)
  (design, sensor)
}

// Each reading's value is its stamp in milliseconds.
fn with_three_readings(design: IntDesign, sensor: Sensor) -> Runtime<Int, Int> {
  var runtime = design.start()
  for ms in [10, 40, 100] { runtime.inject(sensor, ms * 1ms, ms) }
  runtime
}

fn reading(sensor: Sensor, at: Duration) -> Event<Int> {
  :reading(Reading { at, sensor, value: at.ms() })
}

fn lost(sensor: Sensor, at: Duration) -> Event<Int> { :lost(Notice { at, sensor }) }
fn returned(sensor: Sensor, at: Duration) -> Event<Int> { :returned(Notice { at, sensor }) }

// What the three readings give with a timeout of 30 ms.
fn two_losses(sensor: Sensor) -> List<Event<Int>> {
  [
    reading(sensor, 10ms),
    reading(sensor, 40ms),
    lost(sensor, 70ms),
    reading(sensor, 100ms),
    returned(sensor, 100ms),
    lost(sensor, 130ms),
  ]
}

test "a sensor is lost a timeout after its last reading, and returns at its next" {
  (design, sensor) = meter(30ms)
  var runtime = with_three_readings(design, sensor)
  expect events_through(edit runtime, 200ms) == two_losses(sensor)
  expect runtime.next_time() is none
}

test "a loss is the next thing due, once the readings before it have run" {
  (design, sensor) = meter(30ms)
  var runtime = with_three_readings(design, sensor)
  runtime.run(40ms, _ => {})
  expect runtime.next_time() == 70ms
}

test "before the first reading, a timeout counts from zero" {
  (design, sensor) = meter(30ms)
  var runtime = design.start()
  expect events_through(edit runtime, 200ms) == [lost(sensor, 30ms)]

  // A reading that's refused doesn't bring it back.
  expect runtime.inject(sensor, 200ms, 200) fails :too_late
  runtime.inject(sensor, 300ms, 300)
  expect events_through(edit runtime, 300ms) == [reading(sensor, 300ms), returned(sensor, 300ms)]
}

test "a timeout has to be positive" {
  sim.allow_panics(2)
  stopped = [-1us, 0us, 1us, forever].filter(timeout => {
    tasks.isolated(() => { _ = meter(timeout) }) catch _ { return true }
    false
  })

  expect stopped == [-1us, 0us]
}

test "losses and returns name the right sensors, however many there are" {
  var design = IntDesign.new()
  sensors = List.filled_by(200, k => design.sensor(if k % 3 == 0 { none } else { 30ms }))
  timed = sensors.filter(sensor => sensor.id % 3 != 0)
  var runtime = design.start()
  for sensor in sensors { runtime.inject(sensor, 31ms, 31) }
  expect events_through(edit runtime, 31ms)
    == timed.map(sensor => lost(sensor, 30ms))
      + sensors.map(sensor => reading(sensor, 31ms))
      + timed.map(sensor => returned(sensor, 31ms))
}

fn replayed(saved: [u8], timeout: Duration?, threads: Size = 1) -> List<Event<Int>> {
  loaded = bytes.try_decode<List<Event<Int>>>(saved) else panic("a recording reads back")
  var events = List<Event<Int>>()
  meter(timeout).0.replay(loaded, 200ms, threads, event => events.push(event))
  events
}

test "a replay ignores the recorded losses and returns, and works them out afresh" {
  sensor = meter(30ms).1
  saved = bytes.encode(two_losses(sensor))
  expect bytes.try_decode<List<Event<Int>>>(saved) == two_losses(sensor)
  expect replayed(saved, 30ms, threads: each(1, 4)) == two_losses(sensor)

  readings = [10ms, 40ms, 100ms].map(at => reading(sensor, at))
  expect replayed(saved, 60ms) == readings + [lost(sensor, 160ms)]
  expect replayed(saved, none) == readings
}

test "it ignores even those that are out of order, or of a sensor that the design lacks" {
  (design, sensor) = meter(30ms)
  var larger = design
  stranger = larger.sensor(1ms)
  recording = [lost(stranger, 1h), returned(sensor, -1ms)] + two_losses(sensor)
  expect replayed(bytes.encode(recording), 30ms) == two_losses(sensor)
}

// The three readings, as they were saved before sensors had timeouts.
const old_recording = "63c1c57983ad429491cdb51910270a81d85d00c1c57983ad429491cdb519409c182881d85d00"
  + "c1c57983ad429491cdb51aa08601186481d85d00"

test "a recording from before there were timeouts still loads and replays" {
  saved = codec.from_hex(old_recording) else panic("it's in hex")
  expect replayed(saved, 30ms) == two_losses(meter(30ms).1)
}
