// When a timeout or a failure loses a sensor, and when it returns, on the bench and in a replay.

import bytes
import codec
import reactor { BadRecording, Event, Mismatch, Notice, Reading, Runtime, Sensor }
import sim
import tasks
import ./helpers/designs { IntDesign }
import ./helpers/events { events_through, replayed }

fn meter(timeout: Duration?) -> (IntDesign, Sensor) {
  var design = IntDesign.new()
  sensor = design.sensor(timeout)
  (design, sensor)
}

// Each reading's value is its stamp in milliseconds.
fn with_three_readings(design: IntDesign, sensor: Sensor) -> Runtime<Int, Int> {
  var runtime = design.start()
  for ms in [10, 40, 100] { runtime.inject(sensor, ms * 1ms, ms) }
  runtime
}

fn reading(sensor: Sensor, at: Duration) -> Event<Int> {
  :reading(Reading { at, sensor, value: at.ms() })
}

fn failed(sensor: Sensor, at: Duration) -> Event<Int> { :failed(Notice { at, sensor }) }
fn lost(sensor: Sensor, at: Duration) -> Event<Int> { :lost(Notice { at, sensor }) }
fn returned(sensor: Sensor, at: Duration) -> Event<Int> { :returned(Notice { at, sensor }) }

// What the three readings give with a timeout of 30 ms.
fn two_losses(sensor: Sensor) -> List<Event<Int>> {
  [
    reading(sensor, 10ms),
    reading(sensor, 40ms),
    lost(sensor, 70ms),
    reading(sensor, 100ms),
    returned(sensor, 100ms),
    lost(sensor, 130ms),
  ]
}

test "a sensor is lost a timeout after its last reading, and returns at its next" {
  (design, sensor) = meter(30ms)
  var runtime = with_three_readings(design, sensor)
  expect events_through(edit runtime, 200ms) == two_losses(sensor)
  expect runtime.next_time() is none
}

test "a loss is the next thing due, once the readings before it have run" {
  (design, sensor) = meter(30ms)
  var runtime = with_three_readings(design, sensor)
  runtime.run(40ms, _ => {})
  expect runtime.next_time() == 70ms
}

test "before the first reading, a timeout counts from zero" {
  (design, sensor) = meter(30ms)
  var runtime = design.start()
  expect events_through(edit runtime, 200ms) == [lost(sensor, 30ms)]

  // A reading that's refused doesn't bring it back.
  expect runtime.inject(sensor, 200ms, 200) fails :too_late
  runtime.inject(sensor, 300ms, 300)
  expect events_through(edit runtime, 300ms) == [reading(sensor, 300ms), returned(sensor, 300ms)]
}

test "a timeout has to be positive" {
  sim.allow_panics(2)
  stopped = [-1us, 0us, 1us, forever].filter(timeout => {
    tasks.isolated(() => { _ = meter(timeout) }) catch _ { return true }
    false
  })

  expect stopped == [-1us, 0us]
}

test "losses and returns name the right sensors, however many there are" {
  var design = IntDesign.new()
  sensors = List.filled_by(200, k => design.sensor(if k % 3 == 0 { none } else { 30ms }))
  timed = sensors.filter(sensor => sensor.id % 3 != 0)
  var runtime = design.start()
  for sensor in sensors { runtime.inject(sensor, 31ms, 31) }
  expect events_through(edit runtime, 31ms)
    == timed.map(sensor => lost(sensor, 30ms))
      + sensors.map(sensor => reading(sensor, 31ms))
      + timed.map(sensor => returned(sensor, 31ms))
}

fn replay_saved(saved: [u8], timeout: Duration?, threads: Size = 1) -> List<Event<Int>> {
  loaded = bytes.try_decode<List<Event<Int>>>(saved) else panic("a recording reads back")
  replayed(meter(timeout).0, loaded, 200ms, threads)
}

test "a replay ignores the recorded losses and returns, and works them out afresh" {
  sensor = meter(30ms).1
  saved = bytes.encode(two_losses(sensor))
  expect bytes.try_decode<List<Event<Int>>>(saved) == two_losses(sensor)
  expect replay_saved(saved, 30ms, threads: each(1, 4)) == two_losses(sensor)

  readings = [10ms, 40ms, 100ms].map(at => reading(sensor, at))
  expect replay_saved(saved, 60ms) == readings + [lost(sensor, 160ms)]
  expect replay_saved(saved, none) == readings
}

test "it ignores even those that are out of order, or of a sensor that the design lacks" {
  (design, sensor) = meter(30ms)
  var larger = design
  stranger = larger.sensor(1ms)
  recording = [lost(stranger, 1h), returned(sensor, -1ms)] + two_losses(sensor)
  expect replay_saved(bytes.encode(recording), 30ms) == two_losses(sensor)
}

// The three readings, as they were saved before sensors had timeouts.
const old_recording = "63c1c57983ad429491cdb51910270a81d85d00c1c57983ad429491cdb519409c182881d85d00"
  + "c1c57983ad429491cdb51aa08601186481d85d00"

test "a recording from before there were timeouts still loads and replays" {
  saved = codec.from_hex(old_recording) else panic("it's in hex")
  expect replay_saved(saved, 30ms) == two_losses(meter(30ms).1)
}

// The three readings with their losses and return, as they were saved before there were failures.
const recording_with_losses = "66c1c57983ad429491cdb51910270a81d85d00c1c57983ad429491cdb519409c1828"
  + "81d85d00c10f9182ad42cdb51a70110181d85d00c1c57983ad429491cdb51aa08601186481d85d00c178a582ad42"
  + "cdb51aa0860181d85d00c10f9182ad42cdb51ad0fb0181d85d00"

test "a recording from before there were failures still loads, and is saved the same way" {
  saved = codec.from_hex(recording_with_losses) else panic("it's in hex")
  events = two_losses(meter(30ms).1)
  expect bytes.try_decode<List<Event<Int>>>(saved) == events and bytes.encode(events) == saved
}

// With a timeout of 30 ms, the sensor is lost already when it fails the second time.
fn two_failures(sensor: Sensor) -> List<Event<Int>> {
  [
    reading(sensor, 10ms),
    failed(sensor, 20ms),
    lost(sensor, 20ms),
    reading(sensor, 25ms),
    returned(sensor, 25ms),
    lost(sensor, 55ms),
    failed(sensor, 60ms),
  ]
}

test "on the bench, a failure takes up its stamp, and loses its sensor until its next reading" {
  (design, sensor) = meter(30ms)
  var runtime = design.start()
  runtime.inject(sensor, 10ms, 10)
  expect runtime.inject_failure(sensor, 10ms) fails :out_of_order
  runtime.inject_failure(sensor, 20ms)
  expect runtime.inject(sensor, 20ms, 20) fails :out_of_order
  runtime.inject(sensor, 25ms, 25)
  runtime.inject_failure(sensor, 60ms)
  expect events_through(edit runtime, 200ms) == two_failures(sensor)
  expect runtime.inject_failure(sensor, 200ms) fails :too_late
  expect runtime.next_time() is none
}

test "a sensor with no timeout can't fail" {
  (design, sensor) = meter(none)
  var runtime = design.start()
  expect runtime.inject_failure(sensor, each(-1ms, 20ms)) fails :no_timeout
  runtime.inject(sensor, 10ms, 10)
  expect events_through(edit runtime, 200ms) == [reading(sensor, 10ms)]
}

test "a replay runs the recorded failures, even one that only matters with a longer timeout" {
  sensor = meter(30ms).1
  saved = bytes.encode(two_failures(sensor))
  expect replay_saved(saved, 30ms, threads: each(1, 4)) == two_failures(sensor)
  expect replay_saved(saved, 100ms)
    == two_failures(sensor)[..5] + [failed(sensor, 60ms), lost(sensor, 60ms)]
}

// A reading at 10 ms and failures at 20, 25 and 30 ms, as an inbox once recorded them.
const recording_with_repeats = "65c1c57983ad429491cdb51910270a81d85d00c1182f82ad42cdb519204e81d85d"
  + "00c10f9182ad42cdb519204e81d85d00c1182f82ad42cdb519a86181d85d00c1182f82ad42cdb519307581d85d00"

test "the bench and a replay keep each of a sensor's repeated failures" {
  (design, sensor) = meter(30ms)
  expected = two_failures(sensor)[..3] + [failed(sensor, 25ms), failed(sensor, 30ms)]
  saved = codec.from_hex(recording_with_repeats) else panic("it's in hex")
  expect replay_saved(saved, 30ms) == expected

  var runtime = design.start()
  runtime.inject(sensor, 10ms, 10)
  for at in [20ms, 25ms, 30ms] { runtime.inject_failure(sensor, at) }
  expect events_through(edit runtime, 200ms) == expected
}

test "a recording is refused if one of its failures doesn't fit" {
  var design = IntDesign.new()
  (timed, plain) = (design.sensor(30ms), design.sensor())
  var larger = copy design
  stranger = larger.sensor(30ms)
  misfits: List<(Event<Int>, Mismatch)> = [
    (failed(stranger, 30ms), :no_such_sensor),
    (failed(plain, 30ms), :refused(:no_timeout)),
    (failed(timed, 20ms), :refused(:out_of_order)),
    (reading(timed, 20ms), :refused(:out_of_order)),
  ]

  for (event, reason) in misfits {
    var refusal: BadRecording? = none
    design.replay(
      [failed(timed, 20ms), event],
      1s,
      emit: _ => panic("nothing runs"),
    ) catch BadRecording(bad) {
      refusal = bad
    }

    expect refusal == BadRecording { index: 1, reason }
  }
}
