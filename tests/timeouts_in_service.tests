// Serving while a sensor with a timeout falls silent, and how a meter that lags gets back in.

import reactor { Event, Sensor }
import sim
import tasks
import ./helpers/designs { IntDesign, add_bystander, add_guarded_sensor, add_ticker, guarded }
import ./helpers/events { losses_in, misses_in, returns_in }
import ./helpers/serving { Sending, Sensors, read_at, send, serve_and_replay, served, sleep_until }

// Serves a bystander with a patience of 2 s. The only sensor sends a reading at 10 s, and then the
// `later` ones. Returns the events, and the stamps that were too late.
fn serve_bystander(
  timeout: Duration?,
  through: Duration,
  later: [Sending] = [],
) -> (List<Event<Int>>, List<Duration>) {
  sim.set_max_delay(0ms)
  var design = IntDesign.new()
  add_bystander(edit design)
  sensor = design.sensor(timeout)
  var runtime = design.start()
  with Sensors = runtime.inbox(patience: 2s) {
    Sensors.promise(sensor, 10s - 1us)
    tasks.all(
      () => serve_and_replay(design, edit runtime, through).events(),
      () => send(sensor, [Sending { when: 10s, stamp: 10s }] + later),
    )
  }
}

test "a dead sensor makes others miss their deadlines until it's lost, and no longer" {
  (events, _) = serve_bystander(30s, through: 100s)
  expect losses_in(events) == [40s] and misses_in(events) == List.filled_by(30, k => 11s + k * 1s)
}

test "with no timeout, they miss for as long as it's silent" {
  (events, _) = serve_bystander(none, through: 100s)
  expect losses_in(events) == [] and misses_in(events) == List.filled_by(90, k => 11s + k * 1s)
}

test "a reading at the very end of both the timeout and the patience is in time" {
  later = [Sending { when: 42s, stamp: 40s }]
  (events, too_late) = serve_bystander(30s, through: 100s, later)
  expect too_late == [] and losses_in(events) == [70s]
}

// A reading is within the patience up to and including 2 s after its stamp.
test "a meter that lags gets back in with its second reading, if its first was within the patience" {
  (first, gets_in) = each((99.5s, true), (98.5s, true), (98.5s - 1us, false), (97s, false))
  later = [Sending { when: 100.5s, stamp: first }, Sending { when: 110.5s, stamp: 109.5s }]
  (events, too_late) = serve_bystander(30s, through: 120s, later)
  returns = returns_in(events)
  expect losses_in(events) == [40s]
  if gets_in {
    expect too_late == [first] and returns == [109.5s]
  } else {
    expect too_late == [first, 109.5s] and returns == []
  }
}

test "a promise doesn't put a loss off, and closing doesn't wait for one" {
  sim.set_max_delay(0ms)
  closes_at = each(35ms, 600ms)
  (design, sensor) = guarded(30ms)
  var runtime = design.start()
  with Sensors = runtime.inbox(patience: 2ms, batch_reports: each(false, true)) {
    (emitted, _) = tasks.all(
      () => served(edit runtime).timeline(),
      () => {
        read_at(10ms, sensor)
        Sensors.promise(sensor, 500ms)
        sleep_until(closes_at)
        Sensors.close()
      },
    )

    expect Sensors.now() == closes_at and runtime.finished_through() == closes_at
    expect emitted[0] == ("reading", 10ms, 10ms)
    if closes_at == 35ms {
      expect emitted.size == 1
    } else {
      expect emitted[1..] == [("lost", 40ms, 40ms), ("command", 40ms, 40ms)]
    }
  }
}

test "closing with a reading stamped ahead loses another sensor whose timeout ends by then" {
  sim.set_max_delay(0ms)
  ahead = each(40ms, 39ms)
  var design = IntDesign.new()
  (first, second) = (add_guarded_sensor(edit design, 30ms), design.sensor())
  var runtime = design.start()
  with Sensors = runtime.inbox(patience: 2ms) {
    (outcome, _) = tasks.all(
      () => serve_and_replay(design, edit runtime),
      () => {
        read_at(10ms, first)
        Sensors.inject(second, ahead, 7)
        Sensors.close()
      },
    )

    expect outcome.timeline()[..2] == [("reading", 10ms, 10ms), ("reading", ahead, ahead)]
    if ahead == 40ms {
      expect outcome.timeline()[2..] == [("lost", 40ms, 40ms), ("command", 40ms, 40ms)]
    } else {
      expect outcome.emitted.size == 2
    }

    expect outcome.ended_at == ahead
  }
}

test "a sensor that was lost on the bench isn't waited for in service" {
  sim.set_max_delay(0ms)
  var runtime = guarded(30ms).0.start()
  runtime.run(30ms, _ => {})
  with Sensors = runtime.inbox(patience: forever) {
    expect served(edit runtime, 35ms).timeline() == [] and Sensors.now() == 35ms
  }
}

// A guarded sensor, and another reaction that sends a command on a timer.
fn ticking(timeout: Duration, period: Duration) -> (IntDesign, Sensor) {
  var design = IntDesign.new()
  sensor = add_guarded_sensor(edit design, timeout)
  add_ticker(edit design, period)
  (design, sensor)
}

fn lagging(stamps: [Duration], lag: Duration) -> List<Sending> {
  stamps.map(stamp => Sending { when: stamp + lag, stamp })
}

// Returns the events, and the stamps that were too late.
fn serve_ticking(
  sendings: [Sending],
  timeout: Duration,
  patience: Duration,
  period: Duration,
  through: Duration,
) -> (List<Event<Int>>, List<Duration>) {
  sim.set_max_delay(0ms)
  (design, sensor) = ticking(timeout, period)
  var runtime = design.start()
  with Sensors = runtime.inbox(patience) {
    tasks.all(
      () => serve_and_replay(design, edit runtime, through).events(),
      () => send(sensor, sendings),
    )
  }
}

// The stamps 10 ms, 20 ms and so on to 100 ms.
fn stamps_before_outage() -> List<Duration> { List.filled_by(10, k => 10ms + k * 10ms) }

test "a meter that lags by more than its timeout returns after an outage" {
  stamps = stamps_before_outage() + List.filled_by(181, k => 200ms + k * 10ms)
  (events, too_late) =
    serve_ticking(lagging(stamps, 35ms), timeout: 30ms, patience: 50ms, period: 1ms, through: 2.2s)
  expect returns_in(events) == [240ms] and losses_in(events) == [130ms, 2030ms]
  expect too_late == [200ms, 210ms, 220ms, 230ms]
}

test "such a meter also gets in if it's slow to start" {
  stamps = List.filled_by(81, k => 20s + k * 1s)
  (events, too_late) =
    serve_ticking(lagging(stamps, 4.5s), timeout: 3s, patience: 10s, period: 1s, through: 200s)
  expect returns_in(events) == [25s] and losses_in(events) == [3s, 103s]
  expect too_late == [20s, 21s, 22s, 23s, 24s]
}

test "a late reading starts a wait of one timeout from when it came, unless a failure is later" {
  sim.set_max_delay(0ms)
  has_failed = each(false, true)
  (design, sensor) = ticking(timeout: 30ms, period: 1ms)
  var runtime = design.start()
  with Sensors = runtime.inbox(patience: 50ms) {
    (emitted, _) = tasks.all(
      () => served(edit runtime, 2.2s).timeline(),
      () => {
        expect send(sensor, lagging(stamps_before_outage(), 35ms)) == []
        sleep_until(220ms)
        if has_failed { expect Sensors.inject_failure(sensor) succeeds }
        expect send(sensor, lagging([200ms], 35ms)) == [200ms]
      },
    )

    expect not emitted.any(((kind, _, _)) => kind == "returned")
    last_held_up = emitted.last_where(((_, at, when)) => when >= at + 1ms)?.1
    expect last_held_up == if has_failed { 180ms } else { 315ms }
  }
}

type Span = Int where 1 <= it <= 12
data Beat { gap: u8, lag: u8 }
type Beats = List<Beat> where 1 <= it.size <= 8

// The meter repeats its beats, which are cut down to gaps of at most the timeout and lags of at
// most the patience.
test "however a meter lags within the patience, all that it stamps after it's first heard gets in" (
  timeout: Span,
  patience: Span,
  period: Span,
  outage: Span,
  beats: Beats,
) {
  var sendings = List<Sending>(), stamp = (timeout + outage) * 1ms
  for k in 0..20 {
    Beat { gap, lag } = beats[k % beats.size]
    sendings.push(Sending { when: stamp + (patience - lag % (patience + 1)) * 1ms, stamp })
    stamp += (timeout - gap % timeout) * 1ms
  }

  (events, too_late) =
    serve_ticking(sendings, timeout * 1ms, patience * 1ms, period * 1ms, through: stamp)
  expect too_late.all(refused => refused <= sendings[0].when)
  expect returns_in(events).size == 1
}
