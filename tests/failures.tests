// Serving while a sensor's thread says that its meter has failed.

import reactor { Design, Event, Inbox, Input, Runtime, Sensor }
import sim
import tasks
import ./helpers/designs {
  Diary, IntDesign, Sight, add_bystander, add_guarded_sensor, guarded, look,
}
import ./helpers/events { replayed }

locked port Sensors = Inbox<Int>

fn sleep_until(time: Duration) {
  _ = tasks.sleep(time - Sensors.now())
  for _ in 0..10 { _ = tasks.yield_now() }  // If the server wakes now too, it goes first.
}

fn read_at(time: Duration, sensor: Sensor) {
  sleep_until(time)
  Sensors.inject(sensor, time, 7)
}

fn fail_at(time: Duration, sensor: Sensor) -> Duration {
  sleep_until(time)
  Sensors.inject_failure(sensor)
}

// Each event with the time when it came out, and the time when serving ended.
data Outcome { emitted: List<(Event<Int>, Duration)>, ended_at: Duration }

// Serves until the inbox is closed or through `through`, and checks that a replay agrees.
fn serve(design: IntDesign, edit runtime: Runtime<Int, Int>, through: Duration = 100ms) -> Outcome {
  var emitted = List<(Event<Int>, Duration)>()
  runtime.serve(Sensors, through, event => emitted.push((event, Sensors.now())))
  recording = emitted.map(((event, _)) => event)
  expect replayed(design, recording, runtime.finished_through()) == recording
  Outcome { emitted, ended_at: Sensors.now() }
}

fn Outcome.losses(self) -> List<Duration> {
  @emitted.filter_map(((event, _)) => if event is :lost(it) { it.at } else { none })
}

fn Outcome.returns(self) -> List<Duration> {
  @emitted.filter_map(((event, _)) => if event is :returned(it) { it.at } else { none })
}

// Each event's kind and stamp, and the time when it came out.
fn Outcome.timeline(self) -> List<(Text, Duration, Duration)> {
  @emitted.map(((event, when)) => match event {
    :reading(it) => ("reading", it.at, when)
    :failed(it) => ("failed", it.at, when)
    :lost(it) => ("lost", it.at, when)
    :returned(it) => ("returned", it.at, when)
    :miss(it) => ("miss", it.at, when)
    :command(it) => ("command", it.at, when)
  })
}

// The timeline of a failure, its loss and its command, if they come out at their stamp.
fn prompt_loss(at: Duration) -> List<(Text, Duration, Duration)> {
  [("failed", at, at), ("lost", at, at), ("command", at, at)]
}

test "a failure is a loss at once, and there's no other when the timeout would have ended" {
  sim.set_max_delay(0ms)
  (design, sensor) = guarded(30ms)
  var runtime = design.start()
  with Sensors = runtime.inbox(patience: 2ms, batch_reports: each(false, true)) {
    (outcome, _) = tasks.all(
      () => serve(design, edit runtime),
      () => {
        read_at(10ms, sensor)
        expect fail_at(20ms, sensor) == 20ms
      },
    )

    expect outcome.timeline()[1..] == prompt_loss(20ms)
  }
}

test "that loss reaches each input after its delay, and leaves its latest value" {
  sim.set_max_delay(0ms)
  var design = Design<Diary, Int>.new()
  (watcher, sensor) = (design.component("watcher", Map()), design.sensor(30ms))
  both: List<Input> = [design.input(watcher, "a"), design.input(watcher, "b")]
  design.connect(sensor, both[0])
  design.connect(sensor, both[1], 5ms)
  design.reaction(watcher, "look", look(_, _, copy both), timers: [design.timer(watcher, 5ms)])
  var runtime = design.start()
  with Sensors = runtime.inbox(patience: 2ms) {
    _ = tasks.all(
      () => runtime.serve(Sensors, 100ms, _ => {}),
      () => {
        read_at(10ms, sensor)
        expect fail_at(20ms, sensor) == 20ms
      },
    )
  }

  diary = runtime.state(watcher)
  expect diary[20ms] == [
    Sight { is_lost: true, age: 10ms, latest: 7 },
    Sight { is_lost: false, age: 5ms, latest: 7 },
  ]

  expect diary[25ms][1] == Sight { is_lost: true, age: 10ms, latest: 7 }
}

test "a failed sensor returns with a later reading, and its timeout counts from there" {
  sim.set_max_delay(0ms)
  is_later = each(true, false)
  (design, sensor) = guarded(30ms)
  var runtime = design.start()
  with Sensors = runtime.inbox(patience: 2ms) {
    (outcome, _) = tasks.all(
      () => serve(design, edit runtime),
      () => {
        read_at(10ms, sensor)
        expect fail_at(20ms, sensor) == 20ms
        if is_later {
          sleep_until(24ms)
          expect Sensors.inject(sensor, 25ms, 8) succeeds
        } else {
          sleep_until(21ms)
          expect Sensors.inject(sensor, 20ms, 8) fails :too_late
        }
      },
    )

    expect outcome.returns() == if is_later { [25ms] } else { [] }
    expect outcome.losses() == if is_later { [20ms, 55ms] } else { [20ms] }
  }
}

// The sensor has a reading at 10 ms, unless it has failed before then.
test "a sensor is lost once, whenever and however often it's said to have failed" {
  sim.set_max_delay(0ms)
  cases: List<(List<Duration>, Duration)> = [
    ([20ms, 25ms, 30ms], 20ms),
    ([40ms], 40ms),
    ([60ms], 40ms),
    ([5ms], 5ms),
  ]
  (times, lost_at) = each(cases)
  (design, sensor) = guarded(30ms)
  var runtime = design.start()
  with Sensors = runtime.inbox(patience: 2ms) {
    (outcome, _) = tasks.all(
      () => serve(design, edit runtime),
      () => {
        if times[0] > 10ms { read_at(10ms, sensor) }
        for time in times { expect fail_at(time, sensor) == times[0] }
      },
    )

    expect outcome.losses() == [lost_at]
    expect outcome.emitted.count(((event, _)) => event is :command(_)) == 1
  }
}

test "saying it again gives the first stamp, adds no event and doesn't put the next reading off" {
  sim.set_max_delay(0ms)
  (design, sensor) = guarded(30ms)
  var runtime = design.start()
  with Sensors = runtime.inbox(patience: 2ms, max_ahead: each(1ms, 1s)) {
    (outcome, _) = tasks.all(
      () => serve(design, edit runtime),
      () => {
        read_at(10ms, sensor)
        sleep_until(20ms)
        for _ in 0..2000 { expect Sensors.inject_failure(sensor) == 20ms }
        expect fail_at(25ms, sensor) == 20ms
        sleep_until(26ms)
        expect Sensors.inject_now(sensor, 8) == 26ms
        expect fail_at(50ms, sensor) == 50ms
        Sensors.close()
        expect Sensors.inject_failure(sensor) fails :closed
      },
    )

    expect outcome.timeline()[1..]
      == prompt_loss(20ms) + [("reading", 26ms, 26ms), ("returned", 26ms, 26ms)] + prompt_loss(50ms)
  }
}

test "a failure is stamped after its sensor's promise, and closing waits for it" {
  sim.set_max_delay(0ms)
  closes = each(false, true)
  (design, sensor) = guarded(30ms)
  var runtime = design.start()
  with Sensors = runtime.inbox(patience: 2ms, batch_reports: each(false, true)) {
    (outcome, _) = tasks.all(
      () => serve(design, edit runtime),
      () => {
        read_at(10ms, sensor)
        Sensors.promise(sensor, 25ms - 1us)
        expect fail_at(20ms, sensor) == 25ms
        sleep_until(22ms)
        if closes { Sensors.close() }
      },
    )

    expect outcome.timeline()[1..] == prompt_loss(25ms)
    expect outcome.ended_at == if closes { 25ms } else { 100ms }
  }
}

test "readings and failures that the server gets together are run in order" {
  sim.set_max_delay(0ms)
  (design, sensor) = guarded(30ms)
  var runtime = design.start()
  with Sensors = runtime.inbox(patience: 2ms) {
    expect Sensors.inject_failure(sensor) == 0us
    expect Sensors.inject(sensor, 0us, 7) fails :out_of_order
    expect Sensors.inject_now(sensor, 7) == 1us
    expect Sensors.inject_failure(sensor) == 2us
    outcome = serve(design, edit runtime)
    expect outcome.losses() == [0us, 2us] and outcome.returns() == [1us]
  }
}

test "a failure is refused for the first reason that applies, and changes nothing" {
  sim.set_max_delay(0ms)
  (timeout, promised) = (each(none, some(30ms)), each(10ms, 2s, forever))
  (design, sensor) = guarded(timeout)
  var runtime = design.start()
  with Sensors = runtime.inbox(patience: 2ms) {
    (outcome, _) = tasks.all(
      () => serve(design, edit runtime),
      () => {
        read_at(10ms, sensor)
        Sensors.promise(sensor, promised)
        if timeout is none {
          expect fail_at(20ms, sensor) fails :no_timeout
        } else if promised > 10ms {
          expect fail_at(20ms, sensor) fails :too_far_ahead
        }

        sleep_until(90ms)
        Sensors.close()
        expect Sensors.inject_failure(sensor) fails :closed
      },
    )

    expect outcome.losses() == if timeout is none { [] } else { [40ms] }
    expect not outcome.emitted.any(((event, _)) => event is :failed(_)) and outcome.ended_at == 90ms
  }
}

fn Outcome.misses(self) -> List<Duration> {
  @emitted.filter_map(((event, _)) => if event is :miss(it) { it.at } else { none })
}

test "a failed sensor makes no more deadlines miss, and gets back in as after any loss" {
  sim.set_max_delay(0ms)
  comes_back = each(false, true)
  var design = IntDesign.new()
  sensor = add_guarded_sensor(edit design, 30s)
  add_bystander(edit design)
  var runtime = design.start()
  with Sensors = runtime.inbox(patience: 2s) {
    Sensors.promise(sensor, 10s - 1us)
    (outcome, _) = tasks.all(
      () => serve(design, edit runtime, through: 100s),
      () => {
        read_at(10s, sensor)
        expect fail_at(20s, sensor) == 20s
        if not comes_back { return }
        sleep_until(26s)
        expect Sensors.inject(sensor, 25s, 8) fails :too_late
        sleep_until(36s)
        expect Sensors.inject(sensor, 35s, 9) succeeds
      },
    )

    before_failure = List.filled_by(8, k => 11s + k * 1s)
    if comes_back {
      expect outcome.returns() == [35s] and outcome.losses() == [20s, 65s]
      expect outcome.misses().filter(at => at <= 25s) == before_failure
    } else {
      expect outcome.losses() == [20s] and outcome.misses() == before_failure
    }
  }
}

test "a failure that was queued on the bench isn't waited for in service, or dropped by closing" {
  sim.set_max_delay(0ms)
  closes = each(false, true)
  (design, sensor) = guarded(30ms)
  var runtime = design.start()
  runtime.inject_failure(sensor, 20ms)
  with Sensors = runtime.inbox(patience: forever) {
    if closes { Sensors.close() }
    outcome = serve(design, edit runtime)
    expect outcome.timeline() == prompt_loss(20ms)
    expect outcome.ended_at == if closes { 20ms } else { 100ms }
  }
}
