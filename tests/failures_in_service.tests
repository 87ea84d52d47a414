// Serving while a sensor's thread says that its meter has failed.

import reactor { Design, Input }
import sim
import tasks
import ./helpers/designs {
  Diary, IntDesign, Sight, add_bystander, add_guarded_sensor, guarded, idle, look,
}
import ./helpers/events { commands_in, losses_in, misses_in, returns_in }
import ./helpers/serving {
  Outcome, Sending, Sensors, fail_at, read_at, send, serve_and_replay, served, sleep_until,
}

// The timeline of a failure, its loss and its command, if they come out at their stamp.
fn prompt_loss(at: Duration) -> List<(Text, Duration, Duration)> {
  [("failed", at, at), ("lost", at, at), ("command", at, at)]
}

test "a failure is a loss at once, and there's no other when the timeout would have ended" {
  sim.set_max_delay(0ms)
  (design, sensor) = guarded(30ms)
  var runtime = design.start()
  with Sensors = runtime.inbox(patience: 2ms, batch_reports: each(false, true)) {
    (outcome, _) = tasks.all(
      () => serve_and_replay(design, edit runtime, 100ms),
      () => {
        read_at(10ms, sensor)
        expect fail_at(20ms, sensor) == 20ms
      },
    )

    expect outcome.timeline()[1..] == prompt_loss(20ms)
  }
}

test "that loss reaches each input after its delay, and leaves its latest value" {
  sim.set_max_delay(0ms)
  var design = Design<Diary, Int>.new()
  (watcher, sensor) = (design.component("watcher", Map()), design.sensor(30ms))
  both: List<Input> = [design.input(watcher, "a"), design.input(watcher, "b")]
  design.connect(sensor, both[0])
  design.connect(sensor, both[1], 5ms)
  design.reaction(watcher, "look", look(_, _, copy both), timers: [design.timer(watcher, 5ms)])
  var runtime = design.start()
  with Sensors = runtime.inbox(patience: 2ms) {
    _ = tasks.all(
      () => runtime.serve(Sensors, 100ms, _ => {}),
      () => {
        read_at(10ms, sensor)
        expect fail_at(20ms, sensor) == 20ms
      },
    )
  }

  diary = runtime.state(watcher)
  expect diary[20ms] == [
    Sight { is_lost: true, age: 10ms, latest: 7 },
    Sight { is_lost: false, age: 5ms, latest: 7 },
  ]

  expect diary[25ms][1] == Sight { is_lost: true, age: 10ms, latest: 7 }
}

test "a failed sensor returns with a later reading, and its timeout counts from there" {
  sim.set_max_delay(0ms)
  is_later = each(true, false)
  (design, sensor) = guarded(30ms)
  var runtime = design.start()
  with Sensors = runtime.inbox(patience: 2ms) {
    (events, _) = tasks.all(
      () => serve_and_replay(design, edit runtime, 100ms).events(),
      () => {
        read_at(10ms, sensor)
        expect fail_at(20ms, sensor) == 20ms
        if is_later {
          sleep_until(24ms)
          expect Sensors.inject(sensor, 25ms, 8) succeeds
        } else {
          sleep_until(21ms)
          expect Sensors.inject(sensor, 20ms, 8) fails :too_late
        }
      },
    )

    expect returns_in(events) == if is_later { [25ms] } else { [] }
    expect losses_in(events) == if is_later { [20ms, 55ms] } else { [20ms] }
  }
}

// The sensor has a reading at 10 ms, unless it has failed before then.
test "a sensor is lost once, whenever and however often it's said to have failed" {
  sim.set_max_delay(0ms)
  cases: List<(List<Duration>, Duration)> = [
    ([20ms, 25ms, 30ms], 20ms),
    ([40ms], 40ms),
    ([60ms], 40ms),
    ([5ms], 5ms),
  ]
  (times, lost_at) = each(cases)
  (design, sensor) = guarded(30ms)
  var runtime = design.start()
  with Sensors = runtime.inbox(patience: 2ms) {
    (events, _) = tasks.all(
      () => serve_and_replay(design, edit runtime, 100ms).events(),
      () => {
        if times[0] > 10ms { read_at(10ms, sensor) }
        for time in times { expect fail_at(time, sensor) == times[0] }
      },
    )

    expect losses_in(events) == [lost_at]
    expect commands_in(events).size == 1
  }
}

test "saying it again gives the first stamp, adds no event and doesn't put the next reading off" {
  sim.set_max_delay(0ms)
  (design, sensor) = guarded(30ms)
  var runtime = design.start()
  with Sensors = runtime.inbox(patience: 2ms, max_ahead: each(1ms, 1s)) {
    (outcome, _) = tasks.all(
      () => serve_and_replay(design, edit runtime, 100ms),
      () => {
        read_at(10ms, sensor)
        sleep_until(20ms)
        for _ in 0..2000 { expect Sensors.inject_failure(sensor) == 20ms }
        expect fail_at(25ms, sensor) == 20ms
        sleep_until(26ms)
        expect Sensors.inject_now(sensor, 8) == 26ms
        expect fail_at(50ms, sensor) == 50ms
        Sensors.close()
        expect Sensors.inject_failure(sensor) fails :closed
      },
    )

    expect outcome.timeline()[1..]
      == prompt_loss(20ms) + [("reading", 26ms, 26ms), ("returned", 26ms, 26ms)] + prompt_loss(50ms)
  }
}

test "a failure is stamped after its sensor's promise, and closing waits for it" {
  sim.set_max_delay(0ms)
  closes = each(false, true)
  (design, sensor) = guarded(30ms)
  var runtime = design.start()
  with Sensors = runtime.inbox(patience: 2ms, batch_reports: each(false, true)) {
    (outcome, _) = tasks.all(
      () => serve_and_replay(design, edit runtime, 100ms),
      () => {
        read_at(10ms, sensor)
        Sensors.promise(sensor, 25ms - 1us)
        expect fail_at(20ms, sensor) == 25ms
        sleep_until(22ms)
        if closes { Sensors.close() }
      },
    )

    expect outcome.timeline()[1..] == prompt_loss(25ms)
    expect outcome.ended_at == if closes { 25ms } else { 100ms }
  }
}

test "closing doesn't wait for a failure's loss to pass through a delay" {
  sim.set_max_delay(0ms)
  closes_at = each(25ms, 24ms)
  var design = IntDesign.new()
  sensor = add_guarded_sensor(edit design, 30ms, delay: 5ms)
  var runtime = design.start()
  with Sensors = runtime.inbox(patience: 2ms) {
    (outcome, _) = tasks.all(
      () => serve_and_replay(design, edit runtime),
      () => {
        expect fail_at(20ms, sensor) == 20ms
        sleep_until(closes_at)
        Sensors.close()
      },
    )

    expect outcome.timeline()[..2] == [("failed", 20ms, 20ms), ("lost", 20ms, 20ms)]
    if closes_at == 25ms {
      expect outcome.timeline()[2..] == [("command", 25ms, 25ms)]
    } else {
      expect outcome.emitted.size == 2 and runtime.next_time() == 25ms
    }
  }
}

test "a stale reading brings a failed sensor back, if its instant is still open" {
  sim.set_max_delay(0ms)
  (design, sensor) = guarded(30ms)
  var runtime = design.start()
  with Sensors = runtime.inbox(patience: 2ms) {
    expect Sensors.inject_failure(sensor) == 0ms
    expect served(edit runtime, 20ms).timeline() == prompt_loss(0ms)
    sleep_until(90ms)
    expect Sensors.inject(sensor, 20ms, 7) fails :too_late
    expect Sensors.inject_failure(sensor) == 0ms
    expect Sensors.inject(sensor, 21ms, 7) succeeds
    expect served(edit runtime, 90ms).timeline() == [
      ("reading", 21ms, 90ms),
      ("returned", 21ms, 90ms),
      ("lost", 51ms, 90ms),
      ("command", 51ms, 90ms),
    ]
  }
}

test "a lagging meter doesn't return if it's said to have failed between all of its readings" {
  sim.set_max_delay(0ms)
  keeps_failing = each(true, false)
  var design = IntDesign.new()
  (sensor, clock) = (add_guarded_sensor(edit design, 100ms), design.component("clock", 0))
  design.reaction(clock, "tick", idle, timers: [design.timer(clock, 1ms)])
  var runtime = design.start()
  with Sensors = runtime.inbox(patience: 5ms) {
    (events, too_late) = tasks.all(
      () => serve_and_replay(design, edit runtime, 70ms).events(),
      () => {
        var refused = List<Duration>()
        for stamp in [20ms, 40ms, 60ms] {
          if keeps_failing or stamp == 20ms { expect fail_at(stamp - 10ms, sensor) succeeds }
          refused += send(sensor, [Sending { when: stamp + 2ms, stamp }])
        }

        refused
      },
    )

    failures = events.count(event => event is :failed(_))
    expect losses_in(events) == [10ms] and commands_in(events) == [(10ms, 1)]
    if keeps_failing {
      expect too_late == [20ms, 40ms, 60ms] and failures == 3 and returns_in(events) == []
    } else {
      expect too_late == [20ms] and failures == 1 and returns_in(events) == [40ms]
    }
  }
}

test "readings and failures that the server gets together are run in order" {
  sim.set_max_delay(0ms)
  (design, sensor) = guarded(30ms)
  var runtime = design.start()
  with Sensors = runtime.inbox(patience: 2ms) {
    expect Sensors.inject_failure(sensor) == 0us
    expect Sensors.inject(sensor, 0us, 7) fails :out_of_order
    expect Sensors.inject_now(sensor, 7) == 1us
    expect Sensors.inject_failure(sensor) == 2us
    events = serve_and_replay(design, edit runtime, 100ms).events()
    expect losses_in(events) == [0us, 2us] and returns_in(events) == [1us]
  }
}

test "a failure is refused for the first reason that applies, and changes nothing" {
  sim.set_max_delay(0ms)
  (timeout, promised) = (each(none, some(30ms)), each(10ms, 2s, forever, (1 << 60) * 1us))
  (design, sensor) = guarded(timeout)
  var runtime = design.start()
  with Sensors = runtime.inbox(patience: 2ms) {
    (outcome, _) = tasks.all(
      () => serve_and_replay(design, edit runtime, 100ms),
      () => {
        read_at(10ms, sensor)
        Sensors.promise(sensor, promised)
        if timeout is none {
          expect fail_at(20ms, sensor) fails :no_timeout
        } else if promised > 10ms {
          expect fail_at(20ms, sensor) fails :too_far_ahead
        }

        sleep_until(90ms)
        Sensors.close()
        expect Sensors.inject_failure(sensor) fails :closed
      },
    )

    expect losses_in(outcome.events()) == if timeout is none { [] } else { [40ms] }
    expect not outcome.events().any(event => event is :failed(_)) and outcome.ended_at == 90ms
  }
}

fn Outcome.misses(self) -> List<Duration> {
  @emitted.filter_map(((event, _)) => if event is :miss(it) { it.at } else { none })
}

test "a failed sensor makes no more deadlines miss, and gets back in as after any loss" {
  sim.set_max_delay(0ms)
  comes_back = each(false, true)
  var design = IntDesign.new()
  sensor = add_guarded_sensor(edit design, 30s)
  add_bystander(edit design)
  var runtime = design.start()
  with Sensors = runtime.inbox(patience: 2s) {
    Sensors.promise(sensor, 10s - 1us)
    (events, _) = tasks.all(
      () => serve_and_replay(design, edit runtime, 100s).events(),
      () => {
        read_at(10s, sensor)
        expect fail_at(20s, sensor) == 20s
        if not comes_back { return }
        sleep_until(26s)
        expect Sensors.inject(sensor, 25s, 8) fails :too_late
        sleep_until(36s)
        expect Sensors.inject(sensor, 35s, 9) succeeds
      },
    )

    before_failure = List.filled_by(8, k => 11s + k * 1s)
    if comes_back {
      expect returns_in(events) == [35s] and losses_in(events) == [20s, 65s]
      expect misses_in(events).filter(at => at <= 25s) == before_failure
    } else {
      expect losses_in(events) == [20s] and misses_in(events) == before_failure
    }
  }
}

test "a failure that was queued on the bench isn't waited for in service, or dropped by closing" {
  sim.set_max_delay(0ms)
  closes = each(false, true)
  (design, sensor) = guarded(30ms)
  var runtime = design.start()
  runtime.inject_failure(sensor, 20ms)
  with Sensors = runtime.inbox(patience: forever) {
    if closes { Sensors.close() }
    outcome = serve_and_replay(design, edit runtime, 100ms)
    expect outcome.timeline() == prompt_loss(20ms)
    expect outcome.ended_at == if closes { 20ms } else { 100ms }
  }
}
