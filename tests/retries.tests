// Serving an inbox again, with the same runtime or with a copy.

import reactor { Event, Reading, Runtime, Sensor }
import sim
import tasks
import ./helpers/designs { IntDesign, add_ticker, guarded }
import ./helpers/events { Jammed, commands_in, events_through, readings_in }
import ./helpers/serving { Journal, Reported, Sensors }

type IntRuntime = Runtime<Int, Int>

// A sensor, and a timer that sends a command if it has a period.
fn plant(timeout: Duration, period: Duration?) -> (IntDesign, Sensor) {
  var design = IntDesign.new()
  sensor = design.sensor(timeout)
  if period is not none { add_ticker(edit design, period) }
  (design, sensor)
}

// Serves with a copy of a runtime, and returns whether that panicked.
fn copy_panics(original: IntRuntime, through: Duration) -> Bool {
  tasks.isolated(() => {
    var runtime = copy original
    runtime.serve(Sensors, through, event => Reported.add(event))
  }) catch tasks.StopReport { reason: :panic, .. } {
    return true
  }

  false
}

fn ticks(first: Duration, count: Size) -> List<(Duration, Int)> {
  List.filled_by(count, k => (first + k * 10ms, 1))
}

test "a copy from before an inbox was served panics, and the runtime or a later copy goes on" {
  sim.set_max_delay(0ms)
  sim.allow_panics(1)
  (design, sensor) = plant(timeout: 1s, period: 10ms)
  started = design.start()
  var runtime = copy started
  with Sensors = runtime.inbox(patience: 2ms), Reported = Journal {} {
    Sensors.inject(sensor, 10ms, 7)
    runtime.serve(Sensors, 100ms, _ => {})
    expect copy_panics(started, 150ms) and Reported.all() == []
    if each(false, true) {
      expect not copy_panics(runtime, 150ms)
    } else {
      runtime.serve(Sensors, 150ms, event => Reported.add(event))
    }

    expect commands_in(Reported.all()) == ticks(110ms, 5)
  }
}

test "a runtime may go on with a new inbox, and later with its old one" {
  sim.set_max_delay(0ms)
  (design, sensor) = plant(timeout: 1s, period: 10ms)
  var runtime = design.start(), events = List<Event<Int>>()
  with Sensors = runtime.inbox(patience: 2ms) {
    Sensors.inject(sensor, 10ms, 7)
    runtime.serve(Sensors, 100ms, _ => {})
    with Sensors = runtime.inbox(patience: 2ms) {
      runtime.serve(Sensors, 150ms, event => events.push(event))
    }

    expect commands_in(events) == ticks(110ms, 5)
    runtime.serve(Sensors, 200ms, event => events.push(event))
    expect commands_in(events) == ticks(110ms, 10)
  }
}

test "a copy that got as far by itself has still missed the inbox's reading" {
  sim.set_max_delay(0ms)
  sim.allow_panics(1)
  (design, sensor) = plant(timeout: 1s, period: 10ms)
  var runtime = design.start(), other = design.start()
  if each(false, true) {
    other.run(100ms, _ => {})
  } else {
    with Sensors = other.inbox(patience: 2ms) {
      Sensors.inject(sensor, 10ms, 8)
      other.serve(Sensors, 100ms, _ => {})
    }
  }

  with Sensors = runtime.inbox(patience: 2ms), Reported = Journal {} {
    Sensors.inject(sensor, 10ms, 7)
    runtime.serve(Sensors, 100ms, _ => {})
    expect copy_panics(other, 150ms) and Reported.all() == []
  }
}

test "serving panics if the runtime was run on the bench past a reading that its inbox holds" {
  sim.set_max_delay(0ms)
  bench_end = each(10ms, 9ms)
  (design, sensor) = guarded(30ms)
  var runtime = design.start()
  with Sensors = runtime.inbox(patience: 2ms), Reported = Journal {} {
    Sensors.inject(sensor, 10ms, 7)
    runtime.run(bench_end, _ => {})
    if bench_end == 10ms {
      sim.allow_panics(1)
      expect copy_panics(runtime, 20ms) and Reported.all() == []
    } else {
      expect not copy_panics(runtime, 20ms)
      expect Reported.all() == [:reading(Reading { at: 10ms, sensor, value: 7 })]
    }
  }
}

test "a copy that has missed nothing may serve" {
  sim.set_max_delay(0ms)
  var runtime = plant(timeout: 1s, period: 10ms).0.start()
  with Sensors = runtime.inbox(patience: 2ms), Reported = Journal {} {
    runtime.serve(Sensors, 100ms, _ => {})
    earlier = copy runtime
    runtime.serve(Sensors, each(50ms, 100ms), _ => {})
    expect not copy_panics(earlier, 150ms) and commands_in(Reported.all()) == ticks(110ms, 5)
  }
}

test "what was served before a panic isn't served again" {
  sim.set_max_delay(0ms)
  sim.allow_panics(2)
  started = plant(timeout: 1s, period: 10ms).0.start()
  with Sensors = started.inbox(patience: 2ms), Reported = Journal {} {
    _ = tasks.sleep(200ms)
    expect tasks.isolated(() => {
      var runtime = copy started
      runtime.serve(Sensors, 100ms, event => {
        if event is :command(sent) and sent.at == 50ms { panic("the dial broke") }
      })
    }) fails tasks.StopReport { reason: :panic, .. }

    expect copy_panics(started, 100ms) and Reported.all() == []
  }
}

test "of several copies that serve an inbox at once, just one goes on" {
  sim.allow_panics(2)
  started = plant(timeout: 1s, period: 10ms).0.start()
  with Sensors = started.inbox(patience: 2ms), Reported = Journal {} {
    panics = simulate(only: [], () => tasks.map_index(3, f: _ => copy_panics(started, 40ms)))
    expect panics.count(it => it) == 2 and commands_in(Reported.all()) == ticks(0ms, 5)
  }
}

// Serves, and after a cancel finishes just as README.md says to.
fn serve_and_finish(edit runtime: IntRuntime, edit recording: List<Event<Int>>) {
  runtime.serve(Sensors, emit: event => recording.push(event)) catch tasks.CancelReason(_) {
    Sensors.close()
    as_cleanup(() => runtime.serve(Sensors, emit: event => recording.push(event)))
  }
}

test "a task that's timed out or canceled can finish serving, but not with a copy from before" {
  sim.set_max_delay(0ms)
  sim.allow_panics(1)
  (design, sensor) = plant(timeout: 1s, period: none)
  (started, stamps) = (design.start(), [50ms, 60ms, 70ms, 80ms, 90ms])
  var runtime = copy started, recording = List<Event<Int>>()
  with Sensors = runtime.inbox(patience: 2ms), Reported = Journal {} {
    for at in stamps { Sensors.inject(sensor, at, 7) }
    if each(false, true) {
      tasks.limit_waits(20ms, () => serve_and_finish(edit runtime, edit recording))
    } else {
      tasks.cancel_when(
        () => serve_and_finish(edit runtime, edit recording),
        () => { _ = tasks.sleep(20ms) },
      )
    }

    expect readings_in(recording) == stamps
    expect runtime.finished_through() == 90ms and Sensors.now() == 90ms
    expect copy_panics(started, forever) and Reported.all() == []
  }
}

test "finishing stops 5 s after the cancel, and the rest can be given a time limit of its own" {
  sim.set_max_delay(0ms)
  (design, sensor) = plant(timeout: 1s, period: none)
  var runtime = design.start(), recording = List<Event<Int>>()
  with Sensors = runtime.inbox(patience: 2ms, max_ahead: 1m) {
    for at in [5s, 6s] { Sensors.inject(sensor, at, 7) }
    tasks.limit_waits(20ms, () => {
      expect serve_and_finish(edit runtime, edit recording) fails tasks.CancelReason(_)
      expect readings_in(recording) == [5s] and Sensors.now() == 5020ms
      tasks.uncanceled(1m, () => runtime.serve(Sensors, emit: event => recording.push(event)))
    })

    expect readings_in(recording) == [5s, 6s]
  }
}

type Span = Int where 0 <= it <= 4
type Which = Int where 0 <= it < 3
type Trouble = no_trouble | jam_after(Span) | time_limit(Span)

type Step =
  | pause(Span)
  | inject(Span)
  | inject_failure
  | copy_over(Which, Which)
  | serve(Which, Span, Trouble)

type Steps = List<Step> where it.size <= 25

// Serves with a copy of a runtime until `through` or the trouble, and returns it unless it panics.
fn after_serving(original: IntRuntime, through: Duration, trouble: Trouble) -> IntRuntime? {
  tasks.isolated(() => {
    var runtime = copy original, count = 0
    tasks.limit_waits(if trouble is :time_limit(ms) { ms * 1ms } else { forever }, () => {
      runtime.serve(Sensors, through, event => {
        if trouble is :jam_after(limit) and count == limit { fail Jammed {} }
        count += 1
        Reported.add(event)
      })
    }) catch _ {}

    some(runtime)
  }) catch tasks.StopReport { reason: :panic, .. } {
    none
  }
}

test "whichever copies serve an inbox, and however they stop, its events come out just once" (
  period: Span,
  steps: Steps,
) {
  sim.set_max_delay(0ms)
  sim.allow_panics(25)
  (design, sensor) = plant(timeout: 3ms, period: if period > 0 { period * 1ms } else { none })
  var bench = design.start(), copies = List.filled(3, design.start())
  var is_current = [true; 3], last: Which = 0
  with Sensors = bench.inbox(patience: 1ms), Reported = Journal {} {
    for step in steps {
      match step {
        :pause(ms) => _ = tasks.sleep(ms * 1ms)
        :inject(lead) => {
          at = Sensors.now() + lead * 1ms
          Sensors.inject(sensor, at, 7) catch _ { continue }
          bench.inject(sensor, at, 7)
        }
        :inject_failure => {
          at = Sensors.inject_failure(sensor)
          bench.inject_failure(sensor, at) catch :out_of_order {}  // It was a repeat.
        }
        :copy_over(from, to) => if to != last {
          (copies[to], is_current[to]) = (copies[from], is_current[from])
        }
        :serve(which, lead, trouble) => {
          before = Reported.all()
          if after_serving(copies[which], Sensors.now() + lead * 1ms, trouble) is some(runtime) {
            expect copies[which].finished_through() == copies[last].finished_through()
            (copies[which], last, is_current) = (runtime, which, [false; 3])
            is_current[which] = true
          } else {
            expect not is_current[which] and Reported.all() == before
          }
        }
      }
    }

    end = Sensors.now() + 10ms
    expect not copy_panics(copies[last], end)
    expect Reported.all() == events_through(edit bench, end)
  }
}
