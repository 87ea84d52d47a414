// Three sensors speak, fail and fall silent at random, while a server runs. Their timeouts mustn't
// shut out a reading that's in time, or let a dead sensor hold anything up for longer than they
// say.

import reactor { Refusal, Sensor }
import sim
import tasks
import ./helpers/designs { IntDesign, send_one }
import ./helpers/events { events_through }
import ./helpers/serving { Sensors, served }

// The simulator's clock moves in whole milliseconds, and so do these times.
type Pause = Int where 0 <= it <= 4
type Lead = Int where -4 <= it <= 5
type Length = Int where 1 <= it <= 8
type Which = Int where 0 <= it < 3
type Act = inject | promise | inject_failure
data Step { pause: Pause, sensor: Which, act: Act, lead: Lead }
type Steps = List<Step> where it.size <= 30
data Setup { timeouts: [Length?; 3], patience: Pause, period: Pause }

// What a sensor said when the clock read `when`. A failure's stamp needn't be a whole millisecond.
data Said { when: Duration, sensor: Which, act: Act, stamp: Duration, refusal: Refusal? = none }

const end = 50ms

// The first sensor drives an actuator, and the others are quiet. Each loss sends a command.
fn Setup.design(self) -> (IntDesign, List<Sensor>) {
  var design = IntDesign.new()
  sensors = @timeouts.map(timeout => design.sensor(timeout.map(ms => ms * 1ms)))
  design.connect(sensors[0], design.actuator("gate"))

  guard = design.component("guard", 0)
  output = design.output(guard, "out")
  design.connect(output, design.actuator("dial"))
  for k, sensor in sensors {
    if @timeouts[k] is none { continue }
    input = design.input(guard, "in")
    design.connect(sensor, input, if k == 0 { 2ms } else { 0ms })
    design.reaction(guard, "play_safe", send_one(_, _, output), losses: [input])
  }

  if @period > 0 {
    timers = [design.timer(guard, @period * 1ms)]
    design.reaction(guard, "tick", send_one(_, _, output), timers: timers)
  }

  (design, sensors)
}

fn play(steps: [Step], sensors: [Sensor]) -> List<Said> {
  var log = List<Said>()
  for Step { pause, sensor, act, lead } in steps {
    if pause > 0 { _ = tasks.sleep(pause * 1ms) }
    when = Sensors.now()
    var said = Said { when, sensor, act, stamp: max(when + lead * 1ms, 0s) }
    match act {
      :inject => Sensors.inject(sensors[sensor], said.stamp, 1) catch why { said.refusal = why }
      :promise => Sensors.promise(sensors[sensor], said.stamp)
      :inject_failure => {
        said.stamp = Sensors.inject_failure(sensors[sensor]) catch why {
          said.refusal = why
          when
        }
      }
    }

    log.push(said)
  }

  log
}

fn Said.is_reading(self) -> Bool { @act == :inject and @refusal is none }
fn Said.is_failure(self) -> Bool { @act == :inject_failure and @refusal is none }

// Whether a reading was too late although it came within the patience.
fn Setup.came_late(self, said: Said) -> Bool {
  said.refusal == :too_late and said.when <= said.stamp + @patience * 1ms
}

// A sensor's latest stamp or promise. A reading that came late is one.
fn Setup.last_word(self, log: [Said], sensor: Which) -> Duration? {
  words = log.filter(it => it.sensor == sensor and (it.refusal is none or @came_late(it)))
  words.map(it => it.stamp).max()
}

// When a sensor last came late with a reading that's stamped after all its failures, or else zero.
fn Setup.last_came_late(self, log: [Said], sensor: Which) -> Duration {
  own = log.filter(it => it.sensor == sensor)
  failure = own.last_where(it => it.is_failure())?.stamp else -1us
  own.last_where(it => @came_late(it) and it.stamp > failure)?.when else 0s
}

// The stamp of a sensor's last failure, if it has sent and promised no later one.
fn Setup.standing_failure(self, log: [Said], sensor: Which) -> Duration? {
  word = @last_word(log, sensor)
  log.first_where(it => it.sensor == sensor and it.is_failure() and it.stamp == word)?.stamp
}

// Whether an instant or an earlier one is still waiting for a sensor when the clock reads `now`.
fn Setup.is_held_up(self, log: [Said], at: Duration, now: Duration) -> Bool {
  said = log.filter(it => it.when <= now)
  any sensor in 0..3 {
    word = @last_word(said, sensor)
    since = max(word else 0s, @last_came_late(said, sensor))
    last_awaited = @timeouts[sensor].map(timeout => since + timeout * 1ms) else at
    has_failed = @standing_failure(said, sensor) is not none
    not has_failed and (word else -1us) < at and now <= min(at, last_awaited) + @patience * 1ms
  }
}

// The first time at which an instant has come, has all of its readings, and isn't held up.
fn Setup.time_to_run(self, log: [Said], at: Duration) -> Duration {
  arrivals = log.filter_map(it => if it.is_reading() and it.stamp <= at { it.when } else { none })
  @end_of_hold(log, at, from: max(at.micros().round_up(1000) * 1us, arrivals.max() else at))
}

// The first time, starting at `from`, at which an instant isn't held up.
fn Setup.end_of_hold(self, log: [Said], at: Duration, from: Duration) -> Duration {
  var now = from
  while @is_held_up(log, at, now) { now += 1ms }
  now
}

// A reading within the patience that its sensor hasn't ruled out gets in if it's stamped in the
// timeout after that sensor's last reading, or after it last came late, with no failure since.
fn Setup.may_be_too_late(self, before: [Said], said: Said) -> Bool {
  own = before.filter(it => it.sensor == said.sensor)
  last = own.last_where(it => it.is_reading())?.stamp
  if said.when > said.stamp + @patience * 1ms { return true }
  if said.stamp <= (@last_word(before, said.sensor) else -1us) { return true }
  timeout = (@timeouts[said.sensor] else return false) * 1ms
  came_late_at = @last_came_late(before, said.sensor)
  if 0s < came_late_at < said.stamp <= came_late_at + timeout { return false }
  own.any(it => it.is_failure() and it.stamp > (last else -1us))
    or said.stamp > (last else 0s) + timeout
}

fn expect_fair(setup: Setup, steps: [Step]) {
  sim.set_max_delay(0ms)
  batch_reports = each(false, true)
  (design, sensors) = setup.design()
  var runtime = design.start()
  (outcome, log) = with Sensors = runtime.inbox(setup.patience * 1ms, batch_reports) {
    tasks.all(() => served(edit runtime, end), () => play(steps, sensors))
  }

  for k, said in log {
    expect said.refusal != :too_late or setup.may_be_too_late(log[..k], said)
    if said.act == :inject_failure {
      expect said.refusal
        == if setup.timeouts[said.sensor] is none { some(:no_timeout) } else { none }
    }

    // A failure takes a new stamp unless it's a repeat.
    if said.is_failure() {
      expect if setup.standing_failure(log[..k], said.sensor) is some(stamp) {
        said.stamp == stamp
      } else {
        said.stamp >= said.when and said.stamp > (setup.last_word(log[..k], said.sensor) else -1us)
      }
    }
  }

  for (event, when) in outcome.emitted {
    (at, may_wait) = match event {
      :reading(it) => (it.at, batch_reports)
      :returned(it) => (it.at, batch_reports)
      :failed(it) => (it.at, false)
      :lost(it) => (it.at, false)
      :command(it) => (it.at, false)
      :miss(_) => panic("nothing has a deadline")
    }

    // While a report is put off, a sensor that had been given up on may speak, and be waited for.
    due = setup.time_to_run(log, at)
    expect at <= when <= if may_wait { setup.end_of_hold(log, at, from: due + 1ms) } else { due }
  }

  var bench = design.start()
  for k, said in log {
    if said.is_reading() { bench.inject(sensors[said.sensor], said.stamp, 1) }
    if said.is_failure() and setup.standing_failure(log[..k], said.sensor) is none {
      bench.inject_failure(sensors[said.sensor], said.stamp)
    }
  }

  expect outcome.events() == events_through(edit bench, end)
}

test "timeouts shut out no reading that's in time, hold nothing up, and agree with the bench" (
  setup: Setup,
  steps: Steps,
) {
  expect_fair(setup, steps.map(it => if it.act == :inject_failure {
    Step { ..it, act: :inject }
  } else {
    it
  }))
}

test "the same goes for sensors that are said to have failed" (setup: Setup, steps: Steps) {
  expect_fair(setup, steps)
}

test "a report that's put off may then wait for a sensor that has spoken meanwhile" {
  expect_fair(Setup { timeouts: [1, 3, none], patience: 1, period: 0 }, [
    Step { pause: 0, sensor: 1, act: :inject, lead: 3 },
    Step { pause: 2, sensor: 2, act: :promise, lead: 1 },
    Step { pause: 2, sensor: 2, act: :inject, lead: 1 },
    Step { pause: 1, sensor: 1, act: :inject, lead: 0 },
    Step { pause: 1, sensor: 0, act: :promise, lead: -2 },
  ])
}
