// Three sensors speak and fall silent at random, while a server runs. Their timeouts mustn't shut
// out a reading that's in time, or let a silent sensor hold anything up for longer than they say.

import reactor { Event, Inbox, Instant, Output, Refusal, Sensor }
import sim
import tasks
import ./helpers { IntDesign }

locked port Sensors = Inbox<Int>

// The simulator's clock moves in whole milliseconds, and so do these times.
type Pause = Int where 0 <= it <= 4
type Lead = Int where -4 <= it <= 5
type Length = Int where 1 <= it <= 8
type Which = Int where 0 <= it < 3
type Act = inject | promise
data Step { pause: Pause, sensor: Which, act: Act, lead: Lead }
type Steps = List<Step> where it.size <= 30
data Setup { timeouts: [Length?; 3], patience: Pause, period: Pause }

// What a sensor said when the clock read `when`.
data Said { when: Int, sensor: Which, act: Act, stamp: Int, refusal: Refusal? = none }

const end = 50

fn send_one(edit _state: Int, edit now: Instant<Int>, output: Output) { now.set(output, 1) }

// The first sensor drives an actuator, and the others are quiet. Each loss sends a command.
fn Setup.design(self) -> (IntDesign, List<Sensor>) {
  var design = IntDesign.new()
  sensors = @timeouts.map(timeout => design.sensor(timeout.map(ms => ms * 1ms)))
  design.connect(sensors[0], design.actuator("gate"))

  guard = design.component("guard", 0)
  output = design.output(guard, "out")
  design.connect(output, design.actuator("dial"))
  for k, sensor in sensors {
    if @timeouts[k] is none { continue }
    input = design.input(guard, "in")
    design.connect(sensor, input, if k == 0 { 2ms } else { 0ms })
    design.reaction(guard, "play_safe", send_one(_, _, output), losses: [input])
  }

  if @period > 0 {
    timers = [design.timer(guard, @period * 1ms)]
    design.reaction(guard, "tick", send_one(_, _, output), timers: timers)
  }

  (design, sensors)
}

fn play(steps: [Step], sensors: [Sensor]) -> List<Said> {
  var log = List<Said>()
  for Step { pause, sensor, act, lead } in steps {
    if pause > 0 { _ = tasks.sleep(pause * 1ms) }
    when = Sensors.now().ms()
    var said = Said { when, sensor, act, stamp: max(when + lead, 0) }
    match act {
      :inject => Sensors.inject(sensors[sensor], said.stamp * 1ms, 1) catch why {
        said.refusal = why
      }
      :promise => Sensors.promise(sensors[sensor], said.stamp * 1ms)
    }

    log.push(said)
  }

  log
}

fn Said.is_reading(self) -> Bool { @act == :inject and @refusal is none }

// A sensor's latest stamp or promise. A reading that's too late but within the patience is one.
fn Setup.last_word(self, log: [Said], sensor: Which) -> Int? {
  words = log.filter(it => {
    it.sensor == sensor
      and (it.refusal is none or (it.refusal == :too_late and it.when <= it.stamp + @patience))
  })

  words.map(it => it.stamp).max()
}

// Whether an instant or an earlier one is still waiting for a sensor when the clock reads `now`.
fn Setup.is_held_up(self, log: [Said], at: Int, now: Int) -> Bool {
  said = log.filter(it => it.when <= now)
  any sensor in 0..3 {
    word = @last_word(said, sensor)
    last_awaited = @timeouts[sensor].map(timeout => (word else 0) + timeout) else at
    (word else -1) < at and now <= min(at, last_awaited) + @patience
  }
}

// The first time at which an instant has come, has all of its readings, and isn't held up.
fn Setup.time_to_run(self, log: [Said], at: Int) -> Int {
  arrivals = log.filter_map(it => if it.is_reading() and it.stamp <= at { it.when } else { none })
  var now = max(at, arrivals.max() else at)
  while @is_held_up(log, at, now) { now += 1 }
  now
}

// A reading within the patience may only be too late if its sensor had ruled it out, or if it's
// stamped more than a timeout after that sensor's last reading.
fn Setup.may_be_too_late(self, before: [Said], said: Said) -> Bool {
  last = before.last_where(it => it.sensor == said.sensor and it.is_reading())?.stamp else 0
  said.when > said.stamp + @patience
    or said.stamp <= (@last_word(before, said.sensor) else -1)
    or (@timeouts[said.sensor] is some(timeout) and said.stamp > last + timeout)
}

test "timeouts shut out no reading that's in time, hold nothing up, and agree with the bench" (
  setup: Setup,
  steps: Steps,
) {
  sim.set_max_delay(0ms)
  batch_reports = each(false, true)
  (design, sensors) = setup.design()
  var runtime = design.start(), emitted = List<(Event<Int>, Int)>()
  (_, log) = with Sensors = runtime.inbox(setup.patience * 1ms, batch_reports) {
    tasks.all(
      () => runtime.serve(Sensors, end * 1ms, event => emitted.push((event, Sensors.now().ms()))),
      () => play(steps, sensors),
    )
  }

  for k, said in log {
    expect said.refusal != :too_late or setup.may_be_too_late(log[..k], said)
  }

  for (event, when) in emitted {
    (at, may_wait) = match event {
      :reading(it) => (it.at.ms(), batch_reports)
      :returned(it) => (it.at.ms(), batch_reports)
      :failed(it) => (it.at.ms(), false)
      :lost(it) => (it.at.ms(), false)
      :command(it) => (it.at.ms(), false)
      :miss(_) => panic("nothing has a deadline")
    }

    expect at <= when <= setup.time_to_run(log, at) + Int(may_wait)
  }

  var bench = design.start(), expected = List<Event<Int>>()
  for said in log.filter(it => it.is_reading()) {
    bench.inject(sensors[said.sensor], said.stamp * 1ms, 1)
  }

  bench.run(end * 1ms, event => expected.push(event))
  expect emitted.map(((event, _)) => event) == expected
}
