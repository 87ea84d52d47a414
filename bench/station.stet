// Times a station of eight of the demo's generating units, with 16 heaters each, in three uses:
//
//     station light [SECONDS]   an hour with light reactions, run and then replayed
//     station heavy [SECONDS]   a minute with heaters that each take about 2 µs
//     station live [SECONDS]    ten seconds on the real clock, with a thread for each sensor
//
// Each run prints a digest of its events, which has to be the same on any number of threads. After
// SECONDS, a number of milliseconds gives each meter that timeout.

import cores
import reactor { Design, Due, Event, Inbox, Sensor }
import ../demo/physics
import ../demo/plant { Machine }

const unit_count = 8
const heaters_each = 16
const heavy_layers = 950
const sample_period = 10ms

// A meter's readings are stamped `phase` into each sample period.
data Meter { sensor: Sensor, is_water: Bool, phase: Duration }
data Station { design: Design<Machine, F64>, meters: List<Meter> }

fn Station.new(layers: Size, timeout: Duration? = none) -> Station {
  var design = Design<Machine, F64>.new(), meters = List<Meter>()
  for _ in 0..unit_count {
    unit =
      plant.add_unit(edit design, physics.heater_bank(heaters_each, layers), meter_timeout: timeout)
    for sensor in [unit.water, unit.village] {
      phase = 137us + 613us * meters.size
      meters.push(Meter { sensor, is_water: sensor == unit.water, phase })
    }
  }

  Station { design, meters }
}

fn scramble(a: Int, b: Int) -> Int {
  mixed = (u64.wrap(a) +% (u64.wrap(b) <<% 40)) *% 0x9e37_79b9_7f4a_7c15
  Int(((mixed ^ (mixed >> 32)) *% 0x9e37_79b9_7f4a_7c15) >> 32)
}

// The village's load changes every second, and every reading has some noise.
fn Meter.kw(self, at: Duration) -> F64 {
  true_kw = if @is_water { 80.0 } else if at.seconds() % 2 == 0 { 60.0 } else { 20.0 }
  true_kw + F64(scramble(at.micros(), @sensor.id) % 101 - 50) / 100.0
}

// About one start in a thousand is late.
fn starts_late(at: Duration, reaction: Int) -> Bool {
  scramble(at.micros(), reaction) < (1 << 32) / 1000
}

fn is_late(due: Due) -> Bool { starts_late(due.at, due.reaction.id) }

data Digest { events: Int = 0, hash: u64 = 0 }

fn Digest.add(edit self, event: Event<F64>) {
  (at, id, bits) = match event {
    :reading(it) => (it.at, it.sensor.id, it.value.bits())
    :failed(it) => (it.at, it.sensor.id, u64(4))
    :lost(it) => (it.at, it.sensor.id, u64(2))
    :returned(it) => (it.at, it.sensor.id, u64(3))
    :miss(it) => (it.at, it.reaction.id, u64(1))
    :command(it) => (it.at, it.actuator.id, it.value.bits())
  }

  @events += 1
  @hash = (@hash.rotate_left(5) ^ (u64.wrap(at.micros()) +% bits +% u64(id))) *% 0x100_0000_01b3
}

fn report(what: Str, threads: Size, start: MonotonicTime, digest: Digest) {
  took = (Clock.monotonic() - start).float_seconds().to_fixed(3)
  on = threads.with_noun("thread", "threads")
  Console.print("{what} on {on}: {took} s, {digest.events} events, digest {digest.hash}")
}

// Feeds the readings in a second at a time. The recording keeps all that a replay needs.
fn Station.run_on_bench(
  self,
  length: Duration,
  threads: Size,
  edit recording: List<Event<F64>>,
) -> Digest {
  start = Clock.monotonic()
  var runtime = @design.start(threads), digest = Digest {}
  recording.clear()
  for second in 0..length.seconds() {
    for meter in @meters {
      for sample in 0..1s / sample_period {
        at = second * 1s + sample * sample_period + meter.phase
        runtime.inject(meter.sensor, at, meter.kw(at))
      }
    }

    runtime.run_with_deadlines((second + 1) * 1s - 1us, is_late, event => {
      digest.add(event)
      if event is not :command(_) { recording.push(event) }
    })
  }

  report("run", threads, start, digest)
  digest
}

fn Station.replay(self, recording: [Event<F64>], through: Duration, threads: Size) -> Digest {
  start = Clock.monotonic()
  var digest = Digest {}
  @design.replay(recording, through, threads, event => digest.add(event))
  report("replay", threads, start, digest)
  digest
}

fn time_light(length: Duration, timeout: Duration?) -> List<Digest> {
  station = Station.new(layers: 1, timeout)
  var digests = List<Digest>(), recording = List<Event<F64>>()
  for threads in [1, 4] {
    digests.push(station.run_on_bench(length, threads, edit recording))
    digests.push(station.replay(recording, length - 1us, threads))
  }

  digests
}

fn time_heavy(length: Duration, timeout: Duration?) -> List<Digest> {
  station = Station.new(heavy_layers, timeout)
  var recording = List<Event<F64>>()
  [1, 2, 4].map(threads => station.run_on_bench(length, threads, edit recording))
}

locked port Sensors = Inbox<F64>
locked port MeterThreads = cores.Crew<Meter>

fn Meter.sample(self, length: Duration) {
  var at = @phase
  Sensors.promise(@sensor, at - 1us)
  while at <= length and Timer.sleep(at - Sensors.now()) is :woke {
    Sensors.inject(@sensor, at, @kw(at)) catch refusal { Log.line("refused: {refusal}") }
    at += sample_period
    Sensors.promise(@sensor, at - 1us)
  }
}

// Run it under `time` to see what it takes of the processor.
fn time_live(length: Duration, timeout: Duration?) -> List<Digest> {
  station = Station.new(layers: 1, timeout)
  started = station.design.start()
  (recording, lags) = with Sensors = started.inbox(patience: 2ms, batch_reports: true),
      MeterThreads = cores.Crew<Meter>.new() {
    cores.with_threads(
      MeterThreads,
      () => {
        for meter in station.meters {
          if not MeterThreads.start(meter) { panic("there's a thread for each meter") }
        }

        var runtime = copy started, events = List<Event<F64>>(), waits = List<Duration>()
        runtime.serve(Sensors, length, event => {
          if event is :command(sent) { waits.push(Sensors.now() - sent.at) }
          events.push(event)
        })

        (events, waits.sorted())
      },
      meter => meter.sample(length),
    )
  }

  shown = [50, 90, 99].map(percent => "{percent}% in {lags[lags.size * percent / 100].micros()} µs")
  Console.print("commands followed their instants: {shown.join(", ")}")
  var digest = Digest {}
  for event in recording { digest.add(event) }
  [digest, station.replay(recording, length, 1)]
}

fn main() -> u8 {
  arguments = Env.args()
  length = arguments.get(1)?.to_int().map(seconds => seconds * 1s)
  timeout = arguments.get(2)?.to_int().map(ms => ms * 1ms)
  digests = match arguments.first()?.text() {
    "light" => time_light(length else 1h, timeout)
    "heavy" => time_heavy(length else 1m, timeout)
    "live" => time_live(length else 10s, timeout)
    else => {
      Log.line("usage: station light|heavy|live [SECONDS [TIMEOUT_MS]]")
      return 2
    }
  }

  if digests.all(digest => digest == digests[0]) { return 0 }
  Log.line("the runs gave different events")
  1
}
