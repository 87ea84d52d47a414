// Runs the plant for three seconds on the real clock, with a thread for each meter, and then
// replays the recording as a test bench would. One meter dies for a while, and the plant plays
// safe.

import bytes
import cores
import reactor { Event, Inbox, Notice, Sensor }
import tasks
import ./physics
import ./plant { Plant }

const run_time = 3s
const sample_period = 20ms
const meter_timeout = 50ms

type Meter = water | village

locked port Sensors = Inbox<F64>
locked port MeterThreads = cores.Crew<Meter>

// The village's mill stops after one second, and starts again after two.
fn true_kw(meter: Meter, at: Duration) -> F64 {
  match meter {
    :water => 80.0
    :village => if 1s <= at < 2s { 20.0 } else { 60.0 }
  }
}

fn is_dead(meter: Meter, at: Duration) -> Bool { meter == :village and 1300ms <= at < 1700ms }

fn sample(meter: Meter, sensor: Sensor) {
  var at = 0s
  while at <= run_time and tasks.sleep(at - Sensors.now()) is :woke {
    if is_dead(meter, at) {
      at += sample_period
      continue
    }

    noise_kw = F64(Random.below(101) - 50) / 100.0
    Sensors.inject(sensor, at, true_kw(meter, at) + noise_kw) catch refusal {
      Console.print("the {meter.name} reading for {at} was refused: {refusal}")
    }

    at += sample_period
    Sensors.promise(sensor, at - 1us)
  }
}

fn run_live(plant: Plant) -> List<Event<F64>> {
  started = plant.design.start(threads: min(2, cores.count()))
  with Sensors = started.inbox(patience: 2ms), MeterThreads = cores.Crew<Meter>.new() {
    cores.with_threads(
      MeterThreads,
      () => {
        for meter in Meter.all {
          if not MeterThreads.start(meter) { panic("there's a thread for each meter") }
        }

        var runtime = copy started, recording = List<Event<F64>>(), has_stalled = false
        runtime.serve(Sensors, run_time, event => {
          recording.push(event)

          // The controller stalls once, so that the governor misses some deadlines.
          if not has_stalled and Sensors.now() > 2500ms {
            has_stalled = true
            _ = tasks.sleep(20ms)
          }
        })

        recording
      },
      meter => sample(meter, if meter == :water { plant.unit.water } else { plant.unit.village }),
    )
  }
}

fn print_notice(plant: Plant, what: Str, notice: Notice) {
  meter: Meter = if notice.sensor == plant.unit.water { :water } else { :village }
  Console.print("         the {meter.name} meter {what} at {notice.at}")
}

fn print_dials(plant: Plant, recording: [Event<F64>]) {
  Console.print("  time  frequency  diverted to heaters")
  var hz = 0.0
  for event in recording {
    if event is :lost(notice) { print_notice(plant, "is lost", notice) }
    if event is :returned(notice) { print_notice(plant, "returns", notice) }
    :command(sent) = event else continue
    if sent.actuator == plant.alarm {
      what = if sent.value > 0.0 { "plays safe" } else { "is back to normal" }
      Console.print("         the plant {what}")
    }

    if sent.actuator == plant.unit.frequency_dial { hz = sent.value }
    if sent.actuator == plant.unit.diverted_dial and sent.at.ms() % 100 == 0 {
      bar = "#".repeat((sent.value / 2.0).to_int_clamped(0, 50))
      kw = sent.value.to_fixed(1).pad_start(5)
      Console.print(
        "{sent.at.float_seconds().to_fixed(1).pad_start(4)} s   {hz.to_fixed(2)} Hz  {kw} kW {bar}"
      )
    }
  }
}

fn main() -> u8 {
  heaters = physics.heater_bank(8, layers: 1000)
  plant = Plant.new(heaters, meter_timeout: meter_timeout)
  recording = run_live(plant)
  print_dials(plant, recording)

  readings = recording.count(event => event is :reading(_))
  misses = recording.count(event => event is :miss(_))
  commands = recording.count(event => event is :command(_))
  Console.print(
    "\nRecorded {readings} readings, {misses} missed deadlines and {commands} commands."
  )

  for threads in [1, 2, 4] {
    var replayed = List<Event<F64>>()
    plant.design.replay(recording, run_time, threads, event => replayed.push(event))
    is_same = bytes.encode(replayed) == bytes.encode(recording)
    verdict = if is_same { "identical" } else { "DIFFERENT" }
    Console.print("Replayed on {threads.with_noun("thread", "threads")}: {verdict}.")
    if not is_same { return 1 }
  }

  _ = Plant.new(heaters, feedback_delay: 0s).design.start() catch refusal {
    Console.print("\nWithout its delay the plant is refused, because {refusal}")
  }

  0
}
