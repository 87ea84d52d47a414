// Times dispatch on the demo's plant, against a loop that calls the same physics directly. Every
// run has to end at exactly the loop's frequency.

import ../demo/physics { Governor, Heater, Turbine }
import ../demo/plant { Plant }

const water_kw = 80.0

// The village's load changes every second.
fn village_kw(step: Int) -> F64 {
  if step / 1000 % 2 == 0 { 60.0 } else { 20.0 }
}

fn run_by_hand(bank: [Heater], steps: Size) -> F64 {
  var turbine = Turbine {}, governor = Governor {}, heaters = copy bank, diverted_kw = 0.0
  for step in 0..steps {
    demand_kw = governor.regulate(turbine.turn(water_kw - village_kw(step) - diverted_kw))
    diverted_kw = 0.0
    for edit heater in heaters { diverted_kw += heater.heat(demand_kw) }
  }

  turbine.hz
}

fn run_on_runtime(plant: Plant, steps: Size, threads: Size) -> F64 {
  var runtime = plant.design.start(threads), hz = 0.0
  runtime.inject(plant.unit.water, 0s, water_kw)
  for step in 0..steps by 1000 {
    runtime.inject(plant.unit.village, physics.step * step, village_kw(step))
  }

  runtime.run(physics.step * (steps - 1), event => {
    if event is :command(sent) and sent.actuator == plant.unit.frequency_dial { hz = sent.value }
  })

  hz
}

// Returns the result, and the nanoseconds for each step in the best of three runs.
fn timed<E>(steps: Size, run: fn() -> F64 fails E) -> (F64, F64) fails E {
  var result = 0.0, best = forever
  for _ in 0..3 {
    start = Clock.monotonic()
    result = run()
    best = min(best, Clock.monotonic() - start)
  }

  (result, F64(best.micros()) * 1000.0 / F64(steps))
}

data Case { heaters: Size, layers: Size, steps: Size }

const cases = [
  Case { heaters: 4, layers: 1, steps: 1_000_000 },
  Case { heaters: 64, layers: 1, steps: 100_000 },
  Case { heaters: 1024, layers: 1, steps: 5000 },
  Case { heaters: 100_000, layers: 1, steps: 100 },
  Case { heaters: 8, layers: 1000, steps: 3000 },
  Case { heaters: 64, layers: 1000, steps: 500 },
]

fn print_row(cells: [Text]) {
  Console.print(cells.map(cell => cell.pad_start(11)).join(""))
}

fn main() -> u8 {
  Console.print(
    "Nanoseconds for each instant. \"dispatch\" is what one thread adds to each reaction."
  )
  print_row(["heaters", "layers", "by hand", "1 thread", "2 threads", "4 threads", "dispatch"])
  for Case { heaters, layers, steps } in cases {
    bank = physics.heater_bank(heaters, layers)
    plant = Plant.new(bank)
    (expected_hz, by_hand) = timed(steps, () => run_by_hand(bank, steps))
    var times = [by_hand].list()
    for threads in [1, 2, 4] {
      (hz, time) = timed(steps, () => run_on_runtime(plant, steps, threads))
      if hz != expected_hz {
        Log.line("{heaters} heaters on {threads} threads ended at {hz} Hz, not {expected_hz}")
        return 1
      }

      times.push(time)
    }

    // The turbine, the governor and the bus react too.
    dispatch = (times[1] - by_hand) / F64(heaters + 3)
    print_row(
      ["{heaters}", "{layers}"].list()
        + times.map(time => time.to_fixed(0))
        + [dispatch.to_fixed(1)]
    )
  }

  0
}
