// A server sleeps through most news. This checks that it never sleeps through any that matters.

import reactor { Event, Sensor }
import sim
import tasks
import ./helpers/designs { IntDesign, add_multiplier, add_ticker }
import ./helpers/serving { Sensors }

// The simulator's clock moves in whole milliseconds, and so do these times.
type Pause = Int where 0 <= it <= 4
type Lead = Int where -3 <= it <= 6
type Which = Int where 0 <= it < 3
type Act = inject | promise
data Step { pause: Pause, sensor: Which, act: Act, lead: Lead }

// At the time `when`, a sensor had nothing more to say up to `through`.
data Said { when: Duration, sensor: Which, through: Duration, act: Act }

// How a sensor's readings get to an actuator.
type Route = straight | by_reaction

const end = 30ms

fn play(steps: [Step], sensors: [Sensor]) -> List<Said> {
  var log = List<Said>()
  for Step { pause, sensor, act, lead } in steps {
    if pause > 0 { _ = tasks.sleep(pause * 1ms) }
    through = Sensors.now() + lead * 1ms
    match act {
      :inject => Sensors.inject(sensors[sensor], through, 1) catch _ { continue }
      :promise => Sensors.promise(sensors[sensor], through)
    }

    log.push(Said { when: Sensors.now(), sensor, through, act })
  }

  // Even endless patience is rewarded in the end.
  _ = tasks.sleep(5ms)
  for index, sensor in sensors {
    Sensors.promise(sensor, forever)
    log.push(Said { when: Sensors.now(), sensor: index, through: forever, act: :promise })
  }

  log
}

// The first time at which an instant has come, and has heard from every sensor or lost patience.
fn earliest(at: Duration, log: [Said], patience: Duration) -> Duration {
  var heard = at
  for sensor in 0..3 {
    said = log.first_where(it => it.sensor == sensor and it.through >= at) else panic("all do")
    heard = max(heard, said.when)
  }

  // A reading that comes after the patience still gets in, if its time hasn't been sealed.
  arrivals =
    log.filter_map(it => if it.act == :inject and it.through == at { it.when } else { none })
  max(min(heard, at + patience + 1ms), arrivals.max() else at)
}

// The caller of `serve` takes `busy` over each event, while the sensors go on speaking.
fn expect_prompt(steps: [Step], period: Pause, patience_ms: Pause?, route: Route, busy: Duration) {
  sim.set_max_delay(0ms)
  patience = patience_ms.map(ms => ms * 1ms) else forever
  batch_reports = each(false, true)
  slack = if batch_reports { 1ms } else { 0ms }

  // Sensor 0 drives an actuator, and the other two are quiet.
  var design = IntDesign.new()
  sensors = List.filled_by(3, _ => design.sensor())
  match route {
    :straight => design.connect(sensors[0], design.actuator("gate"))
    :by_reaction => {
      stage = add_multiplier(edit design, 2)
      design.connect(sensors[0], stage.input)
      design.connect(stage.output, design.actuator("gate"))
    }
  }

  if period > 0 { add_ticker(edit design, period * 1ms) }

  var runtime = design.start(), emitted = List<(Event<Int>, Duration)>()
  (_, log) = with Sensors = runtime.inbox(patience, batch_reports) {
    tasks.all(
      () => runtime.serve(Sensors, end, event => {
        emitted.push((event, Sensors.now()))
        if busy > 0s { _ = tasks.sleep(busy) }
      }),
      () => play(steps, sensors),
    )
  }

  var free_at = 0s
  for (event, when) in emitted {
    match event {
      :command(it) => expect when == max(earliest(it.at, log, patience), free_at)
      :reading(it) => expect 0ms <= when - max(earliest(it.at, log, patience), free_at) <= slack
      :failed(_) | :lost(_) | :returned(_) => panic("nothing has a timeout")
      :miss(_) => panic("nothing has a deadline")
    }

    if busy > 0s { free_at = when + busy }
  }

  accepted = log.count(said => said.act == :inject and said.through <= end)
  expect emitted.count(((event, _)) => event is :reading(_)) == accepted
  expect runtime.finished_through() == end
}

test "each event goes out as soon as its instant may run, or a batched report within a millisecond" (
  steps: List<Step>,
  period: Pause,
  patience_ms: Pause?,
) {
  expect_prompt(steps, period, patience_ms, each(Route.all), busy: 0s)
}

test "the same goes for news that comes while the server is busy" (
  steps: List<Step>,
  period: Pause,
  patience_ms: Pause?,
) {
  expect_prompt(steps, period, patience_ms, each(Route.all), busy: each(1ms, 3ms))
}
