import ../demo/physics { Governor, Heater, Turbine }
import ../tests/helpers/events { replayed }

// An event with plain numbers for its handles.
type Entry = reading(Duration, Int, F64) | miss(Duration, Int) | command(Duration, Int, F64)

fn entry(event: Event<F64>) -> Entry {
  match event {
    :reading(it) => :reading(it.at, it.sensor.id, it.value)
    :failed(_) | :lost(_) | :returned(_) => panic("no meter falls silent")
    :miss(it) => :miss(it.at, it.reaction.id)
    :command(it) => :command(it.at, it.actuator.id, it.value)
  }
}

data PlainUnit {
  turbine: Turbine = Turbine {},
  governor: Governor = Governor {},
  heaters: List<Heater>,
  diverted_kw: F64 = 0.0,
}

// The station as a loop that calls its physics directly. A unit has three reactions and two
// actuators besides its heaters', and its second reaction is the governor's.
fn Station.plain_entries(self, layers: Size, through: Duration) -> List<Entry> {
  heaters = physics.heater_bank(heaters_each, layers)
  var units = List.filled(unit_count, PlainUnit { heaters }), entries = List<Entry>()
  var metered_kw = List.filled(@meters.size, 0.0)
  for step in 0..=through / physics.step {
    now = physics.step * step
    var commands = List<Entry>()
    for index, edit unit in units {
      spare_kw = metered_kw[2 * index] - metered_kw[2 * index + 1]
      hz = unit.turbine.turn(spare_kw - unit.diverted_kw)
      (reaction, relay) = (index * (heaters_each + 3) + 1, index * (heaters_each + 2))
      demand_kw = if starts_late(now, reaction) {
        entries.push(:miss(now, reaction))
        unit.governor.balance(spare_kw)
      } else {
        unit.governor.regulate(hz)
      }

      unit.diverted_kw = 0.0
      for k, edit heater in unit.heaters {
        percent_before = heater.percent
        unit.diverted_kw += heater.heat(demand_kw)
        if heater.percent != percent_before {
          commands.push(:command(now, relay + k, heater.percent))
        }
      }

      commands.push(:command(now, relay + heaters_each, hz))
      commands.push(:command(now, relay + heaters_each + 1, unit.diverted_kw))
    }

    entries.append(commands)
    for k, meter in @meters {
      at = now.round_down(sample_period) + meter.phase
      if now < at < now + physics.step and at <= through {
        metered_kw[k] = meter.kw(at)
        entries.push(:reading(at, k, metered_kw[k]))
      }
    }
  }

  entries
}

test "the station gives the events of a plain loop, and so does its replay" {
  set_time_limit(120s)
  (layers, through) = each((1, 1200ms), (250, 100ms))
  threads = each(1, 4)
  station = Station.new(layers, timeout: each(none, some(sample_period)))
  var runtime = station.design.start(threads), recording = List<Event<F64>>()
  for meter in station.meters {
    for sample in 0..=through / sample_period {
      at = sample * sample_period + meter.phase
      runtime.inject(meter.sensor, at, meter.kw(at))
    }
  }

  runtime.run_with_deadlines(through, is_late, event => recording.push(event))
  expect recording.map(entry) == station.plain_entries(layers, through)
  expect through < 1s or recording.any(event => event is :miss(_))
  expect replayed(station.design, recording, through, threads) == recording
}
