import reactor { Link }

// 80 kW of water, and a village that drops from 60 kW to 20 kW after a second.
fn frequencies(heaters: [Heater], is_late: Bool) -> List<F64> {
  plant = Plant.new(heaters)
  var runtime = plant.design.start(threads: 2), dial = List<F64>()
  runtime.inject(plant.unit.water, 0s, 80.0)
  runtime.inject(plant.unit.village, 0s, 60.0)
  runtime.inject(plant.unit.village, 1s, 20.0)
  runtime.run_with_deadlines(
    3s,
    _ => is_late,
    event => {
      if event is :command(sent) and sent.actuator == plant.unit.frequency_dial {
        dial.push(sent.value)
      }
    },
  )

  dial
}

fn is_near_nominal(hz: F64, within: F64) -> Bool { (hz - physics.nominal_hz).abs() < within }

test "the heaters take up a sudden surplus, whether or not the governor is on time" {
  dial = frequencies(physics.heater_bank(4, layers: 1), is_late: each(false, true))
  expect dial.size == 3001 and dial.all(hz => is_near_nominal(hz, 0.5))
  expect is_near_nominal(dial[3000], 0.02)
}

test "the other heaters make up for one that has cut out" {
  var heaters = physics.heater_bank(4, layers: 1)
  heaters[0].celsius[0] = 95.0
  expect is_near_nominal(frequencies(heaters, is_late: false)[3000], 0.02)
}

test "the plant runs slow and sounds its alarm while a meter is lost, and then recovers" {
  plant = Plant.new(physics.heater_bank(4, layers: 1), meter_timeout: 50ms)
  var runtime = plant.design.start(), dial = List<F64>(), alarms = List<(Duration, F64)>()
  for ms in 0..=3000 by 20 {
    runtime.inject(plant.unit.water, ms * 1ms, 80.0)
    if ms <= 1000 or ms >= 2000 { runtime.inject(plant.unit.village, ms * 1ms, 60.0) }
  }

  runtime.run(3s, event => if event is :command(sent) {
    if sent.actuator == plant.unit.frequency_dial { dial.push(sent.value) }
    if sent.actuator == plant.alarm { alarms.push((sent.at, sent.value)) }
  })

  expect alarms == [(1050ms, 1.0), (2s, 0.0)]
  expect (dial[2000] - physics.cautious_hz).abs() < 0.02 and is_near_nominal(dial[3000], 0.02)
}

test "a governor that's both blind and late doesn't steer by the stale meter" {
  var governor = physics.Governor { integral_kw: 20.0, is_blind: true }
  expect governor.balance(spare_kw: 60.0) == 20.0
}

test "without its delay, the plant is refused" {
  plant = Plant.new(physics.heater_bank(1, layers: 1), feedback_delay: 0s)
  expect plant.design.start() fails :undelayed_loop([
    Link { from: "turbine.hz", to: "governor.hz" },
    Link { from: "governor.demand", to: "heater0.demand" },
    Link { from: "heater0.kw", to: "bus.load0" },
    Link { from: "bus.total", to: "turbine.diverted" },
  ])
}
