// The plant as a design:
//
//     water, village ──> turbine ──> governor ──> heaters ──> bus
//                           ^                                  │
//                           └───────────── delay ──────────────┘

import reactor { Actuator, Component, Design, Input, Instant, Output, Sensor, Weight }
import ./physics { Governor, Heater, Turbine }

pub type Machine = turbine(Turbine) | governor(Governor) | heater(Heater) | bus

pub data Plant {
  design: Design<Machine, F64>,
  unit: Unit,
  alarm: Actuator,  // It's told 1 when the plant starts to play safe, and 0 when it stops.
}

pub data Unit {
  water: Sensor,
  village: Sensor,
  frequency_dial: Actuator,
  diverted_dial: Actuator,
  relays: List<Actuator>,  // Each is told its heater's percentage, when that changes.
  governor: GovernorPorts,
}

pub const governor_deadline = 5ms

data Meters { water: Input, village: Input }
data TurbinePorts { meters: Meters, diverted: Input, hz: Output }
data GovernorPorts { component: Component, meters: Meters, hz: Input, demand: Output }
data HeaterPorts { demand: Input, kw: Output, percent: Output }

// With a `meter_timeout`, the plant plays safe while either meter is lost.
pub fn Plant.new(
  heaters: [Heater],
  feedback_delay: Duration = physics.step,
  meter_timeout: Duration? = none,
) -> Plant {
  var design = Design<Machine, F64>.new()
  unit = add_unit(edit design, heaters, feedback_delay, meter_timeout)
  alarm = design.actuator("alarm")
  if meter_timeout is not none { add_meter_watch(edit design, unit.governor, alarm) }
  Plant { design, unit, alarm }
}

// Adds one turbine with all that goes with it. A larger station has several.
pub fn add_unit(
  edit design: Design<Machine, F64>,
  heaters: [Heater],
  feedback_delay: Duration = physics.step,
  meter_timeout: Duration? = none,
) -> Unit {
  (water, village) = (design.sensor(meter_timeout), design.sensor(meter_timeout))
  turbine = add_turbine(edit design)
  governor = add_governor(edit design)
  design.connect(turbine.hz, governor.hz)
  for meters in [turbine.meters, governor.meters] {
    design.connect(water, meters.water)
    design.connect(village, meters.village)
  }

  bus = design.component("bus", :bus)
  var loads = List<Input>(), relays = List<Actuator>()
  for k, heater in heaters {
    ports = add_heater(edit design, "heater{k}", heater)
    (load, relay) = (design.input(bus, "load{k}"), design.actuator("relay{k}"))
    design.connect(governor.demand, ports.demand)
    design.connect(ports.kw, load)
    design.connect(ports.percent, relay)
    loads.push(load)
    relays.push(relay)
  }

  total = design.output(bus, "total")
  design.reaction(bus, "add_up", add_up(_, _, loads, total), inputs: loads, weight: :light)
  design.connect(total, turbine.diverted, feedback_delay)

  (frequency_dial, diverted_dial) = (design.actuator("frequency"), design.actuator("diverted"))
  design.connect(turbine.hz, frequency_dial)
  design.connect(total, diverted_dial)
  Unit { water, village, frequency_dial, diverted_dial, relays, governor }
}

fn add_turbine(edit design: Design<Machine, F64>) -> TurbinePorts {
  turbine = design.component("turbine", :turbine(Turbine {}))
  ports = TurbinePorts {
    meters: Meters {
      water: design.input(turbine, "water"),
      village: design.input(turbine, "village"),
    },
    diverted: design.input(turbine, "diverted"),
    hz: design.output(turbine, "hz"),
  }

  tick = design.timer(turbine, physics.step)
  design.reaction(turbine, "turn", turn(_, _, ports), timers: [tick], weight: :light)
  ports
}

fn add_governor(edit design: Design<Machine, F64>) -> GovernorPorts {
  governor = design.component("governor", :governor(Governor {}))
  ports = GovernorPorts {
    component: governor,
    meters: Meters {
      water: design.input(governor, "water"),
      village: design.input(governor, "village"),
    },
    hz: design.input(governor, "hz"),
    demand: design.output(governor, "demand"),
  }

  body = regulate(_, _, ports)
  reaction = design.reaction(governor, "regulate", body, inputs: [ports.hz], weight: :light)
  design.set_deadline(reaction, governor_deadline, balance(_, _, ports))
  ports
}

// The meters' losses start this reaction, and so do their readings, which is how it sees a return.
fn add_meter_watch(edit design: Design<Machine, F64>, governor: GovernorPorts, alarm: Actuator) {
  output = design.output(governor.component, "alarm")
  meters = [governor.meters.water, governor.meters.village]
  body = watch_meters(_, _, governor.meters, output)
  design.reaction(governor.component, "watch", body, inputs: meters, weight: :light, losses: meters)
  design.connect(output, alarm)
}

fn add_heater(edit design: Design<Machine, F64>, name: Str, heater: Heater) -> HeaterPorts {
  component = design.component(name, :heater(heater))
  ports = HeaterPorts {
    demand: design.input(component, "demand"),
    kw: design.output(component, "kw"),
    percent: design.output(component, "percent"),
  }

  // A layer takes a few nanoseconds.
  weight: Weight = if heater.celsius.size < 250 { :light } else { :heavy }
  design.reaction(component, "heat", heat(_, _, ports), inputs: [ports.demand], weight: weight)
  ports
}

// A meter counts as zero until its first reading.
fn spare_kw(now: Instant<F64>, meters: Meters) -> F64 {
  (now.latest(meters.water) else 0.0) - (now.latest(meters.village) else 0.0)
}

fn turn(edit machine: Machine, edit now: Instant<F64>, ports: TurbinePorts) {
  :turbine(turbine) = edit machine else panic("this is the turbine's reaction")
  surplus_kw = spare_kw(now, ports.meters) - (now.latest(ports.diverted) else 0.0)
  now.set(ports.hz, turbine.turn(surplus_kw))
}

fn regulate(edit machine: Machine, edit now: Instant<F64>, ports: GovernorPorts) {
  :governor(governor) = edit machine else panic("this is the governor's reaction")
  hz = now.get(ports.hz) else panic("only a frequency starts this")
  now.set(ports.demand, governor.regulate(hz))
}

fn balance(edit machine: Machine, edit now: Instant<F64>, ports: GovernorPorts) {
  :governor(governor) = edit machine else panic("this is the governor's fallback")
  now.set(ports.demand, governor.balance(spare_kw(now, ports.meters)))
}

fn watch_meters(edit machine: Machine, edit now: Instant<F64>, meters: Meters, alarm: Output) {
  :governor(governor) = edit machine else panic("this is the governor's reaction")
  is_blind = now.is_lost(meters.water) or now.is_lost(meters.village)
  if is_blind != governor.is_blind {
    now.set(alarm, if is_blind { 1.0 } else { 0.0 })
  }

  governor.is_blind = is_blind
}

fn heat(edit machine: Machine, edit now: Instant<F64>, ports: HeaterPorts) {
  :heater(heater) = edit machine else panic("this is a heater's reaction")
  demand_kw = now.get(ports.demand) else panic("only a demand starts this")
  percent_before = heater.percent
  now.set(ports.kw, heater.heat(demand_kw))
  if heater.percent != percent_before { now.set(ports.percent, heater.percent) }
}

fn add_up(edit _bus: Machine, edit now: Instant<F64>, loads: [Input], total: Output) {
  var kw = 0.0
  for load in loads {
    kw += now.get(load) else panic("every heater answers each demand")
  }

  now.set(total, kw)
}
