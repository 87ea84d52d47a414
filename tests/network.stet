// Random networks of components, as plain data that both the runtime and the model can run. Times
// are in microseconds. Each reaction hashes all that it can see, so any slip reaches a command.

import random { Rng }
import reactor {
  Actuator, Design, Due, Event, Input, Instant, Output, Runtime, Sensor, Timer, Weight,
}

pub const sensor_count = 3
pub const outputs_each = 2

pub type Source = sensor(Int) | output(Int, Int)
pub data Wire { source: Source, delay: Int }
pub data Beat { first: Int, period: Int? }

pub data Rule {
  name: Text,
  salt: u64,
  inputs: List<Int>,
  timers: List<Int>,
  losses: List<Int> = [],
  has_deadline: Bool,
  weight: Weight,
}

pub data Part { inputs: List<Wire?>, timers: List<Beat>, rules: List<Rule> }
pub data Sample { at: Int, sensor: Int, value: u64? }  // One with no value is a failure.

pub data Network {
  parts: List<Part>,
  actuators: List<Wire>,
  samples: List<Sample>,
  end: Int,
  timeouts: List<Int?> = List.filled(sensor_count, none),
}

// What a reaction can see at an instant.
pub data View {
  at: Int,
  present: List<u64?>,
  latest: List<u64?>,
  ages: List<Int?>,
  lost: List<Bool>,
  due: List<Bool>,
}

// What every reaction does, and with its salt inverted, every fallback. It returns the value, if
// any, for each output.
pub fn behave(edit state: u64, salt: u64, view: View) -> List<u64?> {
  state = mix(mix(state, salt), u64(view.at))
  for value in view.present { state = mix(state, value else 1) }
  for value in view.latest { state = mix(state, value else 2) }
  for age in view.ages { state = mix(state, u64.wrap(age else -1)) }
  for is_lost in view.lost { state = mix(state, u64(Int(is_lost))) }
  for is_due in view.due { state = mix(state, u64(Int(is_due))) }
  List.filled_by(outputs_each, k => if mix(state, u64(k)) % 4 == 0 {
    none
  } else {
    state +% u64(k)
  })
}

// Makes about a third of the starts late.
pub fn is_late(name: Str, at: Int) -> Bool {
  var hash = u64(at)
  for byte in name.bytes { hash = mix(hash, byte) }
  hash % 3 == 0
}

fn mix(a: u64, b: u64) -> u64 { ((a ^ b) *% 0x9e37_79b9_7f4a_7c15).rotate_left(29) +% 1 }

// Unless `may_loop` is true, a wire with no delay only goes from a lower rank to a higher one.
pub fn random_network(seed: Int, part_count: Size, end: Size, may_loop: Bool = false) -> Network {
  var rng = random.new(seed)
  ranks = List.filled_by(part_count, _ => rng.below(5))
  parts = List.filled_by(part_count, index => {
    inputs: List<Wire?> = List.filled_by(1 + rng.below(3), _ => {
      var wire = random_wire(edit rng, part_count)
      if wire.source is :output(from, _) and ranks[from] >= ranks[index] and not may_loop {
        wire.delay = max(wire.delay, 1)
      }

      if rng.chance(0.1) { none } else { wire }
    })

    timers = List.filled_by(rng.below(3), _ => {
      Beat { first: rng.below(4), period: if rng.chance(0.2) { none } else { 3 + rng.below(4) } }
    })

    rules = List.filled_by(
      rng.below(4),
      k => random_rule(edit rng, "{index}.{k}", inputs.size, timers.size),
    )
    Part { inputs, timers, rules }
  })

  var samples = List<Sample>()
  for at in 0..=end {
    for sensor in 0..sensor_count {
      if rng.chance(0.2) { samples.push(Sample { at, sensor, value: rng.next() }) }
    }
  }

  actuators = List.filled_by(part_count + 1, _ => random_wire(edit rng, part_count))
  Network { parts, actuators, samples, end }
}

// Gives most sensors a timeout that's near the gap between their readings. Many of the reactions
// that could be started by a loss then are, and some by nothing else.
pub fn Network.with_timeouts(self, seed: Int) -> Network {
  var rng = random.new(seed), network = self
  for edit timeout in network.timeouts {
    if rng.chance(0.8) { timeout = 1 + rng.below(8) }
  }

  for edit part in network.parts {
    for edit rule in part.rules {
      for k, input in part.inputs {
        :sensor(sensor) = (input else continue).source else continue
        if network.timeouts[sensor] is not none and rng.chance(0.6) { rule.losses.push(k) }
      }

      if rule.losses.size > 0 and rng.chance(0.3) { (rule.inputs, rule.timers) = ([], []) }
    }
  }

  network
}

// Turns many of the readings into failures, of the sensors that have timeouts.
pub fn Network.with_failures(self, seed: Int) -> Network {
  var rng = random.new(~seed), network = self
  for edit sample in network.samples {
    if @timeouts[sample.sensor] is not none and rng.chance(0.4) { sample.value = none }
  }

  network
}

// The ways in which a network's sensors can be lost.
pub type Outages = no_outages | timeouts | timeouts_and_failures

pub fn Network.with_outages(self, outages: Outages, seed: Int) -> Network {
  match outages {
    :no_outages => self
    :timeouts => @with_timeouts(seed)
    :timeouts_and_failures => @with_timeouts(seed).with_failures(seed)
  }
}

fn random_wire(edit rng: Rng, part_count: Size) -> Wire {
  source: Source = if part_count == 0 or rng.chance(0.2) {
    :sensor(rng.below(sensor_count))
  } else {
    :output(rng.below(part_count), rng.below(outputs_each))
  }

  Wire { source, delay: if rng.chance(0.7) { 0 } else { 1 + rng.below(5) } }
}

fn random_rule(edit rng: Rng, name: Str, input_count: Size, timer_count: Size) -> Rule {
  Rule {
    name,
    salt: rng.next(),
    inputs: List.filled_by(1 + rng.below(2), _ => rng.below(input_count)),
    timers: List.filled_by(rng.below(timer_count + 1), _ => rng.below(timer_count)),
    has_deadline: rng.chance(0.4),
    weight: if rng.chance(0.3) { :light } else { :heavy },
  }
}

// A network as a real design.
pub data Wired { design: Design<u64, u64>, sensors: List<Sensor>, actuators: List<Actuator> }

data Ports { inputs: List<Input>, outputs: List<Output>, timers: List<Timer> }

pub fn Network.wired(self) -> Wired {
  var design = Design<u64, u64>.new(), all_ports = List<Ports>()
  for index, part in @parts {
    component = design.component("{index}", 0)
    ports = Ports {
      inputs: List.filled_by(part.inputs.size, k => design.input(component, "in{k}")),
      outputs: List.filled_by(outputs_each, k => design.output(component, "out{k}")),
      timers: part.timers.map(beat => {
        design.timer(component, beat.period.map(period => period * 1us), beat.first * 1us)
      }),
    }

    for k, rule in part.rules {
      inputs = rule.inputs.map(input => ports.inputs[input])
      timers = rule.timers.map(timer => ports.timers[timer])
      reaction = design.reaction(
        component,
        "{k}",
        react(_, _, copy ports, rule.salt),
        inputs,
        timers,
        rule.weight,
        losses: rule.losses.map(input => ports.inputs[input]),
      )
      if rule.has_deadline {
        design.set_deadline(reaction, 1ms, react(_, _, copy ports, ~rule.salt))
      }
    }

    all_ports.push(ports)
  }

  sensors = @timeouts.map(timeout => design.sensor(timeout.map(length => length * 1us)))
  for index, part in @parts {
    for k, input in part.inputs {
      wire = input else continue
      to = all_ports[index].inputs[k]
      match wire.source {
        :sensor(sensor) => design.connect(sensors[sensor], to, wire.delay * 1us)
        :output(from, output) =>
          design.connect(all_ports[from].outputs[output], to, wire.delay * 1us)
      }
    }
  }

  actuators = @actuators.map(wire => {
    to = design.actuator("actuator")
    match wire.source {
      :sensor(sensor) => design.connect(sensors[sensor], to, wire.delay * 1us)
      :output(from, output) => design.connect(all_ports[from].outputs[output], to, wire.delay * 1us)
    }

    to
  })

  Wired { design, sensors, actuators }
}

fn react(edit state: u64, edit now: Instant<u64>, ports: Ports, salt: u64) {
  view = View {
    at: now.time().micros(),
    present: ports.inputs.map(input => now.get(input)),
    latest: ports.inputs.map(input => now.latest(input)),
    ages: ports.inputs.map(input => now.age(input)?.micros()),
    lost: ports.inputs.map(input => now.is_lost(input)),
    due: ports.timers.map(timer => now.is_due(timer)),
  }

  for k, output in behave(edit state, salt, view) {
    value = output else continue

    // Some values are set wrongly at first, since only the last may go anywhere.
    if value % 3 == 0 { now.set(ports.outputs[k], ~value) }
    now.set(ports.outputs[k], value)
  }
}

// An event in the network's own terms: a time, what it's about and a value.
pub type Entry =
  | reading(Int, Int, u64)
  | failed(Int, Int)
  | lost(Int, Int)
  | returned(Int, Int)
  | miss(Int, Text)
  | command(Int, Int, u64)

pub fn Wired.entry(self, event: Event<u64>) -> Entry {
  match event {
    :reading(it) => :reading(it.at.micros(), position(@sensors, it.sensor), it.value)
    :failed(it) => :failed(it.at.micros(), position(@sensors, it.sensor))
    :lost(it) => :lost(it.at.micros(), position(@sensors, it.sensor))
    :returned(it) => :returned(it.at.micros(), position(@sensors, it.sensor))
    :miss(it) => :miss(it.at.micros(), @design.reaction_name(it.reaction))
    :command(it) => :command(it.at.micros(), position(@actuators, it.actuator), it.value)
  }
}

pub fn Wired.is_late(self, due: Due) -> Bool {
  is_late(@design.reaction_name(due.reaction), due.at.micros())
}

pub fn Wired.inject(self, edit runtime: Runtime<u64, u64>, sample: Sample) {
  (sensor, at) = (@sensors[sample.sensor], sample.at * 1us)
  if sample.value is some(value) {
    runtime.inject(sensor, at, value)
  } else {
    runtime.inject_failure(sensor, at)
  }
}

fn position<T: Equal>(handles: [T], handle: T) -> Int {
  handles.find(handle) else panic("an event names a handle from another design")
}

// Runs a network on the real runtime, with all of its readings injected beforehand.
pub fn Network.run(
  self,
  wired: Wired,
  threads: Size,
  judge_together: Bool = false,
) -> List<Event<u64>> {
  var runtime = wired.design.start(threads, judge_together), events = List<Event<u64>>()
  for sample in @samples { wired.inject(edit runtime, sample) }
  runtime.run_with_deadlines(@end * 1us, due => wired.is_late(due), event => events.push(event))
  events
}
