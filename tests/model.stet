// The slow, plain version. It has no levels or queues: it visits every microsecond, keeps every
// value that was ever sent, and runs a component by first running whatever feeds it.

import ./network { Entry, Network, Sample, Source, View, Wire, behave, is_late }

type Model {
  states: List<u64>,
  has_run: Set<(Int, Int)> = Set(),  // By time and part
  sent: Map<(Int, Source), u64> = Map(),
  misses: List<Entry> = [],
}

pub fn expected_entries(network: Network) -> List<Entry> {
  var model = Model { states: network.parts.map(_ => u64(0)) }, entries = List<Entry>()
  for at in 0..=network.end {
    for sample in network.samples.filter(sample => sample.at == at) {
      value = sample.value else continue
      model.sent[(at, :sensor(sample.sensor))] = value
      entries.push(:reading(at, sample.sensor, value))
    }

    for sensor in 0..network.timeouts.size {
      if network.samples.has(Sample { at, sensor, value: none }) {
        entries.push(:failed(at, sensor))
      }

      (before, after) = (is_lost(network, sensor, at - 1), is_lost(network, sensor, at))
      if after and not before { entries.push(:lost(at, sensor)) }
      if before and not after { entries.push(:returned(at, sensor)) }
    }

    for index in 0..network.parts.size { model.run_part(network, index, at) }
    entries.append(replace(edit model.misses, []))
    for index, wire in network.actuators {
      if model.value_on(wire, at) is some(value) { entries.push(:command(at, index, value)) }
    }
  }

  with_misses_sorted(entries)
}

// A sensor is lost while a whole timeout has passed without a reading, and from each failure until
// its next reading.
fn is_lost(network: Network, sensor: Int, at: Int) -> Bool {
  timeout = network.timeouts[sensor] else return false
  said = network.samples.filter(it => it.sensor == sensor and it.at <= at)
  readings = said.filter(it => it.value is not none)
  (at >= timeout and not readings.any(it => it.at > at - timeout))
    or said.any(failure => failure.value is none and not readings.any(it => it.at > failure.at))
}

fn is_lost_on(network: Network, input: Wire?, at: Int) -> Bool {
  input is some(Wire { source: :sensor(sensor), delay }) and is_lost(network, sensor, at - delay)
}

// The model has no levels, so it finds an instant's misses in another order than the runtime does.
pub fn with_misses_sorted(entries: [Entry]) -> List<Entry> {
  var sorted = copy entries
  for end in 1..sorted.size {
    for k in reverse 1..=end {
      (:miss(at, name), :miss(next_at, next_name)) = (sorted[k - 1], sorted[k]) else break
      if at != next_at or name <= next_name { break }
      sorted.swap(k - 1, k)
    }
  }

  sorted
}

// allow(may-not-terminate): A part is entered only once in each instant.
fn Model.run_part(edit self, network: Network, index: Int, at: Int) {
  if not @has_run.add((at, index)) { return }
  part = network.parts[index]
  for feeder in feeders(network, index) { @run_part(network, feeder, at) }

  view = View {
    at,
    present: part.inputs.map(wire => @value_on(try wire, at)),
    latest: part.inputs.map(wire => @latest_on(try wire, at)),
    ages: part.inputs.map(wire => @age_on(try wire, at)),
    lost: part.inputs.map(wire => is_lost_on(network, wire, at)),
    due: part.timers.map(beat => {
      at == beat.first
        or (at > beat.first and beat.period is some(period) and (at - beat.first) % period == 0)
    }),
  }

  for rule in part.rules {
    if rule.inputs.any(k => view.present[k] is not none)
        or rule.timers.any(k => view.due[k])
        or rule.losses.any(k => view.lost[k] and not is_lost_on(network, part.inputs[k], at - 1)) {
      falls_back = rule.has_deadline and is_late(rule.name, at)
      if falls_back { @misses.push(:miss(at, rule.name)) }
      salt = if falls_back { ~rule.salt } else { rule.salt }
      for k, output in behave(edit @states[index], salt, view) {
        if output is some(value) { @sent[(at, :output(index, k))] = value }
      }
    }
  }
}

fn Model.value_on(self, wire: Wire, at: Int) -> u64? { @sent.get((at - wire.delay, wire.source)) }

fn Model.latest_on(self, wire: Wire, at: Int) -> u64? {
  @value_on(wire, at - (try @age_on(wire, at)))
}

fn Model.age_on(self, wire: Wire, at: Int) -> Int? {
  for age in 0..=at {
    if @value_on(wire, at - age) is not none { return age }
  }

  none
}

// The parts that reach this one with no delay.
fn feeders(network: Network, index: Int) -> List<Int> {
  network.parts[index].inputs.filter_map(input => {
    if input is some(Wire { source: :output(from, _), delay: 0 }) { from } else { none }
  })
}

// Without a loop, no chain of feeders is as long as the number of parts.
pub fn has_undelayed_loop(network: Network) -> Bool {
  var reached = List.filled_by(network.parts.size, index => index)
  for _ in network.parts {
    reached = Set.of(reached.flat_map(index => feeders(network, index))).keys()
  }

  not reached.is_empty()
}
