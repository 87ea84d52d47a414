// Runs very deep and very wide designs, with values that own memory, a million values in flight,
// and very many sensors with timeouts and failures.

import reactor { Design, Input, Instant, Output }

const component_count = 200_000

fn count_up(edit _state: Int, edit now: Instant<Text>, input: Input, output: Output) {
  number = now.get(input)?.to_int() else panic("only a number starts this")
  now.set(output, "{number + 1}")
}

// Sends 0 through a chain of components, or to all of them at once, and adds up the commands.
fn total(is_chain: Bool, threads: Size) -> Int {
  var design = Design<Int, Text>.new(), previous: Output? = none
  sensor = design.sensor()
  for k in 0..component_count {
    component = design.component("stage{k}", 0)
    (input, output) = (design.input(component, "in"), design.output(component, "out"))
    design.reaction(component, "count_up", count_up(_, _, input, output), inputs: [input])
    if is_chain and previous is some(from) {
      design.connect(from, input)
    } else {
      design.connect(sensor, input)
    }

    design.connect(output, design.actuator("tap{k}"))
    previous = output
  }

  var runtime = design.start(threads), sum = 0
  runtime.inject(sensor, 1ms, "0")
  runtime.run(1s, event => {
    if event is :command(sent) {
      sum += sent.value.to_int() else panic("commands are numbers")
    }
  })

  sum
}

// Returns how many readings come out of a long delay in order and on time.
fn delayed_on_time(count: Size) -> Int {
  var design = Design<Int, Int>.new()
  sensor = design.sensor()
  design.connect(sensor, design.actuator("tap"), 1h)
  var runtime = design.start(), on_time = 0
  for k in 0..count { runtime.inject(sensor, k * 1us, k) }
  runtime.run(2h, event => {
    if event is :command(sent) and sent.value == on_time and sent.at == 1h + on_time * 1us {
      on_time += 1
    }
  })

  on_time
}

// Each sensor is lost, returns and is lost again, at times of its own. Returns how many of those
// events come on time.
fn notices_on_time(count: Size) -> Int {
  var design = Design<Int, Int>.new()
  sensors = List.filled_by(count, k => design.sensor(timeout: (count - k) * 1us))
  var runtime = design.start(), on_time = 0
  for sensor in sensors { runtime.inject(sensor, 1h, 0) }
  runtime.run(2h, event => {
    if event is :returned(it) and it.at == 1h { on_time += 1 }
    if event is :lost(it) and it.at.micros() % 1h.micros() == count - it.sensor.id { on_time += 1 }
  })

  on_time
}

// Each sensor fails and returns five times, long before its timeout would end. Returns how many of
// the losses come at a failure's stamp.
fn failures_on_time(count: Size) -> Int {
  var design = Design<Int, Int>.new()
  sensors = List.filled_by(count, _ => design.sensor(timeout: 1h))
  var runtime = design.start(), on_time = 0
  for sensor in sensors {
    for round in 0..5 {
      at = round * 1s + (count - sensor.id) * 1us
      runtime.inject_failure(sensor, at)
      runtime.inject(sensor, at + 1us, 0)
    }
  }

  runtime.run(1m, event => {
    if event is :lost(it) and it.at.micros() % 1s.micros() == count - it.sensor.id { on_time += 1 }
  })

  on_time
}

fn main() -> u8 {
  checks = [
    ("a chain", total(is_chain: true, threads: 4), component_count * (component_count + 1) / 2),
    ("a fan on one thread", total(is_chain: false, threads: 1), component_count),
    ("a fan on four threads", total(is_chain: false, threads: 4), component_count),
    ("a long delay", delayed_on_time(1_000_000), 1_000_000),
    ("many timeouts", notices_on_time(200_000), 600_000),
    ("many failures", failures_on_time(200_000), 1_000_000),
  ]

  for (name, found, expected) in checks {
    if found != expected {
      Log.line("{name} gave {found}, not {expected}")
      return 1
    }
  }

  0
}
