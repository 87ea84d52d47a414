// Handles that belong to another component, or come from another design.

import reactor { Actuator, Component, Input, Instant, Output, Reaction, Sensor, Timer }
import runtime as process
import sim
import tasks
import ./helpers/designs { IntDesign, Stage, add_multiplier, idle, multiply, send_one }
import ./helpers/events { commands_in, events_through }
import ./helpers/serving { Journal, Reported, Sensors }

// Whether something panics, and says that a handle isn't this design's.
fn is_refused<E: Copy>(act: concurrent fn() fails E) -> Bool {
  sim.allow_panics(1)
  tasks.isolated(act) catch tasks.StopReport(_) {
    return process.last_stop() is some(stop) and stop.message.contains("isn't this design's")
  }

  false
}

fn expect_refused_in_silence(design: IntDesign, threads: Size) {
  with Reported = Journal {} {
    expect is_refused(() => {
      var runtime = design.start(threads)
      runtime.run(0s, event => Reported.add(event))
    })

    expect Reported.all() == []
  }
}

type Trespass = nothing | get | latest | age | is_lost | set | is_due

fn trespass(edit _state: Int, edit now: Instant<Int>, how: Trespass, other: Stage, timer: Timer) {
  match how {
    :nothing => {}
    :get => _ = now.get(other.input)
    :latest => _ = now.latest(other.input)
    :age => _ = now.age(other.input)
    :is_lost => _ = now.is_lost(other.input)
    :set => now.set(other.output, 1)
    :is_due => _ = now.is_due(timer)
  }
}

fn run_trespasser(how: Trespass) {
  var design = IntDesign.new()
  other = add_multiplier(edit design, 2)
  other_timer = design.timer(design.component("clock", 0), 1ms)
  intruder = design.component("intruder", 0)
  tick = design.timer(intruder, 1ms)
  design.reaction(intruder, "pry", trespass(_, _, how, other, other_timer), timers: [tick])
  var runtime = design.start()
  runtime.run(0s, _ => {})
}

test "a reaction can't get round the schedule by using another component's ports" {
  how = each(Trespass.all)
  if how == :nothing {
    expect run_trespasser(how) succeeds
  } else {
    expect is_refused(() => run_trespasser(how))
  }
}

test "an input of another design is refused, if it would pass for another component's" {
  var design = IntDesign.new(), other_design = IntDesign.new()
  (first, second) = (design.component("first", 0), design.component("second", 0))
  _ = design.input(second, "in")
  stranger = add_multiplier(edit other_design, 2)
  expect is_refused(() => {
    var changed = copy design
    changed.reaction(first, "pry", multiply(_, _, stranger, 2), inputs: [stranger.input])
  })
}

// The stranger's output has the number of the design's own sensor, which wakes an earlier level.
fn run_with_strange_output() {
  var design = IntDesign.new(), other_design = IntDesign.new()
  sensor = design.sensor()
  stage = add_multiplier(edit design, 2)
  last = design.component("last", 0)
  input = design.input(last, "in")
  design.connect(sensor, stage.input)
  design.connect(stage.output, input)

  _ = other_design.component("first", 0)
  stranger = other_design.output(other_design.component("second", 0), "out")
  design.reaction(last, "send", send_one(_, _, stranger), inputs: [input])
  var runtime = design.start()
  runtime.inject(sensor, 0s, 1)
  runtime.run(0s, _ => {})
}

test "not even an output of another design can start a reaction twice in an instant" {
  expect is_refused(run_with_strange_output)
}

fn relay(edit _state: Int, edit now: Instant<Int>, stage: Stage) {
  now.set(stage.output, now.get(stage.input) else -1)
}

fn only_output_of_a_design() -> Output {
  var design = IntDesign.new()
  design.output(design.component("only", 0), "out")
}

test "an output of another design can't pass for a sensor" {
  var design = IntDesign.new()
  (a, b, sensor) = (design.component("a", 0), design.component("b", 0), design.sensor())
  stage = Stage { input: design.input(b, "in"), output: design.output(b, "out") }
  design.connect(sensor, stage.input)
  design.connect(stage.output, design.actuator("gate"))
  stray = only_output_of_a_design()
  design.reaction(a, "send", send_one(_, _, stray), timers: [design.timer(a, none)])
  design.reaction(b, "relay", relay(_, _, stage), timers: [design.timer(b, none)])
  expect_refused_in_silence(design, threads: each(1, 2))
}

test "an input of another design can't read another component's" {
  var design = IntDesign.new(), other = IntDesign.new()
  _ = other.component("first", 0)
  stray = other.input(other.component("second", 0), "in")

  (c, b, a) = (design.component("c", 0), design.component("b", 0), design.component("a", 0))
  (input, output) = (design.input(a, "in"), design.output(c, "out"))
  stage = Stage { input: stray, output: design.output(b, "out") }
  design.connect(output, input)
  design.connect(stage.output, design.actuator("gate"))
  design.reaction(c, "send", send_one(_, _, output), timers: [design.timer(c, none)])
  design.reaction(b, "relay", relay(_, _, stage), timers: [design.timer(b, none)])
  expect_refused_in_silence(design, threads: each(1, 2))
}

test "designs that are built alike share their handles" {
  var design = IntDesign.new()
  only = design.component("only", 0)
  design.connect(design.output(only, "out"), design.actuator("gate"))
  stray = only_output_of_a_design()
  design.reaction(only, "send", send_one(_, _, stray), timers: [design.timer(only, none)])
  var runtime = design.start(threads: each(1, 2))
  expect commands_in(events_through(edit runtime, 0s)) == [(0s, 1)]
}

// The rest draws two designs, and tries each handle of one in the other. A handle fits if it equals
// one of that design's own.

type Owner = Int where 0 <= it < 3
type Part = input(Owner) | output(Owner) | timer(Owner) | reaction(Owner) | sensor | delayed_sensor
type Parts = List<Part> where it.size <= 8
data Plan { last_component: Owner, parts: Parts }

data Ports {
  component: Component,
  inputs: List<Input> = [],
  outputs: List<Output> = [],
  timers: List<Timer> = [],
}

data Built {
  design: IntDesign,
  owners: List<Ports>,
  sensors: List<Sensor> = [],
  actuators: List<Actuator> = [],
  reactions: List<Reaction> = [],
}

fn Plan.built(self) -> Built {
  var design = IntDesign.new()
  owners = List.filled_by(@last_component + 1, _ => Ports { component: design.component("c", 0) })
  var built = Built { design, owners }
  for part in @parts { built.add(part) }

  // Equal timers are one part, so each component is given both kinds.
  for edit ports in built.owners {
    for period in [none, some(1ms)] {
      ports.timers.push(built.design.timer(ports.component, period))
    }
  }

  built
}

fn Built.add(edit self, part: Part) {
  owner = match part {
    :input(k) | :output(k) | :timer(k) | :reaction(k) => k % @owners.size
    :sensor | :delayed_sensor => 0
  }

  edit ports = @owners[owner]
  match part {
    :input(_) => ports.inputs.push(@design.input(ports.component, "in"))
    :output(_) => ports.outputs.push(@design.output(ports.component, "out"))
    :timer(_) => ports.timers.push(@design.timer(ports.component, 1ms))
    :reaction(_) => {
      timers = [@design.timer(ports.component, none)]
      @reactions.push(@design.reaction(ports.component, "idle", idle, [], timers))
    }
    :sensor => @sensors.push(@design.sensor())
    :delayed_sensor => {
      (sensor, actuator) = (@design.sensor(), @design.actuator("gate"))
      @design.connect(sensor, actuator, 1ms)
      @sensors.push(sensor)
      @actuators.push(actuator)
    }
  }
}

type Use = get(Input) | latest(Input) | age(Input) | is_lost(Input) | set(Output) | is_due(Timer)

fn use_handle(edit _state: Int, edit now: Instant<Int>, how: Use) {
  match how {
    :get(input) => _ = now.get(input)
    :latest(input) => _ = now.latest(input)
    :age(input) => _ = now.age(input)
    :is_lost(input) => _ = now.is_lost(input)
    :set(output) => now.set(output, 7)
    :is_due(timer) => _ = now.is_due(timer)
  }
}

// Each component runs a heavy reaction, so that their level is shared out on several threads.
fn Built.expect_use(self, user: Ports, how: Use, fits: Bool) {
  var design = copy @design
  for ports in @owners {
    timers = [design.timer(ports.component, none)]
    if ports.component == user.component {
      design.reaction(ports.component, "use", use_handle(_, _, how), [], timers)
    } else {
      design.reaction(ports.component, "idle", idle, [], timers)
    }
  }

  for threads in [1, 2] {
    expect fits != is_refused(() => {
      var runtime = design.start(threads)
      runtime.run(0s, _ => {})
    })
  }
}

test "on any number of threads, a reaction can use just the handles that fit its component" (
  own: Plan,
  other: Plan,
  user: Owner,
) {
  (built, strays) = (own.built(), other.built())
  ports = built.owners[user % built.owners.size]
  for stray in strays.owners {
    for input in stray.inputs {
      for how in [Use.get(input), :latest(input), :age(input), :is_lost(input)] {
        built.expect_use(ports, how, fits: ports.inputs.has(input))
      }
    }

    for output in stray.outputs {
      built.expect_use(ports, :set(output), fits: ports.outputs.has(output))
    }

    for timer in stray.timers {
      built.expect_use(ports, :is_due(timer), fits: ports.timers.has(timer))
    }
  }
}

// A call that fits may still fail, as a second connection does.
fn Built.expect_call<E: Copy>(self, fits: Bool, call: concurrent fn(edit IntDesign) fails E) {
  expect fits != is_refused(() => {
    var design = copy @design
    call(edit design) catch _ {}
  })
}

test "a design takes just the components, ports and timers that fit it" (own: Plan, other: Plan) {
  (built, strays) = (own.built(), other.built())
  first = built.owners[0]
  for stray in strays.owners {
    owner = stray.component
    fits = built.owners.any(ports => ports.component == owner)
    built.expect_call(fits, (edit design) => { _ = design.input(owner, "in") })
    built.expect_call(fits, (edit design) => { _ = design.output(owner, "out") })
    built.expect_call(fits, (edit design) => { _ = design.timer(owner, none) })
    built.expect_call(fits, (edit design) => { _ = design.start().state(owner) })

    for input in stray.inputs {
      built.expect_call(first.inputs.has(input), (edit design) => {
        design.reaction(first.component, "idle", idle, inputs: [input])
      })

      built.expect_call(first.inputs.has(input), (edit design) => {
        design.reaction(first.component, "idle", idle, losses: [input])
      })

      built.expect_call(built.owners.any(ports => ports.inputs.has(input)), (edit design) => {
        design.connect(design.sensor(), input)
      })
    }

    for output in stray.outputs {
      built.expect_call(built.owners.any(ports => ports.outputs.has(output)), (edit design) => {
        design.connect(output, design.actuator("gate"))
      })
    }

    for timer in stray.timers {
      built.expect_call(
        fits and built.owners.any(ports => ports.timers.has(timer)),
        (edit design) => { design.reaction(owner, "idle", idle, timers: [timer]) },
      )
    }
  }
}

test "the same goes for sensors, actuators and reactions" (own: Plan, other: Plan) {
  (built, strays) = (own.built(), other.built())
  for sensor in strays.sensors {
    fits = built.sensors.has(sensor)
    built.expect_call(fits, (edit design) => design.connect(sensor, design.actuator("gate")))
    built.expect_call(fits, (edit design) => {
      var runtime = design.start()
      runtime.inject(sensor, 0s, 1)
    })

    built.expect_call(fits, (edit design) => {
      var runtime = design.start()
      runtime.inject_failure(sensor, 0s)
    })

    for is_closed in [false, true] {
      for call in InboxCall.all {
        built.expect_call(fits, (edit design) => call_inbox(design, call, sensor, is_closed))
      }
    }
  }

  for actuator in strays.actuators {
    fits = built.actuators.has(actuator)
    built.expect_call(fits, (edit design) => design.connect(design.sensor(), actuator))
    built.expect_call(fits, (edit design) => { _ = design.actuator_name(actuator) })
  }

  for reaction in strays.reactions {
    fits = built.reactions.has(reaction)
    built.expect_call(fits, (edit design) => design.set_deadline(reaction, 1ms, idle))
    built.expect_call(fits, (edit design) => { _ = design.reaction_name(reaction) })
  }
}

type InboxCall = inject | inject_now | inject_failure | promise

fn call_inbox(design: IntDesign, call: InboxCall, sensor: Sensor, is_closed: Bool) {
  with Sensors = design.start().inbox(patience: 0s) {
    if is_closed { Sensors.close() }
    match call {
      :inject => Sensors.inject(sensor, 0s, 1)
      :inject_now => _ = Sensors.inject_now(sensor, 1)
      :inject_failure => _ = Sensors.inject_failure(sensor)
      :promise => Sensors.promise(sensor, 0s)
    }
  }
}
