// What reactions see of a sensor's loss, and which reactions it may start.

import reactor { Command, Design, Event, Input, Link, Miss, Notice, Reading }
import ./helpers/designs { Diary, Sight, idle, look, send_one }

type Watcher = Design<Diary, Int>

type Trigger = timer | values | losses | all_three

// A sensor with a timeout of 30 ms feeds one input directly, and another with a delay of 5 ms. Its
// readings' values are their stamps in milliseconds.
fn diary_of(trigger: Trigger) -> Diary {
  var design = Watcher.new()
  (watcher, sensor) = (design.component("watcher", Map()), design.sensor(30ms))
  both: List<Input> = [design.input(watcher, "a"), design.input(watcher, "b")]
  design.connect(sensor, both[0])
  design.connect(sensor, both[1], 5ms)
  body = look(_, _, copy both)
  timers = [design.timer(watcher, 5ms)]
  match trigger {
    :timer => design.reaction(watcher, "look", body, timers: timers)
    :values => design.reaction(watcher, "look", body, inputs: both)
    :losses => design.reaction(watcher, "look", body, losses: both)
    :all_three => design.reaction(watcher, "look", body, both, timers, losses: both)
  }

  var runtime = design.start()
  for ms in [10, 40, 100] { runtime.inject(sensor, ms * 1ms, ms) }
  runtime.run(200ms, _ => {})
  runtime.state(watcher)
}

test "an input is lost from its loss's arrival until its next value's, and keeps its latest" {
  diary = diary_of(:timer)
  unheard = Sight { is_lost: false, age: none, latest: none }
  expect diary[5ms] == [unheard, unheard]
  expect diary[70ms] == [
    Sight { is_lost: true, age: 30ms, latest: 40 },
    Sight { is_lost: false, age: 25ms, latest: 40 },
  ]

  expect diary[75ms][1] == Sight { is_lost: true, age: 30ms, latest: 40 }
  expect diary[100ms] == [
    Sight { is_lost: false, age: 0ms, value: 100, latest: 100 },
    Sight { is_lost: true, age: 55ms, latest: 40 },
  ]

  expect diary[105ms].all(sight => not sight.is_lost)
}

test "a loss doesn't start a reaction that waits for values" {
  expect diary_of(:values).keys() == [10ms, 15ms, 40ms, 45ms, 100ms, 105ms]
}

test "a loss sends no command, and nothing of it is left due at an actuator" {
  var design = Watcher.new()
  design.connect(design.sensor(30ms), design.actuator("dial"), each(0ms, 5ms))
  var runtime = design.start()
  runtime.run(30ms, event => expect event is :lost(_))
  expect runtime.next_time() is none
}

test "a loss starts a reaction after its connection's delay" {
  expect diary_of(:losses).keys() == [70ms, 75ms, 130ms, 135ms]
}

test "a reaction that's started by a loss and a timer at once runs once" {
  expect diary_of(:all_three) == diary_of(:timer)
}

test "losses and returns come after the readings and before the misses, in their sensors' order" {
  var design = Watcher.new()
  (p, q, r) = (design.sensor(30ms), design.sensor(10ms), design.sensor(30ms))
  guard = design.component("guard", Map())
  [from_p, from_q, from_r] = [p, q, r].map(sensor => {
    input = design.input(guard, "in")
    design.connect(sensor, input)
    input
  }) else panic("there are three")

  (output, actuator) = (design.output(guard, "out"), design.actuator("gate"))
  reaction = design.reaction(guard, "watch", idle, inputs: [from_q], losses: [from_p, from_r])
  design.set_deadline(reaction, 1ms, send_one(_, _, output))
  design.connect(output, actuator)
  design.connect(p, design.actuator("dial"))

  var runtime = design.start(), events = List<Event<Int>>()
  runtime.inject(q, 30ms, 7)
  runtime.run_with_deadlines(30ms, _ => true, event => events.push(event))
  expect events == [
    :lost(Notice { at: 10ms, sensor: q }),
    :reading(Reading { at: 30ms, sensor: q, value: 7 }),
    :lost(Notice { at: 30ms, sensor: p }),
    :returned(Notice { at: 30ms, sensor: q }),
    :lost(Notice { at: 30ms, sensor: r }),
    :miss(Miss { at: 30ms, reaction }),
    :command(Command { at: 30ms, actuator, value: 1 }),
  ]
}

// What an input is connected to, if it isn't a sensor with a timeout.
type Feed = sensor | output | nothing

// Unless it's fed by nothing, "governor.hz" has one value, at 5 ms.
test "a design is refused if a reaction is started by a loss that can't happen" {
  feed = each(Feed.all)
  var design = Watcher.new()
  (governor, turbine) = (design.component("governor", Map()), design.component("turbine", Map()))
  (hz, sensor, output) =
    (design.input(governor, "hz"), design.sensor(), design.output(turbine, "hz"))
  design.reaction(turbine, "turn", send_one(_, _, output), timers: [
    design.timer(turbine, none, 5ms),
  ])
  design.reaction(governor, "look", look(_, _, [hz]), timers: [design.timer(governor, 1h)])
  match feed {
    :sensor => design.connect(sensor, hz)
    :output => design.connect(output, hz)
    :nothing => {}
  }

  var runtime = design.start()
  runtime.inject(sensor, 5ms, 1)
  runtime.run(1h, _ => {})
  [sight] = runtime.state(governor)[1h] else panic("it has one input")
  expect not sight.is_lost and sight.age == if feed == :nothing { none } else { some(1h - 5ms) }

  design.reaction(governor, "play_safe", idle, losses: [hz])
  expect design.start() fails :never_lost("governor.hz")
  expect design.levels() fails :never_lost("governor.hz")
  expect design.replay([], 1s, emit: _ => {}) fails reactor.DesignError.never_lost("governor.hz")

  design.connect(output, design.input(turbine, "echo"))
  expect design.start() fails :undelayed_loop([Link { from: "turbine.hz", to: "turbine.echo" }])
}

test "the refusal names the first such input that was added" {
  var design = Watcher.new()
  governor = design.component("governor", Map())
  _ = design.input(governor, "unused")
  [fine, hz, kw] =
    ["fine", "hz", "kw"].map(name => design.input(governor, name)) else panic("there are three")
  design.reaction(governor, "first", idle, losses: [kw, fine])
  design.reaction(governor, "second", idle, losses: [kw, hz])
  design.connect(design.sensor(30ms), fine, 5ms)
  var shown = ""
  _ = design.start() catch refusal { shown = "{refusal}" }
  expect shown
    == "the loss of governor.hz starts a reaction, but it isn't connected to a sensor with a timeout"
}
