// What reactions see of a sensor's loss.

import reactor { Component, Design, Input, Instant }

// What a reaction saw of one input.
data Sight { is_lost: Bool, age: Duration?, value: Int? = none, latest: Int? }
type Diary = Map<Duration, List<Sight>>
type Watcher = Design<Diary, Int>

fn look(edit diary: Diary, edit now: Instant<Int>, inputs: [Input]) {
  expect not diary.has(now.time())
  diary[now.time()] = inputs.map(input => Sight {
    is_lost: now.is_lost(input),
    age: now.age(input),
    value: now.get(input),
    latest: now.latest(input),
  })
}

type Trigger = timer | values

// A sensor with a timeout of 30 ms feeds one input directly, and another with a delay of 5 ms. Its
// readings' values are their stamps in milliseconds.
fn diary_of(trigger: Trigger) -> Diary {
  var design = Watcher.new()
  (watcher, sensor) = (design.component("watcher", Map()), design.sensor(30ms))
  both: List<Input> = [design.input(watcher, "a"), design.input(watcher, "b")]
  design.connect(sensor, both[0])
  design.connect(sensor, both[1], 5ms)
  body = look(_, _, copy both)
  match trigger {
    :timer => design.reaction(watcher, "look", body, timers: [design.timer(watcher, 5ms)])
    :values => design.reaction(watcher, "look", body, inputs: both)
  }

  var runtime = design.start()
  for ms in [10, 40, 100] { runtime.inject(sensor, ms * 1ms, ms) }
  runtime.run(200ms, _ => {})
  runtime.state(watcher)
}

test "an input is lost from its loss's arrival until its next value's, and keeps its latest" {
  diary = diary_of(:timer)
  unheard = Sight { is_lost: false, age: none, latest: none }
  expect diary[5ms] == [unheard, unheard]
  expect diary[70ms] == [
    Sight { is_lost: true, age: 30ms, latest: 40 },
    Sight { is_lost: false, age: 25ms, latest: 40 },
  ]

  expect diary[75ms][1] == Sight { is_lost: true, age: 30ms, latest: 40 }
  expect diary[100ms] == [
    Sight { is_lost: false, age: 0ms, value: 100, latest: 100 },
    Sight { is_lost: true, age: 55ms, latest: 40 },
  ]

  expect diary[105ms].all(sight => not sight.is_lost)
}

test "a loss doesn't start a reaction that waits for values" {
  expect diary_of(:values).keys() == [10ms, 15ms, 40ms, 45ms, 100ms, 105ms]
}

test "a loss sends no command, and nothing of it is left due at an actuator" {
  var design = Watcher.new()
  design.connect(design.sensor(30ms), design.actuator("dial"), each(0ms, 5ms))
  var runtime = design.start()
  runtime.run(30ms, event => expect event is :lost(_))
  expect runtime.next_time() is none
}
