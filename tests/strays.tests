// Handles from another design.

import reactor { Instant, Output }
import runtime as process
import sim
import tasks
import ./helpers { IntDesign, Stage, commands_in, events_through }

locked port Reports = Tally { add, count }

type Tally { events: Int = 0 }

fn Tally.add(edit self) { @events += 1 }
fn Tally.count(self) -> Int { @events }

// Whether something panics, and says that a handle isn't this design's.
fn is_refused<E: Copy>(act: concurrent fn() fails E) -> Bool {
  sim.allow_panics(1)
  tasks.isolated(act) catch tasks.StopReport(_) {
    return process.last_stop() is some(stop) and stop.message.contains("isn't this design's")
  }

  false
}

fn expect_refused_in_silence(design: IntDesign, threads: Size) {
  with Reports = Tally {} {
    expect is_refused(() => {
      var runtime = design.start(threads)
      runtime.run(0s, _ => Reports.add())
    })

    expect Reports.count() == 0
  }
}

fn send_seven(edit _state: Int, edit now: Instant<Int>, output: Output) { now.set(output, 7) }

fn relay(edit _state: Int, edit now: Instant<Int>, stage: Stage) {
  now.set(stage.output, now.get(stage.input) else -1)
}

fn only_output_of_a_design() -> Output {
  var design = IntDesign.new()
  design.output(design.component("only", 0), "out")
}

test "an output of another design can't pass for a sensor" {
  var design = IntDesign.new()
  (a, b, sensor) = (design.component("a", 0), design.component("b", 0), design.sensor())
  stage = Stage { input: design.input(b, "in"), output: design.output(b, "out") }
  design.connect(sensor, stage.input)
  design.connect(stage.output, design.actuator("gate"))
  stray = only_output_of_a_design()
  design.reaction(a, "send", send_seven(_, _, stray), timers: [design.timer(a, none)])
  design.reaction(b, "relay", relay(_, _, stage), timers: [design.timer(b, none)])
  expect_refused_in_silence(design, threads: each(1, 2))
}

test "an input of another design can't read another component's" {
  var design = IntDesign.new(), other = IntDesign.new()
  _ = other.component("first", 0)
  stray = other.input(other.component("second", 0), "in")

  (c, b, a) = (design.component("c", 0), design.component("b", 0), design.component("a", 0))
  (input, output) = (design.input(a, "in"), design.output(c, "out"))
  stage = Stage { input: stray, output: design.output(b, "out") }
  design.connect(output, input)
  design.connect(stage.output, design.actuator("gate"))
  design.reaction(c, "send", send_seven(_, _, output), timers: [design.timer(c, none)])
  design.reaction(b, "relay", relay(_, _, stage), timers: [design.timer(b, none)])
  expect_refused_in_silence(design, threads: each(1, 2))
}

test "designs that are built alike share their handles" {
  var design = IntDesign.new()
  only = design.component("only", 0)
  design.connect(design.output(only, "out"), design.actuator("gate"))
  stray = only_output_of_a_design()
  design.reaction(only, "send", send_seven(_, _, stray), timers: [design.timer(only, none)])
  var runtime = design.start(threads: each(1, 2))
  expect commands_in(events_through(edit runtime, 0s)) == [(0s, 7)]
}
