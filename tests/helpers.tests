// Small components that the tests build their designs from.

import reactor { Design, Event, Input, Instant, Output, Runtime }

pub type IntDesign = Design<Int, Int>

pub data Stage { input: Input, output: Output }

pub fn multiply(edit _state: Int, edit now: Instant<Int>, stage: Stage, factor: Int) {
  if now.get(stage.input) is some(value) { now.set(stage.output, value * factor) }
}

pub fn add_multiplier(edit design: IntDesign, factor: Int) -> Stage {
  component = design.component("times {factor}", 0)
  stage = Stage { input: design.input(component, "in"), output: design.output(component, "out") }
  design.reaction(component, "multiply", multiply(_, _, stage, factor), inputs: [stage.input])
  stage
}

pub fn events_through(edit runtime: Runtime<Int, Int>, through: Duration) -> List<Event<Int>> {
  var events = List<Event<Int>>()
  runtime.run(through, event => events.push(event))
  events
}

// The time and value of each command.
pub fn commands_in(events: [Event<Int>]) -> List<(Duration, Int)> {
  events.filter_map(event => if event is :command(sent) { (sent.at, sent.value) } else { none })
}
