// The order of a design's reactions, and which designs are refused.

import reactor { Link }
import ./helpers/designs { IntDesign, Stage, idle }

fn add_stage(edit design: IntDesign, name: Str, reactions: [Str] = ["run"]) -> Stage {
  component = design.component(name, 0)
  input = design.input(component, "in")
  for reaction in reactions { design.reaction(component, reaction, idle, inputs: [input]) }

  Stage { input, output: design.output(component, "out") }
}

test "reactions come after all of their feeders', whatever order they were declared in" {
  var design = IntDesign.new()
  valve = add_stage(edit design, "valve")
  alarm = add_stage(edit design, "alarm")
  filter = add_stage(edit design, "filter", ["smooth", "limit"])
  design.connect(filter.output, valve.input)
  design.connect(filter.output, alarm.input)
  expect design.levels() == [["filter.smooth"], ["filter.limit"], ["valve.run", "alarm.run"]]
}

test "a loop with no delay is refused, and shown in the direction of its connections" {
  var design = IntDesign.new()
  meter = add_stage(edit design, "meter")
  turbine = add_stage(edit design, "turbine")
  governor = add_stage(edit design, "governor")
  heater = add_stage(edit design, "heater")
  design.connect(turbine.output, meter.input)
  design.connect(turbine.output, governor.input)
  design.connect(governor.output, heater.input)
  design.connect(heater.output, turbine.input)

  var shown = ""
  _ = design.levels() catch e { shown = "{e}" }
  expect shown
    == "a loop of connections has no delay: turbine.out -> governor.in, "
      + "governor.out -> heater.in, heater.out -> turbine.in"
}

test "a component may feed itself only through a delay" {
  delay = each(0s, 1us)
  var design = IntDesign.new()
  echo = add_stage(edit design, "echo")
  design.connect(echo.output, echo.input, delay)
  if delay == 0s {
    expect design.levels() fails :undelayed_loop([Link { from: "echo.out", to: "echo.in" }])
  } else {
    expect design.levels() == [["echo.run"]]
  }
}

test "an actuator can be told by its id or its name" {
  var design = IntDesign.new()
  (gate, brake) = (design.actuator("gate"), design.actuator("brake"))
  expect gate.id == 0 and brake.id == 1 and design.actuator_name(brake) == "brake"
}

test "a second connection to an input or an actuator is refused" {
  var design = IntDesign.new()
  stage = add_stage(edit design, "stage")
  sensor = design.sensor()
  gate = design.actuator("gate")
  design.connect(sensor, stage.input)
  design.connect(stage.output, gate)
  expect design.connect(stage.output, stage.input, 1ms) fails :connected_twice("stage.in")
  expect design.connect(sensor, gate) fails :connected_twice("gate")
}
