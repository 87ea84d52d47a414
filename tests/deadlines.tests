// Late reactions and their fallbacks.

import reactor { Command, Due, Event, Instant, Miss, Reading }
import ./helpers/designs { IntDesign, Stage }

fn regulate(edit runs: Int, edit now: Instant<Int>, stage: Stage) {
  runs += 1
  now.set(stage.output, now.get(stage.input) else panic("only a reading starts it"))
}

fn shut(edit _runs: Int, edit now: Instant<Int>, stage: Stage) { now.set(stage.output, 0) }

test "a late reaction takes its fallback instead, and the miss is reported" {
  var design = IntDesign.new()
  valve = design.component("valve", 0)
  stage = Stage { input: design.input(valve, "in"), output: design.output(valve, "out") }
  reaction = design.reaction(valve, "regulate", regulate(_, _, stage), inputs: [stage.input])
  design.set_deadline(reaction, 3ms, shut(_, _, stage))
  (sensor, actuator) = (design.sensor(), design.actuator("gate"))
  design.connect(sensor, stage.input)
  design.connect(stage.output, actuator)

  var runtime = design.start(), asked = List<Due>(), events = List<Event<Int>>()
  runtime.inject(sensor, 1ms, 40)
  runtime.inject(sensor, 2ms, 50)
  runtime.run_with_deadlines(
    1s,
    due => {
      asked.push(due)
      due.at == 1ms
    },
    event => events.push(event),
  )

  expect asked
    == [Due { at: 1ms, reaction, deadline: 3ms }, Due { at: 2ms, reaction, deadline: 3ms }]
  expect events == [
    :reading(Reading { at: 1ms, sensor, value: 40 }),
    :miss(Miss { at: 1ms, reaction }),
    :command(Command { at: 1ms, actuator, value: 0 }),
    :reading(Reading { at: 2ms, sensor, value: 50 }),
    :command(Command { at: 2ms, actuator, value: 50 }),
  ]
  expect runtime.state(valve) == 1
}
