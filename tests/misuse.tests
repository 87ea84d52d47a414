import reactor { Instant, Timer }
import sim
import tasks
import ./helpers/designs { IntDesign, Stage, add_multiplier, multiply, send_one }

type Trespass = nothing | get | latest | age | is_lost | set | is_due

fn trespass(edit _state: Int, edit now: Instant<Int>, how: Trespass, other: Stage, timer: Timer) {
  match how {
    :nothing => {}
    :get => _ = now.get(other.input)
    :latest => _ = now.latest(other.input)
    :age => _ = now.age(other.input)
    :is_lost => _ = now.is_lost(other.input)
    :set => now.set(other.output, 1)
    :is_due => _ = now.is_due(timer)
  }
}

fn run_trespasser(how: Trespass) {
  var design = IntDesign.new()
  other = add_multiplier(edit design, 2)
  other_timer = design.timer(design.component("clock", 0), 1ms)
  intruder = design.component("intruder", 0)
  tick = design.timer(intruder, 1ms)
  design.reaction(intruder, "pry", trespass(_, _, how, other, other_timer), timers: [tick])
  var runtime = design.start()
  runtime.run(0s, _ => {})
}

test "a reaction can't get round the schedule by using another component's ports" {
  how = each(Trespass.all)
  if how == :nothing {
    expect tasks.isolated(() => run_trespasser(how)) succeeds
  } else {
    sim.allow_panics(1)
    expect tasks.isolated(() => run_trespasser(how)) fails tasks.StopReport { .. }
  }
}

test "an input of another design is refused, if it would pass for another component's" {
  var design = IntDesign.new(), other_design = IntDesign.new()
  (first, second) = (design.component("first", 0), design.component("second", 0))
  _ = design.input(second, "in")
  stranger = add_multiplier(edit other_design, 2)
  sim.allow_panics(1)
  expect tasks.isolated(() => {
    var changed = copy design
    changed.reaction(first, "pry", multiply(_, _, stranger, 2), inputs: [stranger.input])
  }) fails tasks.StopReport { .. }
}

// The stranger's output has the number of the design's own sensor, which wakes an earlier level.
fn run_with_strange_output() {
  var design = IntDesign.new(), other_design = IntDesign.new()
  sensor = design.sensor()
  stage = add_multiplier(edit design, 2)
  last = design.component("last", 0)
  input = design.input(last, "in")
  design.connect(sensor, stage.input)
  design.connect(stage.output, input)

  _ = other_design.component("first", 0)
  stranger = other_design.output(other_design.component("second", 0), "out")
  design.reaction(last, "send", send_one(_, _, stranger), inputs: [input])
  var runtime = design.start()
  runtime.inject(sensor, 0s, 1)
  runtime.run(0s, _ => {})
}

test "not even an output of another design can start a reaction twice in an instant" {
  sim.allow_panics(1)
  expect tasks.isolated(run_with_strange_output) fails tasks.StopReport { .. }
}
