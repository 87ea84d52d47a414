// Declaring components, and wiring them together.

part of reactor

pub type Design<State: Owned + Copy, Value: Owned + Copy> {
  components: List<ComponentEntry<State>> = [],
  reactions: List<ReactionEntry<State, Value>> = [],
  inputs: List<Inlet> = [],
  actuators: List<Inlet> = [],
  sensors: List<u32> = [],        // Each sensor's signal
  timeouts: List<Timeout?> = [],  // One for each sensor
  signals: List<Signal> = [:silent],

  // Equal timers share a signal, as do equal delays of one source, so that a thousand of them cost
  // no more to keep track of than one.
  shared_signals: Map<Signal, u32> = Map(),
}
  // Each component lists just its own reactions, in the order that they were added.
  claim every index, component in @components {
    ready.is_rising(component.reactions) and every id in component.reactions {
      id < @reactions.size and @reactions[id].component == index
    }
  }
  claim every id, reaction in @reactions {
    reaction.component < @components.size
      and any listed in @components[reaction.component].reactions { listed == id }
  }

  // A reaction is only started by its own component's inputs, and by timers.
  claim every reaction in @reactions {
    (every input in reaction.inputs { @inputs.get(input.id)?.component == reaction.component })
      and (every input in reaction.losses {
        @inputs.get(input.id)?.component == reaction.component
      })
      and every timer in reaction.timers { @signals.get(timer.signal) is some(:timer(_)) }
  }

  // A loss is never taken for an output, or for silence.
  claim @timeouts.size == @sensors.size and @signals.get(silent_signal) is some(:silent)
  claim every timeout in @timeouts {
    if timeout is some(it) { @signals.get(it.loss_signal) is some(:notice) }
  }
  claim every input in @inputs {
    @signals.get(input.loss) is some(:silent | :notice | :delayed(_))
  }

  claim every signal, id in @shared_signals { @signals.get(id) == signal }

type ComponentEntry<State> { name: Text, state: State, reactions: List<u32> = [] }

type ReactionEntry<State: Owned + Copy, Value: Owned + Copy> {
  name: Text,
  component: u32,
  body: fn(edit State, edit Instant<Value>),
  inputs: List<Input>,
  timers: List<Timer>,
  losses: List<Input>,
  weight: Weight,
  fallback: Fallback<State, Value>? = none,
}

// Handing work to another thread takes about a microsecond, so a reaction that's quicker than that
// is `light`. A level is only shared out when two heavy ones are ready. Weights never change what a
// reaction sees.
pub type Weight = light | heavy

type Fallback<State: Owned + Copy, Value: Owned + Copy> {
  deadline: Duration,
  body: fn(edit State, edit Instant<Value>),
}

// Where a connection ends: an input, or an actuator, which has no component. Only an input from a
// sensor with a timeout has a signal for its `loss`.
type Inlet { name: Text, component: u32?, signal: u32 = silent_signal, loss: u32 = silent_signal }

// Something that can happen at an instant. A notice is a sensor's failure, loss or return, and has
// no value. Times are in microseconds.
type Signal = silent | output(Outlet) | sensor | notice | timer(Beat) | delayed(Delay)

data Outlet { name: Text, component: u32 }
data Beat { first: Int where it >= 0, period: Period? }
data Delay { source: u32, length: Length }

// What an input reads until it's connected.
const silent_signal: u32 = 0

// A connection, by the names of its ends, such as "governor.demand".
pub data Link { from: Text, to: Text }

pub type DesignError =
  | undelayed_loop(List<Link>)  // Each link ends at the component where the next one starts.
  | connected_twice(Text)
  | never_lost(Text)  // This input's loss starts a reaction, but can't happen.

DesignError is Shown {
  fn text(self) -> Text {
    match self {
      :undelayed_loop(links) => {
        shown = links.map(link => "{link.from} -> {link.to}").join(", ")
        "a loop of connections has no delay: {shown}"
      }
      :connected_twice(name) => "{name} already has a connection"
      :never_lost(name) =>
        "the loss of {name} starts a reaction, but it isn't connected to a sensor with a timeout"
    }
  }
}

pub fn Design.new() -> Design<State, Value> { Design {} }

// Adds a component, which starts in `state`.
pub fn Design.component(edit self, name: Str, take state: State) -> Component {
  @components.push(ComponentEntry { name, state })
  Component { id: u32(@components.size - 1) }
}

pub fn Design.input(edit self, owner: Component, name: Str) -> Input {
  @inputs.push(Inlet { name: @full_name(owner, name), component: owner.id })
  Input { id: u32(@inputs.size - 1) }
}

pub fn Design.output(edit self, owner: Component, name: Str) -> Output {
  signal = @add_signal(:output(Outlet { name: @full_name(owner, name), component: owner.id }))
  Output { signal }
}

// Adds a timer that's due at `first`, and then after each `period`. With no period it's due once.
pub fn Design.timer(edit self, owner: Component, period: Duration?, first: Duration = 0s) -> Timer {
  require first >= 0s, (period else 1us) > 0s

  claim @signals.get(result.signal) is some(:timer(beat))
    and beat.first == first.micros()
    and beat.period == period.map(length => length.micros())

  check_handle(owner.id < @components.size)
  beat = Beat { first: first.micros(), period: period.map(length => length.micros()) }
  Timer { signal: @shared_signal(:timer(beat)), component: owner.id }
}

// Adds a source of stamped readings. With a `timeout`, it's lost that long after its last reading's
// stamp, or after zero, unless it has another by then. It returns at its next reading's stamp.
pub fn Design.sensor(edit self, timeout: Duration? = none) -> Sensor {
  require (timeout else 1us) > 0s

  claim @timeouts.get(result.id) is some(kept)
    and kept?.length == timeout.map(length => length.micros())

  signal = @add_signal(:sensor)
  stored = timeout.map(length => {
    Timeout {
      length: length.micros(),
      failure_signal: @add_signal(:notice),
      loss_signal: @add_signal(:notice),
      return_signal: @add_signal(:notice),
    }
  })

  @sensors.push(signal)
  @timeouts.push(stored)
  Sensor { id: u32(@sensors.size - 1) }
}

// Adds a way out. Each value that reaches it becomes a command.
pub fn Design.actuator(edit self, name: Str) -> Actuator {
  @actuators.push(Inlet { name, component: none })
  Actuator { id: u32(@actuators.size - 1) }
}

// Adds a reaction, which runs once at each instant when any of `inputs` has a value, any of
// `timers` is due, or a loss arrives at any of `losses`. It may read all of its component's inputs,
// and set all of its outputs. A component's reactions run in the order that they were added.
pub fn Design.reaction(
  edit self,
  owner: Component,
  name: Str,
  take body: fn(edit State, edit Instant<Value>),
  inputs: [Input] = [],
  timers: [Timer] = [],
  weight: Weight = :heavy,
  losses: [Input] = [],
) -> ignorable Reaction {
  require inputs.size > 0 or timers.size > 0 or losses.size > 0

  if inputs.any(it => @inputs.get(it.id)?.component != owner.id)
      or losses.any(it => @inputs.get(it.id)?.component != owner.id)
      or timers.any(
        it => it.component != owner.id or @signals.get(it.signal) is not some(:timer(_))
      ) {
    panic("what starts a reaction is another component's, or isn't this design's")
  }

  id = u32(@reactions.size)
  @reactions.push(ReactionEntry {
    name: @full_name(owner, name),
    component: owner.id,
    body,
    inputs: copy inputs,
    timers: copy timers,
    losses: copy losses,
    weight,
  })

  @components[owner.id].reactions.push(id)
  Reaction { id }
}

// Runs `fallback` in place of a reaction whenever that's about to start more than `deadline` after
// its instant's time. A reaction that starts in time is never interrupted.
pub fn Design.set_deadline(
  edit self,
  reaction: Reaction,
  deadline: Duration,
  take fallback: fn(edit State, edit Instant<Value>),
) {
  require deadline >= 0s

  check_handle(reaction.id < @reactions.size)
  @reactions[reaction.id].fallback = Fallback { deadline, body: fallback }
}

// Returns a name such as "governor.regulate".
pub fn Design.reaction_name(self, reaction: Reaction) -> Str {
  check_handle(reaction.id < @reactions.size)
  @reactions[reaction.id].name
}

pub fn Design.actuator_name(self, actuator: Actuator) -> Str {
  check_handle(actuator.id < @actuators.size)
  @actuators[actuator.id].name
}

// What a connection can start at, and what it can end at.
type Start = output(Output) | sensor(Sensor)
type End = input(Input) | actuator(Actuator)

trait Source { as_start(self) -> Start }
trait Destination { as_end(self) -> End }

pub Output is Source {
  fn as_start(self) -> Start { :output(self) }
}

pub Sensor is Source {
  fn as_start(self) -> Start { :sensor(self) }
}

pub Input is Destination {
  fn as_end(self) -> End { :input(self) }
}

pub Actuator is Destination {
  fn as_end(self) -> End { :actuator(self) }
}

// Connects an Output or a Sensor to an Input or an Actuator. Each value arrives `delay` after it
// was sent, and so does a sensor's loss at an input. A source may have many connections, but a
// destination has only one, since nothing would say which of two values wins.
pub fn Design.connect(edit self, from: any Source, to: any Destination, delay: Duration = 0s)
    fails DesignError {
  require delay >= 0s

  // The destination gets the source's own signal, or one that's delayed by just that much.
  claim fails == (old @inlet(to.as_end()).signal != silent_signal)
  claim if fails {
    identical(self, old self)
  } else {
    @is_delayed(@inlet(to.as_end()).signal, @signal_at(from.as_start()), delay)
  }

  // The same goes for a loss, which only an input gets.
  claim if succeeds {
    got = @inlet(to.as_end()).loss
    if from.as_start() is :sensor(sensor)
        and @timeouts.get(sensor.id) is some(some(timeout))
        and to.as_end() is :input(_) {
      @is_delayed(got, timeout.loss_signal, delay)
    } else {
      got == old @inlet(to.as_end()).loss
    }
  }

  (start, end) = (from.as_start(), to.as_end())
  check_handle(@has_start(start) and @has_end(end))
  if @inlet(end).signal != silent_signal { fail :connected_twice(@inlet(end).name) }

  signal = @delayed_signal(@signal_at(start), delay)
  @inlet(end).signal = signal
  if start is :sensor(sensor) and @timeouts[sensor.id] is some(timeout) and end is :input(_) {
    loss = @delayed_signal(timeout.loss_signal, delay)
    @inlet(end).loss = loss
  }
}

spec fn Design.is_delayed(self, got: u32, sent: u32, delay: Duration) -> Bool {
  if delay == 0s { return got == sent }
  @signals.get(got) is some(:delayed(it)) and it.source == sent and it.length == delay.micros()
}

// Returns the reactions' names, level by level. Those in one level may run at the same time.
pub fn Design.levels(self) -> List<List<Text>> fails DesignError {
  @reactions_by_level().map(level => level.map(id => @reactions[id].name))
}

fn Design.has_start(self, start: Start) -> Bool {
  match start {
    :output(output) => @signals.get(output.signal) is some(:output(_))
    :sensor(sensor) => sensor.id < @sensors.size
  }
}

fn Design.has_end(self, end: End) -> Bool {
  match end {
    :input(input) => input.id < @inputs.size
    :actuator(actuator) => actuator.id < @actuators.size
  }
}

fn Design.signal_at(self, start: Start) -> u32 {
  match start {
    :output(output) => output.signal
    :sensor(sensor) => @sensors[sensor.id]
  }
}

fn Design.inlet(self, end: End) -> edit Inlet {
  match end {
    :input(input) => @inputs[input.id]
    :actuator(actuator) => @actuators[actuator.id]
  }
}

fn Design.full_name(self, owner: Component, name: Str) -> Text {
  check_handle(owner.id < @components.size)
  "{@components[owner.id].name}.{name}"
}

fn Design.add_signal(edit self, take signal: Signal) -> u32 {
  @signals.push(signal)
  u32(@signals.size - 1)
}

fn Design.delayed_signal(edit self, source: u32, delay: Duration) -> u32 {
  if delay == 0s { return source }
  @shared_signal(:delayed(Delay { source, length: delay.micros() }))
}

fn Design.shared_signal(edit self, signal: Signal) -> u32 {
  claim @signals.get(result) == signal and (old @signals).is_prefix_of(@signals)

  if @shared_signals.get(signal) is some(id) { return id }
  id = @add_signal(signal)
  @shared_signals[signal] = id
  id
}
