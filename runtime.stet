// Running a design, one instant after another. Nothing here reads a clock or waits.

part of reactor

// What a run reports. Within an instant, readings come in the order that their sensors were added,
// then misses level by level, and then commands in the order of their actuators.
pub type Event<Value> = reading(Reading<Value>) | miss(Miss) | command(Command<Value>)
pub data Reading<Value> { at: Duration, sensor: Sensor, value: Value }
pub data Miss { at: Duration, reaction: Reaction }
pub data Command<Value> { at: Duration, actuator: Actuator, value: Value }

// A reaction that has a deadline, and is about to start.
pub data Due { at: Duration, reaction: Reaction, deadline: Duration }

pub type Refusal = gate.Refusal

pub type Runtime<State: Owned + Copy, Value: Owned + Copy> {
  schedule: Schedule<State, Value>,
  threads: Size,
  states: List<State>,
  signals: Signals<Value>,
  agenda: Agenda<Value>,
  gate: Gate,
  unsent: Deque<Event<Value>> = Deque(),

  // Scratch space for one level, which is kept so that it needn't be allocated each time.
  batch: List<u32> = [],
  writes: List<Write<Value>> = [],
  loads: List<waves.Load> = [],
  cuts: List<Size> = [],
  bounds: List<Int> = [],
}

type Signals<Value: Owned + Copy> { slots: List<Slot<Value>>, ready: ReadySet }

// Returns a runtime at time zero, which shares each level among at most `threads` threads. Ask for
// no more than there are free cores, or shares wait for each other after their deadlines were
// judged. A design can be started any number of times.
pub fn Design.start(self, threads: Size = 1) -> Runtime<State, Value> fails DesignError {
  require threads >= 1

  (schedule, agenda) = @schedule()
  signals = Signals {
    slots: List.filled(@signals.size, Slot<Value> {}),
    ready: ReadySet.new(schedule.jobs.size + schedule.exits.size),
  }

  states = @components.map(component => component.state)
  Runtime { schedule, threads, states, signals, agenda, gate: Gate.new(@sensors.size) }
}

pub fn Runtime.state(self, component: Component) -> read State { @states[component.id] }

// Queues a reading for its instant. Each sensor's stamps have to rise, and be later than what has
// already run.
pub fn Runtime.inject(edit self, sensor: Sensor, at: Duration, take value: Value) fails Refusal {
  @gate.admit(sensor.id, at.micros())
  @agenda.send(sensor.id, at.micros(), @schedule.sensor_signals[sensor.id], value)
}

// Returns the next time at which anything is due, as far as the readings so far show.
pub fn Runtime.next_time(self) -> Duration? { @agenda.next_time().map(at => at * 1us) }

// Every instant up to this time has run, and none after it. It's negative before the first run.
pub fn Runtime.finished_through(self) -> Duration { @gate.sealed * 1us }

// Runs every instant up to and including `through`, as fast as it can, and passes each one's events
// to `emit` once it's over. If `emit` fails, the next run begins by offering it that event again.
// No reaction is ever late in such a run.
pub fn Runtime.run<State: Owned + Copy, Value: Owned + Copy, E>(
  edit self,
  through: Duration,
  emit: fn(Event<Value>) fails E,
) fails E {
  @run_with_deadlines(through, _ => false, emit)
}

// Like `run`, but asks `is_late` before each reaction that has a deadline. That's the only way for
// physical time to affect a run, and each answer of true is reported as a miss.
pub fn Runtime.run_with_deadlines<State: Owned + Copy, Value: Owned + Copy, E>(
  edit self,
  through: Duration,
  is_late: fn(Due) -> Bool,
  emit: fn(Event<Value>) fails E,
) fails E {
  loop {
    while @unsent.first() is some(event) {
      emit(event)
      @unsent.pop_front()
    }

    at = @agenda.next_time() else break
    if at > through.micros() { break }
    @run_instant(at, is_late)
  }

  @gate.seal(through.micros())
}

fn Runtime.run_instant(edit self, at: Int, is_late: fn(Due) -> Bool) {
  @gate.seal(at)
  @agenda.take_due(at, (lane, signal, take value) => {
    if lane < @schedule.sensor_signals.size and value is some(reading) {
      @unsent.push_back(:reading(Reading {
        at: at * 1us,
        sensor: Sensor { id: lane },
        value: reading,
      }))
    }

    @signals.raise(@schedule.wakes, signal, at, value)
  })

  // A job only wakes jobs of later levels, so one pass from the front finds them all.
  var done: Size = 0
  while @signals.ready.first(done) is some(first) {
    @batch.clear()
    if first >= @schedule.jobs.size { return @run_exits(at, first) }
    done = @schedule.jobs[first].level_end
    @signals.ready.take_up_to(first, done, edit @batch)
    @run_level(at, is_late)
  }
}

fn Runtime.run_exits(edit self, at: Int, first: Size) {
  @signals.ready.take_up_to(first, @schedule.jobs.size + @schedule.exits.size, edit @batch)
  for index in @batch {
    exit = @schedule.exits[index - @schedule.jobs.size]
    value = @signals.slots[exit.signal].value else panic("only a value wakes an exit")
    match exit.to {
      :actuator(actuator) => @unsent.push_back(:command(Command { at: at * 1us, actuator, value }))
      :later(later) => @agenda.send(later.lane, at + later.length, later.signal, value)
    }
  }
}

inline fn Signals.commit(edit self, wakes: Rows<ready.Group>, at: Int, writes: [Write<Value>]) {
  for write in writes { @raise(wakes, write.signal, at, write.value) }
}

// Makes a signal present at an instant, and wakes the jobs that wait for it.
inline fn Signals.raise(
  edit self,
  wakes: Rows<ready.Group>,
  signal: u32,
  at: Int,
  take value: Value?,
) {
  @slots[signal] = Slot { at, value }
  for group in wakes.row(signal) { @ready.wake(group) }
}
