// Running a design, one instant after another. Nothing here reads a clock or waits.

part of reactor

// What a run reports. Within an instant, readings come in the order that their sensors were added,
// then failures, losses and returns by sensor too, then misses level by level, and then commands in
// the order of their actuators. A failure comes just before the loss that it causes, if any.
pub type Event<Value> =
  | reading(Reading<Value>)
  | failed(Notice)
  | lost(Notice)
  | returned(Notice)
  | miss(Miss)
  | command(Command<Value>)

pub data Reading<Value> { at: Duration, sensor: Sensor, value: Value }
pub data Notice { at: Duration, sensor: Sensor }
pub data Miss { at: Duration, reaction: Reaction }
pub data Command<Value> { at: Duration, actuator: Actuator, value: Value }

// A reaction that has a deadline, and is about to start.
pub data Due { at: Duration, reaction: Reaction, deadline: Duration }

pub type Refusal = gate.Refusal

pub type Runtime<State: Owned + Copy, Value: Owned + Copy> {
  schedule: Schedule<State, Value>,
  threads: Size,
  judge_together: Bool,
  states: List<State>,
  signals: Signals<Value>,
  agenda: Agenda<Value>,
  gate: Gate,
  next_report: Size? = none,           // The first block that has an event to emit
  started: Turns = proof_only([]),     // The reactions that have started at the latest instant
  rounds: Map<InboxId, Size> = Map(),  // How many it has served of each inbox

  // Scratch space for one level, which is kept so that it needn't be allocated each time.
  batch: List<u32> = [],
  loads: List<waves.Load> = [],
  cuts: List<Size> = [],
  bounds: List<Int> = [],
  outcomes: List<Outcome<Value>> = [],  // One for each share
}
  // Nothing that's queued is ever left behind, and time never runs backward.
  claim @agenda.earliest() > @gate.sealed
  claim every method { @gate.sealed >= old @gate.sealed }

  // Its schedule never changes, and an instant's reactions start in order.
  claim every pub method {
    identical(@schedule, old @schedule)
      and if @schedule.are_in_order(old @started) { @schedule.are_in_order(@started) }
  }

// Returns a runtime at time zero, which shares each level among at most `threads` threads. A design
// can be started any number of times.
//
// Wherever a reaction can be late, those with deadlines run one after another, and each starts as
// soon as it has been judged. With `judge_together` they run side by side instead. Each thread then
// needs a free core, or a reaction can start late with no fallback and no miss. README.md says when
// it won't get one.
pub fn Design.start(self, threads: Size = 1, judge_together: Bool = false) -> Runtime<State, Value>
    fails DesignError {
  require threads >= 1

  claim if succeeds {
    @is_scheduled_by(result.schedule, threads)
      and result.threads == threads
      and result.judge_together == judge_together
      and result.started == []
  }

  // It watches each sensor that has a timeout from time zero, and no other.
  claim if succeeds {
    @is_watched_by(result.agenda)
      and result.gate.timeouts == @timeouts.map(timeout => timeout?.length)
  }

  // Just the designs that have a loop, or wait for a loss in vain, are refused.
  claim fails == @is_faulty()

  (schedule, signals, agenda) = @schedule(threads)
  states = @components.map(component => component.state)
  Runtime { schedule, threads, judge_together, states, signals, agenda, gate: @new_gate() }
}

fn Design.new_gate(self) -> Gate { Gate.new(@timeouts.map(timeout => timeout?.length)) }

pub fn Runtime.state(self, component: Component) -> read State {
  check_handle(component.id < @states.size)
  @states[component.id]
}

// Queues a reading for its instant. Each sensor's stamps have to rise, and be later than what has
// already run.
pub fn Runtime.inject(edit self, sensor: Sensor, at: Duration, take value: Value) fails Refusal {
  // It's queued for its own stamp, or else refused, and only for a good reason.
  spec queued = old @agenda.readings_of(sensor.id)
  claim succeeds == (at.micros() > max(old @gate.sealed, old @gate.promised[sensor.id]))
  claim if succeeds {
    identical(@agenda.readings_of(sensor.id), queued + [Arrival { at: at.micros(), item: value }])
  } else {
    identical(self, old self)
  }

  claim every other: Size {
    other == sensor.id or identical(@agenda.readings_of(other), old @agenda.readings_of(other))
  }

  check_handle(sensor.id < @gate.promised.size)
  @gate.admit(sensor.id, at.micros())
  @agenda.add_reading(sensor.id, at.micros(), value)
}

// Queues a failure of a sensor that has a timeout, which is then lost from `at` until its next
// reading. The stamp has to be one that a reading could have, and the next has to be later.
pub fn Runtime.inject_failure(edit self, sensor: Sensor, at: Duration) fails Refusal {
  // It's queued for its own stamp, or else refused, and only for a good reason.
  claim succeeds
    == (@gate.timeouts[sensor.id] is not none
      and at.micros() > max(old @gate.sealed, old @gate.promised[sensor.id]))
  claim if fails { identical(self, old self) }
  claim every other: Size {
    every time: Int {
      @agenda.fails_at(other, time)
        == (old @agenda.fails_at(other, time)
          or (succeeds and other == sensor.id and time == at.micros()))
    }
  }

  claim every other: Size {
    identical(@agenda.readings_of(other), old @agenda.readings_of(other))
  }

  check_handle(sensor.id < @gate.promised.size)
  @gate.admit_failure(sensor.id, at.micros())
  @agenda.add_failure(sensor.id, at.micros())
}

// Returns the next time at which anything is due, as far as the readings so far show. While an
// instant still has events to report, it's that instant's.
pub fn Runtime.next_time(self) -> Duration? {
  if @owes_events() { return @finished_through() }
  @agenda.next_time().map(at => at * 1us)
}

fn Runtime.owes_events(self) -> Bool { @next_report is not none }

// Every instant up to this time has run, and none after it. It's negative before the first run.
pub fn Runtime.finished_through(self) -> Duration { @gate.sealed * 1us }

// Runs every instant up to and including `through`, as fast as it can, and passes each one's events
// to `emit` once it's over. If `emit` fails, the next run begins by offering it that event again.
// No reaction is ever late in such a run, so those with deadlines run side by side too.
pub fn Runtime.run<State: Owned + Copy, Value: Owned + Copy, E>(
  edit self,
  through: Duration,
  emit: fn(Event<Value>) fails E,
) fails E {
  // A caller that runs until nothing is due loses no event.
  claim if fails { @next_time() == @finished_through() }

  @run_through(through, judge_together: true, _ => false, emit)
}

// Like `run`, but asks `is_late` before each reaction that has a deadline. That's the only way for
// physical time to affect a run, and each answer of true is reported as a miss.
pub fn Runtime.run_with_deadlines<State: Owned + Copy, Value: Owned + Copy, E>(
  edit self,
  through: Duration,
  is_late: fn(Due) -> Bool,
  emit: fn(Event<Value>) fails E,
) fails E {
  // It gets as far as `through`, and no further.
  spec end = max(old @gate.sealed, through.micros())
  claim if succeeds { @gate.sealed == end } else { @gate.sealed <= end }

  // A caller that runs until nothing is due loses no event.
  claim if fails { @next_time() == @finished_through() }

  @run_through(through, @judge_together, is_late, emit)
}

fn Runtime.run_through<State: Owned + Copy, Value: Owned + Copy, E>(
  edit self,
  through: Duration,
  judge_together: Bool,
  is_late: fn(Due) -> Bool,
  emit: fn(Event<Value>) fails E,
) fails E {
  claim if fails { @next_time() == @finished_through() }

  loop {
    @report(emit)
    at = @agenda.next_time() else break
    if at > through.micros() { break }
    @run_instant(at, judge_together, is_late)
  }

  @gate.seal(through.micros())
}

inline fn Runtime.run_instant(edit self, at: Int, judge_together: Bool, is_late: fn(Due) -> Bool) {
  proved require @agenda.next_time() == at

  // No instant is run twice, and within one, no reaction starts twice or out of turn.
  claim old @gate.sealed < at and @gate.sealed == at
  claim @schedule.are_in_order(@started)

  @started = proof_only([])
  @gate.seal(at)
  @agenda.take_next((signal, take value) => @signals.raise(@schedule.wakes, signal, at, value))

  // A job only wakes jobs of later blocks, so one pass from the front finds them all.
  var next = @signals.ready.first(0)
  while next is some(block) and block < @schedule.first_reading_block {
    invariant @gate.sealed == at and @schedule.rise_to(@started, next)

    next = if block >= @schedule.blocks.size {
      @postpone(block, at)
      @signals.ready.first(block + 1)
    } else if @schedule.blocks[block].may_be_shared {
      @run_shared_level(block, at, judge_together, is_late)
    } else {
      @run_here(block, at, is_late)
    }
  }

  @next_report = next
}

// What that order means for a runtime that a design has started. In an instant, no reaction starts
// twice, or as both its body and its fallback, or before one that it has to follow. Nor does it
// share a level with that one, so they never run side by side.
pub proof fn reactions_follow_their_feeders<State: Owned + Copy, Value: Owned + Copy>(
  design: Design<State, Value>,
  runtime: Runtime<State, Value>,
) {
  require design.is_scheduled_by(runtime.schedule, runtime.threads),
    runtime.schedule.are_in_order(runtime.started)

  spec (teams, turns) = (runtime.schedule.teams, runtime.started)
  claim every j in 0..turns.size {
    every i in 0..j {
      if reaction_at(teams, turns[i]) is some(earlier)
          and reaction_at(teams, turns[j]) is some(later) {
        earlier != later
          and not design.must_precede(later, earlier)
          and if design.must_precede(earlier, later) {
            teams[turns[i] / 64].level_end <= turns[j] / 64
          }
      }
    }
  }
}

spec fn reaction_at(teams: [Team], turn: Int) -> u32? {
  if turn < 0 { return none }
  (try teams.get(turn / 64)).reactions.get(turn % 64)
}

// Sends values and losses down the delayed connections of one block.
inline fn Runtime.postpone(edit self, block: Size, at: Int) {
  proved require at == @gate.sealed

  delays = @schedule.delays[(block - @schedule.blocks.size) * 64..]
  @signals.ready.drain(block, position => {
    Postponement { source, lane, length, signal } = delays[position]
    @agenda.send(lane, at + length, signal, @signals.slots[source].value)
  })
}

// Emits the events of the last instant that ran. They're made straight from its signals, and any
// that `emit` hasn't accepted stay in the ready set.
inline fn Runtime.report<State: Owned + Copy, Value: Owned + Copy, E>(
  edit self,
  emit: fn(Event<Value>) fails E,
) fails E {
  at = @gate.sealed * 1us
  while @next_report is some(block) {
    if block >= @schedule.first_command_block {
      first = (block - @schedule.first_command_block) * 64
      @signals.ready.drain(block, position => {
        actuator = Actuator { id: u32(first + position) }
        value = value_in(@signals.slots, @schedule.actuator_signals[actuator.id])
        emit(:command(Command { at, actuator, value }))
      })
    } else if block >= @schedule.first_miss_block {
      first = (block - @schedule.first_miss_block) * 64
      @signals.ready.drain(block, position => {
        emit(:miss(Miss { at, reaction: @schedule.deadlines[first + position].reaction }))
      })
    } else if block >= @schedule.first_notice_block {
      first = (block - @schedule.first_notice_block) * 64
      @signals.ready.drain(block, position => { emit(notice_event<Value>(first + position, at)) })
    } else {
      first = (block - @schedule.first_reading_block) * 64
      @signals.ready.drain(block, position => {
        sensor = Sensor { id: u32(first + position) }
        value = value_in(@signals.slots, @schedule.sensor_signals[sensor.id])
        emit(:reading(Reading { at, sensor, value }))
      })
    }

    @next_report = @signals.ready.first(block)
  }
}

inline fn value_in<Value: Copy>(slots: [Slot<Value>], signal: u32) -> Value {
  slots[signal].value else panic("a reading or a command has a value")
}
