// Turns a design into the flat tables that a runtime dispatches from.

part of reactor

// All that an instant has to do is a job, with a bit in one of the ready set's blocks. The
// reactions' blocks come first, level by level, and then those of the delays, which so see only
// final values. The rest are the events to report: readings, notices, misses and then commands.
type Schedule<State: Owned + Copy, Value: Owned + Copy> {
  blocks: List<Block>,  // Just the reactions'
  jobs: List<Job<State, Value>>,
  deadlines: List<Deadline>,
  delays: List<Postponement>,
  first_reading_block: Size,
  first_notice_block: Size,
  first_miss_block: Size,
  first_command_block: Size,
  actuator_signals: List<u32>,
  wakes: Rows<ready.Group>,  // A row for each signal
  taps: List<Tap>,           // One for each input
  loss_signals: List<u32>,   // Likewise. Inside the taps, these make the station 4% more work.
  senders: List<Sender>,     // One for each signal
  sensor_signals: List<u32>,
  is_quiet: List<Bool>,  // Whether nothing but a sensor's own reports could wait for its readings
  teams: ProofOnly<List<Team>>,
}
  claim are_numbered(@blocks, @jobs, @deadlines)

// The signal that an input reads, and the component that may read it.
data Tap { signal: u32, component: u32 }

// What raises a signal: the component whose output it is, or one of two marks. It's a plain number
// so that checking a handle takes one comparison.
type Sender = Int

const by_timer: Sender = -1
const by_runtime: Sender = -2

// Sends each value or loss of `source` down one of the agenda's lanes, to come back as `signal`.
data Postponement { source: u32, lane: u32, length: Length, signal: u32 }

// Also returns the signals and the agenda that a run starts with.
fn Design.schedule(self, threads: Size) -> (Schedule<State, Value>, Signals<Value>, Agenda<Value>)
    fails DesignError {
  claim fails == @is_faulty()
  claim if succeeds { @is_scheduled_by(result.0, threads) }
  claim if succeeds {
    @wakes_only_later_levels(result.0) and @is_truly_quiet(result.0)
  }

  // A run starts with no signal present, and with nothing due before time zero.
  claim if succeeds {
    result.1.agree_with(result.0.wakes)
      and every slot in result.1.slots { slot.at < 0 and slot.value is none }
  }

  claim if succeeds { result.2.earliest() >= 0 and @is_watched_by(result.2) }

  teams = @teams(@reactions_by_level(), threads)
  (blocks, jobs, deadlines) = @jobs_for(teams)
  (agenda, delays) = @agenda_and_delays()
  first_reading_block = blocks.size + delays.size.ceil_div(64)
  notice_signals = @notice_signals()
  first_notice_block = first_reading_block + @sensors.size.ceil_div(64)
  first_miss_block = first_notice_block + notice_signals.size.ceil_div(64)
  first_command_block = first_miss_block + deadlines.size.ceil_div(64)
  actuator_signals = @actuators.map(actuator => actuator.signal)

  var woken = @reactions_woken(teams)
  add_wakes(edit woken, blocks.size, delays.map(delay => delay.source))
  add_wakes(edit woken, first_reading_block, @sensors)
  add_wakes(edit woken, first_notice_block, notice_signals)
  add_wakes(edit woken, first_command_block, actuator_signals)

  signals = Signals {
    slots: woken.map(groups => match groups {
      [group] => Slot<Value> { block: group.block, mask: group.mask }
      else => Slot<Value> { block: no_block, mask: 1 }
    }),
    ready: ReadySet.new(u32(first_command_block + @actuators.size.ceil_div(64))),
  }

  schedule = Schedule {
    blocks,
    jobs,
    deadlines,
    delays,
    first_reading_block,
    first_notice_block,
    first_miss_block,
    first_command_block,
    actuator_signals,
    wakes: Rows.of(woken),
    taps: @inputs.map(input => {
      Tap { signal: input.signal, component: input.component else panic("an input has an owner") }
    }),
    loss_signals: @inputs.map(input => input.loss),
    senders: @signals.map(signal => match signal {
      :output(outlet) => Int(outlet.component)
      :timer(_) => by_timer
      :silent | :sensor | :notice | :delayed(_) => by_runtime
    }),
    sensor_signals: @sensors,
    is_quiet: List.filled_by(@sensors.size, sensor => {
      woken[@sensors[sensor]].size == 1 and not @may_be_lost_soon(sensor)
    }),
    teams: proof_only(teams),
  }

  prove every c: Size { not @feeds(c, c) } by { prove not @is_loop([c]) }
  proof outputs_wake_later_levels(self, schedule)
  proof lone_groups_are_quiet(self, schedule)
  (schedule, signals, agenda)
}

// Whether a sensor could be lost while the report of its last reading was still being put off.
fn Design.may_be_lost_soon(self, sensor: Size) -> Bool {
  @timeouts.get(sensor) is some(some(timeout)) and timeout.length < alarm.quiet_slack
}

// Whether it has a loop, or a reaction that's started by a loss which can't happen.
spec fn Design.is_faulty(self) -> Bool {
  (any path: List<Size> { @is_loop(path) })
    or any input in 0..@inputs.size { @waits_in_vain(input) }
}

spec fn Design.is_scheduled_by(self, schedule: Schedule<State, Value>, threads: Int) -> Bool {
  @is_teamed(schedule.teams)
    and @is_shared_on(schedule.teams, threads)
    and @has_jobs_for(schedule.teams, schedule.blocks, schedule.jobs, schedule.deadlines)
    and @has_wakes(schedule)
    and @has_delays(schedule.delays)
    and @has_owners(schedule.taps, schedule.senders)
    and schedule.loss_signals == @inputs.map(input => input.loss)
}

// The tables that a reaction's handles are checked against say just what the design does.
spec fn Design.has_owners(self, taps: [Tap], senders: [Sender]) -> Bool {
  taps.size == @inputs.size
    and (every id, tap in taps {
      tap.signal == @inputs[id].signal and @inputs[id].component == tap.component
    })
    and senders.size == @signals.size
    and every id, sender in senders {
      (sender == by_timer) == (@signals[id] is :timer(_))
        and if @signals[id] is :output(outlet) { sender == outlet.component } else { sender < 0 }
    }
}

// There's a postponement for each delayed signal, and no other.
spec fn Design.has_delays(self, delays: [Postponement]) -> Bool {
  (every id, signal in @signals {
    signal is not :delayed(_) or any delay in delays { delay.signal == id }
  })
    and every delay in delays {
      @signals.get(delay.signal) is some(:delayed(it))
        and it.source == delay.source
        and it.length == delay.length
    }
}

spec fn Design.is_watched_by(self, agenda: Agenda<Value>) -> Bool {
  opaque

  every sensor, timeout in @timeouts {
    agenda.watch_on(sensor) == timeout.map(it => Watch { timeout: it, heard_at: 0, is_lost: false })
  }
}

fn Design.agenda_and_delays(self) -> (Agenda<Value>, List<Postponement>) {
  claim result.0.earliest() >= 0 and @has_delays(result.1) and @is_watched_by(result.0)

  var agenda = Agenda<Value>.new(@sensors), delays = List<Postponement>()
  var lane_for_delay = Map<Int, u32>()
  for id, signal in @signals {
    match signal {
      :timer(beat) => agenda.add_timer(u32(id), beat.first, beat.period)
      :delayed(Delay { source, length }) => {
        lane = lane_for_delay.get_or_insert_by(length, () => agenda.add_lane())
        delays.push(Postponement { source, lane, length, signal: u32(id) })
      }
      :silent | :output(_) | :sensor | :notice => {}
    }
  }

  for sensor, timeout in @timeouts {
    if timeout is some(it) { agenda.add_timeout(u32(sensor), it) }
  }

  (agenda, delays)
}
