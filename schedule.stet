// Turns a design into the flat tables that a runtime dispatches from.

part of reactor

// All that an instant has to do is a job, with a bit in one of the ready set's blocks. The
// reactions' blocks come first, level by level, and then those of the delays, which so see only
// final values. The rest are the events to report: readings, misses and then commands.
type Schedule<State: Owned + Copy, Value: Owned + Copy> {
  blocks: List<Block>,  // Just the reactions'
  jobs: List<Job<State, Value>>,
  deadlines: List<Deadline>,
  delays: List<Postponement>,
  first_reading_block: Size,
  first_miss_block: Size,
  first_command_block: Size,
  actuator_signals: List<u32>,
  wakes: Rows<ready.Group>,  // A row for each signal
  input_signals: List<u32>,
  sensor_signals: List<u32>,
  is_quiet: List<Bool>,  // Whether a sensor's readings wake nothing but their own reports
}

// Sends each value of `source` down one of the agenda's lanes, to come back as `signal`.
data Postponement { source: u32, lane: u32, length: Length, signal: u32 }

// Also returns the signals and the agenda that a run starts with.
fn Design.schedule(self, threads: Size) -> (Schedule<State, Value>, Signals<Value>, Agenda<Value>)
    fails DesignError {
  claim if succeeds { result.2.earliest() >= 0 }

  teams = @teams(@reactions_by_level(), threads)
  (blocks, jobs, deadlines) = @jobs_for(teams)
  var woken = List.filled(@signals.size, List<ready.Group>())
  for block, team in teams {
    for position, id in team.reactions {
      reaction = @reactions[id]
      for input in reaction.inputs {
        ready.add_job(edit woken[@inputs[input.id].signal], u32(block), position)
      }

      for timer in reaction.timers {
        ready.add_job(edit woken[timer.signal], u32(block), position)
      }
    }
  }

  (agenda, delays) = @agenda_and_delays()
  for index, delay in delays {
    ready.add_job(edit woken[delay.source], u32(blocks.size + index / 64), index % 64)
  }

  first_reading_block = blocks.size + delays.size.ceil_div(64)
  first_miss_block = first_reading_block + @sensors.size.ceil_div(64)
  first_command_block = first_miss_block + deadlines.size.ceil_div(64)
  for id, signal in @sensors {
    ready.add_job(edit woken[signal], u32(first_reading_block + id / 64), id % 64)
  }

  for id, actuator in @actuators {
    ready.add_job(edit woken[actuator.signal], u32(first_command_block + id / 64), id % 64)
  }

  signals = Signals {
    slots: woken.map(groups => match groups {
      [group] => Slot<Value> { block: group.block, mask: group.mask }
      else => Slot<Value> { block: no_block, mask: 1 }
    }),
    ready: ReadySet.new(first_command_block + @actuators.size.ceil_div(64)),
  }

  schedule = Schedule {
    blocks,
    jobs,
    deadlines,
    delays,
    first_reading_block,
    first_miss_block,
    first_command_block,
    actuator_signals: @actuators.map(actuator => actuator.signal),
    wakes: Rows.of(woken),
    input_signals: @inputs.map(input => input.signal),
    sensor_signals: @sensors,
    is_quiet: @sensors.map(signal => woken[signal].size == 1),
  }

  (schedule, signals, agenda)
}

fn Design.agenda_and_delays(self) -> (Agenda<Value>, List<Postponement>) {
  claim result.0.earliest() >= 0

  var agenda = Agenda<Value>.new(@sensors), delays = List<Postponement>()
  var lane_for_delay = Map<Int, u32>()
  for id, signal in @signals {
    invariant agenda.earliest() >= 0

    match signal {
      :timer(beat) => agenda.add_timer(u32(id), beat.first, beat.period)
      :delayed(Delay { source, length }) => {
        lane = lane_for_delay.get_or_insert_by(length, () => agenda.add_lane())
        delays.push(Postponement { source, lane, length, signal: u32(id) })
      }
      :silent | :output(_) | :sensor => {}
    }
  }

  (agenda, delays)
}
