// Works out which jobs each signal wakes.

part of reactor

// Returns each signal's groups of reactions.
fn Design.reactions_woken(self, teams: [Team]) -> List<List<ready.Group>> {
  proved require @are_levels(teams)

  claim result.size == @signals.size
  claim wakes_just(result, (signal, b, p) => @starts_member(teams, signal, b, p))

  var woken = List.filled(@signals.size, List<ready.Group>())
  for block, team in teams {
    invariant woken.size == @signals.size
    invariant wakes_just(woken, (signal, b, p) => b < block and @starts_member(teams, signal, b, p))

    for position, id in team.reactions {
      invariant woken.size == @signals.size
      invariant wakes_just(woken, (signal, b, p) => {
        (b < block or (b == block and p < position)) and @starts_member(teams, signal, b, p)
      })

      @add_reaction_wakes(edit woken, id, u32(block), position)
    }
  }

  woken
}

fn Design.add_reaction_wakes(
  self,
  edit woken: List<List<ready.Group>>,
  id: u32,
  block: u32,
  position: Size,
) {
  require position < 64

  claim woken.size == old woken.size
  claim wakes_just(woken, (signal, b, p) => {
    wakes_job(old woken, signal, b, p) or (b == block and p == position and @starts(signal, id))
  })

  reaction = @reactions[id]
  signals = reaction.inputs.map(input => @inputs[input.id].signal)
    + reaction.timers.map(timer => timer.signal)
    + reaction.losses.map(input => @inputs[input.id].loss)
  prove every signal: u32 { signals.has(signal) == @starts(signal, id) }
  for done, each in signals {
    invariant wakes_just(woken, (signal, b, p) => {
      wakes_job(old woken, signal, b, p)
        or (b == block and p == position and any k in 0..done { signals[k] == signal })
    })

    ready.add_job(edit woken[each], block, position)
  }
}

// Has each of some signals wake a job of its own, in the blocks from `first_block` on.
fn add_wakes(edit woken: List<List<ready.Group>>, first_block: Size, signals: [u32]) {
  claim woken.size == old woken.size
  claim wakes_just(woken, (signal, b, p) => {
    wakes_job(old woken, signal, b, p) or is_listed(signals, first_block, signal, b, p)
  })

  for index, each in signals {
    ready.add_job(edit woken[each], u32(first_block + index / 64), index % 64)
  }
}

// A signal wakes just the reactions that it starts, its delays, and the reports of its own reading,
// notice and commands. Those kinds of job have blocks of their own, in that order.
spec fn Design.has_wakes(self, schedule: Schedule<State, Value>) -> Bool {
  opaque

  sources = schedule.delays.map(delay => delay.source)
  notices = @notice_signals()
  schedule.sensor_signals == @sensors
    and schedule.actuator_signals == @actuators.map(actuator => actuator.signal)
    and schedule.teams.size * 64 + sources.size <= schedule.first_reading_block * 64
    and schedule.first_reading_block * 64 + @sensors.size <= schedule.first_notice_block * 64
    and schedule.first_notice_block * 64 + notices.size <= schedule.first_miss_block * 64
    and schedule.first_miss_block * 64 + schedule.deadlines.size
      <= schedule.first_command_block * 64
    and every signal in 0..@signals.size {
      every b: Int {
        every p in 0..64 {
          ready.has_job(schedule.wakes.items_in(signal), b, p)
            == (@starts_member(schedule.teams, signal, b, p)
              or is_listed(sources, schedule.teams.size, signal, b, p)
              or is_listed(schedule.sensor_signals, schedule.first_reading_block, signal, b, p)
              or is_listed(notices, schedule.first_notice_block, signal, b, p)
              or is_listed(schedule.actuator_signals, schedule.first_command_block, signal, b, p))
        }
      }
    }
}

// Setting an output never wakes a job that has had its turn, or one in the same level.
spec fn Design.wakes_only_later_levels(self, schedule: Schedule<State, Value>) -> Bool {
  opaque

  every team in schedule.teams {
    every id in team.reactions {
      every signal in 0..@signals.size {
        if @signals[signal] is :output(outlet)
            and @reactions.get(id)?.component == outlet.component {
          every b in 0..team.level_end {
            every p in 0..64 { not ready.has_job(schedule.wakes.items_in(signal), b, p) }
          }
        }
      }
    }
  }
}

// No command can come of a quiet sensor's reading, by a reaction, a connection or a delay. Nor
// can a loss, within the millisecond that its report may wait.
spec fn Design.is_truly_quiet(self, schedule: Schedule<State, Value>) -> Bool {
  opaque

  schedule.is_quiet.size == @sensors.size and every sensor, signal in @sensors {
    if schedule.is_quiet[sensor] {
      (every id in 0..@reactions.size { not @starts(signal, id) })
        and (if @timeouts.get(sensor) is some(some(timeout)) { timeout.length >= 1000 })
        and (every actuator in @actuators { actuator.signal != signal })
        and every other in @signals { not (other is :delayed(delay) and delay.source == signal) }
    }
  }
}

// Whether a signal is on one of the inputs, timers or losses that start a reaction.
spec fn Design.starts(self, signal: Int, id: Int) -> Bool {
  reaction = @reactions.get(id) else return false
  (any input in reaction.inputs {
    @inputs.get(input.id) is some(inlet) and inlet.signal == signal
  })
    or (any input in reaction.losses {
      @inputs.get(input.id) is some(inlet) and inlet.loss == signal
    })
    or any timer in reaction.timers { timer.signal == signal }
}

spec fn Design.starts_member(self, teams: [Team], signal: Int, b: Int, p: Int) -> Bool {
  teams.get(b) is some(team) and team.reactions.get(p) is some(id) and @starts(signal, id)
}

// Whether position `p` of block `b` stands for this signal, in a list that begins at `first_block`.
spec fn is_listed(signals: [u32], first_block: Int, signal: Int, b: Int, p: Int) -> Bool {
  signals.get((b - first_block) * 64 + p) is some(listed) and listed == signal
}

// Each signal wakes just the jobs that `should_wake` gives for it, by block and position.
spec fn wakes_just(woken: [List<ready.Group>], should_wake: fn(Int, Int, Int) -> Bool) -> Bool {
  every signal, groups in woken {
    every b: Int {
      every p in 0..64 { ready.has_job(groups, b, p) == should_wake(signal, b, p) }
    }
  }
}

spec fn wakes_job(woken: [List<ready.Group>], signal: Int, b: Int, p: Int) -> Bool {
  woken.get(signal) is some(groups) and ready.has_job(groups, b, p)
}
