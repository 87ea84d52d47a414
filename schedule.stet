// Turns a design into the flat tables that a runtime dispatches from.

part of reactor

// Everything that a signal can wake is a job. The reactions come first, level by level. Then come
// their fallbacks, which are never woken but only swapped in, and then the exits.
type Schedule<State: Owned + Copy, Value: Owned + Copy> {
  jobs: List<Job<State, Value>>,
  exits: List<Exit>,
  wakes: Rows<ready.Group>,  // A row for each signal
  input_signals: List<u32>,
  sensor_signals: List<u32>,
}

type Job<State: Owned + Copy, Value: Owned + Copy> {
  body: fn(edit State, edit Instant<Value>),
  component: u32,
  level_end: u32,  // The first job of the next level
  level_may_be_shared: Bool,
  load: waves.Load,
  deadline: Deadline? = none,
}

data Deadline { reaction: Reaction, length: Duration, fallback_job: u32 }

// A way for a signal's value to leave its instant. Exits run last, and so see only final values.
data Exit { signal: u32, to: ExitTarget }
type ExitTarget = actuator(Actuator) | later(Postponement)
data Postponement { lane: u32, length: Int, signal: u32 }

// Also returns the agenda that a run starts with. Its lane k is for the readings of sensor k.
fn Design.schedule(self) -> (Schedule<State, Value>, Agenda<Value>) fails DesignError {
  var woken = List.filled(@signals.size, List<u32>()), jobs = List<Job<State, Value>>()
  var fallbacks = List<Job<State, Value>>()
  for level in @reactions_by_level() {
    level_end = u32(jobs.size + level.size)
    level_may_be_shared = level.count(id => @reactions[id].weight == :heavy) > 1
    for id in level {
      reaction = @reactions[id]
      for input in reaction.inputs { woken[@inputs[input.id].signal].push(u32(jobs.size)) }
      for timer in reaction.timers { woken[timer.signal].push(u32(jobs.size)) }

      var job = Job {
        body: reaction.body,
        component: reaction.component,
        level_end,
        level_may_be_shared,
        load: waves.Load {
          is_heavy: reaction.weight == :heavy,
          has_deadline: reaction.fallback is not none,
        },
      }

      if reaction.fallback is some(fallback) {
        fallback_job = u32(@reactions.size + fallbacks.size)
        fallbacks.push(Job { ..job, body: fallback.body })
        job.deadline = Deadline {
          reaction: Reaction { id },
          length: fallback.deadline,
          fallback_job,
        }
      }

      jobs.push(job)
    }
  }

  jobs.append(fallbacks)

  var agenda = Agenda<Value>.new(), exits = List<Exit>(), lane_for_delay = Map<Int, u32>()
  for _ in @sensors { agenda.add_queue() }
  for id, signal in @signals {
    match signal {
      :timer(beat) => agenda.add_timer(u32(id), beat.first, beat.period)
      :delayed(Delay { source, length }) => {
        lane = lane_for_delay.get_or_insert_by(length, () => agenda.add_queue())
        exits.push(Exit {
          signal: source,
          to: :later(Postponement { lane, length, signal: u32(id) }),
        })
      }
      :silent | :output(_) | :sensor => {}
    }
  }

  for id, actuator in @actuators {
    exits.push(Exit { signal: actuator.signal, to: :actuator(Actuator { id: u32(id) }) })
  }

  for index, exit in exits { woken[exit.signal].push(u32(jobs.size + index)) }

  schedule = Schedule {
    jobs,
    exits,
    wakes: Rows.of(woken.map(ready.groups_of)),
    input_signals: @inputs.map(input => input.signal),
    sensor_signals: @sensors,
  }

  (schedule, agenda)
}
