// Running the reactions of one level, on this thread or on several.

part of reactor

// Runs the jobs in `@batch`, which are all of one level.
inline fn Runtime.run_level(edit self, at: Int, is_late: fn(Due) -> Bool) {
  if @threads > 1 and @batch.size > 1 and @schedule.jobs[@batch[0]].level_may_be_shared {
    @run_in_waves(at, is_late)
  } else {
    @run_here(0, at, is_late)
  }
}

// Runs the batch's jobs from `start` on, one after another.
inline fn Runtime.run_here(edit self, start: Size, at: Int, is_late: fn(Due) -> Bool) {
  var now = Instant {
    at,
    slots: @signals.slots,
    input_signals: @schedule.input_signals,
    writes: replace(edit @writes, []),
  }

  for index in @batch[start..] {
    job = @schedule.jobs[@schedule.job_to_run(index, at, is_late, edit @unsent)]
    now.component = job.component
    job.body(edit @states[job.component], edit now)
  }

  @writes = take now.writes
  @signals.commit(@schedule.wakes, at, @writes)
  @writes.clear()
}

fn Runtime.run_in_waves(edit self, at: Int, is_late: fn(Due) -> Bool) {
  @loads.clear()
  for index in @batch { @loads.push(@schedule.jobs[index].load) }

  // Other threads only help while two heavy jobs are left.
  var start: Size = 0, heavy_left = @loads.count(load => load.is_heavy)
  while heavy_left > 1 {
    waves.plan_wave(@loads[start..], heavy_left, @threads, edit @cuts)
    end = start + @cuts[@cuts.size - 1]
    for edit index in @batch[start..end] {
      index = @schedule.job_to_run(index, at, is_late, edit @unsent)
    }

    @run_wave(start, at)
    heavy_left -= @loads[start..end].count(load => load.is_heavy)
    start = end
  }

  @run_here(start, at, is_late)
}

// A level's jobs are in the order of their components. So each share's states are a separate
// stretch of the list, which its thread edits in place with no lock.
fn Runtime.run_wave(edit self, start: Size, at: Int) {
  (jobs, wave) = (@schedule.jobs[..], @batch[start..])
  @bounds.clear()
  for cut in @cuts[..@cuts.size - 1] { @bounds.push(jobs[wave[cut]].component) }
  @bounds.push(jobs[wave[@cuts[@cuts.size - 1] - 1]].component + 1)

  writes_by_share = parallel.map_parts(edit @states, @bounds, (share, edit states) => {
    indexes = wave[@cuts[share]..@cuts[share + 1]]
    var now = Instant {
      at,
      slots: @signals.slots,
      input_signals: @schedule.input_signals,
      writes: [],
    }

    now.writes.reserve(indexes.size)
    for index in indexes {
      now.component = jobs[index].component
      jobs[index].body(edit states[now.component - @bounds[share]], edit now)
    }

    take now.writes
  })

  for writes in writes_by_share { @signals.commit(@schedule.wakes, at, writes) }
}

// Returns the job itself, or if it's late, reports the miss and returns its fallback.
inline fn Schedule.job_to_run(
  self,
  job: u32,
  at: Int,
  is_late: fn(Due) -> Bool,
  edit events: Deque<Event<Value>>,
) -> u32 {
  deadline = @jobs[job].deadline else return job
  if not is_late(Due { at: at * 1us, reaction: deadline.reaction, deadline: deadline.length }) {
    return job
  }

  events.push_back(:miss(Miss { at: at * 1us, reaction: deadline.reaction }))
  deadline.fallback_job
}
