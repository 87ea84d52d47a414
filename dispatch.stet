// Running an instant's reactions, on this thread or on several.

part of reactor

// Runs blocks from `first` on, until it comes to a level that may be shared. Returns the first
// block that's still waiting.
fn Runtime.run_here(edit self, first: Size, at: Int, is_late: fn(Due) -> Bool) -> Size? {
  var now = Instant {
    at,
    input_signals: @schedule.input_signals,
    wakes: @schedule.wakes,
    signals: replace(edit @signals, Signals {}),
  }

  var next: Size? = first
  while next is some(index)
      and @schedule.blocks.get(index) is some(block)
      and not block.may_be_shared {
    var bits = now.signals.ready.take_block(index)
    while bits != 0 {
      // Only the first of the jobs that run together may have a deadline.
      (job, rest) = (block.first_job + u32(bits.trailing_zeros()), bits & (bits - 1))
      var first_job = block.first_job
      var together = bits & ready.bits_before(rest & block.with_deadline)
      bits ^= together
      if together & block.with_deadline != 0 {
        chosen = @schedule.job_to_run(job, at, is_late, edit now.signals.ready)
        if chosen != job { (first_job, together, bits) = (chosen, 1, rest) }
      }

      run_jobs(@schedule.jobs[first_job..], together, edit @states, 0, edit now)
    }

    next = now.signals.ready.first(index)
  }

  @signals = take now.signals
  next
}

// Runs the level that has block `first`, and returns the first block that's still waiting.
fn Runtime.run_shared_level(edit self, first: Size, at: Int, is_late: fn(Due) -> Bool) -> Size? {
  level_end = @schedule.blocks[first].level_end
  @batch.clear()
  @loads.clear()
  var index = first, heavy_left = 0
  loop {
    block = @schedule.blocks[index]
    var bits = @signals.ready.take_block(index)
    heavy_left += (bits & block.heavy).count_ones()
    while bits != 0 {
      position = bits.trailing_zeros()
      bits &= bits - 1
      @batch.push(block.first_job + u32(position))
      @loads.push(waves.Load {
        is_heavy: block.heavy & ready.bit(position) != 0,
        has_deadline: block.with_deadline & ready.bit(position) != 0,
      })
    }

    index = @signals.ready.first(index) else break
    if index >= level_end { break }
  }

  // Other threads only help while two heavy jobs are left.
  var start: Size = 0
  while heavy_left > 1 {
    waves.plan_wave(@loads[start..], heavy_left, @threads, edit @cuts)
    end = start + @cuts[@cuts.size - 1]
    for k in start..end {
      heavy_left -= Int(@loads[k].is_heavy)
      if @loads[k].has_deadline {
        @batch[k] = @schedule.job_to_run(@batch[k], at, is_late, edit @signals.ready)
      }
    }

    @run_wave(start, at)
    start = end
  }

  if start < @batch.size { @run_rest(start, at, is_late) }
  @signals.ready.first(level_end)
}

// Runs the batch's jobs from `start` on, one after another.
fn Runtime.run_rest(edit self, start: Size, at: Int, is_late: fn(Due) -> Bool) {
  var now = Instant {
    at,
    input_signals: @schedule.input_signals,
    wakes: @schedule.wakes,
    signals: replace(edit @signals, Signals {}),
  }

  for k in start..@batch.size {
    var id = @batch[k]
    if @loads[k].has_deadline {
      id = @schedule.job_to_run(id, at, is_late, edit now.signals.ready)
    }

    run_jobs(@schedule.jobs[id..], 1, edit @states, 0, edit now)
  }

  @signals = take now.signals
}

// A level's jobs are in the order of their components. So each share's states are a separate
// stretch of the list, which its thread edits in place with no lock.
fn Runtime.run_wave(edit self, start: Size, at: Int) {
  (jobs, wave, share_count) = (@schedule.jobs[..], @batch[start..], @cuts.size - 1)
  @bounds.clear()
  for cut in @cuts[..share_count] { @bounds.push(jobs[wave[cut]].component) }
  @bounds.push(jobs[wave[@cuts[share_count] - 1]].component + 1)

  // Threads start on equal stretches a few microseconds sooner, and a regular design has those.
  (first, size) = (@bounds[0], @bounds[1] - @bounds[0])
  is_even = @bounds[share_count] <= first + share_count * size and every k in 1..share_count {
    jobs[wave[@cuts[k] - 1]].component < first + k * size <= @bounds[k]
  }

  if is_even {
    @writes.grow_to(share_count, [])
    edit states = @states[first..]
    edit writes = @writes[..]
    parallel.each_index(share_count, k => {
      share = wave[@cuts[k]..@cuts[k + 1]]
      edit own_states = states.chunk_up_to(k, size)
      edit own_writes = writes[k]
      @schedule.run_share(
        share,
        at,
        @signals.slots,
        edit own_states,
        first + k * size,
        edit own_writes,
      )
    })
  } else {
    @writes = parallel.map_parts(edit @states, @bounds, (k, edit states) => {
      share = wave[@cuts[k]..@cuts[k + 1]]
      var writes = List<Write<Value>>()
      writes.reserve(share.size)
      @schedule.run_share(share, at, @signals.slots, edit states, @bounds[k], edit writes)
      writes
    })
  }

  // Popping moves each value, and leaves the lists' memory for the next wave.
  for edit writes in @writes[..share_count] {
    while writes.pop() is some(write) {
      @signals.raise(@schedule.wakes, write.signal, at, take write.value)
    }
  }
}

// Runs some jobs whose states are in `states`, and adds what they set to `writes`, last first.
fn Schedule.run_share(
  self,
  share: [u32],
  at: Int,
  slots: [Slot<Value>],
  edit states: [State],
  first_component: Size,
  edit writes: List<Write<Value>>,
) {
  var now = Instant {
    at,
    input_signals: @input_signals,
    wakes: @wakes,
    shared_slots: slots,
    writes: writes.take(),
  }

  var done: Size = 0
  while share.get(done) is some(first) {
    var together: u64 = 0, last = first
    while share.get(done) is some(id) and last <= id and id - first < 64 {
      together |= ready.bit(id - first)
      (last, done) = (id, done + 1)
    }

    run_jobs(@jobs[first..], together, edit states, first_component, edit now)
  }

  writes = take now.writes
  writes.reverse()
}

// Returns a job that has a deadline, or if it's late, reports the miss and returns its fallback.
inline fn Schedule.job_to_run(
  self,
  job: u32,
  at: Int,
  is_late: fn(Due) -> Bool,
  edit waiting: ReadySet,
) -> u32 {
  index = @jobs[job].deadline
  deadline = @deadlines[index]
  if not is_late(Due { at: at * 1us, reaction: deadline.reaction, deadline: deadline.length }) {
    return job
  }

  waiting.wake(ready.Group { block: u32(@first_miss_block + index / 64), mask: ready.bit(index) })
  deadline.fallback_job
}

// Every reaction is called from here and nowhere else. With just one call, the compiler puts the
// reactions' own code in this loop, which saves a fifth of the time that light ones take. It's
// `simd` so that it isn't inlined into its callers, which would make several calls of it.
simd fn run_jobs<State: Owned + Copy, Value: Owned + Copy>(
  jobs: [Job<State, Value>],
  chosen: u64,
  edit states: [State],
  first_component: Size,
  edit now: Instant<Value>,
) {
  var bits = chosen
  while bits != 0 {
    // The carry clears the lowest stretch of neighbors.
    start = bits.trailing_zeros()
    carried = bits +% ready.bit(start)
    for job in jobs[start..carried.trailing_zeros()] {
      now.component = job.component
      job.body(edit states[job.component - first_component], edit now)
    }

    bits &= carried
  }
}
