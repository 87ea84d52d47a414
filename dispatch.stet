// Running an instant's reactions. `run_here` runs most levels a block at a time, on this thread.
// `run_shared_level` gathers a level with heavy reactions into a batch, and hands waves of it to
// other threads, as shares.stet describes. Every reaction is called from `run_jobs`.

part of reactor

// The turns of some reactions, in the order that they started. Only proofs see these.
type Turns = ProofOnly<List<Int>>

// Runs blocks from `first` on, until it comes to a level that may be shared. Returns the first
// block that's still waiting.
fn Runtime.run_here(edit self, first: Size, at: Int, is_late: fn(Due) -> Bool) -> Size? {
  proved require @schedule.rise_to(@started, first)

  claim @schedule.rise_to(@started, result)

  var now = @schedule.instant(at, replace(edit @signals, Signals {}))
  var next: Size? = first
  while next is some(index)
      and @schedule.blocks.get(index) is some(block)
      and not block.may_be_shared {
    // All that has started is from earlier blocks, so this block's turns keep the order.
    invariant @schedule.rise_to(@started, next)

    @schedule.run_block(index, block, at, is_late, edit @states, edit now, edit @started)
    next = now.signals.ready.first(index + 1)
  }

  @signals = take now.signals
  next
}

// An instant as its reactions see it. In a share, it has `shared_slots` and `writes`, and its
// `signals` are empty.
inline fn Schedule.instant(
  self,
  at: Int,
  take signals: Signals<Value>,
  shared_slots: [Slot<Value>] = [],
  take writes: List<Write<Value>> = [],
) -> Instant<Value> {
  Instant {
    at,
    taps: @taps,
    loss_signals: @loss_signals,
    senders: @senders,
    wakes: @wakes,
    signals,
    shared_slots,
    writes,
  }
}

// Runs a block's waiting jobs, one after another.
inline fn Schedule.run_block(
  self,
  index: Size,
  block: Block,
  at: Int,
  is_late: fn(Due) -> Bool,
  edit states: [State],
  edit now: Instant<Value>,
  edit started: Turns,
) {
  proved require @blocks.get(index) == block

  claim has_started(old started, started, old now.signals.ready, index, index + 1)

  var bits = block.take_from(edit now.signals.ready, index)
  spec all = started + turns_in(index, bits)
  while bits != 0 {
    invariant block.has_all(bits) and started + turns_in(index, bits) == all

    proof next_in_block(self, index, bits)

    // Jobs go to `run_jobs` together, since a call for each doubles the cost of dispatch, from 5 ns
    // a job to 10. Only the first may have a deadline, as it has to start as soon as it's judged.
    (job, rest) = (block.first_job + u32(bits.trailing_zeros()), bits & (bits - 1))
    together = bits & ready.bits_before(rest & block.with_deadline)
    if together & block.with_deadline != 0 {
      // A fallback isn't among the block's jobs, so it has to run by itself.
      chosen = @job_to_run(job, at, is_late, edit now.signals.ready)
      if chosen != job {
        @run_alone(chosen, edit states, edit now, edit started)
        bits = rest
        continue
      }
    }

    bits ^= together
    run_jobs(@jobs, block.first_job, together, edit states, 0, edit now, edit started)
  }

  proof block_has_started(old started, old now.signals.ready, index)
}

// Runs one job on this thread.
inline fn Schedule.run_alone(
  self,
  job: u32,
  edit states: [State],
  edit now: Instant<Value>,
  edit started: Turns,
) {
  claim started == old started + [turn_of(@jobs, job)]

  run_jobs(@jobs, job, 1, edit states, 0, edit now, edit started)
}

// Removes a block's waiting jobs from the ready set, and returns their bits.
inline fn Block.take_from(self, edit waiting: ReadySet, index: Size) -> u64 {
  bits = waiting.take_block(index)
  if not @has_all(bits) { panic("a job was woken that doesn't exist") }
  bits
}

inline fn Block.has_all(self, bits: u64) -> Bool { bits >> @last_position <= 1 }

// Runs the level that has block `first`, and returns the first block that's still waiting.
fn Runtime.run_shared_level(
  edit self,
  first: Size,
  at: Int,
  judge_together: Bool,
  is_late: fn(Due) -> Bool,
) -> Size? {
  // This starts just what `run_block` would on each of the level's blocks. The order is the same,
  // except that deadlines which aren't judged together may go first.
  spec count = old @started.size
  claim @schedule.blocks.get(first) is some(block)
    and (old @started).is_prefix_of(@started)
    and are_just(@started[count..], old @signals.ready, first, block.level_end)
    and @schedule.are_in_order(@started[count..])
    and (not judge_together or ready.is_rising(@started[count..]))
    and first < block.level_end <= (result else block.level_end)

  // Unless they're judged together, no reaction with a deadline is left to wait for a core.
  claim before Runtime<State, Value>.run_wave(runtime, _, _) {
    judge_together or every turn in turns_of(runtime.schedule.jobs, runtime.batch) {
      not runtime.schedule.has_deadline(turn)
    }
  }

  level_end = @schedule.blocks[first].level_end
  var heavy_left = @schedule.gather(first, level_end, edit @signals.ready, edit @batch, edit @loads)

  proof deadlines_may_go_first(
    @schedule,
    turns_of(@schedule.jobs, @batch),
    old @signals.ready,
    first,
  )

  // A share may have to wait for a core, so these stay on this thread. They go ahead of any heavy
  // jobs that have no deadline, which can then still be shared.
  if not judge_together and @loads.any(load => load.has_deadline) {
    heavy_left = @loads.count(load => load.is_heavy and not load.has_deadline)
    if heavy_left > 0 { @run_deadlines(at, is_late) }
  }

  spec (ahead, turns) = (@started, turns_of(@schedule.jobs, @batch))

  // Other threads only help while two heavy jobs are left.
  var start: Size = 0
  while heavy_left > 1 {
    invariant start <= turns.size and @started == ahead + turns[..start]
    invariant turns_of(@schedule.jobs, @batch) == turns
      and @schedule.can_fall_back(@batch, @loads, start)

    waves.plan_wave(@loads[start..], heavy_left, @threads, edit @cuts)
    end = start + @cuts[@cuts.size - 1]
    for k in start..end {
      invariant @batch.size == turns.size and @schedule.can_fall_back(@batch, @loads, k)
      invariant every i, id in @batch { turn_of(@schedule.jobs, id) == turns[i] }

      heavy_left -= Int(@loads[k].is_heavy)
      if @loads[k].has_deadline {
        @batch[k] = @schedule.job_to_run(@batch[k], at, is_late, edit @signals.ready)
      }
    }

    @run_wave(start, at)
    start = end
  }

  prove turns_of(@schedule.jobs, @batch[start..]) == turns[start..]
  if start < @batch.size { @run_rest(start, at, is_late) }
  @signals.ready.first(level_end)
}

// Moves the waiting jobs of the blocks from `first` up to `end` into a batch, and returns how many
// of them are heavy.
inline fn Schedule.gather(
  self,
  first: Size,
  end: Size,
  edit waiting: ReadySet,
  edit batch: List<u32>,
  edit loads: List<waves.Load>,
) -> Int {
  proved require first < end

  claim are_waiting(turns_of(@jobs, batch), old waiting, first, end)
  claim @can_fall_back(batch, loads, 0) and @are_marked(batch, loads)

  batch.clear()
  loads.clear()
  var index = first, heavy_count = 0
  loop {
    invariant first <= index < end
      and are_waiting(turns_of(@jobs, batch), old waiting, first, index)
    invariant every b: Size { b < index or waiting.waiting(b) == (old waiting).waiting(b) }
    invariant @can_fall_back(batch, loads, 0) and @are_marked(batch, loads)

    block = @blocks[index]
    var bits = block.take_from(edit waiting, index)
    heavy_count += (bits & block.heavy).count_ones()
    spec before = turns_of(@jobs, batch)
    spec all = before + turns_in(index, bits)
    while bits != 0 {
      invariant block.has_all(bits) and turns_of(@jobs, batch) + turns_in(index, bits) == all
      invariant @can_fall_back(batch, loads, 0) and @are_marked(batch, loads)

      proof lowest_in_block(self, index, bits)
      position = bits.trailing_zeros()
      bits &= bits - 1
      batch.push(block.first_job + u32(position))
      loads.push(waves.Load {
        is_heavy: block.heavy & ready.bit(position) != 0,
        has_deadline: block.with_deadline & ready.bit(position) != 0,
      })
    }

    next = waiting.first(index + 1) else end
    proof block_is_added(before, old waiting, first, index, min(next, end))
    if next >= end { return heavy_count }
    index = next
  }
}

// Runs the batch's jobs that have deadlines, one after another, and leaves just the others in it.
fn Runtime.run_deadlines(edit self, at: Int, is_late: fn(Due) -> Bool) {
  proved require @schedule.can_fall_back(@batch, @loads, 0), @schedule.are_marked(@batch, @loads)

  spec turns = old turns_of(@schedule.jobs, @batch)
  claim @started == old @started + @schedule.picked(turns, true)
  claim turns_of(@schedule.jobs, @batch) == @schedule.picked(turns, false)
  claim @loads.size == @batch.size and every load in @loads { not load.has_deadline }

  var now = @schedule.instant(at, replace(edit @signals, Signals {}))
  var kept: Size = 0
  for k in 0..@batch.size {
    invariant kept <= k and @batch.size == turns.size and @loads.size == turns.size
    invariant every j in k..turns.size { @batch[j] == old @batch[j] and @loads[j] == old @loads[j] }
    invariant @started == old @started + @schedule.picked(turns[..k], true)
    invariant turns_of(@schedule.jobs, @batch[..kept]) == @schedule.picked(turns[..k], false)

    if @loads[k].has_deadline {
      @schedule.judge_and_run(@batch[k], at, is_late, edit @states, edit now, edit @started)
    } else {
      (@batch[kept], @loads[kept]) = (@batch[k], @loads[k])
      kept += 1
    }
  }

  @batch.truncate(kept)
  @loads.truncate(kept)
  @signals = take now.signals
}

// Runs the batch's jobs from `start` on, one after another.
fn Runtime.run_rest(edit self, start: Size, at: Int, is_late: fn(Due) -> Bool) {
  proved require start <= @batch.size, @schedule.can_fall_back(@batch, @loads, start)

  claim @started == old @started + turns_of(@schedule.jobs, @batch[start..])

  var now = @schedule.instant(at, replace(edit @signals, Signals {}))
  for k in start..@batch.size {
    if @loads[k].has_deadline {
      @schedule.judge_and_run(@batch[k], at, is_late, edit @states, edit now, edit @started)
    } else {
      @schedule.run_alone(@batch[k], edit @states, edit now, edit @started)
    }
  }

  @signals = take now.signals
}

// Runs a job that has a deadline, or its fallback if it's late, as soon as it has been judged.
inline fn Schedule.judge_and_run(
  self,
  job: u32,
  at: Int,
  is_late: fn(Due) -> Bool,
  edit states: [State],
  edit now: Instant<Value>,
  edit started: Turns,
) {
  chosen = @job_to_run(job, at, is_late, edit now.signals.ready)
  @run_alone(chosen, edit states, edit now, edit started)
}

// Returns a job that has a deadline, or if it's late, reports the miss and returns its fallback.
inline fn Schedule.job_to_run(
  self,
  job: u32,
  at: Int,
  is_late: fn(Due) -> Bool,
  edit waiting: ReadySet,
) -> u32 {
  // Lateness is asked about once. The fallback is returned just when the miss is recorded.
  claim ask.calls.size == 1
  claim @jobs.get(job) is some(entry)
    and @deadlines.get(entry.deadline) is some(deadline)
    and if ask returned true {
      result == deadline.fallback_job and waiting.has_woken(old waiting, [@miss_of(entry.deadline)])
    } else {
      result == job and identical(waiting, old waiting)
    }

  index = @jobs[job].deadline
  deadline = @deadlines[index]
  if not ask(is_late, Due {
    at: at * 1us,
    reaction: deadline.reaction,
    deadline: deadline.length,
  }) {
    return job
  }

  waiting.wake(@miss_of(index))
  deadline.fallback_job
}

// A claim can ask about the calls of this function, but not about those of a closure.
inline fn ask(is_late: fn(Due) -> Bool, due: Due) -> Bool { is_late(due) }

// The job that reports a miss of one of the deadlines.
inline fn Schedule.miss_of(self, deadline: u32) -> ready.Group {
  ready.Group { block: u32(@first_miss_block + deadline / 64), mask: ready.bit(deadline) }
}

// Every reaction is called from here and nowhere else. With just one call, the compiler puts the
// reactions' own code in this loop, which saves a fifth of the time that light ones take. It's
// `simd` so that it isn't inlined into its callers, which would make several calls of it.
simd fn run_jobs<State: Owned + Copy, Value: Owned + Copy>(
  all_jobs: [Job<State, Value>],
  first: u32,
  chosen: u64,
  edit states: [State],
  first_component: Size,
  edit now: Instant<Value>,
  edit started: Turns,
) {
  claim started == old started + turns_at(all_jobs, first, chosen)

  jobs = all_jobs[first..]
  var bits = chosen
  while bits != 0 {
    invariant started + turns_at(all_jobs, first, bits)
      == old started + turns_at(all_jobs, first, chosen)

    // The carry clears the lowest stretch of neighbors.
    start = bits.trailing_zeros()
    carried = bits +% ready.bit(start)
    end = carried.trailing_zeros()
    proof stretch_is_set(bits)
    prove ready.bit(start) == u64(1) <<% start
    prove bits_from(bits, start) == bits and bits_from(bits, end) == bits & carried
    for k, job in jobs[start..end] {
      invariant started + turns_at(all_jobs, first, bits_from(bits, start + k))
        == old started + turns_at(all_jobs, first, chosen)

      proof next_turn(all_jobs, first, bits, start + k)
      now.component = job.component
      job.body(edit states[job.component - first_component], edit now)
      started = proof_only(started + [job.turn])
    }

    bits &= carried
  }

  proof one_turn(all_jobs, first)
}

// The reactions that have started since `before` are just those that were waiting in the blocks
// from `first` up to `end`. Each started once, as its body or its fallback, and in order.
spec fn has_started(before: [Int], after: [Int], waiting: ReadySet, first: Int, end: Int) -> Bool {
  before.is_prefix_of(after) and are_waiting(after[before.size..], waiting, first, end)
}

spec fn are_waiting(turns: [Int], waiting: ReadySet, first: Int, end: Int) -> Bool {
  ready.is_rising(turns) and are_just(turns, waiting, first, end)
}

spec fn are_just(turns: [Int], waiting: ReadySet, first: Int, end: Int) -> Bool {
  (every turn in turns {
    first * 64 <= turn < end * 64 and has_bit(waiting.waiting(turn / 64), turn % 64)
  })
    and every block in first..end {
      every p in 0..64 {
        if has_bit(waiting.waiting(block), p) { turns.has(block * 64 + p) }
      }
    }
}

spec fn turns_of<State: Owned + Copy, Value: Owned + Copy>(
  jobs: [Job<State, Value>],
  ids: [u32],
) -> [Int] {
  ids.map(id => turn_of(jobs, id))
}

// Some turns are in order, and all come before the next block that's to run, if there is one.
spec fn Schedule.rise_to(self, turns: [Int], next: Int?) -> Bool {
  @are_in_order(turns)
    and if next is some(block) {
      every turn in turns { turn < block * 64 }
    }
}

// Turns rise, except that one with a deadline may go ahead of those in its level that have none.
spec fn Schedule.are_in_order(self, turns: [Int]) -> Bool {
  every later in 0..turns.size {
    every earlier in 0..later { @may_go_before(turns[earlier], turns[later]) }
  }
}

spec fn Schedule.may_go_before(self, a: Int, b: Int) -> Bool {
  a < b
    or (@has_deadline(a)
      and not @has_deadline(b)
      and b >= 0
      and @blocks.get(b / 64) is some(block)
      and a < block.level_end * 64)
}

spec fn Schedule.has_deadline(self, turn: Int) -> Bool {
  turn >= 0 and @blocks.get(turn / 64) is some(block) and has_bit(block.with_deadline, turn % 64)
}
