// Running one wave of a level's batch, with a share of its jobs on each thread.
//
// A level's jobs are in the order of their components. So each share's states are a separate
// stretch of the list, which its thread edits in place with no lock. What the reactions set is held
// back, and raised once all the shares are done.

part of reactor

// Runs the wave that begins at `start` in the batch, and that `cuts` divides into shares.
fn Runtime.run_wave(edit self, start: Size, at: Int) {
  proved require @cuts.size >= 2, @cuts[0] == 0, start <= @batch.size
  proved require every k in 1..@cuts.size { @cuts[k - 1] < @cuts[k] <= @batch.size - start }

  // Each job of the wave is in one share, however it's cut up.
  claim @started
    == old @started + turns_of(@schedule.jobs, @batch[start..start + @cuts[@cuts.size - 1]])

  // Either way gives the same result, but threads start sooner on equal stretches, which a regular
  // design has. With eight heavy heaters on four threads, an instant takes 9 µs and not 14.
  @find_bounds(start)
  if @equal_stretch(start) is some(size) {
    @run_on_equal_stretches(start, size, at)
  } else {
    @run_between_bounds(start, at)
  }

  for k in 0..@share_count() {
    invariant @started == old @started + turns_of(@schedule.jobs, @batch[start..][..@cuts[k]])

    @started = proof_only(@started + @outcomes[k].started)
    @signals.raise_all(@schedule.wakes, edit @outcomes[k].writes, at)
  }
}

inline fn Runtime.share_count(self) -> Size { @cuts.size - 1 }

// Sets `bounds` to each share's first component, and then the one after the wave's last.
inline fn Runtime.find_bounds(edit self, start: Size) {
  (jobs, wave, count) = (@schedule.jobs[..], @batch[start..], @share_count())
  @bounds.clear()
  for cut in @cuts[..count] { @bounds.push(jobs[wave[cut]].component) }
  @bounds.push(jobs[wave[@cuts[count] - 1]].component + 1)
}

// Returns the size of the first share's stretch, if stretches of that size suit every share.
inline fn Runtime.equal_stretch(self, start: Size) -> Int? {
  (jobs, wave, count) = (@schedule.jobs[..], @batch[start..], @share_count())
  (first, size) = (@bounds[0], @bounds[1] - @bounds[0])
  suits_all = @bounds[count] <= first + count * size and every k in 1..count {
    jobs[wave[@cuts[k] - 1]].component < first + k * size <= @bounds[k]
  }

  if suits_all { size } else { none }
}

inline fn Runtime.run_on_equal_stretches(edit self, start: Size, size: Int, at: Int) {
  (wave, first, count) = (@batch[start..], @bounds[0], @share_count())
  @outcomes.grow_to(count, Outcome {})
  edit states = @states[first..]
  edit outcomes = @outcomes[..]
  parallel.each_index(count, k => {
    share = wave[@cuts[k]..@cuts[k + 1]]
    edit own_states = states.chunk_up_to(k, size)
    edit outcome = outcomes[k]
    @schedule.run_share(share, at, @signals.slots, edit own_states, first + k * size, edit outcome)
  })
}

inline fn Runtime.run_between_bounds(edit self, start: Size, at: Int) {
  wave = @batch[start..]
  @outcomes = parallel.map_parts(edit @states, @bounds, (k, edit states) => {
    share = wave[@cuts[k]..@cuts[k + 1]]
    var outcome = Outcome<Value> {}
    outcome.writes.reserve(share.size)
    @schedule.run_share(share, at, @signals.slots, edit states, @bounds[k], edit outcome)
    outcome
  })
}

// What a thread hands back from its share: all that its reactions set, last first.
data Outcome<Value> { writes: List<Write<Value>> = [], started: Turns = proof_only([]) }

// Runs some jobs whose states are in `states`.
fn Schedule.run_share(
  self,
  share: [u32],
  at: Int,
  slots: [Slot<Value>],
  edit states: [State],
  first_component: Size,
  edit outcome: Outcome<Value>,
) {
  claim outcome.started == turns_of(@jobs, share)

  var now = @instant(at, Signals {}, shared_slots: slots, writes: outcome.writes.take())
  outcome.started = proof_only([])
  var done: Size = 0
  while share.get(done) is some(first) {
    // Just the jobs that are done have started.
    invariant done <= share.size and outcome.started == turns_of(@jobs, share[..done])

    // Nearby jobs go in one call. A call for each takes a fifth more instructions for light ones.
    spec from = done
    var together: u64 = 1, last = first
    done += 1
    while share.get(done) is some(id) and last < id and id - first < 64 {
      invariant turns_at(@jobs, first, together) == turns_of(@jobs, share[from..done])

      proof later_turn(@jobs, first, together, last - first, id - first)
      together |= ready.bit(id - first)
      (last, done) = (id, done + 1)
    }

    run_jobs(@jobs, first, together, edit states, first_component, edit now, edit outcome.started)
  }

  outcome.writes = take now.writes
  outcome.writes.reverse()
}

// Raises what a share held back. Popping moves each value, and leaves the list's memory for the
// next wave.
inline fn Signals.raise_all(
  edit self,
  wakes: Rows<ready.Group>,
  edit writes: List<Write<Value>>,
  at: Int,
) {
  while writes.pop() is some(write) { @raise(wakes, write.signal, at, take write.value) }
}
