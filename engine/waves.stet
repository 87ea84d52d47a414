// Shares out the jobs of one level among threads.
//
// Only the calling thread can read a clock, so a job is judged late or not just before its *wave*
// begins. A wave has a *share* of jobs for each thread. For that judgment to be fair, a job with a
// deadline never comes after a heavy one in its share, or after many light ones. It starts another
// share, or another wave. A share can still wait for a core, so such a job only comes here if its
// caller asked for that, or if no clock is being read.

const max_light_ahead = 32

pub data Load { is_heavy: Bool, has_deadline: Bool }

// Plans the wave that begins with the first of `loads`. Share k is `cuts[k]..cuts[k + 1]`, and any
// jobs after the last cut are left for later waves.
pub fn plan_wave(loads: [Load], heavy_count: Size, threads: Size, edit cuts: List<Size>) {
  require loads.size > 0, threads > 0

  claim 2 <= cuts.size <= threads + 1 and cuts[0] == 0
  claim every k in 1..cuts.size { cuts[k - 1] < cuts[k] <= loads.size }
  claim every k in 1..cuts.size { is_fair(loads, cuts[k - 1], cuts[k]) }

  heavy_per_share = heavy_count.ceil_div(threads)
  cuts.clear()
  cuts.push(0)
  var start: Size = 0
  while cuts.size <= threads and start < loads.size {
    invariant 1 <= cuts.size <= threads + 1 and cuts[0] == 0 and cuts[cuts.size - 1] == start

    start = share_end(loads, start, heavy_per_share)
    cuts.push(start)

    // A first share with no heavy job runs by itself, so that the heavy ones still get every
    // thread.
    if cuts.size == 2 and not loads[..start].any(load => load.is_heavy) { return }
  }
}

fn share_end(loads: [Load], start: Size, max_heavy: Int) -> Size {
  require start < loads.size

  claim start < result <= loads.size and is_fair(loads, start, result)

  var heavy = 0
  for at in start..loads.size {
    invariant heavy >= 0 and (heavy > 0) == any k in start..at { loads[k].is_heavy }

    load = loads[at]
    if load.has_deadline and (heavy > 0 or at - start > max_light_ahead) { return at }
    if load.is_heavy and heavy > 0 and heavy >= max_heavy { return at }
    heavy += Int(load.is_heavy)
  }

  loads.size
}

// Once it has been judged, a job with a deadline waits for no heavy job, and for at most 32 light
// ones. That's less time than a sleeping thread takes to wake.
spec fn is_fair(loads: [Load], start: Int, end: Int) -> Bool {
  0 <= start and end <= loads.size and every later in start..end {
    if loads[later].has_deadline {
      later - start <= 32 and every earlier in start..later { not loads[earlier].is_heavy }
    }
  }
}
