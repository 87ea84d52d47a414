// Checks on the real clock that a reaction which has to wait for a thread is judged when it finally
// starts, and not when its level began.

import reactor { Design, Instant, Weight }

// A root takes a few nanoseconds, since each needs the last.
fn grind(edit state: F64, edit _now: Instant<F64>, roots: Size) {
  for _ in 0..roots { state = (state + 1.0).sqrt() }
}

// Some reactions that are alike. Only heavy ones have a deadline, of 5 ms.
data Kind { count: Size, roots: Size, weight: Weight }

// Runs reactions of each kind, all in one level.
fn last_one_misses(kinds: [Kind], threads: Size, judge_together: Bool) -> Bool {
  var design = Design<F64, F64>.new(), last_id = -1
  for Kind { count, roots, weight } in kinds {
    for _ in 0..count {
      component = design.component("grinder", 0.0)
      timers = [design.timer(component, none)]
      reaction = design.reaction(component, "grind", grind(_, _, roots), [], timers, weight)
      if weight == :heavy { design.set_deadline(reaction, 5ms, grind(_, _, roots)) }
      last_id = reaction.id
    }
  }

  var runtime = design.start(threads, judge_together), has_missed = false
  start = Clock.monotonic()
  runtime.run_with_deadlines(
    0s,
    due => Clock.monotonic() - start > due.deadline,
    event => {
      if event is :miss(miss) and miss.reaction.id == last_id { has_missed = true }
    },
  )

  has_missed
}

fn main() -> u8 {
  for (threads, together) in [(1, false), (2, false), (3, false), (2, true), (3, true)] {
    // Each of these takes tens of milliseconds, and there's one more than there are threads.
    if not last_one_misses(
      [Kind { count: threads + 1, roots: 10_000_000, weight: :heavy }],
      threads,
      together,
    ) {
      Log.line("on {threads} threads, a reaction behind a heavy one didn't take its fallback")
      return 1
    }

    // These take as long all together, though each is well under a microsecond.
    crowd = Kind { count: 100_000, roots: 100, weight: :light }
    if not last_one_misses(
      [crowd, Kind { count: 2, roots: 1000, weight: :heavy }],
      threads,
      together,
    ) {
      Log.line("on {threads} threads, a reaction behind many light ones didn't take its fallback")
      return 1
    }
  }

  0
}
