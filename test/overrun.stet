// Checks on the real clock that a reaction which has to wait for a thread is judged when it finally
// starts, and not when its level began.

import reactor { Design, Instant }

// This takes tens of milliseconds, since each root needs the last.
fn grind(edit state: F64, edit _now: Instant<F64>) {
  for _ in 0..10_000_000 { state = (state + 1.0).sqrt() }
}

// Runs one more slow reaction than there are threads, all in one level.
fn last_one_misses(threads: Size) -> Bool {
  var design = Design<F64, F64>.new()
  reactions = List.filled_by(threads + 1, k => {
    component = design.component("grinder{k}", 0.0)
    reaction = design.reaction(component, "grind", grind, timers: [design.timer(component, none)])
    design.set_deadline(reaction, 5ms, grind)
    reaction
  })

  var runtime = design.start(threads), has_missed = false
  start = Clock.monotonic()
  runtime.run_with_deadlines(
    0s,
    due => Clock.monotonic() - start > due.deadline,
    event => {
      if event is :miss(miss) and miss.reaction == reactions[threads] { has_missed = true }
    },
  )

  has_missed
}

fn main() -> u8 {
  for threads in [1, 2, 3] {
    if not last_one_misses(threads) {
      Log.line("on {threads} threads, a late reaction didn't take its fallback")
      return 1
    }
  }

  0
}
