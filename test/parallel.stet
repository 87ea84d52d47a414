// Checks on real threads that a level's heavy reactions really are shared out. It goes by the
// calling thread's own processor time, which other programs on the machine hardly disturb.

import cores
import io
import reactor { Design, Instant }
import tasks
import unix

locked port SensorThreads = cores.Crew<Int>
locked port Stop = Flag { stop, is_stopped }

type Flag { is_set: Bool = false }

fn Flag.stop(edit self) { @is_set = true }
fn Flag.is_stopped(self) -> Bool { @is_set }

// This takes tens of milliseconds, since each root needs the last.
fn grind(edit state: F64, edit _now: Instant<F64>) {
  for _ in 0..10_000_000 { state = (state + 1.0).sqrt() }
}

// Returns the calling thread's nanoseconds for an instant. Each "H" in `layout` is a component with
// a heavy reaction, and each "." is one with none.
fn callers_time(layout: Str, threads: Size, is_replay: Bool) -> Int {
  var design = Design<F64, F64>.new()
  for k, kind in layout.bytes {
    component = design.component("part{k}", 0.0)
    if kind == 'H' {
      design.reaction(component, "grind", grind, timers: [design.timer(component, none)])
    }
  }

  var runtime = design.start(threads)
  start = unix.Process.read_clock(:thread)
  if is_replay {
    design.replay([], 0s, threads, _ => {})
  } else {
    runtime.run(0s, _ => {})
  }

  unix.Process.read_clock(:thread) - start
}

// The caller's share is half. On a busy machine it may do both, or spin while it waits for the
// other, so this has several tries.
fn is_shared(layout: Str, is_replay: Bool) -> Bool {
  for _ in 0..30 {
    (alone, shared) = (callers_time(layout, 1, is_replay), callers_time(layout, 2, is_replay))
    if shared * 4 < alone * 3 { return true }
  }

  false
}

// README.md says to start sensor threads like this, so that they hold no core while they sleep.
fn is_shared_beside_sensors() -> Bool {
  with SensorThreads = cores.Crew<Int>.new(), Stop = Flag {} {
    cores.with_threads(
      SensorThreads,
      () => {
        for sensor in 0..cores.count() {
          if not SensorThreads.start(sensor) { panic("there's a thread for each sensor") }
        }

        found = is_shared("HH", is_replay: false)
        Stop.stop()
        found
      },
      _ => {
        while not Stop.is_stopped() and tasks.sleep(10ms) is :woke {}
      },
    )
  }
}

fn main() -> u8 {
  if cores.count() < 2 {
    if Env.get("SKIP_FILE") is some(file) { io.save("{file}", "there's only one core") }
    return 0
  }

  // Shares whose states are equal stretches of the list are started in another way than the rest.
  for (layout, is_replay) in [("HH", false), ("HHHH", true), ("H...HHH", false)] {
    if not is_shared(layout, is_replay) {
      Log.line("the calling thread did all the work of {layout}")
      return 1
    }
  }

  if not is_shared_beside_sensors() {
    Log.line("with sleeping sensor threads, the calling thread did all the work")
    return 1
  }

  0
}
