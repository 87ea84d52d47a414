// Checks on real threads that a level's heavy reactions really are shared out. It goes by the
// calling thread's own processor time, which other programs on the machine hardly disturb.

import cores
import io
import reactor { Design, Inbox, Instant }
import tasks
import unix

locked port Sensors = Inbox<F64>
locked port SensorThreads = cores.Crew<Int>
locked port Stop = Flag { stop, is_stopped }

type Flag { is_set: Bool = false }

fn Flag.stop(edit self) { @is_set = true }
fn Flag.is_stopped(self) -> Bool { @is_set }

// The padding keeps each root on a cache line of its own. Threads that kept writing to one line
// would stall each other, and that would count as the caller's time.
data State { root: F64 = 0.0, padding: [u8; 128] = [0; 128] }

// This takes tens of milliseconds, since each root needs the last.
fn grind(edit state: State, edit _now: Instant<F64>) {
  for _ in 0..10_000_000 { state.root = (state.root + 1.0).sqrt() }
}

fn rest(edit _state: State, edit _now: Instant<F64>) {}

type Use = run | replay | serve | serve_judged_together

// Returns the calling thread's nanoseconds for an instant. Each "H" in `layout` is a component with
// a slow reaction, and each "." is one with none. "D" has a slow one with a deadline of 5 ms, and
// "d" a quick one. Those take as long when they're late, so that a miss can't pass for sharing.
fn callers_time(layout: Str, threads: Size, how: Use) -> Int {
  var design = Design<State, F64>.new()
  for k, kind in layout.bytes {
    component = design.component("part{k}", State {})
    if kind == '.' { continue }
    timers = [design.timer(component, none)]
    if kind == 'd' {
      design.set_deadline(design.reaction(component, "rest", rest, [], timers, :light), 5ms, rest)
    } else {
      reaction = design.reaction(component, "grind", grind, [], timers)
      if kind == 'D' { design.set_deadline(reaction, 5ms, grind) }
    }
  }

  var runtime = design.start(threads, judge_together: how == :serve_judged_together)
  start = unix.Process.read_clock(:thread)
  match how {
    :run => runtime.run(0s, _ => {})
    :replay => design.replay([], 0s, threads, _ => {})
    // allow(per-core-state): Only the thread that serves uses this inbox.
    :serve | :serve_judged_together => with Sensors = runtime.inbox(patience: 0s) {
      runtime.serve(Sensors, 0s, _ => {})
    }
  }

  unix.Process.read_clock(:thread) - start
}

// The caller's share is at most half. On a busy machine it may do more, or spin while it waits for
// the others, so this has several tries.
fn is_shared(layout: Str, threads: Size, how: Use) -> Bool {
  for _ in 0..30 {
    (alone, shared) = (callers_time(layout, 1, how), callers_time(layout, threads, how))
    if shared * 4 < alone * 3 { return true }
  }

  false
}

// README.md says to start sensor threads like this, so that they hold no core while they sleep.
fn is_shared_beside_sensors() -> Bool {
  with SensorThreads = cores.Crew<Int>.new(), Stop = Flag {} {
    cores.with_threads(
      SensorThreads,
      () => {
        for sensor in 0..cores.count() {
          if not SensorThreads.start(sensor) { panic("there's a thread for each sensor") }
        }

        found = is_shared("HH", threads: 2, :run)
        Stop.stop()
        found
      },
      _ => {
        while not Stop.is_stopped() and tasks.sleep(10ms) is :woke {}
      },
    )
  }
}

fn main() -> u8 {
  if cores.count() < 2 {
    if Env.get("SKIP_FILE") is some(file) { io.save("{file}", "there's only one core") }
    return 0
  }

  // Shares whose states are equal stretches of the list are started in another way than the rest.
  // The last stretch may be shorter, so it takes a longer one, as in "HHH...H", to be unequal.
  cases = [
    ("HH", 2, Use.run),
    ("HHHH", 2, Use.replay),
    ("H...HHH", 2, Use.run),
    ("HHH...H", 2, Use.run),
    ("DDDD", 4, Use.run),
    ("DDDD", 4, Use.replay),
    ("DDDD", 4, Use.serve_judged_together),
    ("dHdHdHdH", 4, Use.serve),
  ]

  for (layout, threads, how) in cases {
    if not is_shared(layout, threads, how) {
      Log.line("the calling thread did all the work of {layout} in {how.name}")
      return 1
    }
  }

  if not is_shared_beside_sensors() {
    Log.line("with sleeping sensor threads, the calling thread did all the work")
    return 1
  }

  0
}
