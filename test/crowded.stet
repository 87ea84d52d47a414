// Serves levels of slow reactions on the real clock, with four threads but not always four cores.

import cores
import reactor { Design, Event, Inbox, Instant, Output }
import tasks

locked port Sensors = Inbox<F64>

// What a body sends, and what a fallback does.
const from_body = 1.0
const from_fallback = 0.0

// This takes tens of milliseconds, since each root needs the last.
fn grind(edit state: F64, edit now: Instant<F64>, output: Output) {
  for _ in 0..10_000_000 { state = (state + 1.0).sqrt() }
  now.set(output, from_body)
}

fn send(edit _state: F64, edit now: Instant<F64>, output: Output, value: F64) {
  now.set(output, value)
}

// Four components, each with an actuator, and a slow reaction at zero that has a deadline of 5 ms.
fn slow_deadlines() -> Design<F64, F64> {
  var design = Design<F64, F64>.new()
  for k in 0..4 {
    component = design.component("part{k}", 0.0)
    (output, timers) = (design.output(component, "out"), [design.timer(component, none)])
    design.connect(output, design.actuator("tap{k}"))
    reaction = design.reaction(component, "run", grind(_, _, output), [], timers)
    design.set_deadline(reaction, 5ms, send(_, _, output, from_fallback))
  }

  design
}

fn served(design: Design<F64, F64>, judge_together: Bool = false) -> List<Event<F64>> {
  var runtime = design.start(threads: 4, judge_together), events = List<Event<F64>>()
  with Sensors = runtime.inbox(patience: 0s) {
    runtime.serve(Sensors, 0s, event => events.push(event))
  }

  events
}

// The first body makes all the others late. On a busy machine, even the first may be.
fn are_later_ones_missed(design: Design<F64, F64>, events: [Event<F64>]) -> Bool {
  missed = events.filter_map(event => if event is :miss(it) { it.reaction.id } else { none })
  sent = events.filter_map(event => if event is :command(it) { it.value } else { none })
  for threads in [1, 4] {
    var replayed = List<Event<F64>>()
    design.replay(events, 0s, threads, event => replayed.push(event))
    if replayed != events { return false }
  }

  missed.size >= 3
    and sent == List.filled_by(4, k => if missed.has(u32(k)) { from_fallback } else { from_body })
}

// A busy machine can make any one try late.
fn are_none_missed_together(design: Design<F64, F64>) -> Bool {
  for _ in 0..30 {
    events = served(design, judge_together: true)
    if events.size == 4 and events.all(event => event is :command(it) and it.value == from_body) {
      return true
    }
  }

  false
}

fn main() -> u8 {
  design = slow_deadlines()
  with_all_cores = served(design)
  isolated = tasks.isolated(() => served(design))
  is_on_time_together = are_none_missed_together(design)
  cores.at_most(1)
  checks = [
    ("late ones miss with all cores", are_later_ones_missed(design, with_all_cores)),
    ("late ones miss when isolated", are_later_ones_missed(design, isolated)),
    ("late ones miss with one core", are_later_ones_missed(design, served(design))),
    ("none miss when they're judged together", is_on_time_together),
  ]

  for (name, holds) in checks {
    if not holds { Log.line("failed: {name}") }
  }

  if checks.all(((_, holds)) => holds) { 0 } else { 1 }
}
