// Decides how long a server may sleep, and what news is worth waking it for. Times are in
// microseconds.
//
// Waking a thread costs far more than running an instant. So a server sleeps through any news that
// wouldn't let it act sooner. A reading is *quiet* if it starts no reaction and isn't passed on, so
// that all there is to do for it is to report it. That may wait a little for the next real work. An
// inbox only calls a reading quiet if it was asked to batch reports.

import ./gate { Gate }

// How long the report of a quiet reading may wait
pub const quiet_slack = 1000

// The server wakes at `time`, or sooner for a reading that's stamped before the limit for its kind,
// or when all of the `laggards` have got past `awaited`.
pub data Alarm { time: Int, active_before: Int, quiet_before: Int, awaited: Int, laggards: Size }

// Whether a server that sleeps by this alarm is up in time for an instant. It is if it wakes by
// `due`. Otherwise the instant has to be waiting for a sensor, and the server then wakes at the end
// of the patience, or sooner if that sensor's timeout cuts the wait short.
pub spec fn Alarm.is_in_time(self, gate: Gate, patience: Int, at: Int, due: Int) -> Bool {
  @time <= due
    or (@time <= due + patience + 1
      and any sensor in 0..gate.promised.size { @outlasts(gate, patience, sensor, at) })
}

// Whether a sensor holds an instant up until the alarm's time, unless it speaks.
spec fn Alarm.outlasts(self, gate: Gate, patience: Int, sensor: Int, at: Int) -> Bool {
  gate.holds_up(sensor, at, @time - patience - 2)
}

// The alarm keeps true count of its laggards, and any reading that would need it sooner rings it.
// A sensor that's back from a timeout or a failure may be taken for one of them, which only rings
// it early.
pub spec fn Alarm.is_sound(self, gate: Gate, patience: Int) -> Bool {
  due = min(@active_before, @quiet_before + quiet_slack)
  if @laggards == 0 { return @time <= due }
  count =
    range_list(0, gate.promised.size).count(sensor => @outlasts(gate, patience, sensor, @awaited))
  @laggards <= count
    and (@laggards == count or any timeout in gate.timeouts { timeout is not none })
    and @awaited <= min(@active_before, @quiet_before)
    and @time <= due + patience + 1
}

// A server never oversleeps a reading that didn't ring its alarm.
pub proof fn silence_is_safe(alarm: Alarm, gate: Gate, patience: Int, at: Int, is_quiet: Bool) {
  require patience >= 0, alarm.is_sound(gate, patience), not alarm.rings_for_reading(at, is_quiet)

  claim alarm.is_in_time(gate, patience, at, if is_quiet { at + 1000 } else { at })
}

// Nothing rings this one. It's for a server that's awake.
pub fn Alarm.off() -> Alarm { Alarm.at(-1) }

fn Alarm.at(time: Int) -> Alarm {
  Alarm { time, active_before: time, quiet_before: time - quiet_slack, awaited: time, laggards: 0 }
}

// `next` is the first instant that's due, and `next_active` is the first that isn't just quiet
// readings.
pub fn Alarm.plan(gate: Gate, now: Int, patience: Int, next: Int, next_active: Int) -> Alarm {
  require patience >= 0, next <= next_active

  // It never oversleeps work that has heard from every sensor, or that has run out of patience.
  claim if gate.has_heard_from_all(next_active) { result.time <= next_active }
  claim result.time <= min(next_active, next + quiet_slack) + patience + 1

  // That still holds after any news that doesn't ring it.
  claim result.is_sound(gate, patience)
  claim result.quiet_before <= next and result.active_before <= next_active

  target = if next_active - next <= quiet_slack { next_active } else { next }

  // Sensors that are keeping up will probably have answered by then, so they needn't wake anyone.
  are_keeping_up = gate.has_heard_from_all(now - patience - 1)
  if gate.has_heard_from_all(target) or (target > now and are_keeping_up) {
    return Alarm.at(target)
  }

  // The wait for a laggard with a timeout may end sooner, and the server then has to count again.
  var laggards: Size = 0, last_held = target
  for sensor in 0..gate.promised.size {
    invariant laggards == range_list(0, sensor).count(each => gate.holds_up(each, next, -1))
    invariant last_held <= target and every each in 0..sensor {
      gate.holds_up(each, next, -1) == gate.holds_up(each, next, last_held - 1)
    }

    if gate.is_behind(sensor, next) {
      laggards += 1
      last_held = min(last_held, gate.last_awaited(sensor) else target)
    }
  }

  if laggards == 0 { return Alarm.at(next) }
  Alarm {
    time: last_held + patience + 1,
    active_before: target,
    quiet_before: next,
    awaited: next,
    laggards,
  }
}

pub fn Alarm.rings_for_reading(self, at: Int, is_quiet: Bool) -> Bool {
  at < if is_quiet { @quiet_before } else { @active_before }
}

// Notes that a sensor's promise has moved on, and returns whether it was the last laggard.
pub fn Alarm.rings_for_promise(edit self, before: Int, after: Int) -> Bool {
  if @laggards == 0 or not (before < @awaited <= after) { return false }
  @laggards -= 1
  @laggards == 0
}
