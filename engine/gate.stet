// Decides which readings and failures may still come in, and which instants may run. Each depends
// on the other, since an instant waits for the sensors that could still add to it, and nothing can
// be added once it may have run. Times are in microseconds.

import ./length { Length }

// Instants up to `sealed` may have run, so no reading can be added to them. Each sensor has also
// promised not to send another reading for a time up to its entry in `promised`. Its entry in
// `came_late_at` is when it last sent one that was too late but within the patience, or else zero.
pub type Gate {
  pub readonly sealed: Int,
  pub readonly promised: List<Int>,
  pub readonly timeouts: List<Length?>,
  pub readonly failed_at: List<Int?>,  // The stamp of each sensor's latest failure
  pub readonly came_late_at: List<Int>,
}
  claim @sealed >= -1 and @timeouts.size == @promised.size and @failed_at.size == @promised.size
  claim @came_late_at.size == @promised.size
  claim every sensor, stamp in @failed_at {
    if stamp is some(at) { at <= @promised[sensor] and @timeouts[sensor] is not none }
  }

  claim every method except [admit_failure] { @failed_at == old @failed_at }
  claim every method except [note_late_reading] { @came_late_at == old @came_late_at }

  // Time never runs backward.
  claim every method {
    @sealed >= old @sealed and @promised.size == old @promised.size and @timeouts == old @timeouts
  }

pub type Refusal =
  | too_late       // Its instant may already have run.
  | out_of_order   // Its sensor has already sent, or ruled out, a reading at that time or later.
  | closed         // The inbox takes no more readings.
  | too_far_ahead  // Its stamp is past the inbox's limit, or later than `forever`.
  | no_timeout     // It's a failure, and only a sensor with a timeout can be lost.

Refusal is Shown {
  fn text(self) -> Text {
    match self {
      :too_late => "the reading's instant has already passed"
      :out_of_order => "the reading's stamp isn't later than its sensor's last one"
      :closed => "the inbox is closed"
      :too_far_ahead => "the reading's stamp is too far ahead of the clock"
      :no_timeout => "the sensor has no timeout, so it can't be said to have failed"
    }
  }
}

// There's an entry in `timeouts` for each sensor.
pub fn Gate.new(take timeouts: List<Length?>) -> Gate {
  claim result.sealed == -1 and result.timeouts == timeouts
  claim every through in result.promised { through == -1 }
  claim every stamp in result.failed_at { stamp is none }
  claim every moment in result.came_late_at { moment == 0 }

  (promised, failed_at) = (List.filled(timeouts.size, -1), List<Int?>.filled(timeouts.size, none))
  came_late_at = List.filled(timeouts.size, 0)
  Gate { sealed: -1, promised, timeouts, failed_at, came_late_at }
}

// Takes up a stamp for a reading. As a call, it would add 1.5% to the instructions of serving one.
pub inline fn Gate.admit(edit self, sensor: Size, at: Int, latest: Int = Int.max_value())
    fails Refusal {
  require sensor < @promised.size

  claim succeeds == (at > old @sealed and at > old @promised[sensor] and at <= latest)
  claim if fails { identical(self, old self) } else { @promised[sensor] == at }
  claim every other, through in old @promised { other == sensor or @promised[other] == through }
  claim @sealed == old @sealed

  if at <= @sealed { fail :too_late }
  if at <= @promised[sensor] { fail :out_of_order }
  if at > latest { fail :too_far_ahead }
  @promised[sensor] = at
}

// A failure takes up its stamp as a reading would.
pub fn Gate.admit_failure(edit self, sensor: Size, at: Int, latest: Int = Int.max_value())
    fails Refusal {
  require sensor < @promised.size

  claim (fails :no_timeout) == (@timeouts[sensor] is none)
  claim succeeds
    == (@timeouts[sensor] is not none
      and at > old @sealed
      and at > old @promised[sensor]
      and at <= latest)
  claim if fails { identical(self, old self) } else { @promised[sensor] == at }
  claim every other, through in old @promised { other == sensor or @promised[other] == through }
  claim @sealed == old @sealed
  claim if succeeds {
    @failed_at == (old @failed_at).with_item_at(sensor, some(at))
  }

  if @timeouts[sensor] is none { fail :no_timeout }
  @admit(sensor, at, latest)
  @failed_at[sensor] = at
}

// The earliest stamp, from `now` on, that a sensor can use.
pub fn Gate.first_open_time(self, sensor: Size, now: Int) -> Int {
  require sensor < @promised.size

  claim result >= now and result > @sealed and result > @promised[sensor]
  claim every at in now..result { at <= @sealed or at <= @promised[sensor] }

  max(now, max(@sealed, @promised[sensor]) + 1)
}

pub fn Gate.promise(edit self, sensor: Size, through: Int) {
  require sensor < @promised.size

  claim @sealed == old @sealed and @promised[sensor] == max(old @promised[sensor], through)
  claim every other, before in old @promised { other == sensor or @promised[other] == before }

  @promised[sensor] = max(@promised[sensor], through)
}

// Whether a reading that comes at `now` is too late although it's within the patience, and is from
// a sensor with a timeout. Instants may have stopped waiting for such a sensor, and all of its
// readings would then be too late, unless one of them started another wait.
pub inline fn Gate.is_lagging(self, sensor: Size, at: Int, now: Int, patience: Size) -> Bool {
  at <= @sealed and now <= at + patience and @timeouts[sensor] is not none
}

// Starts that wait, unless the reading is stamped no later than a failure. Any time up to `now` may
// have been sealed, so the wait has to count from then, and not from `at`.
pub fn Gate.note_late_reading(edit self, sensor: Size, at: Int, now: Int) {
  require sensor < @promised.size

  if @failed_at[sensor] is some(failure) and at <= failure { return }
  @came_late_at[sensor] = max(@came_late_at[sensor], now)
}

// Whether a sensor is said to have failed, and hasn't sent or promised a later stamp since.
pub spec fn Gate.has_failed(self, sensor: Int) -> Bool {
  @failed_at.get(sensor) is some(some(at)) and @promised[sensor] <= at
}

// The stamp of that failure.
pub inline fn Gate.standing_failure(self, sensor: Size) -> Int? {
  require sensor < @promised.size

  if @failed_at[sensor] == @promised[sensor] { @failed_at[sensor] } else { none }
}

// Whether an instant waits for a sensor while there's patience left. If the sensor has a timeout,
// that's only up to one timeout after its latest stamp or promise, or the moment when it last came
// late, or zero. None waits for one that has failed.
pub spec fn Gate.waits_for(self, sensor: Int, at: Int) -> Bool {
  @promised.get(sensor) is some(through)
    and through < at
    and not @has_failed(sensor)
    and if @timeouts.get(sensor) is some(some(timeout)) {
      at <= max(through, @came_late_at[sensor]) + timeout
    }
}

// Whether a sensor holds up `at`, once all up to `past` may run. Instants run in order, so it does
// if any of those in between waits for it.
pub spec fn Gate.holds_up(self, sensor: Int, at: Int, past: Int) -> Bool {
  @promised.get(sensor) is some(through)
    and through < at
    and not @has_failed(sensor)
    and if @timeouts.get(sensor) is some(some(timeout)) {
      max(@sealed, past) < max(through, @came_late_at[sensor]) + timeout
    }
}

// Those two agree.
pub proof fn holding_up_is_waiting(gate: Gate, sensor: Int, at: Int, past: Int) {
  require gate.sealed <= past < at

  claim gate.holds_up(sensor, at, past)
    == any each in past + 1..at + 1 { gate.waits_for(sensor, each) }

  prove if gate.holds_up(sensor, at, past) {
    gate.waits_for(sensor, max(past, gate.promised[sensor]) + 1)
  }
}

// If a sensor has a timeout, no instant after this one waits for it. A failure ends that wait
// sooner, which is left to the caller.
pub inline fn Gate.last_awaited(self, sensor: Size) -> Int? {
  @timeouts[sensor].map(timeout => max(@promised[sensor], @came_late_at[sensor]) + timeout)
}

pub inline fn Gate.is_behind(self, sensor: Size, at: Int, past: Int = -1) -> Bool {
  claim result == @holds_up(sensor, at, past)

  if @promised[sensor] >= at { return false }
  last = @last_awaited(sensor) else return true
  last > max(@sealed, past) and @standing_failure(sensor) is none
}

// Whether no sensor that's still waited for can have more to say about a time.
pub fn Gate.has_heard_from_all(self, at: Int) -> Bool {
  claim result == not any sensor in 0..@promised.size { @holds_up(sensor, at, -1) }

  every sensor in 0..@promised.size { not @is_behind(sensor, at) }
}

// The gate's rules agree. An instant whose time has come may run as soon as all have been heard
// from, and not sooner while there's patience left.
pub proof fn hearing_from_all_frees_an_instant(gate: Gate, at: Size, now: Size, patience: Size) {
  require at <= now <= at + patience

  claim if gate.has_heard_from_all(at) { at <= gate.last_runnable(now, patience) }
  claim (at <= gate.last_runnable(now, patience))
    == not any sensor in 0..gate.promised.size { gate.holds_up(sensor, at, now - patience - 1) }
}

// The last instant that may run when the clock reads `now`. An instant waits until its time has
// come, and then until every sensor that it waits for is past it or `patience` has run out.
pub fn Gate.last_runnable(self, now: Int, patience: Int) -> Int {
  require patience >= 0

  // Nothing runs early, or shuts out a sensor that's still within its patience.
  claim result <= now
  claim every sensor in 0..@promised.size {
    not @holds_up(sensor, result, now - patience - 1) or result + patience < now
  }

  // A dead sensor holds nothing up for longer than that. One that has answered, or whose timeout
  // and patience have both passed, holds nothing up at all.
  claim result >= now - patience - 1
  claim result == now
    or any sensor in 0..@promised.size { @holds_up(sensor, result + 1, now - patience - 1) }

  out_of_patience = now - patience - 1
  var last = now
  for sensor, through in @promised {
    if @is_behind(sensor, last, out_of_patience) { last = through }
  }

  max(last, out_of_patience)
}

pub fn Gate.seal(edit self, through: Int) {
  claim @sealed == max(old @sealed, through) and @promised == old @promised

  @sealed = max(@sealed, through)
}
