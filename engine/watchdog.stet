// Works out when sensors are lost, and when they return. Times are in microseconds.
//
// Each sensor that has a timeout and isn't lost has one check in a heap. A reading leaves that
// check where it is, and it's only moved on once it comes first. So the memory doesn't grow with
// the readings, however long a timeout is. A failure leaves the check there too, to be dropped when
// it comes first, or used again if the sensor has returned by then.
//
// Failures wait for their stamps in a heap of their own, where a sensor may have any number.

import ./length { Length }

// The signals say when its sensor is said to have failed, when it's lost, and when it returns.
pub data Timeout { length: Length, failure_signal: u32, loss_signal: u32, return_signal: u32 }

// `heard_at` is the stamp of a sensor's last reading, or zero before its first.
pub data Watch { timeout: Timeout, heard_at: Int = 0, is_lost: Bool = false }

pub type Watchdog {
  pub readonly watches: List<Watch?> = [],
  has_check: List<Bool> = [],
  checks: Heap<Check> = Heap(),
  failures: Heap<Failure> = Heap(),  // Those whose time hasn't come
}
  claim is_heap(@checks.items(), is_sooner) and is_heap(@failures.items(), fails_sooner)
  claim @has_check.size == @watches.size
  claim every failure in @failures.items() { @watch(failure.sensor) is not none }

  // Each timeout that's running has a check at or before its end.
  claim every sensor, has_check in @has_check {
    if has_check {
      @watch(sensor) is some(watch) and any check in @checks.items() {
        check.sensor == sensor and check.at <= watch.heard_at + watch.timeout.length
      }
    } else {
      @loss_time(sensor) is none
    }
  }

  // However many readings and failures there have been, no sensor has more than that one check.
  claim @checks.size == @has_check.count(has_check => has_check)

data Check { at: Int, sensor: u32 }  // When to look whether a sensor's timeout has ended
data Failure { at: Int, sensor: u32 }

fn is_sooner(a: Check, b: Check) -> Bool { a.at < b.at }
fn fails_sooner(a: Failure, b: Failure) -> Bool { a.at < b.at }

pub fn Watchdog.new() -> Watchdog { Watchdog {} }

// Starts to watch a sensor, from time zero. Sensors have to be added in order.
pub fn Watchdog.add(edit self, sensor: u32, timeout: Timeout) {
  require sensor >= @watches.size

  claim @watch(sensor) == Watch { timeout, heard_at: 0, is_lost: false }
  claim every other: Size { other == sensor or @watch(other) == old @watch(other) }
  claim @has_failures_of(old self)

  @watches.grow_to(sensor, none)
  @watches.push(Watch { timeout })
  @has_check.grow_to(sensor, false)
  @has_check.push(true)
  @checks.push(Check { at: timeout.length, sensor }, is_sooner)
}

// Notes that a sensor is to fail at a time that hasn't come yet.
pub fn Watchdog.add_failure(edit self, sensor: u32, at: Int) {
  require @watches.get(sensor) is some(some(_))

  claim @watches == old @watches
  claim every other: Size {
    every time: Int {
      @fails_at(other, time) == (old @fails_at(other, time) or (other == sensor and time == at))
    }
  }

  @failures.push(Failure { at, sensor }, fails_sooner)
}

// Notes a reading. If its sensor was lost, this returns the signal of its return.
pub inline fn Watchdog.hear(edit self, sensor: u32, now: Int) -> u32? {
  claim if old @watch(sensor) is some(before) {
    @watch(sensor) == Watch { timeout: before.timeout, heard_at: now, is_lost: false }
      and result == if before.is_lost { some(before.timeout.return_signal) } else { none }
  } else {
    @watch(sensor) is none and result is none
  }

  claim every other: Size { other == sensor or @watch(other) == old @watch(other) }
  claim @has_failures_of(old self)

  if sensor >= @watches.size { return none }
  edit watch = @watches[sensor] else return none
  if now < watch.heard_at { panic("a sensor's stamps only rise") }
  watch.heard_at = now
  if not watch.is_lost { return none }
  watch.is_lost = false
  if not replace(edit @has_check[sensor], true) {
    @checks.push(Check { at: now + watch.timeout.length, sensor }, is_sooner)
  }

  watch.timeout.return_signal
}

// Passes on the signal of each failure and loss that's due at `now`, and returns when the next one
// is due. It has to have heard that instant's readings first.
pub inline fn Watchdog.take_due(edit self, now: Int, arrive: fn(u32)) -> Int? {
  proved require @has_none_before(now)

  // Just the sensors that fail now, or whose timeouts end now, are lost.
  claim every sensor: Size {
    @watch(sensor)
      == (old @watch(sensor)).map(watch => watch.lost_if(old @fails_at(sensor, now)).checked(now))
  }

  claim @has_failures_after(now, old self)
  claim if result is some(next) {
    next > now and @has_none_before(next) and @has_one_at(next)
  } else {
    @has_none()
  }

  @take_failures(now, arrive)
  next_loss = @take_timeouts(now, arrive)
  earlier(next_loss, @failures.peek()?.at)
}

inline fn Watchdog.take_failures(edit self, now: Int, arrive: fn(u32)) {
  proved require @has_none_before(now)

  claim every sensor: Size {
    @watch(sensor) == (old @watch(sensor)).map(watch => watch.lost_if(old @fails_at(sensor, now)))
  }

  claim @has_failures_after(now, old self)
    and every failure in @failures.items() { failure.at > now }

  while @failures.peek() is some(Failure { at, sensor }) and at == now {
    invariant every left in @failures.items() { left.at >= now and old @failures.items().has(left) }
    invariant every queued in old @failures.items() {
      @failures.items().has(queued) or (queued.at == now and @watch(queued.sensor)?.is_lost == true)
    }

    invariant every each: Size {
      @watch(each) == old @watch(each)
        or @watch(each) == (old @watch(each)).map(watch => watch.lost_if(old @fails_at(each, now)))
    }

    @failures.pop(fails_sooner)
    edit watch = @watches[sensor] else panic("a sensor that fails has a timeout")
    arrive(watch.timeout.failure_signal)
    if not replace(edit watch.is_lost, true) { arrive(watch.timeout.loss_signal) }
  }
}

// Returns when the next timeout ends.
inline fn Watchdog.take_timeouts(edit self, now: Int, arrive: fn(u32)) -> Int? {
  proved require @has_no_timeout_before(now)

  claim every sensor: Size {
    @watch(sensor) == (old @watch(sensor)).map(watch => watch.checked(now))
  }

  claim identical(@failures, old @failures)
  claim if result is some(next) {
    next > now and @has_no_timeout_before(next) and @has_timeout_at(next)
  } else {
    every sensor: Size { @loss_time(sensor) is none }
  }

  while @checks.peek() is some(Check { at, sensor }) {
    invariant every each: Size {
      @watch(each) == old @watch(each)
        or @watch(each) == (old @watch(each)).map(watch => watch.checked(now))
    }

    edit watch = @watches[sensor] else panic("a sensor with a check has a timeout")
    due = watch.heard_at + watch.timeout.length
    if watch.is_lost or due == now {
      if not replace(edit @has_check[sensor], false) { panic("a sensor has at most one check") }
      @checks.pop(is_sooner)
      if not replace(edit watch.is_lost, true) { arrive(watch.timeout.loss_signal) }
    } else if at != due {
      @checks.replace_first(Check { at: due, sensor }, is_sooner)
    } else {
      return due
    }
  }

  none
}

// No failure or loss is due before this time.
pub fn Watchdog.next_check(self) -> Int? {
  claim if result is some(at) { @has_none_before(at) } else { @has_none() }

  earlier(@checks.peek()?.at, @failures.peek()?.at)
}

inline fn earlier(a: Int?, b: Int?) -> Int? {
  other = b else return a
  min(a else other, other)
}

// A sensor is lost one timeout after it was last heard.
pub spec fn Watch.checked(self, now: Int) -> Watch { @lost_if(now == @heard_at + @timeout.length) }

pub spec fn Watch.lost_if(self, is_lost: Bool) -> Watch {
  Watch { ..self, is_lost: @is_lost or is_lost }
}

// A sensor with no timeout has no watch.
pub spec fn Watchdog.watch(self, sensor: Int) -> Watch? { try @watches.get(sensor) }

// When a sensor will be lost, unless it has a reading or a failure by then.
pub spec fn Watchdog.loss_time(self, sensor: Int) -> Int? {
  watch = try @watch(sensor)
  if watch.is_lost { none } else { watch.heard_at + watch.timeout.length }
}

// Whether a sensor has a failure queued for a time.
pub spec fn Watchdog.fails_at(self, sensor: Int, at: Int) -> Bool {
  any failure in @failures.items() { failure.sensor == sensor and failure.at == at }
}

pub spec fn Watchdog.has_failures_of(self, before: Watchdog) -> Bool {
  identical(@failures, before.failures)
}

// It has just those of an earlier watchdog's failures that come after `now`.
pub spec fn Watchdog.has_failures_after(self, now: Int, before: Watchdog) -> Bool {
  every sensor: Size {
    every at: Int {
      @fails_at(sensor, at) == (before.fails_at(sensor, at) and at > now)
    }
  }
}

// These three are about both the ends of timeouts and the failures that are to come.
spec fn Watchdog.has_none(self) -> Bool {
  @failures.size == 0 and every sensor: Size { @loss_time(sensor) is none }
}

pub spec fn Watchdog.has_none_before(self, at: Int) -> Bool {
  @has_no_timeout_before(at) and every failure in @failures.items() { at <= failure.at }
}

pub spec fn Watchdog.has_one_at(self, at: Int) -> Bool {
  @has_timeout_at(at) or any failure in @failures.items() { failure.at == at }
}

spec fn Watchdog.has_no_timeout_before(self, at: Int) -> Bool {
  every sensor in 0..@watches.size { at <= (@loss_time(sensor) else at) }
}

spec fn Watchdog.has_timeout_at(self, at: Int) -> Bool {
  any sensor in 0..@watches.size { @loss_time(sensor) == at }
}
