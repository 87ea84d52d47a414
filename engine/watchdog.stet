// Works out when sensors are lost, and when they return. Times are in microseconds.
//
// Each sensor that has a timeout and isn't lost has one check in a heap. A reading leaves that
// check where it is, and it's only moved on once it comes first. So the memory doesn't grow with
// the readings, however long a timeout is.

// `loss` and `comeback` are the signals that say when its sensor is lost, and when it returns.
pub data Timeout { length: Int where it > 0, loss: u32, comeback: u32 }

// `heard_at` is the stamp of a sensor's last reading, or zero before its first.
pub data Watch { timeout: Timeout, heard_at: Int = 0, is_lost: Bool = false }

pub type Watchdog { pub readonly watches: List<Watch?> = [], checks: Heap<Check> = Heap() }
  claim is_heap(@checks.items(), is_sooner)

  // Each loss that's to come has a check at or before its time.
  claim every sensor in 0..@watches.size {
    if @loss_time(sensor) is some(at) {
      any check in @checks.items() { check.sensor == sensor and check.at <= at }
    }
  }

  // However many readings there have been, there are no more checks than that.
  claim @checks.size == @watches.count(each => each is some(watch) and not watch.is_lost)

data Check { at: Int, sensor: u32 }

fn is_sooner(a: Check, b: Check) -> Bool { a.at < b.at }

pub fn Watchdog.new() -> Watchdog { Watchdog {} }

// Starts to watch a sensor, from time zero. Sensors have to be added in order.
pub fn Watchdog.add(edit self, sensor: u32, timeout: Timeout) {
  require sensor >= @watches.size

  claim @watch(sensor) == Watch { timeout, heard_at: 0, is_lost: false }
  claim every other: Size { other == sensor or @watch(other) == old @watch(other) }

  @watches.grow_to(sensor, none)
  @watches.push(Watch { timeout })
  @checks.push(Check { at: timeout.length, sensor }, is_sooner)
}

// Notes a reading. If its sensor was lost, this returns the signal of its return.
pub inline fn Watchdog.hear(edit self, sensor: u32, now: Int) -> u32? {
  claim if old @watch(sensor) is some(before) {
    @watch(sensor) == Watch { timeout: before.timeout, heard_at: now, is_lost: false }
      and result == if before.is_lost { some(before.timeout.comeback) } else { none }
  } else {
    @watch(sensor) is none and result is none
  }

  claim every other: Size { other == sensor or @watch(other) == old @watch(other) }

  if sensor >= @watches.size { return none }
  edit watch = @watches[sensor] else return none
  if now < watch.heard_at { panic("a sensor's stamps only rise") }
  watch.heard_at = now
  if not watch.is_lost { return none }
  watch.is_lost = false
  @checks.push(Check { at: now + watch.timeout.length, sensor }, is_sooner)
  watch.timeout.comeback
}

// Passes on the signal of each loss that's due at `now`, and returns when the next one is due. It
// has to have heard that instant's readings first.
pub inline fn Watchdog.take_due(edit self, now: Int, arrive: fn(u32)) -> Int? {
  proved require @has_none_before(now)

  // Just the sensors whose timeouts end now are lost.
  claim every sensor: Size {
    @watch(sensor) == (old @watch(sensor)).map(watch => watch.checked(now))
  }

  claim if result is some(next) {
    next > now and @has_none_before(next) and @has_one_at(next)
  } else {
    every sensor: Size { @loss_time(sensor) is none }
  }

  while @checks.peek() is some(Check { at, sensor }) {
    invariant every each: Size {
      @watch(each) == old @watch(each)
        or @watch(each) == (old @watch(each)).map(watch => watch.checked(now))
    }

    edit watch = @watches[sensor] else panic("a sensor with a check has a timeout")
    if watch.is_lost { panic("a sensor that's lost has no check") }
    due = watch.heard_at + watch.timeout.length
    if at != due {
      @checks.replace_first(Check { at: due, sensor }, is_sooner)
    } else if due == now {
      watch.is_lost = true
      @checks.pop(is_sooner)
      arrive(watch.timeout.loss)
    } else {
      return due
    }
  }

  none
}

// No loss is due before this time.
pub fn Watchdog.next_check(self) -> Int? {
  claim if result is some(at) {
    @has_none_before(at)
  } else {
    every sensor: Size { @loss_time(sensor) is none }
  }

  @checks.peek()?.at
}

// A sensor is lost one timeout after it was last heard.
pub spec fn Watch.checked(self, now: Int) -> Watch {
  Watch { ..self, is_lost: @is_lost or now == @heard_at + @timeout.length }
}

// A sensor with no timeout has no watch.
pub spec fn Watchdog.watch(self, sensor: Int) -> Watch? { try @watches.get(sensor) }

// When a sensor will be lost, unless it has a reading by then.
pub spec fn Watchdog.loss_time(self, sensor: Int) -> Int? {
  watch = try @watch(sensor)
  if watch.is_lost { none } else { watch.heard_at + watch.timeout.length }
}

pub spec fn Watchdog.has_none_before(self, at: Int) -> Bool {
  every sensor in 0..@watches.size { at <= (@loss_time(sensor) else at) }
}

pub spec fn Watchdog.has_one_at(self, at: Int) -> Bool {
  any sensor in 0..@watches.size { @loss_time(sensor) == at }
}
