// The inbox, and the calls that sensor threads make on it. The server's are in handover.stet.

part of reactor

// Where sensor threads leave their readings. Make a locked port from it, and provide that around
// the threads and `serve`:
//
//     locked port Sensors = reactor.Inbox<F64>
//     with Sensors = runtime.inbox(patience: 2ms) { … }
pub port type Inbox<Value: Owned + Copy> {
  timebase: Timebase,
  patience: Size,
  max_ahead: Duration,
  gate: Gate,
  messages: List<Message<Value>> = [],
  latest_stamp: Duration,
  closes_at: Duration? = none,
  is_quiet: List<Bool>,  // Whether the reports of a sensor's readings may be put off
  alarm: Alarm = Alarm.off(),
  has_news: Bool = false,
  news: tasks.Notify,
  rounds: Size = 0,  // How many deliveries have left a runtime something to queue, run or report
}
  // Each message that's waiting here can still be run at its own stamp, and before the close.
  claim every message in @messages {
    message.at.micros() > @gate.sealed and message.at <= @latest_stamp
  }
  claim if @closes_at is some(end) { @latest_stamp <= end }

  // None is later than `serve` goes by default.
  claim every message in @messages { message.at <= forever }

  // No news is lost. Unless the server has been told to look, its alarm allows for all that the
  // sensors have said, and so `alarm.silence_is_safe` applies to each reading. A failure always
  // tells it to look.
  claim @has_news or @alarm.is_sound(@gate, @patience)
  claim @has_news or every message in @messages {
    message.value is not none
      and not @alarm.rings_for_reading(
        message.at.micros(),
        @is_quiet.get(message.sensor.id) == true,
      )
  }

  // News wakes the server, and only a delivery clears it.
  claim every method except [deliver, deliver_to] {
    if old @has_news { @has_news } else { not @has_news or announce called }
  }
  claim every method except [deliver_to] { @rounds == old @rounds }

// A reading, or with no value, a failure. They share a list, since a sensor's have to stay in
// order.
data Message<Value> { at: Duration, sensor: Sensor, value: Value? }

// The logical time was `offset` when the clock read `origin`.
data Timebase { origin: MonotonicTime, offset: Duration }

fn Timebase.now(self) -> Duration { @offset + (Clock.monotonic() - @origin) }

// Returns an inbox for this runtime, whose clock starts now, from where the runtime has got to.
// From then on, inject readings and failures only through the inbox.
//
// An instant waits up to `patience` for sensors that haven't yet sent or ruled out a reading for
// it. So a reading that's injected within that long of its stamp is never too late. With `forever`,
// none is, but a silent sensor stops everything. The wait counts toward deadlines.
//
// A sensor with a timeout is only waited for up to one timeout after its latest stamp or promise,
// so a reading of its that's stamped later than that can be too late even within the patience. So
// can its first after a failure. `Inbox.inject` says how it then gets back in.
//
// With `batch_reports`, the server wakes less often. A reading that starts no reaction and isn't
// passed on may then wait up to a millisecond, and be reported just ahead of the next real work.
// That work waits for those reports, so use it only if `emit` takes next to no time.
//
// A reading may be stamped up to `max_ahead` after the inbox's clock, and no later than `forever`.
// So that's the longest that a wrong stamp can shut its sensor out, or hold up the close.
pub fn Runtime.inbox(
  self,
  patience: Duration,
  batch_reports: Bool = false,
  max_ahead: Duration = 1s,
) -> Inbox<Value> uses Clock, tasks {
  require patience >= 0s, max_ahead >= 0s

  claim result.max_ahead == max_ahead

  // It takes up where the runtime left off.
  claim identical(result.gate, @gate)
  claim every stamp in @gate.promised { stamp * 1us <= result.latest_stamp }

  // No report is put off unless that was asked for.
  claim if batch_reports {
    result.is_quiet == @schedule.is_quiet
  } else {
    every is_quiet in result.is_quiet { not is_quiet }
  }

  Inbox {
    timebase: Timebase { origin: Clock.monotonic(), offset: max(@finished_through(), 0s) },
    patience: patience.micros(),
    max_ahead,
    gate: @gate,
    latest_stamp: (@gate.promised.max() else 0) * 1us,  // Of what's queued already
    is_quiet: if batch_reports { @schedule.is_quiet } else { @schedule.is_quiet.map(_ => false) },
    news: tasks.Notify.new(),
  }
}

// The present, on the clock that stamps and deadlines go by.
pub fn Inbox.now(self) -> Duration uses Clock { @timebase.now() }

// Adds a reading that its sensor has stamped. Instants don't wait for a sensor that has been silent
// for longer than its timeout, or has failed, so its next reading may be too late although it came
// within the patience. That one then counts as a promise, and the sensor is waited for up to one
// timeout after the moment when it came, unless it's stamped no later than a failure.
pub fn Inbox.inject(edit self, sensor: Sensor, at: Duration, take value: Value) fails Refusal
    uses Clock, tasks {
  // A reading is kept just as it came, or else refused, and only for a good reason.
  spec is_open =
    old @closes_at is none and at.micros() > max(old @gate.sealed, old @gate.promised[sensor.id])
  spec is_after_failures = if old @gate.failed_at[sensor.id] is some(failure) {
    at.micros() > failure
  }

  claim succeeds
    == (is_open
      and last Timebase.now returned now
      and at.micros() <= now.micros() + @max_ahead.micros()
      and at <= forever)
  claim (fails :too_far_ahead) == (is_open and fails)
  claim if succeeds {
    identical(@messages, old @messages + [Message { at, sensor, value: some(value) }])
  } else if at.micros() <= old @gate.sealed
      and old @closes_at is none
      and @gate.timeouts[sensor.id] is not none
      and last Timebase.now returned now
      and now.micros() <= at.micros() + @patience {
    identical(self, Inbox { ..old self, gate: @gate, alarm: @alarm, has_news: @has_news })
      and @gate.sealed == old @gate.sealed
      and @gate.failed_at == old @gate.failed_at
      and every other, through in old @gate.promised {
        @gate.promised[other]
            == if other == sensor.id { max(through, at.micros()) } else { through }
          and @gate.came_late_at[other]
            == if other == sensor.id and is_after_failures {
              max(old @gate.came_late_at[other], now.micros())
            } else {
              old @gate.came_late_at[other]
            }
      }
  } else {
    identical(self, old self)
  }

  // A meter that's too late within the patience isn't shut out. Unless it has failed since that
  // stamp, all that it may stamp in the next timeout is waited for, however much it lags.
  claim if fails :too_late
      and @gate.timeouts[sensor.id] is some(timeout)
      and is_after_failures
      and last Timebase.now returned now
      and now.micros() <= at.micros() + @patience {
    every stamp in now.micros() + 1..now.micros() + timeout + 1 {
      stamp <= @gate.promised[sensor.id] or @gate.waits_for(sensor.id, stamp)
    }
  }

  check_handle(sensor.id < @gate.promised.size)
  if @closes_at is not none { fail :closed }

  // The gate refuses a lagging reading too, but its sensor's later ones will be waited for.
  now = @now()
  if @gate.is_lagging(sensor.id, at.micros(), now.micros(), @patience) {
    @wait_for_lagging(sensor, at, now)
  }

  @accept(sensor, at.micros(), some(value), now)
}

// Lets a lagging meter back in. Its reading counts as a promise, and starts a wait for its sensor.
fn Inbox.wait_for_lagging(edit self, sensor: Sensor, at: Duration, now: Duration) uses tasks {
  @promise(sensor, at)
  @gate.note_late_reading(sensor.id, at.micros(), now.micros())
}

// Stamps a reading with the present, or the first time after it that's open to its sensor, and
// returns the stamp. It's only refused if the inbox is closed, or that time is too far ahead.
pub fn Inbox.inject_now(edit self, sensor: Sensor, take value: Value) -> ignorable Duration
    fails Refusal uses Clock, tasks {
  check_handle(sensor.id < @gate.promised.size)
  at = @gate.first_open_time(sensor.id, @now().micros()) * 1us
  @inject(sensor, at, value)
  at
}

// Says that a sensor has failed. The failure is stamped as `inject_now` would stamp a reading, and
// this returns the stamp. The sensor is lost from then until its next reading, and no instant waits
// for it until it sends or promises a later stamp. It's refused if the inbox is closed, the sensor
// has no timeout, or the stamp would be too far ahead.
//
// Until the sensor sends or promises a later stamp, saying it again just returns the same stamp.
pub fn Inbox.inject_failure(edit self, sensor: Sensor) -> ignorable Duration fails Refusal
    uses Clock, tasks {
  spec is_repeat = old @closes_at is none and old @gate.has_failed(sensor.id)

  // It's refused for the first reason that applies, or else kept with the stamp that's returned.
  claim if old @closes_at is not none {
    fails :closed
  } else if @gate.timeouts[sensor.id] is none {
    fails :no_timeout
  } else if not is_repeat {
    last Timebase.now returned now and {
      stamp = max(now.micros(), max(old @gate.sealed, old @gate.promised[sensor.id]) + 1)
      if stamp <= min(now.micros() + @max_ahead.micros(), forever.micros()) {
        succeeds and result.micros() == stamp
      } else {
        fails :too_far_ahead
      }
    }
  }

  claim if succeeds and not is_repeat {
    identical(@messages, old @messages + [Message { at: result, sensor, value: none }])
      and @gate.promised[sensor.id] == result.micros()
  } else {
    identical(self, old self)
  }

  // However often a failure is repeated, it's kept once, and takes no stamp from the next reading.
  claim if is_repeat { succeeds and identical(self, old self) }
  claim if succeeds {
    @gate.has_failed(sensor.id) and @gate.failed_at[sensor.id] is some(at) and result == at * 1us
  }

  // A dead meter holds nothing up, the server is told, and no other sensor is given up on.
  claim if succeeds {
    (is_repeat or @has_news) and every instant: Int { not @gate.waits_for(sensor.id, instant) }
  }

  claim every other: Size {
    every instant: Int {
      other == sensor.id or @gate.waits_for(other, instant) == old @gate.waits_for(other, instant)
    }
  }

  check_handle(sensor.id < @gate.promised.size)
  if @closes_at is not none { fail :closed }
  if @gate.standing_failure(sensor.id) is some(stamp) { return stamp * 1us }

  now = @now()
  stamp = @gate.first_open_time(sensor.id, now.micros())
  @accept(sensor, stamp, none, now)
  stamp * 1us
}

// Queues a reading, or with no value a failure, if the gate admits it, and tells the server if that
// can't wait for its alarm. The stamp is in microseconds, since a failure's may not fit a Duration.
inline fn Inbox.accept(edit self, sensor: Sensor, stamp: Int, take value: Value?, now: Duration)
    fails Refusal uses tasks {
  proved require @closes_at is none, sensor.id < @gate.promised.size

  (before, is_failure) = (@gate.promised[sensor.id], value is none)
  latest = min(now + @max_ahead, forever).micros()
  if is_failure {
    @gate.admit_failure(sensor.id, stamp, latest)
  } else {
    @gate.admit(sensor.id, stamp, latest)
  }

  at = stamp * 1us
  @messages.push(Message { at, sensor, value })
  @latest_stamp = max(@latest_stamp, at)
  if is_failure
      or @alarm.rings_for_promise(before, stamp)
      or @alarm.rings_for_reading(stamp, @is_quiet[sensor.id]) {
    announce(edit @has_news, @news)
  }
}

// Promises that a sensor has no more readings up to and including `through`, so that those instants
// needn't wait for it. A sensor that samples every 10 ms can promise the next 9.999 ms each time.
pub fn Inbox.promise(edit self, sensor: Sensor, through: Duration) uses tasks {
  check_handle(sensor.id < @gate.promised.size)
  before = @gate.promised[sensor.id]
  @gate.promise(sensor.id, through.micros())
  if @alarm.rings_for_promise(before, through.micros()) { announce(edit @has_news, @news) }
}

// Refuses all further readings and failures. `serve` returns once it has reached the present, and
// the stamp of every one that was accepted.
pub fn Inbox.close(edit self) uses Clock, tasks {
  claim @has_news
    and @closes_at is some(end)
    and every through in @gate.promised { through >= end.micros() }

  end = @closes_at else max(@now(), @latest_stamp)
  @closes_at = end
  for sensor in 0..@gate.promised.size { @gate.promise(sensor, end.micros()) }

  announce(edit @has_news, @news)
}

fn announce(edit has_news: Bool, news: tasks.Notify) {
  if not replace(edit has_news, true) { news.wake_all() }
}
