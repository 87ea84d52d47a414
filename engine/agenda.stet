// What's due at future instants. Times are in microseconds.
//
// A sensor's stamps only rise, and so do the arrivals from connections that have the same delay. So
// each of those is a plain queue, called a lane, and a heap holds just the head of each lane. Its
// size depends on the design, and not on how many values are in flight. Timers, sensors and delays
// each have a heap of their own, so that a busy one doesn't have to sift past the others.

part proofs/agenda

import ./watchdog { Timeout, Watch, Watchdog }

pub type Agenda<Value: Owned> {
  timers: Heap<Timer> = Heap(),
  readings: Lanes<Value> = Lanes {},
  delayed: Lanes<(u32, Value?)> = Lanes {},  // Each has its signal, and a loss has no value.
  watchdog: Watchdog = Watchdog.new(),
  sensor_signals: List<u32>,
  next: Int = no_time,
}
  claim is_heap(@timers.items(), is_sooner)

  // `next` is the earliest time at which anything is due.
  claim every timer in @timers.items() { @next <= timer.at }
  claim @readings.has_none_before(@next) and @delayed.has_none_before(@next)
  claim @watchdog.has_none_before(@next)
  claim @next == no_time
    or (any timer in @timers.items() { timer.at == @next })
    or @readings.has_one_at(@next)
    or @delayed.has_one_at(@next)
    or @watchdog.has_one_at(@next)

pub data Timer { at: Int, period: Period?, signal: u32 }
pub type Period = Int where it > 0

type Lanes<T: Owned> { queues: List<Deque<Arrival<T>>> = [], heads: Heap<Head> = Heap() }
  claim every queue in @queues { is_in_order(queue.items()) }
  claim is_heap(@heads.items(), is_earlier) and are_heads(@heads.items(), @first_times())

pub data Arrival<T> { at: Int, item: T }
data Head { at: Int, lane: u32 }

// This is later than any stamp with any delay added.
const no_time = Int.max_value()

fn is_sooner(a: Timer, b: Timer) -> Bool { a.at < b.at }
fn is_earlier(a: Head, b: Head) -> Bool { a.at < b.at }

pub fn Agenda.new(take sensor_signals: List<u32>) -> Agenda<Value> {
  claim result.next_time() is none and every sensor: Size { result.watch_on(sensor) is none }

  queues = sensor_signals.map(_ => Deque<Arrival<Value>>())
  Agenda { readings: Lanes { queues }, sensor_signals }
}

// Returns the number of a new lane for delayed values.
pub fn Agenda.add_lane(edit self) -> u32 {
  claim result == old @delayed.queues.size and @delayed.queues.size == result + 1
  claim @earliest() == old @earliest()

  @delayed.queues.push(Deque())
  u32(@delayed.queues.size - 1)
}

pub fn Agenda.add_timer(edit self, signal: u32, first: Int, period: Period?) {
  claim @earliest() == min(old @earliest(), first)
  claim is_permutation(
    @running_timers(),
    old @running_timers() + [Timer { at: first, period, signal }],
  )

  @timers.push(Timer { at: first, period, signal }, is_sooner)
  @next = min(@next, first)
}

// Gives a sensor a timeout, which counts from zero. Sensors have to be given theirs in order.
pub fn Agenda.add_timeout(edit self, sensor: u32, timeout: Timeout) {
  claim @earliest() == min(old @earliest(), timeout.length)
  claim @watch_on(sensor) == Watch { timeout, heard_at: 0, is_lost: false }
  claim every other: Size { other == sensor or @watch_on(other) == old @watch_on(other) }

  @watchdog.add(sensor, timeout)
  @next = min(@next, timeout.length)
}

// Adds a reading. It mustn't be due before its sensor's last one.
pub inline fn Agenda.add_reading(edit self, sensor: u32, at: Int, take value: Value) {
  claim @earliest() == min(old @earliest(), at)
  claim identical(@readings_of(sensor), old @readings_of(sensor) + [Arrival { at, item: value }])
  claim every other: Size {
    other == sensor or identical(@readings_of(other), old @readings_of(other))
  }

  @readings.send(sensor, at, value)
  @next = min(@next, at)
}

// Adds a failure of a sensor that has a timeout.
pub fn Agenda.add_failure(edit self, sensor: u32, at: Int) {
  claim @earliest() == min(old @earliest(), at)
  claim every other: Size {
    every time: Int {
      @fails_at(other, time) == (old @fails_at(other, time) or (other == sensor and time == at))
    }
  }

  claim every other: Size { identical(@readings_of(other), old @readings_of(other)) }

  @watchdog.add_failure(sensor, at)
  @next = min(@next, at)
}

// Adds a delayed value to a lane. It mustn't be due before the last one there.
pub inline fn Agenda.send(edit self, lane: u32, at: Int, signal: u32, take value: Value?) {
  claim @earliest() == min(old @earliest(), at)
  claim identical(
    @delayed_in(lane),
    old @delayed_in(lane) + [Arrival { at, item: (signal, value) }],
  )
  claim every other: Size {
    other == lane or identical(@delayed_in(other), old @delayed_in(other))
  }

  @delayed.send(lane, at, (signal, value))
  @next = min(@next, at)
}

pub inline fn Agenda.next_time(self) -> Int? {
  if @next == no_time { none } else { @next }
}

// Like `next_time`, but leaves out the readings of some sensors.
pub fn Agenda.next_time_without(self, is_left_out: [Bool]) -> Int? {
  // Nothing else is due sooner.
  spec limit = result else no_time
  claim every timer in @running_timers() { limit <= timer.at }
  claim every lane: Size {
    every arrival in @delayed_in(lane) { limit <= arrival.at }
  }

  claim every sensor, is_out in is_left_out {
    is_out or every arrival in @readings_of(sensor) { limit <= arrival.at }
  }

  claim @watchdog.has_none_before(limit)

  proof first_head_is_earliest(@delayed)
  proof each_lane_has_a_head(@readings)

  var next = min(@timers.peek()?.at else no_time, @delayed.heads.peek()?.at else no_time)
  next = min(next, @watchdog.next_check() else no_time)
  spec others = next
  for k, head in @readings.heads.unordered() {
    invariant next <= others
    invariant every seen in @readings.heads.items()[..k] {
      is_left_out.get(seen.lane) == true or next <= seen.at
    }

    if not is_left_out[head.lane] { next = min(next, head.at) }
  }

  if next == no_time { none } else { next }
}

// Removes everything that's due at the next time, and passes each one's signal and value to
// `arrive`, in no particular order. Only readings and delayed values have a value.
pub inline fn Agenda.take_next(edit self, arrive: fn(u32, take Value?)) {
  require @next_time() is not none

  spec due = old @earliest()

  // Time moves on. All that was due has been taken, and all the rest is as it was.
  claim @earliest() > due and have_ticked(due, old @running_timers(), @running_timers())
  claim every sensor: Size {
    is_rest_after(due, old @readings_of(sensor), @readings_of(sensor))
  }

  claim every lane: Size { is_rest_after(due, old @delayed_in(lane), @delayed_in(lane)) }

  claim every sensor: Size {
    had_reading = @readings_of(sensor).size < old @readings_of(sensor).size
    has_watched(
      due,
      old @watch_on(sensor),
      @watch_on(sensor),
      had_reading,
      old @fails_at(sensor, due),
    )
  }

  claim @watchdog.has_failures_after(due, old @watchdog)

  now = @next
  next_reading = if @watchdog.watches.is_empty() {
    @readings.take_due(now, (sensor, take value) => { arrive(@sensor_signals[sensor], value) })
  } else {
    take_watched(edit @readings, edit @watchdog, @sensor_signals, now, arrive)
  }

  next_delayed = @delayed.take_due(now, (_, take item) => arrive(item.0, take item.1))
  next_timer = tick(edit @timers, now, signal => arrive(signal, none))
  @next = min(min(next_reading, next_delayed), next_timer)
}

// Passes on the readings, returns, failures and losses at `now`, and returns when the next is due.
// It's apart from `take_next` so that a design with no timeouts doesn't pay for them.
fn take_watched<Value: Owned>(
  edit readings: Lanes<Value>,
  edit watchdog: Watchdog,
  sensor_signals: [u32],
  now: Int,
  arrive: fn(u32, take Value?),
) -> Int {
  proved require now < no_time, readings.has_none_before(now), watchdog.has_none_before(now)

  claim every lane: Size {
    is_rest_after(now, (old readings).lane(lane), readings.lane(lane))
  }

  claim every sensor: Size {
    has_watched(
      now,
      (old watchdog).watch(sensor),
      watchdog.watch(sensor),
      readings.lane(sensor).size < (old readings).lane(sensor).size,
      (old watchdog).fails_at(sensor, now),
    )
  }

  claim watchdog.has_failures_after(now, old watchdog)
  claim result > now and readings.has_none_before(result) and watchdog.has_none_before(result)
  claim result == no_time or readings.has_one_at(result) or watchdog.has_one_at(result)

  while readings.heads.peek() is some(Head { at, lane }) and at == now {
    invariant readings.has_none_before(now) and watchdog.has_none_before(now)
    invariant watchdog.has_failures_of(old watchdog)
    invariant every each: Size {
      (before, after) = ((old readings).lane(each), readings.lane(each))
      if after.size < before.size {
        is_rest_after(now, before, after)
          and has_watched(now, (old watchdog).watch(each), watchdog.watch(each), true, false)
      } else {
        identical(after, before) and watchdog.watch(each) == (old watchdog).watch(each)
      }
    }

    proof first_head_is_earliest(readings)
    readings.take_first_lane(now, lane, (_, take value) => arrive(sensor_signals[lane], value))
    if watchdog.hear(lane, now) is some(return_signal) { arrive(return_signal, none) }
  }

  proof first_head_is_earliest(readings)
  next_reading = readings.heads.peek()?.at else no_time
  min(next_reading, watchdog.take_due(now, signal => arrive(signal, none)) else no_time)
}

// Passes on the signal of each timer that's due at `now`, and returns when the next one is due.
inline fn tick(edit timers: Heap<Timer>, now: Int, arrive: fn(u32)) -> Int {
  proved require now < no_time, is_heap(timers.items(), is_sooner)
  proved require every timer in timers.items() { now <= timer.at }

  claim is_heap(timers.items(), is_sooner)
    and have_ticked(now, (old timers).items(), timers.items())
  claim result > now and every timer in timers.items() { result <= timer.at }
  claim result == no_time or any timer in timers.items() { timer.at == result }

  while timers.peek() is some(timer) {
    invariant every earlier in (old timers).items() {
      timers.items().has(earlier)
        or if after_tick(now, earlier) is some(next) { timers.items().has(next) }
    }

    invariant every each in timers.items() {
      (old timers).items().has(each)
        or (each.at > now
          and any earlier in (old timers).items() { after_tick(now, earlier) == some(each) })
    }

    if timer.at != now { return timer.at }
    arrive(timer.signal)
    if timer.period is some(period) {
      timers.replace_first(Timer { ..timer, at: now + period }, is_sooner)
    } else {
      timers.pop(is_sooner)
    }
  }

  no_time
}

inline fn Lanes.send(edit self, lane: u32, at: Int, take item: T) {
  claim @queues.size == old @queues.size
  claim every other: Size {
    identical(
      @lane(other),
      old @lane(other) + if other == lane { [Arrival { at, item }] } else { [] },
    )
  }

  spec (heads, times) = (@heads.items(), @first_times())
  edit queue = @queues[lane]
  if queue.last() is some(last) {
    if at < last.at { panic("a lane's times only rise") }
  } else {
    @heads.push(Head { at, lane }, is_earlier)
    proof head_is_added(heads, times, @heads.items(), Head { at, lane })
  }

  queue.push_back(Arrival { at, item })
}

// Passes on each item that's due at `now`, with its lane, and returns when the next one is due.
inline fn Lanes.take_due(edit self, now: Int, arrive: fn(u32, take T)) -> Int {
  proved require now < no_time, @has_none_before(now)

  claim every lane: Size { is_rest_after(now, old @lane(lane), @lane(lane)) }
  claim result > now and @has_none_before(result) and (result == no_time or @has_one_at(result))

  while @heads.peek() is some(Head { at, lane }) {
    invariant every each: Size {
      is_rest_after(now, old @lane(each), @lane(each)) or identical(@lane(each), old @lane(each))
    }

    proof first_head_is_earliest(self)
    if at != now { return at }
    @take_first_lane(now, lane, arrive)
  }

  proof first_head_is_earliest(self)
  no_time
}

// Does that for the lane whose head is first in the heap.
inline fn Lanes.take_first_lane(edit self, now: Int, lane: u32, arrive: fn(u32, take T)) {
  proved require @heads.size > 0 and @heads.items()[0] == Head { at: now, lane }

  claim is_rest_after(now, old @lane(lane), @lane(lane))
  claim @queues.size == old @queues.size
  claim every other: Size { other == lane or identical(@lane(other), old @lane(other)) }

  spec (heads, times) = (@heads.items(), @first_times())
  next_time = take_due_from(edit @queues[lane], now, lane, arrive)
  prove @first_times() == times.with_item_at(lane, next_time)
  if next_time is some(next) {
    @heads.replace_first(Head { at: next, lane }, is_earlier)
    proof head_is_replaced(heads, times, @heads.items(), next)
  } else {
    @heads.pop(is_earlier)
    proof head_is_removed(heads, times, @heads.items())
  }
}

// Does that for a queue whose first item is due.
inline fn take_due_from<T: Owned>(
  edit queue: Deque<Arrival<T>>,
  now: Int,
  lane: u32,
  arrive: fn(u32, take T),
) -> Int? {
  proved require is_in_order(queue.items()), queue.size > 0 and queue.items()[0].at == now

  claim is_rest_after(now, (old queue).items(), queue.items()) and is_in_order(queue.items())
  claim result == if queue.size > 0 { some(queue.items()[0].at) } else { none }

  loop {
    spec before = (old queue).items()
    spec gone = before.size - queue.size

    invariant queue.size > 0 and gone >= 0 and identical(queue.items(), before[gone..])
    invariant every k in 0..gone + 1 { before[k].at == now }

    arrival = queue.pop_front() else panic("a lane with a head isn't empty")
    arrive(lane, take arrival.item)
    next = try queue.first()?.at
    if next != now { return next }
  }
}

// A sensor that had a reading at `now` has been heard. Any other is lost if its timeout ended then,
// and so is one that failed then.
spec fn has_watched(
  now: Int,
  before: Watch?,
  after: Watch?,
  had_reading: Bool,
  had_failure: Bool,
) -> Bool {
  watch = before else return after is none
  after is some(it)
    and it.timeout == watch.timeout
    and if had_reading {
      it.heard_at == now and it.is_lost == had_failure
    } else {
      it.heard_at == watch.heard_at
        and it.is_lost
          == (watch.is_lost or had_failure or now == watch.heard_at + watch.timeout.length)
    }
}

// `after` is `before` without the arrivals at `now`, which were its first.
pub spec fn is_rest_after<T>(now: Int, before: [Arrival<T>], after: [Arrival<T>]) -> Bool {
  gone = before.size - after.size
  gone >= 0 and identical(after, before[gone..]) and every k, arrival in before {
    if k < gone { arrival.at == now } else { arrival.at > now }
  }
}

// What's queued for a sensor, and in a lane of delayed values.
pub spec fn Agenda.readings_of(self, sensor: Int) -> [Arrival<Value>] { @readings.lane(sensor) }
pub spec fn Agenda.delayed_in(self, lane: Int) -> [Arrival<(u32, Value?)>] { @delayed.lane(lane) }

pub spec fn Agenda.running_timers(self) -> [Timer] { @timers.items() }
pub spec fn Agenda.watch_on(self, sensor: Int) -> Watch? { @watchdog.watch(sensor) }
pub spec fn Agenda.fails_at(self, sensor: Int, at: Int) -> Bool { @watchdog.fails_at(sensor, at) }

// The timers that were due at `now` have moved on by exactly a period, or ended if they have none.
// The others are as they were.
pub spec fn have_ticked(now: Int, before: [Timer], after: [Timer]) -> Bool {
  (every timer in before {
    if after_tick(now, timer) is some(next) { after.has(next) }
  })
    and every timer in after {
      any earlier in before { after_tick(now, earlier) == some(timer) }
    }
}

spec fn after_tick(now: Int, timer: Timer) -> Timer? {
  if timer.at != now { return timer }
  period = try timer.period
  Timer { ..timer, at: try timer.at.checked_add(period) }
}

// Nothing is due before this time.
pub spec fn Agenda.earliest(self) -> Int { @next }

spec fn Lanes.lane(self, lane: Int) -> [Arrival<T>] {
  if 0 <= lane < @queues.size { @queues[lane].items() } else { [] }
}

spec fn Lanes.first_times(self) -> [Int?] {
  @queues.map(queue => if queue.size > 0 { some(queue.items()[0].at) } else { none })
}

// There's one head for each lane that isn't empty, and nothing else.
spec fn are_heads(heads: [Head], first_times: [Int?]) -> Bool {
  opaque

  (every head in heads {
    head.lane < first_times.size and first_times[head.lane] == some(head.at)
  })
    and every lane, first in first_times {
      heads.count(head => head.lane == lane) == Int(first is not none)
    }
}

spec fn Lanes.has_none_before(self, at: Int) -> Bool {
  every queue in @queues {
    every arrival in queue.items() { at <= arrival.at }
  }
}

spec fn Lanes.has_one_at(self, at: Int) -> Bool {
  any queue in @queues { queue.size > 0 and queue.items()[0].at == at }
}

spec fn is_in_order<T>(arrivals: [Arrival<T>]) -> Bool {
  every later in 0..arrivals.size {
    every earlier in 0..later { arrivals[earlier].at <= arrivals[later].at }
  }
}
