// What's due at future instants. Times are in microseconds.
//
// A sensor's stamps only rise, and so do the arrivals from connections that have the same delay. So
// each of those is a plain queue, called a lane, and a heap holds just the head of each lane. Its
// size depends on the design, and not on how many values are in flight. Timers, sensors and delays
// each have a heap of their own, so that a busy one doesn't have to sift past the others.

pub type Agenda<Value: Owned> {
  timers: Heap<Timer> = Heap(),
  readings: Lanes<Value> = Lanes {},
  delayed: Lanes<(u32, Value)> = Lanes {},  // Each value has its signal.
  sensor_signals: List<u32>,
  next: Int = no_time,
}

data Timer { at: Int, period: Int?, signal: u32 }

type Lanes<T: Owned> { queues: List<Deque<Arrival<T>>> = [], heads: Heap<Head> = Heap() }
data Arrival<T> { at: Int, item: T }
data Head { at: Int, lane: u32 }

// This is later than any stamp with any delay added.
const no_time = Int.max_value()

fn is_sooner(a: Timer, b: Timer) -> Bool { a.at < b.at }
fn is_earlier(a: Head, b: Head) -> Bool { a.at < b.at }

pub fn Agenda.new(take sensor_signals: List<u32>) -> Agenda<Value> {
  queues = sensor_signals.map(_ => Deque<Arrival<Value>>())
  Agenda { readings: Lanes { queues }, sensor_signals }
}

// Returns the number of a new lane for delayed values.
pub fn Agenda.add_lane(edit self) -> u32 {
  @delayed.queues.push(Deque())
  u32(@delayed.queues.size - 1)
}

pub fn Agenda.add_timer(edit self, signal: u32, first: Int, period: Int?) {
  @timers.push(Timer { at: first, period, signal }, is_sooner)
  @next = min(@next, first)
}

// Adds a reading. It mustn't be due before its sensor's last one.
pub inline fn Agenda.add_reading(edit self, sensor: u32, at: Int, take value: Value) {
  @readings.send(sensor, at, value)
  @next = min(@next, at)
}

// Adds a delayed value to a lane. It mustn't be due before the last one there.
pub inline fn Agenda.send(edit self, lane: u32, at: Int, signal: u32, take value: Value) {
  @delayed.send(lane, at, (signal, value))
  @next = min(@next, at)
}

pub inline fn Agenda.next_time(self) -> Int? {
  if @next == no_time { none } else { @next }
}

// Like `next_time`, but leaves out the readings of some sensors.
pub fn Agenda.next_time_without(self, is_left_out: [Bool]) -> Int? {
  var next = min(@timers.peek()?.at else no_time, @delayed.heads.peek()?.at else no_time)
  for head in @readings.heads.unordered() {
    if not is_left_out[head.lane] { next = min(next, head.at) }
  }

  if next == no_time { none } else { next }
}

// Removes everything that's due at the next time, and passes each one's signal and value to
// `arrive`, in no particular order. A timer has no value.
pub inline fn Agenda.take_next(edit self, arrive: fn(u32, take Value?)) {
  now = @next
  next_reading =
    @readings.take_due(now, (sensor, take value) => { arrive(@sensor_signals[sensor], value) })

  next_delayed = @delayed.take_due(now, (_, take item) => arrive(item.0, take item.1))
  @next = min(next_reading, next_delayed)
  while @timers.peek() is some(timer) {
    if timer.at != now {
      @next = min(@next, timer.at)
      return
    }

    arrive(timer.signal, none)
    if timer.period is some(period) {
      @timers.replace_first(Timer { ..timer, at: now + period }, is_sooner)
    } else {
      @timers.pop(is_sooner)
    }
  }
}

inline fn Lanes.send(edit self, lane: u32, at: Int, take item: T) {
  edit queue = @queues[lane]
  if queue.is_empty() { @heads.push(Head { at, lane }, is_earlier) }
  queue.push_back(Arrival { at, item })
}

// Passes on each item that's due at `now`, with its lane, and returns when the next one is due.
inline fn Lanes.take_due(edit self, now: Int, arrive: fn(u32, take T)) -> Int {
  while @heads.peek() is some(Head { at, lane }) {
    if at != now { return at }
    edit queue = @queues[lane]
    loop {
      arrival = queue.pop_front() else panic("a lane with a head isn't empty")
      arrive(lane, take arrival.item)
      next = queue.first()?.at else {
        @heads.pop(is_earlier)
        break
      }

      if next != now {
        @heads.replace_first(Head { at: next, lane }, is_earlier)
        break
      }
    }
  }

  no_time
}
