// What's due at future instants. Times are in microseconds.
//
// A sensor's stamps only rise, and so do the arrivals from connections that have the same delay. So
// each of those is a plain queue, called a lane, and the heap holds just the head of each lane. Its
// size depends on the design, and not on how many values are in flight.

pub type Agenda<Value: Owned> { lanes: List<Lane<Value>> = [], heads: Heap<Head> = Heap() }

type Lane<Value: Owned> = timer(Timer) | queue(Deque<Arrival<Value>>)
data Timer { signal: u32, period: Int? }
data Arrival<Value> { at: Int, signal: u32, value: Value }
data Head { at: Int, lane: u32 }

fn is_earlier(a: Head, b: Head) -> Bool { a.at < b.at or (a.at == b.at and a.lane < b.lane) }

pub fn Agenda.new() -> Agenda<Value> { Agenda {} }

// Returns the new lane's number. Lanes are numbered in the order that they're added.
pub fn Agenda.add_queue(edit self) -> ignorable u32 {
  @lanes.push(:queue(Deque()))
  u32(@lanes.size - 1)
}

pub fn Agenda.add_timer(edit self, signal: u32, first: Int, period: Int?) {
  @heads.push(Head { at: first, lane: u32(@lanes.size) }, is_earlier)
  @lanes.push(:timer(Timer { signal, period }))
}

// Adds a value to a queue. It mustn't be due before the last one there.
pub inline fn Agenda.send(edit self, lane: u32, at: Int, signal: u32, take value: Value) {
  :queue(queue) = edit @lanes[lane] else panic("values are only sent to queues")
  if queue.is_empty() { @heads.push(Head { at, lane }, is_earlier) }
  queue.push_back(Arrival { at, signal, value })
}

pub inline fn Agenda.next_time(self) -> Int? { @heads.peek()?.at }

// Removes everything that's due at `now`, which is the next time, and passes each one's
// signal and value to `arrive`, in the order of the lanes. A timer has no value.
pub inline fn Agenda.take_due(edit self, now: Int, arrive: fn(u32, take Value?)) {
  while @next_time() == now {
    lane = @heads.unordered()[0].lane
    next: Int? = match edit @lanes[lane] {
      :timer(timer) => {
        arrive(timer.signal, none)
        timer.period.map(period => now + period)
      }
      :queue(queue) => {
        while queue.first()?.at == now and queue.pop_front() is some(arrival) {
          arrive(arrival.signal, arrival.value)
        }

        queue.first()?.at
      }
    }

    if next is some(at) {
      @heads.replace_first(Head { at, lane }, is_earlier)
    } else {
      @heads.pop(is_earlier)
    }
  }
}
