// Saving a run's events, and running them again.

part of reactor

// A recording is just a run's events. It names sensors, reactions and actuators by the order in
// which they were added to the design.
pub Event<Value: Bytes<For>> is Bytes
pub Sensor is Bytes
pub Reaction is Bytes
pub Actuator is Bytes

// The event at `index` in a recording can't have come from this design.
pub data BadRecording { index: Int, reason: Mismatch }
pub type Mismatch = no_such_sensor | no_such_deadline | refused(Refusal)

BadRecording is Shown {
  fn text(self) -> Text {
    why: Text = match @reason {
      :no_such_sensor => "the design has no such sensor"
      :no_such_deadline => "the design has no such reaction with a deadline"
      :refused(refusal) => "{refusal}"
    }

    "event {@index} of the recording doesn't fit: {why}"
  }
}

// Runs the design from time zero to `through`, with a recording's readings, failures and misses.
// Its commands, losses and returns are ignored, and worked out afresh. If it came from this design,
// `emit` gets the very same events. If the design has changed, the events show how, and a miss of a
// reaction that no longer runs at that instant is left out of them.
pub fn Design.replay<State: Owned + Copy, Value: Owned + Copy, E>(
  self,
  recording: [Event<Value>],
  through: Duration,
  threads: Size = 1,
  emit: fn(Event<Value>) fails E,
) fails DesignError | BadRecording | E {
  require threads >= 1

  // The misses are already known, so it doesn't matter when a reaction starts.
  var runtime = @start(threads, judge_together: true)
  is_in_order = @check_recording(recording)
  sorted: List<Event<Value>> = if is_in_order { [] } else { inputs_in_order(recording) }
  events = if is_in_order { recording } else { sorted[..] }

  // Each event is fed in just before its instant, so that the recording is never copied.
  var missed_at = List.filled(@reactions.size, -1us), now = 0s, fed: Size = 0
  loop {
    // All that has been fed in is in the past, so no old miss can be taken for a new one.
    invariant are_fed_before(events, fed, now) and every at in missed_at { at < now }

    stop = runtime.feed(events, edit fed, edit missed_at, now, through)
    runtime.run_with_deadlines(stop, due => missed_at[due.reaction.id] == due.at, emit)
    if stop == through { return }
    now = stop + 1us
  }
}

// Feeds in the events up to `now`, and returns how far the runtime can go on those alone.
inline fn Runtime.feed(
  edit self,
  events: [Event<Value>],
  edit fed: Size,
  edit missed_at: List<Duration>,
  now: Duration,
  through: Duration,
) -> Duration {
  proved require is_in_time_order(events), now >= 0s, are_fed_before(events, fed, now)
  proved require every at in missed_at { at < now }

  // It stops short of the first event that's left.
  claim result == through or now <= result < through
  claim old fed <= fed <= events.size and every k, event in events {
    if input_time(event) is some(at) {
      if k < fed { at <= now } else { at > result }
    }
  }

  // Until then, a reaction is late at just the instants when it was recorded to be.
  claim every reaction, last_miss in missed_at {
    last_miss <= now and (last_miss == now) == has_miss(events[..fed], reaction, now)
  }

  // Each reading and failure is queued for its own stamp.
  claim every event in events[old fed..fed] { @has_queued(event) }

  while events.get(fed) is some(event) {
    if input_time(event) is some(at) and at > now { return min(at - 1us, through) }
    match event {
      :reading(it) => @inject(it.sensor, it.at, it.value) catch _ {
        panic("a recording's readings were checked, and are fed in before their time")
      }
      :failed(it) => @inject_failure(it.sensor, it.at) catch _ {
        panic("a recording's failures were checked, and are fed in before their time")
      }
      :miss(it) => missed_at[it.reaction.id] = it.at
      :lost(_) | :returned(_) | :command(_) => {}
    }

    fed += 1
  }

  through
}

// Fails at the first event that doesn't fit. Otherwise returns whether the readings, failures and
// misses are in order of time, as a run's own are.
fn Design.check_recording(self, recording: [Event<Value>]) -> Bool fails BadRecording {
  claim if succeeds {
    every index in 0..recording.size { @fits(recording, index) }
  }

  claim if succeeds and result { is_in_time_order(recording) }
  claim if fails BadRecording(bad) {
    0 <= bad.index < recording.size
      and not @fits(recording, bad.index)
      and every index in 0..bad.index { @fits(recording, index) }
  }

  var admitted = @new_gate(), is_in_order = true, last = 0s
  for index, event in recording {
    invariant every k in 0..index {
      if stamp_of(recording[k]) is some(it) { it.at.micros() <= admitted.promised[it.sensor.id] }
    }

    invariant every sensor, stamp in admitted.promised {
      stamp == -1 or any k in 0..index {
        stamp_of(recording[k]) is some(it) and it.sensor.id == sensor and it.at.micros() == stamp
      }
    }

    invariant if is_in_order {
      is_in_time_order(recording[..index])
        and every k in 0..index { (input_time(recording[k]) else last) <= last }
    }

    at = match event {
      :reading(Reading { at: stamp, sensor, .. }) | :failed(Notice { at: stamp, sensor }) => {
        if sensor.id >= @sensors.size { fail BadRecording { index, reason: :no_such_sensor } }
        {
          if event is :failed(_) {
            admitted.admit_failure(sensor.id, stamp.micros())
          } else {
            admitted.admit(sensor.id, stamp.micros())
          }
        } catch refusal {
          fail BadRecording { index, reason: :refused(refusal) }
        }

        stamp
      }
      :miss(it) => {
        if not (@reactions.get(it.reaction.id) is some(entry) and entry.fallback is not none) {
          fail BadRecording { index, reason: :no_such_deadline }
        }

        it.at
      }
      :lost(_) | :returned(_) | :command(_) => continue
    }

    if at < last { is_in_order = false }
    last = at
  }

  is_in_order
}

// The time of a reading, a failure or a miss. A replay ignores the other events.
inline fn input_time<Value>(event: Event<Value>) -> Duration? {
  match event {
    :reading(it) => it.at
    :failed(it) => it.at
    :miss(it) => it.at
    :lost(_) | :returned(_) | :command(_) => none
  }
}

fn inputs_in_order<Value: Owned + Copy>(recording: [Event<Value>]) -> List<Event<Value>> {
  claim is_in_time_order(result)
  claim is_permutation(
    result,
    recording.filter(event => event is :reading(_) | :failed(_) | :miss(_)),
  )

  var inputs = recording.filter(event => event is :reading(_) | :failed(_) | :miss(_))
  inputs.sort_by(event => input_time(event) else panic("the other events were left out"))
  inputs
}

// A miss is of a reaction that has a deadline. A reading is from one of the design's sensors, and a
// failure from one with a timeout. Each is stamped after that sensor's earlier ones of both kinds.
spec fn Design.fits(self, recording: [Event<Value>], index: Int) -> Bool {
  require 0 <= index < recording.size

  match recording[index] {
    :reading(it) => it.sensor.id < @sensors.size and comes_after(recording, index, it.sensor, it.at)
    :failed(it) => @timeouts.get(it.sensor.id) is some(some(_))
      and comes_after(recording, index, it.sensor, it.at)
    :miss(it) => @reactions.get(it.reaction.id) is some(entry) and entry.fallback is not none
    :lost(_) | :returned(_) | :command(_) => true
  }
}

spec fn comes_after<Value>(
  recording: [Event<Value>],
  index: Int,
  sensor: Sensor,
  at: Duration,
) -> Bool {
  require 0 <= index < recording.size

  at >= 0s and every k in 0..index {
    if stamp_of(recording[k]) is some(earlier) { earlier.sensor != sensor or earlier.at < at }
  }
}

// The stamp and the sensor of a reading or a failure.
spec fn stamp_of<Value>(event: Event<Value>) -> Notice? {
  match event {
    :reading(it) => Notice { at: it.at, sensor: it.sensor }
    :failed(it) => it
    :lost(_) | :returned(_) | :miss(_) | :command(_) => none
  }
}

spec fn is_in_time_order<Value>(events: [Event<Value>]) -> Bool {
  every later in 0..events.size {
    every earlier in 0..later {
      if input_time(events[earlier]) is some(a) and input_time(events[later]) is some(b) { a <= b }
    }
  }
}

spec fn are_fed_before<Value>(events: [Event<Value>], fed: Int, now: Duration) -> Bool {
  0 <= fed <= events.size and every k in 0..fed {
    if input_time(events[k]) is some(at) { at < now }
  }
}

spec fn has_miss<Value>(events: [Event<Value>], reaction: Int, at: Duration) -> Bool {
  any event in events {
    event is :miss(it) and it.reaction.id == reaction and it.at == at
  }
}

// If an event is a reading or a failure, it's on the agenda.
spec fn Runtime.has_queued(self, event: Event<Value>) -> Bool {
  if event is :failed(it) { return @agenda.fails_at(it.sensor.id, it.at.micros()) }
  :reading(it) = event else return true
  any arrival in @agenda.readings_of(it.sensor.id) {
    arrival.at == it.at.micros() and identical(arrival.item, it.value)
  }
}
