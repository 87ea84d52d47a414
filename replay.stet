// Saving a run's events, and running them again.

part of reactor

// A recording is just a run's events. It names sensors, reactions and actuators by the order in
// which they were added to the design.
pub Event<Value: Bytes<For>> is Bytes
pub Sensor is Bytes
pub Reaction is Bytes
pub Actuator is Bytes

// The event at `index` in a recording can't have come from this design.
pub data BadRecording { index: Int, reason: Mismatch }
pub type Mismatch = no_such_sensor | no_such_deadline | refused(Refusal)

BadRecording is Shown {
  fn text(self) -> Text {
    why: Text = match @reason {
      :no_such_sensor => "the design has no such sensor"
      :no_such_deadline => "the design has no such reaction with a deadline"
      :refused(refusal) => "{refusal}"
    }

    "event {@index} of the recording doesn't fit: {why}"
  }
}

// Runs the design from time zero to `through`, with a recording's readings and misses. The
// recording's commands are ignored. If it came from this design, `emit` gets the very same events.
// If the design has changed, the events show how, and a miss of a reaction that no longer runs at
// that instant is left out of them.
pub fn Design.replay<State: Owned + Copy, Value: Owned + Copy, E>(
  self,
  recording: [Event<Value>],
  through: Duration,
  threads: Size = 1,
  emit: fn(Event<Value>) fails E,
) fails DesignError | BadRecording | E {
  require threads >= 1

  var runtime = @start(threads)
  is_in_order = @check_recording(recording)
  sorted: List<Event<Value>> = if is_in_order { [] } else { inputs_in_order(recording) }
  events = if is_in_order { recording } else { sorted[..] }

  // Each event is fed in just before its instant, so that the recording is never copied.
  var missed_at = List.filled(@reactions.size, -1us), now = 0s, fed: Size = 0
  loop {
    var stop = through
    while events.get(fed) is some(event) {
      if input_time(event) is some(at) and at > now {
        stop = min(at - 1us, through)
        break
      }

      match event {
        :reading(it) => runtime.inject(it.sensor, it.at, it.value) catch _ {
          panic("a recording's readings were checked, and are fed in before their time")
        }
        :miss(it) => missed_at[it.reaction.id] = it.at
        :command(_) => {}
      }

      fed += 1
    }

    runtime.run_with_deadlines(stop, due => missed_at[due.reaction.id] == due.at, emit)
    if stop == through { return }
    now = stop + 1us
  }
}

// Fails at the first event that doesn't fit. Otherwise returns whether the readings and misses are
// in order of time, as a run's own are.
fn Design.check_recording(self, recording: [Event<Value>]) -> Bool fails BadRecording {
  var admitted = Gate.new(@sensors.size), is_in_order = true, last = 0s
  for index, event in recording {
    at = match event {
      :reading(it) => {
        if it.sensor.id >= @sensors.size { fail BadRecording { index, reason: :no_such_sensor } }
        admitted.admit(it.sensor.id, it.at.micros()) catch refusal {
          fail BadRecording { index, reason: :refused(refusal) }
        }

        it.at
      }
      :miss(it) => {
        if not (@reactions.get(it.reaction.id) is some(entry) and entry.fallback is not none) {
          fail BadRecording { index, reason: :no_such_deadline }
        }

        it.at
      }
      :command(_) => continue
    }

    if at < last { is_in_order = false }
    last = at
  }

  is_in_order
}

// The time of a reading or a miss. A replay ignores commands.
inline fn input_time<Value>(event: Event<Value>) -> Duration? {
  match event {
    :reading(it) => it.at
    :miss(it) => it.at
    :command(_) => none
  }
}

fn inputs_in_order<Value: Owned + Copy>(recording: [Event<Value>]) -> List<Event<Value>> {
  var inputs = recording.filter(event => event is not :command(_))
  inputs.sort_by(event => input_time(event) else panic("the commands were left out"))
  inputs
}
