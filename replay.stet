// Saving a run's events, and running them again.

part of reactor

// A recording is just a run's events. It names sensors, reactions and actuators by the order in
// which they were added to the design.
pub Event<Value: Bytes<For>> is Bytes
pub Sensor is Bytes
pub Reaction is Bytes
pub Actuator is Bytes

// The event at `index` in a recording can't have come from this design.
pub data BadRecording { index: Int, reason: Mismatch }
pub type Mismatch = no_such_sensor | no_such_deadline | refused(Refusal)

BadRecording is Shown {
  fn text(self) -> Text {
    why: Text = match @reason {
      :no_such_sensor => "the design has no such sensor"
      :no_such_deadline => "the design has no such reaction with a deadline"
      :refused(refusal) => "{refusal}"
    }

    "event {@index} of the recording doesn't fit: {why}"
  }
}

// Runs the design from time zero to `through`, with a recording's readings and misses. The
// recording's commands are ignored. If it came from this design, `emit` gets the very same events.
// If the design has changed, the events show how, and a miss of a reaction that no longer runs at
// that instant is left out of them.
pub fn Design.replay<State: Owned + Copy, Value: Owned + Copy, E>(
  self,
  recording: [Event<Value>],
  through: Duration,
  threads: Size = 1,
  emit: fn(Event<Value>) fails E,
) fails DesignError | BadRecording | E {
  require threads >= 1

  var runtime = @start(threads), misses = Set<(Duration, u32)>()
  for index, event in recording {
    match event {
      :reading(Reading { at, sensor, value }) => {
        if sensor.id >= @sensors.size { fail BadRecording { index, reason: :no_such_sensor } }
        runtime.inject(sensor, at, value) catch refusal {
          fail BadRecording { index, reason: :refused(refusal) }
        }
      }
      :miss(Miss { at, reaction }) => {
        if not (@reactions.get(reaction.id) is some(entry) and entry.fallback is not none) {
          fail BadRecording { index, reason: :no_such_deadline }
        }

        misses.add((at, reaction.id))
      }
      :command(_) => {}
    }
  }

  runtime.run_with_deadlines(through, due => misses.has((due.at, due.reaction.id)), emit)
}
