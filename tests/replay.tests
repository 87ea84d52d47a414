// Replaying a recording, and refusing one that doesn't fit.

import bytes
import reactor { BadRecording, Event, Miss, Reading }
import ./helpers/designs { IntDesign, Stage, multiply }
import ./helpers/events { replayed }
import ./network { Network, Outages, random_network }

test "a saved recording gives the same events on any number of threads" (seed: Int) {
  plain = random_network(seed, 10, end: 30)
  network = plain.with_outages(each(Outages.all), seed)
  wired = network.wired()
  recording = network.run(wired, threads: 2)

  // The commands are taken out, so that they can only come from running the design again.
  saved = bytes.encode(recording.filter(event => event is not :command(_)))
  loaded = bytes.try_decode<List<Event<u64>>>(saved) else panic("a recording reads back")
  for threads in [1, 3] {
    expect replayed(wired.design, loaded, network.end * 1us, threads) == recording
  }
}

test "a recording needn't be in order of time, and a replay may stop short of its end" (
  seed: Int,
  end: u8,
) {
  plain = random_network(seed, 10, end: 30)
  network = plain.with_outages(each(Outages.all), seed)
  wired = network.wired()
  recording = network.run(wired, threads: 1)

  // The misses come first, backward and twice, and then each sensor's readings and failures.
  misses = recording.filter(event => event is :miss(_)).reversed()
  var jumbled = misses + misses
  for sensor in wired.sensors.reversed() {
    jumbled += recording.filter(event => {
      (event is :reading(it) and it.sensor == sensor)
        or (event is :failed(it) and it.sensor == sensor)
    })
  }

  through = Int(end % 32) - 1
  shorter = Network { ..network, end: through }
  for given in [recording, jumbled] {
    expect replayed(wired.design, given, through * 1us) == shorter.run(wired, threads: 1)
  }
}

test "a recording that doesn't fit the design is refused before anything runs" {
  var design = IntDesign.new()
  component = design.component("stage", 0)
  stage = Stage { input: design.input(component, "in"), output: design.output(component, "out") }
  reaction = design.reaction(component, "double", multiply(_, _, stage, 2), inputs: [stage.input])
  sensor = design.sensor()
  var larger = copy design
  stranger = larger.sensor()

  good: Event<Int> = :reading(Reading { at: 1ms, sensor, value: 1 })
  foreign: Event<Int> = :reading(Reading { at: 2ms, sensor: stranger, value: 1 })
  miss: Event<Int> = :miss(Miss { at: 1ms, reaction })
  var emitted = 0
  expect design.replay([good, foreign], 1s, 1, _ => emitted += 1) fails BadRecording {
    index: 1,
    reason: :no_such_sensor,
  }

  expect design.replay([good, miss], 1s, 1, _ => emitted += 1) fails BadRecording {
    index: 1,
    reason: :no_such_deadline,
  }

  expect design.replay([good, good], 1s, 1, _ => emitted += 1) fails BadRecording {
    index: 1,
    reason: :refused(:out_of_order),
  }

  expect emitted == 0
}
