// Serves a random network while a thread for each sensor races to inject its readings and failures.

import cores
import reactor { Event, Inbox }
import tasks
import ./helpers/events { replayed }
import ./network { Network, Sample, Wired, sensor_count }

locked port Sensors = Inbox<u64>
locked port SensorThreads = cores.Crew<Int>
locked port Accepted = Receipts { add, all }

type Receipts { samples: List<Sample> = [] }

fn Receipts.add(edit self, sample: Sample) { @samples.push(sample) }
fn Receipts.all(self) -> List<Sample> { @samples.sorted_by(sample => (sample.at, sample.sensor)) }

// `accepted` has the samples that their sensors were told had got in.
pub data Outcome { events: List<Event<u64>>, accepted: List<Sample> }

// A sensor stalls for `stall` before every fourth reading, which may make readings or reactions
// late.
pub fn race(network: Network, wired: Wired, patience: Duration, stall: Duration) -> Outcome {
  started = wired.design.start(threads: 2)
  with Sensors = started.inbox(patience, batch_reports: true),
      Accepted = Receipts {},
      SensorThreads = cores.Crew<Int>.new() {
    events = cores.with_threads(
      SensorThreads,
      () => {
        for sensor in 0..sensor_count {
          if not SensorThreads.start(sensor) { panic("there's a thread for each sensor") }
        }

        var runtime = copy started, served = List<Event<u64>>()
        runtime.serve(Sensors, network.end * 1us, event => served.push(event))
        served
      },
      sensor => send_samples(network, wired, sensor, stall),
    )

    Outcome { events, accepted: Accepted.all() }
  }
}

fn send_samples(network: Network, wired: Wired, sensor: Int, stall: Duration) {
  var failed_at = -1
  for index, sample in network.samples.filter(each => each.sensor == sensor) {
    if index % 4 == sensor { _ = tasks.sleep(stall) }

    // A failure is stamped by the inbox, so it may pass some of the samples that follow it.
    value = sample.value else {
      stamp = Sensors.inject_failure(wired.sensors[sensor]) catch refusal {
        panic("a failure was refused: {refusal}")
      }

      if stamp.micros() == failed_at { continue }  // A repeat adds no event.
      failed_at = stamp.micros()
      if failed_at <= network.end { Accepted.add(Sample { ..sample, at: failed_at }) }
      continue
    }

    if sample.at <= failed_at { continue }
    Sensors.inject(wired.sensors[sensor], sample.at * 1us, value) catch refusal {
      if refusal != :too_late { panic("a reading was refused: {refusal}") }
      continue
    }

    Accepted.add(sample)
  }

  Sensors.promise(wired.sensors[sensor], forever)
}

// Says what's wrong with an outcome, if anything is.
pub fn Outcome.fault(self, network: Network, wired: Wired) -> Text? {
  var handled = List<Sample>()
  for event in @events {
    match wired.entry(event) {
      :reading(at, sensor, value) => handled.push(Sample { at, sensor, value })
      :failed(at, sensor) => handled.push(Sample { at, sensor, value: none })
      else => {}
    }
  }

  // An instant's failures come after all of its readings.
  if handled != @accepted.sorted_by(sample => (sample.at, sample.value is none)) {
    return "the readings and failures that ran aren't those that were accepted"
  }

  for threads in [1, 4] {
    if replayed(wired.design, @events, network.end * 1us, threads) != @events {
      return "a replay on {threads} threads gave other events"
    }
  }

  none
}
