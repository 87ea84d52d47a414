// Serves a random network while a thread for each sensor races to inject its readings.

import cores
import reactor { Event, Inbox }
import tasks
import ./network { Network, Sample, Wired, sensor_count }

locked port Sensors = Inbox<u64>
locked port SensorThreads = cores.Crew<Int>
locked port Accepted = Receipts { add, all }

type Receipts { samples: List<Sample> = [] }

fn Receipts.add(edit self, sample: Sample) { @samples.push(sample) }
fn Receipts.all(self) -> List<Sample> { @samples.sorted_by(sample => (sample.at, sample.sensor)) }

// `accepted` has the samples that their sensors were told had got in.
pub data Outcome { events: List<Event<u64>>, accepted: List<Sample> }

// A sensor stalls for `stall` before every fourth reading, which may make readings or reactions
// late.
pub fn race(network: Network, wired: Wired, patience: Duration, stall: Duration) -> Outcome {
  started = wired.design.start(threads: 2)
  with Sensors = started.inbox(patience, batch_reports: true),
      Accepted = Receipts {},
      SensorThreads = cores.Crew<Int>.new() {
    events = cores.with_threads(
      SensorThreads,
      () => {
        for sensor in 0..sensor_count {
          if not SensorThreads.start(sensor) { panic("there's a thread for each sensor") }
        }

        var runtime = copy started, served = List<Event<u64>>()
        runtime.serve(Sensors, network.end * 1us, event => served.push(event))
        served
      },
      sensor => send_samples(network, wired, sensor, stall),
    )

    Outcome { events, accepted: Accepted.all() }
  }
}

fn send_samples(network: Network, wired: Wired, sensor: Int, stall: Duration) {
  for index, sample in network.samples.filter(each => each.sensor == sensor) {
    if index % 4 == sensor { _ = tasks.sleep(stall) }
    value = sample.value else panic("no sensor fails in a race")
    Sensors.inject(wired.sensors[sensor], sample.at * 1us, value) catch refusal {
      if refusal != :too_late { panic("a reading was refused: {refusal}") }
      continue
    }

    Accepted.add(sample)
  }

  Sensors.promise(wired.sensors[sensor], forever)
}

// Says what's wrong with an outcome, if anything is.
pub fn Outcome.fault(self, network: Network, wired: Wired) -> Text? {
  handled = @events.filter_map(event => {
    if wired.entry(event) is :reading(at, sensor, value) {
      Sample { at, sensor, value }
    } else {
      none
    }
  })

  if handled != @accepted {
    return "the readings that ran aren't those that were accepted"
  }

  for threads in [1, 4] {
    var replayed = List<Event<u64>>()
    wired.design.replay(@events, network.end * 1us, threads, event => replayed.push(event))
    if replayed != @events { return "a replay on {threads} threads gave other events" }
  }

  none
}
