// Races real sensor threads against the real clock. Which readings get in and which reactions are
// late differs from run to run, but a replay always has to agree.

import ../tests/network { Outages, random_network }
import ../tests/racing

fn main() -> u8 {
  var refused = 0, accepted = 0, misses = 0
  for seed in 0..36 {
    plain = random_network(seed, part_count: 6, end: 2000)
    outages = Outages.all[seed / 12]
    network = plain.with_outages(outages, seed)
    wired = network.wired()
    patience = [0s, 5ms, forever][seed % 3]
    outcome = racing.race(network, wired, patience, stall: 50us)
    if outcome.fault(network, wired) is some(fault) {
      Log.line("seed {seed}: {fault}")
      return 1
    }

    // Nothing waits for a failed sensor, however long the patience is.
    if patience == forever
        and outages != :timeouts_and_failures
        and outcome.accepted != network.samples {
      Log.line("seed {seed}: a reading was refused despite endless patience")
      return 1
    }

    accepted += outcome.accepted.size
    refused += network.samples.size - outcome.accepted.size
    misses += outcome.events.count(event => event is :miss(_))
  }

  Console.print("{accepted} samples got in, {refused} didn't, {misses} deadlines missed")
  0
}
