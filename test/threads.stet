// A test runs parallel loops in order, so this script runs random networks on real threads.

import ../tests/model
import ../tests/network { Outages, random_network }

fn main() -> u8 {
  for seed in 0..180 {
    plain = random_network(seed, part_count: 10 + seed % 60 * 3, end: 60)
    network = plain.with_outages(Outages.all[seed / 60], seed)
    wired = network.wired()
    alone = network.run(wired, threads: 1)
    if model.with_misses_sorted(alone.map(event => wired.entry(event)))
        != model.expected_entries(network) {
      Log.line("seed {seed} disagrees with the model")
      return 1
    }

    for threads in [2, 3, 4, 16] {
      if [false, true].any(together => network.run(wired, threads, together) != alone) {
        Log.line("seed {seed} gives other events on {threads} threads")
        return 1
      }
    }
  }

  0
}
