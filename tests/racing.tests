import sim
import ./network { Outages, random_network }

test "however sensor threads race, what's accepted is run, and a replay gives the same" (seed: u8) {
  plain = random_network(seed, 4, end: 25)
  network = plain.with_outages(each(Outages.all), seed)
  wired = network.wired()
  outcome = simulate(only: [], () => race(network, wired, patience: 2ms, stall: 1500us))
  expect outcome.fault(network, wired) is none
}

test "with endless patience, no reading is refused however slow its sensor is" (seed: u8) {
  plain = random_network(seed, 4, end: 25)
  network = if each(false, true) { plain.with_timeouts(seed) } else { plain }
  wired = network.wired()
  outcome = simulate(only: [], () => race(network, wired, patience: forever, stall: 1h))
  expect outcome.accepted == network.samples
  expect outcome.fault(network, wired) is none
}
