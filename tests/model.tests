import reactor { Due, Event, Link }
import ./helpers/events { Jammed }
import ./network { Outages, Wired, random_network }

type PartCount = Int where 0 <= it <= 12

fn agrees(network: Network, wired: Wired, events: [Event<u64>]) -> Bool {
  with_misses_sorted(events.map(event => wired.entry(event))) == expected_entries(network)
}

test "the runtime agrees with the model, on any number of threads" (
  seed: Int,
  part_count: PartCount,
) {
  plain = random_network(seed, part_count, end: 30)
  network = plain.with_outages(each(Outages.all), seed)
  wired = network.wired()
  events = network.run(wired, threads: 1)
  expect agrees(network, wired, events)
  for threads in [2, 3, 16] {
    for together in [false, true] { expect network.run(wired, threads, together) == events }
  }
}

test "it agrees when levels are wider than a word of the ready set" {
  plain = random_network(each(1, 2), 400, end: 12)
  network = plain.with_outages(each(Outages.all), 1)
  wired = network.wired()
  expect wired.design.levels().any(level => level.size > 64)
  expect agrees(network, wired, network.run(wired, threads: each(1, 4), each(false, true)))
}

test "it agrees when a few heavy reactions are among long runs of light ones" {
  var network = random_network(each(1, 2), 600, end: 12)
  for index, edit part in network.parts {
    for edit rule in part.rules {
      rule.weight = if index % 300 >= 270 { :heavy } else { :light }
    }
  }

  wired = network.wired()
  events = network.run(wired, threads: 1)
  expect agrees(network, wired, events)
  for threads in [2, 4] {
    for together in [false, true] { expect network.run(wired, threads, together) == events }
  }
}

test "it doesn't matter how a run is cut up, or how early readings come" (
  seed: Int,
  step: PartCount,
) {
  plain = random_network(seed, 6, end: 30)
  network = plain.with_outages(each(Outages.all), seed)
  wired = network.wired()
  var runtime = wired.design.start()
  var events = List<Event<u64>>()
  var samples = Deque.of(network.samples)
  for at in 0..=network.end {
    if at % (step + 1) != 0 and at != network.end { continue }
    while samples.first() is some(sample) and sample.at <= at {
      wired.inject(edit runtime, sample)
      samples.pop_front()
    }

    runtime.run_with_deadlines(at * 1us, due => wired.is_late(due), event => events.push(event))
  }

  expect agrees(network, wired, events)
}

test "an instant's misses come level by level" (seed: Int) {
  network = random_network(seed, 12, end: 30)
  wired = network.wired()
  order = wired.design.levels().flatten()
  misses = network.run(wired, threads: 1).filter_map(event => {
    if wired.entry(event) is :miss(at, name) { (at, try order.find(name)) } else { none }
  })

  expect misses.is_sorted()
}

fn deadlines_judged(network: Network, wired: Wired, threads: Size, together: Bool) -> List<Due> {
  var runtime = wired.design.start(threads, together), judged = List<Due>()
  for sample in network.samples { wired.inject(edit runtime, sample) }

  runtime.run_with_deadlines(
    network.end * 1us,
    due => {
      judged.push(due)
      wired.is_late(due)
    },
    _ => {},
  )

  judged
}

test "each deadline is judged once, and in the same order on any number of threads" (seed: Int) {
  network = random_network(seed, 12, end: 30)
  wired = network.wired()
  judged = deadlines_judged(network, wired, threads: 1, together: false)
  expect judged.all(due => judged.count(other => other == due) == 1)
  for threads in [2, 16] {
    for together in [false, true] {
      expect deadlines_judged(network, wired, threads, together) == judged
    }
  }
}

test "wherever emit fails, its instant is over, and no event is lost or repeated" (
  seed: Int,
  gap: PartCount,
) {
  plain = random_network(seed, 8, end: 20)
  network = plain.with_outages(each(Outages.all), seed)
  wired = network.wired()
  var runtime = wired.design.start(threads: 2), events = List<Event<u64>>(), offers = 0
  for sample in network.samples { wired.inject(edit runtime, sample) }

  // This one is never interrupted.
  var witness = copy runtime
  loop {
    runtime.run_with_deadlines(
      network.end * 1us,
      due => wired.is_late(due),
      event => {
        offers += 1
        if offers % (gap + 2) == 0 { fail Jammed {} }
        events.push(event)
      },
    ) catch _ {
      // That instant is due until the rest of its events are reported, and no longer.
      at = runtime.finished_through()
      expect runtime.next_time() == at
      var reported = copy runtime
      reported.run(at, _ => {})
      witness.run_with_deadlines(at, due => wired.is_late(due), _ => {})
      expect reported.next_time() == witness.next_time()
      continue
    }

    break
  }

  expect events == network.run(wired, threads: 1)
}

fn undelayed_links(network: Network) -> List<Link> {
  var links = List<Link>()
  for index, part in network.parts {
    for k, input in part.inputs {
      if input is some(Wire { source: :output(from, output), delay: 0 }) {
        links.push(Link { from: "{from}.out{output}", to: "{index}.in{k}" })
      }
    }
  }

  links
}

test "just the designs with a loop are refused, and the loop shown is real" (
  seed: Int,
  part_count: PartCount,
) {
  network = random_network(seed, part_count, end: 0, may_loop: true)
  var shown = List<Link>()
  _ = network.wired().design.start() catch :undelayed_loop(links) { shown = links }
  expect shown.is_empty() != has_undelayed_loop(network)
  for index, link in shown {
    expect undelayed_links(network).has(link)
    expect link.to.cut('.').0 == shown[(index + 1) % shown.size].from.cut('.').0
  }
}
