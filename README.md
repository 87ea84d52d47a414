# reactor
This package is for controllers that have to behave in service just as they did on the bench. You
declare components with ports, timers and delayed connections, and it runs their reactions in the
order of their timestamps. All that has one stamp is an *instant*. Within an instant, a reaction runs
after those that feed it, and independent ones can run in parallel. The same readings, failures and
recorded deadline misses give the same commands on any number of threads.

This isn't a hard real-time system. The operating system can make any reaction late, which is what
deadlines are for, and readings pile up in memory if the reactions can't keep up.

## A first controller
Make a project, add this package, and let it use the clock:
```sh
stet new governor tool empty
cd governor
stet add PATH/TO/THIS/FOLDER hydro/reactor
echo '  may use Clock, tasks' >> package.stet
```
Put this in src/main.stet. Its governor turns a heater on when a turbine runs fast. It's tried on the
bench, where there's no clock, then served on the real clock, and then replayed from its recording.
```stet
import cores
import tasks
import hydro/reactor { Design, Event, Inbox, Input, Instant, Output, Sensor }

type Governor = Design<Bool, F64>  // States are Bools, and ports carry F64s.

locked port Sensors = Inbox<F64>
locked port SensorThreads = cores.Crew<Sensor>

const samples = [(1s, 50.0), (2s, 50.3), (3s, 49.8)]

// A reaction edits its component's state, reads its inputs and sets its outputs.
fn regulate(edit is_on: Bool, edit now: Instant<F64>, hz: Input, kw: Output) {
  measured = now.get(hz) else return
  is_on = measured > if is_on { 49.9 } else { 50.1 }
  now.set(kw, if is_on { 5.0 } else { 0.0 })
}

// If it's late, the heater goes on, since overspeed is the greater danger.
fn play_safe(edit is_on: Bool, edit now: Instant<F64>, kw: Output) {
  is_on = true
  now.set(kw, 5.0)
}

fn show(event: Event<F64>) {
  if event is :command(sent) { Console.print("  at {sent.at}, heater to {sent.value} kW") }
}

fn read_meter(meter: Sensor) {
  for (at, value) in samples {
    _ = tasks.sleep(at - Sensors.now())
    Sensors.inject(meter, at, value) catch refusal { Log.line("refused: {refusal}") }
  }

  Sensors.close()
}

// This thread serves while another reads the meter. Returns the events, and the time that it reached.
fn serve(design: Governor, meter: Sensor) -> (List<Event<F64>>, Duration) {
  started = design.start()
  with Sensors = started.inbox(patience: 500ms), SensorThreads = cores.Crew<Sensor>.new() {
    cores.with_threads(
      SensorThreads,
      () => {
        if not SensorThreads.start(meter) { panic("there's a thread for the meter") }
        var runtime = copy started, recording = List<Event<F64>>()
        runtime.serve(Sensors, emit: event => {
          show(event)
          recording.push(event)
        })

        (recording, runtime.finished_through())
      },
      sensor => read_meter(sensor),
    )
  }
}

fn main() {
  var design = Governor.new()
  governor = design.component("governor", false)
  (hz, kw) = (design.input(governor, "hz"), design.output(governor, "kw"))
  reaction = design.reaction(governor, "regulate", regulate(_, _, hz, kw), inputs: [hz])
  design.set_deadline(reaction, 750ms, play_safe(_, _, kw))
  meter = design.sensor()
  design.connect(meter, hz)
  design.connect(kw, design.actuator("heater"))

  Console.print("On the bench:")
  var bench = design.start()
  for (at, value) in samples { bench.inject(meter, at, value) }
  bench.run(through: 3s, emit: show)

  Console.print("In service:")
  (recording, end) = serve(design, meter)

  var replayed = List<Event<F64>>()
  design.replay(recording, end, emit: event => replayed.push(event))
  Console.print("The replay is identical: {replayed == recording}")
}
```
Then `stet run` serves for three seconds, and prints:
```text
On the bench:
  at 1s, heater to 0 kW
  at 2s, heater to 5 kW
  at 3s, heater to 0 kW
In service:
  at 1s, heater to 0 kW
  at 2s, heater to 5 kW
  at 3s, heater to 0 kW
The replay is identical: true
```

## Declaring a controller
| Call | What it does |
|-|-|
| `design.component`, `input`, `output`, `timer`, `sensor`, `actuator` | These declare the parts. For several kinds of state or of value, make that type a variant. |
| `design.reaction(…, inputs, timers, weight, losses)` | This adds a reaction. Say `weight: :light` if it takes under a microsecond, so that it isn't handed to another thread. |
| `design.connect(from, to, delay)` | This connects an output or a sensor to an input or an actuator. |
| `design.set_deadline(reaction, deadline, fallback)` | The fallback runs instead, if the reaction would start more than that long after its instant. |
| `design.start(threads)`, `design.levels()` | These return a runtime, or its order of reactions. Both refuse a loop with no delay, and show its connections. |
| `now.get`, `latest`, `age`, `is_lost`, `is_due`, `time`, `set` | These are all that a reaction can do. It can't reach a clock, a file or another component. |

**Use a handle with the design that made it,** and a port or a timer with its own component. One that
doesn't fit panics, at the latest when a reaction first uses it. But a handle is only a number, so a
stray one that happens to fit is taken as that part. That lets designs that are built alike share
handles.

### Threads and deadlines
In `serve` and `run_with_deadlines`, reactions with deadlines run one after another on the calling
thread, each as soon as it's judged. So a slow one can make later ones miss. On several threads they
go ahead of the independent heavy reactions that have no deadline, which still run side by side. In
`run` and `replay`, all heavy reactions do.

`design.start(threads, judge_together: true)` runs those with deadlines side by side too. **That
gives up the promise that a late reaction takes its fallback.** They're judged together, so if they
then have to take turns, one can start late with no fallback and no miss. That happens with more
threads than free cores, or inside `tasks.isolated`, a worker or a server's request.

Heavy reactions that keep writing to small states can stall each other, and take longer on several
threads than on one. To keep the states apart, give their type a field such as
`padding: [u8; 128] = [0; 128]`.

## On the bench and in a replay
`runtime.inject` queues a reading, and `runtime.run` runs as fast as it can. To try the fallbacks,
`run_with_deadlines` lets you say which reactions are late. A run passes each event to your `emit`,
and a recording is just a list of them, which `bytes.encode` saves exactly. `design.replay` runs a
recording's readings, failures and misses again, and works out the other events afresh. So you can
try a changed design, or another timeout, on an old recording.

**If `emit` fails, the next run offers it that event again,** and then the rest of that instant's.
Until they're all reported, `runtime.next_time()` is that instant, so a loop that runs until nothing
is due loses none. `finished_through()` includes the instant as soon as its reactions have run.

**If a reaction panics, the recording lacks that instant's events,** even the reading that caused
it. To keep that one, have each sensor's thread stamp its `Reading` with the inbox's `now`, save it
before calling `inject`, and note any refusal. Replay those that weren't refused, in order of time
with the recorded failures and misses. Add a miss if it was a fallback that panicked, and a failure
if a thread had just been given that stamp.

## In service
`runtime.serve` runs on the real clock, with the readings that sensor threads leave in an inbox. They
call `inject` with their own stamp, or `inject_now` to have the inbox stamp it. Start them with
`cores.with_threads`, since each thread of `cores.each` holds a core even while it sleeps.

An instant waits up to the inbox's `patience` for silent sensors, and that counts toward deadlines.
A sensor avoids the wait if it `promise`s the time up to its next reading. Once the server has gone
past an instant, a reading for it is refused as `:too_late`. An inbox with `batch_reports` wakes the
server less often, but needs a quick `emit`.

**A stamp may be at most a second ahead of the inbox's clock,** or `max_ahead` if you give that, and
never later than `forever`. Otherwise it's refused as `:too_far_ahead`, even if the inbox chose it as
the first that's open to its sensor. Promises, the bench and a replay have no such limit.

### Stopping and going on
**An inbox stays open when `serve` returns,** whether it reached `through` or failed, and goes on
accepting readings. Go on with that inbox, or `close` it and serve it to the end. Otherwise all that
it holds is lost.

**Go on with the runtime that last served the inbox,** or a copy that was made of it since. If a
runtime has missed any of what was served from that inbox, `serve` panics before it runs or reports
anything. So a loop that retries has to make its `copy started` before the loop. To tell, a runtime
keeps a few dozen bytes for each inbox that it has served.

**After a cancel or a time limit, finish inside `as_cleanup`.** The task stays canceled, so a plain
`serve` would just fail again:
```stet fragment
runtime.serve(Sensors, emit: event => recording.push(event)) catch tasks.CancelReason(_) {
  Sensors.close()
  as_cleanup(() => runtime.serve(Sensors, emit: event => recording.push(event)))
}
```
That has until 5 s after the cancel, which all of the task's cleanups share. It has to cover any
backlog, and the wait for the last stamp, which may be `max_ahead` after the close. If the time runs
out, `serve` fails again, and the rest stays queued. For longer, a program, but not a package, can
write `tasks.uncanceled(1m, () => …)` in place of `as_cleanup`.

## When a sensor dies
A sensor with no timeout is never lost. If it dies, every instant waits out the patience, and its
inputs keep their stale values. So give it a timeout, and react to its loss:
```stet fragment
meter = design.sensor(timeout: 30ms)
design.connect(meter, hz)
design.reaction(governor, "play_safe", play_safe(_, _, kw), losses: [hz])
```
It's lost one timeout after its last reading's stamp, or after zero, unless it has another by then,
that instant included. It returns at its next reading's stamp. Only accepted readings count, and
promises don't. Each change is an event, `:lost` or `:returned`.

A loss reaches each of the sensor's inputs after that connection's delay. It has no value, leaves
`latest` as it was, and sends no command to an actuator. It starts just the reactions that list the
input in `losses`, and a design is refused as `:never_lost` if no loss could reach such an input.
`now.is_lost(input)` is true from the loss's arrival until the next value's, and `now.age(input)` is
the time since the latest value arrived, if any has.

**Deadlines can still be missed until the loss,** since instants wait for the sensor up to one
timeout after its latest stamp or promise. Say that the patience is 2 ms and the timeout 30 ms, and a
meter dies after a reading at 10 ms. A governor that runs each millisecond with a deadline of 1.5 ms
misses those at 11 to 40 ms, whether or not it uses that meter. With a patience of `forever`, a
silent sensor still stops everything.

**A returning sensor's first readings may be `:too_late`,** since nothing was waiting for it. If one
came within the patience, it counts as a promise, and instants wait for the sensor again. So a meter
gets back in by itself, if its stamps are at most a timeout apart and its lag is within the patience.
One that samples every 10 ms and lags by 35 ms may lose its first four readings.

**An orderly shutdown can sound the alarm.** Closing doesn't wait for a loss, but it does wait for a
reading that's stamped ahead. The other sensors can send no more, so any whose timeout ends by then
is lost, and its loss starts its reactions.

### Saying that it has failed
A thread that knows that its meter is dead needn't leave the plant to wait for the timeout:
```stet fragment
if read_hz() is some(value) {
  _ = Sensors.inject_now(meter, value) catch _ { return }
} else {
  _ = Sensors.inject_failure(meter) catch _ { return }
}
```
The sensor is lost at the stamp that the call returns, unless it's lost already, and it returns with
a later reading. That stamp is the present, or the first time after it that's open to the sensor, so
**a promise or a reading that's stamped ahead puts the failure off.** The call is refused as
`:closed`, as `:no_timeout` if the sensor has none, or as `:too_far_ahead`, whichever applies first.

A thread can say it each time that a read fails. Until the sensor sends or promises a later stamp, a
repeat just returns the same stamp, unless the inbox is closed. Nothing waits for the sensor in that
time, so its next reading may be `:too_late`, as after any loss. **Don't promise the next period
after a failure,** or instants will wait for it again.

**A lagging meter may never return if it's said to have failed between its readings,** since each
new failure ends the wait that its last late reading began. If such a meter only errs now and then,
keep quiet about those reads, and leave it to its timeout.

Each new failure is a `:failed` event, even if it causes no loss. Keep those in a recording, in order
with their sensor's readings, since a replay runs them again. On the bench,
`runtime.inject_failure(meter, at)` queues one for any stamp that a reading could have. There and in
a replay, a repeat is an event too.

## The demo, and how fast it is
demo/ has a simulated turbine whose governor diverts spare power into heaters. It runs live for three
seconds, in which a meter dies and returns and some deadlines are missed. It then replays the
recording on 1, 2 and 4 threads. bench/main.stet times the same plant against a loop that calls its
physics directly, and bench/station.stet times eight such units, with 16 heaters and two meters each.

    stet build demo/main.stet -o tmp/demo && tmp/demo
    stet build bench/main.stet -o tmp/bench && tmp/bench
    stet build bench/station.stet -o tmp/station && tmp/station light    # or heavy, or live

On a four-core EPYC virtual machine, dispatch adds 4 to 13 ns to a light reaction. An instant took:

| Heaters | Plain loop | 1 thread | 2 threads | 4 threads |
|-|-:|-:|-:|-:|
| 4 light | 0.02 µs | 0.11 µs | 0.11 µs | 0.11 µs |
| 1,024 light | 2.2 µs | 6.6 µs | 6.6 µs | 6.6 µs |
| 100,000 light | 230 µs | 830 µs | 820 µs | 840 µs |
| 8 heavy | 17 µs | 18 µs | 12 µs | 8.1 µs |
| 64 heavy | 140 µs | 140 µs | 77 µs | 44 µs |

| The station | On the same machine |
|-|-|
| An hour with light reactions, run or replayed | 4.5 s on 1 thread or 4, in little more memory than the recording |
| The same with a timeout on each meter | About 6% more time, and no more memory |
| A minute with heaters that take 2 µs each | 16.2 s on 1 thread, 8.3 s on 2 and 5.0 s on 4 |
| Ten seconds on the real clock, with promises and `batch_reports` | Half of the commands within 25 µs of their instant, and 90% within 70 µs, for 2% of a core |

## What's proved, and what's only tested
The proofs cover the decisions behind each promise. That the whole runtime acts on them, with real
threads and a real clock, is only tested. The proofs are about calls that return, with any reactions
at all, for Ints and for the types that demo/, bench/ and test/ use. They assume that a parallel loop
gives a plain loop's result, and that one thread uses an inbox at a time, as a locked port ensures.

**The same commands on any number of threads.** It's proved that reactions which may run side by
side belong to different components and don't feed each other, and that each of them starts once
however they're shared out. That the commands come out the same is only tested. Random designs give
the events of a slow, plain model on 1 to 16 threads, and the station gives those of a plain loop
over its physics.

**A reaction runs after its feeders.** It's proved that in an instant, no reaction starts twice or
before a feeder that runs. That rests on a check, made as each instant runs, that nothing is woken
out of turn. It's only tested that no reaction that's due is passed over.

**Loops are refused.** It's proved that a design is refused for a loop exactly when it has one with
no delay, and that the connections shown form such a loop.

**No reading is lost.** It's proved that time never goes back, and that a runtime runs no instant
twice and leaves nothing queued behind. A reading or a failure is refused only for a reason that's
given above, or for being out of order, and is otherwise kept with its stamp. Going by the stamps
and promises that it has noted, an inbox releases each instant just when its time has come and the
waits for its sensors are over. A replay refuses a recording at the first event that doesn't fit.
It's only tested that every promise is noted, that exactly the accepted readings are run when
threads race, that a replay gives the same events, and that an inbox's events come out just once
through failed reports, cancels and retries.

**A dead sensor is noticed.** It's proved that a sensor is marked as lost exactly when it fails or a
whole timeout passes without a reading, and stays so until its next one. A failure ends the wait for
its sensor, a repeat changes nothing, and a later reading that's too late but within the patience
starts a new wait. It's only tested that each loss is reported once and reaches its reactions, that a
lagging meter really returns, and that the bench, service and a replay agree on losses.

**A late reaction takes its fallback.** It's proved that no reaction starts as both its body and its
fallback, and that the fallback is picked and the miss is marked exactly when it's found to be late.
Unless deadlines are judged together, a reaction that has one is never handed to another thread.
It's only tested that every deadline is compared with the clock, that what was picked starts next,
and that the miss is reported.

**No command waits for a sleeping server.** It's proved that the server's alarm is set in time for
its next work, and that any news which needs it sooner rings that alarm. Only the report of a
reading that starts no reaction and isn't passed on may wait, by up to 1 ms, and only with
`batch_reports`. It's only tested that `serve` really sleeps and wakes by that alarm, and that it
notices a cancel between instants.

**Misuse is checked at run time,** by a panic. That covers a handle that doesn't fit, a reaction
with nothing to start it, and a delay, period, timeout, deadline or limit that's out of range.
