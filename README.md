# reactor
This package is for controllers that have to behave in service just as they did on the bench. You
declare components with ports, timers and delayed connections, and it runs their reactions in the
order of their timestamps. All that has one stamp is an *instant*. Within an instant, a reaction runs
after those that feed it, and independent ones can run in parallel. The same readings, failures and
recorded deadline misses give the same commands on any number of threads.

This isn't a hard real-time system. The operating system can make any reaction late, which is what
deadlines are for, and readings pile up in memory if the reactions can't keep up.

## A first controller
Make a project, add this package, and let it use the clock:
```sh
stet new governor tool empty
cd governor
stet add PATH/TO/THIS/FOLDER hydro/reactor
echo '  may use Clock, tasks' >> package.stet
```
Put this in src/main.stet. Its governor turns a heater on when a turbine runs fast. It's tried on the
bench, where there's no clock, then served on the real clock, and then replayed from its recording.
```stet
import cores
import tasks
import hydro/reactor { Design, Event, Inbox, Input, Instant, Output, Sensor }

type Governor = Design<Bool, F64>  // States are Bools, and ports carry F64s.

locked port Sensors = Inbox<F64>
locked port SensorThreads = cores.Crew<Sensor>

const samples = [(1s, 50.0), (2s, 50.3), (3s, 49.8)]

// A reaction edits its component's state, reads its inputs and sets its outputs.
fn regulate(edit is_on: Bool, edit now: Instant<F64>, hz: Input, kw: Output) {
  measured = now.get(hz) else return
  is_on = measured > if is_on { 49.9 } else { 50.1 }
  now.set(kw, if is_on { 5.0 } else { 0.0 })
}

// If it's late, the heater goes on, since overspeed is the greater danger.
fn play_safe(edit is_on: Bool, edit now: Instant<F64>, kw: Output) {
  is_on = true
  now.set(kw, 5.0)
}

fn show(event: Event<F64>) {
  if event is :command(sent) { Console.print("  at {sent.at}, heater to {sent.value} kW") }
}

fn read_meter(meter: Sensor) {
  for (at, value) in samples {
    _ = tasks.sleep(at - Sensors.now())
    Sensors.inject(meter, at, value) catch refusal { Log.line("refused: {refusal}") }
  }

  Sensors.close()
}

// This thread serves while another reads the meter. Returns the events, and the time that it reached.
fn serve(design: Governor, meter: Sensor) -> (List<Event<F64>>, Duration) {
  started = design.start()
  with Sensors = started.inbox(patience: 500ms), SensorThreads = cores.Crew<Sensor>.new() {
    cores.with_threads(
      SensorThreads,
      () => {
        if not SensorThreads.start(meter) { panic("there's a thread for the meter") }
        var runtime = copy started, recording = List<Event<F64>>()
        runtime.serve(Sensors, emit: event => {
          show(event)
          recording.push(event)
        })

        (recording, runtime.finished_through())
      },
      sensor => read_meter(sensor),
    )
  }
}

fn main() {
  var design = Governor.new()
  governor = design.component("governor", false)
  (hz, kw) = (design.input(governor, "hz"), design.output(governor, "kw"))
  reaction = design.reaction(governor, "regulate", regulate(_, _, hz, kw), inputs: [hz])
  design.set_deadline(reaction, 750ms, play_safe(_, _, kw))
  meter = design.sensor()
  design.connect(meter, hz)
  design.connect(kw, design.actuator("heater"))

  Console.print("On the bench:")
  var bench = design.start()
  for (at, value) in samples { bench.inject(meter, at, value) }
  bench.run(through: 3s, emit: show)

  Console.print("In service:")
  (recording, end) = serve(design, meter)

  var replayed = List<Event<F64>>()
  design.replay(recording, end, emit: event => replayed.push(event))
  Console.print("The replay is identical: {replayed == recording}")
}
```
Then `stet run` serves for three seconds, and prints:
```text
On the bench:
  at 1s, heater to 0 kW
  at 2s, heater to 5 kW
  at 3s, heater to 0 kW
In service:
  at 1s, heater to 0 kW
  at 2s, heater to 5 kW
  at 3s, heater to 0 kW
The replay is identical: true
```

## Declaring a controller
| Call | What it does |
|-|-|
| `design.component`, `input`, `output`, `timer`, `sensor`, `actuator` | These declare the parts. For several kinds of state or of value, make that type a variant. |
| `design.reaction(…, inputs, timers, weight, losses)` | This adds a reaction. Say `weight: :light` if it takes under a microsecond, so that it isn't handed to another thread. |
| `design.connect(from, to, delay)` | This connects an output or a sensor to an input or an actuator. |
| `design.set_deadline(reaction, deadline, fallback)` | The fallback runs instead, if the reaction would start more than that long after its instant. |
| `design.start(threads)`, `design.levels()` | These return a runtime, or its order of reactions. Both refuse a loop with no delay, and show its connections. |
| `now.get`, `latest`, `age`, `is_lost`, `is_due`, `time`, `set` | These are all that a reaction can do. It can't reach a clock, a file or another component. |

**Use a handle with the design that made it,** and a port or a timer with its own component. One that
doesn't fit panics, at the latest when a reaction first uses it. But a handle is only a number, so a
stray one that happens to fit is taken as that part. That lets designs that are built alike share
handles.

### Threads and deadlines
In `serve` and `run_with_deadlines`, reactions with deadlines run one after another on the calling
thread, each as soon as it's judged. So a slow one can make later ones miss. On several threads they
go ahead of the independent heavy reactions that have no deadline, which still run side by side. In
`run` and `replay`, all heavy reactions do.

`design.start(threads, judge_together: true)` runs those with deadlines side by side too. **That
gives up the promise that a late reaction takes its fallback.** They're judged together, so if they
then have to take turns, one can start late with no fallback and no miss. That happens with more
threads than free cores, or inside `tasks.isolated`, a worker or a server's request.

Heavy reactions that keep writing to small states can stall each other, and take longer on several
threads than on one. To keep the states apart, give their type a field such as
`padding: [u8; 128] = [0; 128]`.

## On the bench and in a replay
`runtime.inject` queues a reading, and `runtime.run` runs as fast as it can. To try the fallbacks,
`run_with_deadlines` lets you say which reactions are late. A run passes each event to your `emit`,
and a recording is just a list of them, which `bytes.encode` saves exactly. `design.replay` runs a
recording's readings, failures and misses again, and works out the other events afresh. So you can
try a changed design, or another timeout, on an old recording.

**If `emit` fails, the next run offers it that event again,** and then the rest of that instant's.
Until they're all reported, `runtime.next_time()` is that instant, so a loop that runs until nothing
is due loses none. `finished_through()` includes the instant as soon as its reactions have run.

**If a reaction panics, the recording lacks that instant's events,** even the reading that caused
it. To keep that one, have each sensor's thread stamp its `Reading` with the inbox's `now`, save it
before calling `inject`, and note any refusal. Replay those that weren't refused, in order of time
with the recorded failures and misses. Add a miss if it was a fallback that panicked, and a failure
if a thread had just been given that stamp.

## In service
`runtime.serve` runs on the real clock, with the readings that sensor threads leave in an inbox. They
call `inject` with their own stamp, or `inject_now` to have the inbox stamp it. Start them with
`cores.with_threads`, since each thread of `cores.each` holds a core even while it sleeps.

An instant waits up to the inbox's `patience` for silent sensors, and that counts toward deadlines.
A sensor avoids the wait if it `promise`s the time up to its next reading. Once the server has gone
past an instant, a reading for it is refused as `:too_late`. An inbox with `batch_reports` wakes the
server less often, but needs a quick `emit`.

**A stamp may be at most a second ahead of the inbox's clock,** or `max_ahead` if you give that, and
never later than `forever`. Otherwise it's refused as `:too_far_ahead`, even if the inbox chose it as
the first that's open to its sensor. Promises, the bench and a replay have no such limit.

### Stopping and going on
**An inbox stays open when `serve` returns,** whether it reached `through` or failed. Go on with
that inbox, or `close` it and serve it to the end. Otherwise all that it holds is lost.

**Go on with the runtime that last served the inbox,** or a copy that was made of it since. If a
runtime has missed any of what was served from that inbox, `serve` panics before it runs or reports
anything. So a loop that retries has to make its `copy started` before the loop. To tell, a runtime
keeps a few dozen bytes for each inbox that it has served.

**After a cancel or a time limit, finish inside `as_cleanup`.** The task stays canceled, so a plain
`serve` would just fail again:
```stet fragment
runtime.serve(Sensors, emit: event => recording.push(event)) catch tasks.CancelReason(_) {
  Sensors.close()
  as_cleanup(() => runtime.serve(Sensors, emit: event => recording.push(event)))
}
```
That has until 5 s after the cancel, which all of the task's cleanups share. It has to cover any
backlog, and the wait for the last stamp, which may be `max_ahead` after the close. If the time runs
out, `serve` fails again, and the rest stays queued. For longer, a program, but not a package, can
write `tasks.uncanceled(1m, () => …)` in place of `as_cleanup`.

## When a sensor dies
A sensor with no timeout is never lost. If it dies, every instant waits out the patience, and its
inputs keep their stale values. So give it a timeout, and react to its loss:
```stet fragment
meter = design.sensor(timeout: 30ms)
design.connect(meter, hz)
design.reaction(governor, "play_safe", play_safe(_, _, kw), losses: [hz])
```
It's lost one timeout after its last reading's stamp, or after zero, unless it has another by then,
that instant included. It returns at its next reading's stamp. Only accepted readings count, and
promises don't. Each change is an event, `:lost` or `:returned`.

A loss reaches each of the sensor's inputs after that connection's delay. It has no value, leaves
`latest` as it was, and sends no command to an actuator. It starts just the reactions that list the
input in `losses`, and a design is refused as `:never_lost` if no loss could reach such an input.
`now.is_lost(input)` is true from the loss's arrival until the next value's, and `now.age(input)` is
the time since the latest value arrived, if any has.

**Deadlines can still be missed until the loss,** since instants wait for the sensor up to one
timeout after its latest stamp or promise. Say that the patience is 2 ms and the timeout 30 ms, and a
meter dies after a reading at 10 ms. A governor that runs each millisecond with a deadline of 1.5 ms
misses those at 11 to 40 ms, whether or not it uses that meter. With a patience of `forever`, a
silent sensor still stops everything.

**A returning sensor's first readings may be `:too_late`,** since nothing was waiting for it. If one
came within the patience, it counts as a promise, and instants wait for the sensor again. So a meter
gets back in by itself, if its stamps are at most a timeout apart and its lag is within the patience.
One that samples every 10 ms and lags by 35 ms may lose its first four readings.

**An orderly shutdown can sound the alarm.** Closing doesn't wait for a loss, but it does wait for a
reading that's stamped ahead. The other sensors can send no more, so any whose timeout ends by then
is lost, and its loss starts its reactions.

### Saying that it has failed
A thread that knows that its meter is dead needn't leave the plant to wait for the timeout:
```stet fragment
if read_hz() is some(value) {
  _ = Sensors.inject_now(meter, value) catch _ { return }
} else {
  _ = Sensors.inject_failure(meter) catch _ { return }
}
```
The sensor is lost at the stamp that the call returns, unless it's lost already, and it returns with
a later reading. That stamp is the present, or the first time after it that's open to the sensor, so
**a promise or a reading that's stamped ahead puts the failure off.** The call is refused as
`:closed`, as `:no_timeout` if the sensor has none, or as `:too_far_ahead`, whichever applies first.

A thread can say it each time that a read fails. Until the sensor sends or promises a later stamp, a
repeat just returns the same stamp, unless the inbox is closed. Nothing waits for the sensor in that
time, so its next reading may be `:too_late`, as after any loss. **Don't promise the next period
after a failure,** or instants will wait for it again.

**A lagging meter may never return if it's said to have failed between its readings,** since each
new failure ends the wait that its last late reading began. If such a meter only errs now and then,
keep quiet about those reads, and leave it to its timeout.

Each new failure is a `:failed` event, even if it causes no loss. Keep those in a recording, in order
with their sensor's readings, since a replay runs them again. On the bench,
`runtime.inject_failure(meter, at)` queues one for any stamp that a reading could have. There and in
a replay, a repeat is an event too.

## The demo, and how fast it is
demo/ has a simulated turbine whose governor diverts spare power into heaters. It runs live for three
seconds, in which a meter dies and returns and some deadlines are missed. It then replays the
recording on 1, 2 and 4 threads. bench/main.stet times the same plant against a loop that calls its
physics directly, and bench/station.stet times eight such units, with 16 heaters and two meters each.

    stet build demo/main.stet -o tmp/demo && tmp/demo
    stet build bench/main.stet -o tmp/bench && tmp/bench
    stet build bench/station.stet -o tmp/station && tmp/station light    # or heavy, or live

On a four-core EPYC virtual machine, dispatch adds 4 to 13 ns to a light reaction. An instant took:

| Heaters | Plain loop | 1 thread | 2 threads | 4 threads |
|-|-:|-:|-:|-:|
| 4 light | 0.02 µs | 0.11 µs | 0.11 µs | 0.11 µs |
| 1,024 light | 2.2 µs | 6.6 µs | 6.6 µs | 6.6 µs |
| 100,000 light | 230 µs | 830 µs | 820 µs | 840 µs |
| 8 heavy | 17 µs | 18 µs | 12 µs | 8.1 µs |
| 64 heavy | 140 µs | 140 µs | 77 µs | 44 µs |

| The station | On the same machine |
|-|-|
| An hour with light reactions, run or replayed | 4.5 s on 1 thread or 4, in little more memory than the recording |
| The same with a timeout on each meter | About 6% more time, and no more memory |
| A minute with heaters that take 2 µs each | 16.2 s on 1 thread, 8.3 s on 2 and 5.0 s on 4 |
| Ten seconds on the real clock, with promises and `batch_reports` | Half of the commands within 25 µs of their instant, and 90% within 70 µs, for 2% of a core |

## What's proved, and what's only tested
The proofs are about calls that return. They're made for Ints, with any reactions at all, and again
for the types that demo/, bench/ and test/ use. They assume that a parallel loop gives a plain
loop's result, and that the inbox is used by one thread at a time, as a locked port ensures.

Below, a *signal* is something that happens at an instant, such as a value, a timer or a loss.
Raising it wakes *jobs*, which are reactions to run, values to delay and events to report. The
*agenda* holds what's due later. A *share* is the part of a level that one thread runs. A time is
*sealed* once it may have run, so that nothing more can be stamped at or before it.

**The same commands on any number of threads.** The promise as a whole is only tested. These parts
of it are proved:
- Whether it's shared out or not, each of a level's reactions that's waiting when its turn comes is
  started once. They come in the same order however the shares are cut, except that one with a
  deadline may go ahead of those that have none.
- A reaction looks an input or a timer up in the same way on any thread. What it sets is either
  raised at once or held back unchanged, and raising a signal wakes just the jobs that wait for it.
- Nothing in a level feeds anything else in it, and no two of its reactions share a state.
- On several threads, a level with two heavy reactions is marked to be shared. On one, none is.

It's only tested that no waiting reaction is passed over, that each share is given the right states
and signals, that what was held back is raised in order, that events are made from the right
signals, and that the threads really are used.

**After its feeders, and at most once.**
- Every reaction has one place in the schedule, in a later level than those of its feeders and its
  component's earlier reactions. Its job has its own body, component, deadline and fallback.
- A signal wakes just the reactions that it starts, and its own delays and reports. An output never
  wakes its own level or an earlier one.
- In an instant, reactions start level by level, and none starts twice, or before a feeder that
  runs. The proof has to allow for any reaction's code, so this rests on two checks that are made as
  each instant runs: that no job is woken after its turn, and none that doesn't exist. It follows a
  record of starts that's kept beside the one line that calls a reaction.

**Loops.** A design is refused for a loop exactly when it has a loop of connections with no delay,
even one of components that have no reactions, and the connections shown form such a loop. The
search always ends, and if there's no loop, it finds the earliest level at which each component can
start. `connect` and `timer` store what they're given. That `reaction` and `set_deadline` do is only
tested.

**Time and readings.**
- A runtime's time never goes back, no instant is run twice, and nothing that's queued is ever at or
  before a time that has been run.
- `inject` accepts a reading exactly when its stamp is later than both the sealed time and the last
  stamp or promise that's noted for its sensor. An inbox also has to be open, and the stamp within
  its limit and no later than `forever`. The reading is then kept as it came. A refusal changes
  nothing, except that a reading that's too late but within the patience is a promise, if its sensor
  has a timeout. Unless it's stamped no later than a failure, each instant in the timeout after the
  moment when it came then waits for that sensor, if the sensor hasn't ruled it out.
- At each instant, the agenda gives up just the readings, failures and delayed values that are due,
  and moves each timer that's due on by its period. That each queue's times rise is checked on every
  call.
- An inbox hands over all of its readings and failures as it seals a time. It seals no instant
  before its time, or while that instant waits for a sensor that's within its patience, and holds
  none back any longer than it and the earlier ones need. Going by the stamps and promises that are
  noted, instants wait as "When a sensor dies" says.
- An inbox counts each time that it gives a runtime something to queue, run or report. It gives
  nothing to a runtime that shows another count, and nothing then changes.
- After `emit` fails in `run` or `run_with_deadlines`, the next time due is the last that was run.
- A replay refuses a recording at the first event that doesn't fit, if there is one. Otherwise it
  queues each reading and failure for its own stamp, and marks just the recorded misses before each
  instant.

It's only tested that every reading's stamp and every promise gets noted, that an inbox has the
patience that you gave it, that its clock is right, and that `inject_now` picks the right stamp.
It's also only tested that `serve` and `replay` act on all of the above, that the design's timers
and delays get onto the agenda at the right times, and that what's due raises the right signals.
So it's only tested that a lagging meter really returns, and that no instant is served twice from
one inbox, since that rests on `serve` keeping its count and panicking.

**Timeouts and failures.** That the bench, service and a replay agree on losses is only tested.
These parts are proved:
- `sensor` stores its timeout, and a runtime starts by counting each one from zero.
- An inbox refuses a failure for the first reason that applies, and nothing then changes. Otherwise
  it keeps it with the first open stamp from the present on, returns that stamp, and rings the
  server's alarm. No instant then waits for that sensor, and the waits for the others don't change.
  The exception is a repeat, for which an open inbox returns the failure's stamp and changes
  nothing.
- At each instant, a sensor that has a reading is marked as heard. Any other is marked as lost
  exactly if it fails then, or a whole timeout has just passed since it was last heard, and it stays
  so until it's heard. The agenda never passes such a time. Besides the failures that are still to
  come, it keeps at most one entry for each timeout, however many readings and failures there have
  been.
- `connect` gives an input its sensor's loss with the same delay as its values, and gives an
  actuator none. `is_lost` says whether the input's last loss came after its last value, and `age`
  how long ago that value came.
- A design with no loop is refused exactly when a reaction is started by the loss of an input that
  `connect` gave none, and the first such input is named.

It's only tested that a failure, or marking a sensor as lost or as heard again, raises the right
signal, and that the right event is made from that. So it's only tested that each loss is reported
once.

**Deadlines.** No reaction starts as both its body and its fallback. Judging one picks the fallback
exactly when it's found to be late, and marks the miss exactly then. A reaction with a deadline is
only put in a share if deadlines are being judged together. Even then, the plan for the shares never
puts it behind a heavy one, or behind more than 32 light ones. It's only tested that the plan is
made from the right weights, that every deadline is judged, that `serve` compares it with the clock
rightly and only judges together when asked, that what was picked is what starts next, and that the
miss is reported.

**No command waits for a sleeping server.** Between instants, `serve` sets an alarm and sleeps, and
a sensor's thread can ring that alarm early. The promise as a whole is only tested. These parts of
it are proved:
- A reading is *quiet* if its report may wait. That's only so if `batch_reports` was asked for, and
  its sensor starts no reaction and has no delay or actuator, and no timeout under 1 ms.
- The alarm is set for no later than the next work, or 1 ms after a quiet reading. If that's waiting
  for sensors, it may be set for as late as the end of that wait instead. The last of them to answer
  then rings it, if it hasn't rung already.
- Any news that would need the server sooner rings the alarm. That includes what comes while it's
  busy, and the inbox's closing. The sleep that's worked out from an alarm doesn't go past it, even
  if a long one lasts a millisecond and half a percent more than was asked.

It's only tested that `serve` sleeps by that alarm, that ringing it really wakes the server, and
that a cancel is noticed between instants.

**The tests** cover the whole of each rule:
- Random networks, with and without timeouts and failures, give the same events as a slow, plain
  model, and the same on 1 to 16 threads. They run in order in the tests, and on real threads in
  test/threads.stet. test/parallel.stet checks that other threads take their share, even beside
  sleeping sensor threads.
- With racing sensor threads, exactly the accepted readings and failures are run, and a replay gives
  the same events. That's simulated in the tests, and real in test/sensors.stet.
- In simulation, however sensors with timeouts speak, fail and fall silent, no reading is shut out
  that's within the patience and within a timeout of its sensor's last one, unless that sensor has
  failed since. No event waits longer than it has to, and the bench gives the same events.
- In simulation, a meter with any lags within the patience returns. test/recovery.stet tries one on
  the real clock, after three million repeats of a failure.
- Whichever copies of a runtime serve an inbox, through failed reports and time limits, its events
  come out just once, and the runtime that last served it never panics. A canceled task can finish
  as shown above.
- Whatever stamps a sensor sends, it's heard again a second later, and `serve` returns within a
  second of the close.
- Each handle of one generated design is tried in another, in every call that takes it. Just those
  that fit are accepted, on one thread or two.
- The station gives the same events as a plain loop over its physics. test/station.sh runs its whole
  hour.
- In simulation, each command goes out as soon as its instant may run and the server is free,
  whenever the sensors speak. test/punctual.stet looks at fractions of a millisecond on the real
  clock, after short sleeps and long ones.
- A late reaction takes its fallback instead of its body, and the miss is reported. That includes
  one that's late because of the reactions ahead of it in its level, in test/overrun.stet, and with
  too few cores, in test/crowded.stet. In generated levels, no reaction starts between another's
  judging and its start.

**Checked at run time,** by a panic, besides the checks above: each handle fits the design, a
reaction uses only its own component's ports and timers, it has something to start it, and no delay,
period, timeout, deadline or limit is out of range. It's proved that the tables which a reaction's
handles are checked against agree with the design, and that `get`, `latest`, `age`, `is_lost`, `set`
and `is_due` each make the check. It's only tested that a reaction is given those tables, and that
other calls check.

This isn't a hard real-time system. The operating system can make any reaction late, which is what
deadlines are for, and readings pile up in memory if the reactions can't keep up.
