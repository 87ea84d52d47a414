# Notes

## Open questions
None.

## Rules that must always hold
1. The same stamped readings, failures and recorded deadline misses give the same commands, in the
   same order, on any number of threads. Whatever handles were used, they do that or else panic on
   all.
2. A reaction runs only after everything that feeds it at that instant has finished, and at most
   once in an instant.
3. A loop of connections without a delay is refused, and what's shown really is such a loop. No
   design is refused for a loop that it doesn't have.
4. A late reaction takes its fallback in place of its body, never both, and the miss is recorded.
   That includes one that other reactions have made late, however few cores are free, unless the
   caller asked for deadlines to be judged together.
5. Waiting shuts out no sensor that keeps up, and ends for one that's dead. A reading or a failure
   is either handled at its own stamp or refused, and is never dropped or moved in silence, so long
   as its inbox is served to the end.
   - A reading that comes within the patience is never too late if it's stamped within a timeout of
     its sensor's last one, unless that sensor has been said to have failed since.
   - A silent sensor with a timeout stops holding instants up once that timeout and the patience
     have passed. A failed one stops at once, until it sends or promises a later stamp.
   - A refusal changes nothing, unless the reading is too late, came within the patience, and its
     sensor has a timeout. It's then a promise through its stamp, and if it's stamped after the
     sensor's last failure, instants wait for that sensor up to one timeout after it came.
   - So a meter that keeps sending within the patience, with stamps at most a timeout apart and no
     failures, returns by itself. All that it stamps after its first such reading came gets in.
6. A sensor is lost exactly when a whole timeout passes without an accepted reading, or it's said to
   have failed. It stays lost until its next reading, and each loss is reported once. That depends
   on stamps alone, so the bench, service and a replay agree. An inbox also records each failure
   once, however often it's repeated before the sensor sends or promises a later stamp, and the
   repeats don't put off the next reading.
7. Time never runs backward, and no instant is served twice from one inbox. A runtime that has missed
   any of what was served from it panics, before it runs or reports anything, and the inbox is left
   as it was.
8. A runtime that owes an event never says that nothing is due. Its next time is that event's.

## Other rules
- An instant is a whole number of microseconds. There are no steps within one, so a delay of zero is
  no delay, and a sensor has at most one reading in an instant.
- Loops are refused by component: any circle of components that's joined by undelayed connections,
  even if no reaction on it would pass a value on.
- A component's reactions run in the order that they were added. If several set one output in an
  instant, only the last value goes anywhere.
- An input or an actuator takes one connection. One with none is allowed, and never has a value.
- An instant's events come out together, after all of its reactions. So a slow log doesn't make those
  late, but a slow reaction delays the others' commands, even if they met their deadlines.
- An instant's readings come first, then its failures, losses and returns, then its misses and then
  its commands. The first two groups go by sensor, and a failure comes just before its own loss.
- A controller that has fallen behind runs every instant that it owes, and skips no timer.
- An old reading whose instant is still open is run, even after the patience, and only a deadline
  shows that it's stale. It brings a lost or failed sensor back too.
- A sensor's readings and failures share one rising series of stamps, on the bench and in a
  recording too, so it never has both in one instant. A reading that's stamped ahead waits for its
  time. Its sensor can't then send an earlier one, and `inject_now` stamps after it.
- A reading is only refused as too far ahead if there's no other reason to refuse it.
- In service, an instant runs and is reported as soon as it may. With `batch_reports`, a reading
  that starts no reaction and isn't passed on may wait up to 1 ms for the next real work, which then
  waits for its report. A return's report may wait with its reading's. A failure or a loss is never
  put off, and nor is a reading of a sensor whose timeout is under 1 ms.
- A copy has missed something once another runtime has taken a reading or a failure from the inbox,
  served a later time, even one at which nothing was due, or offered an owed event again. Running
  the copy as far on the bench, or from another inbox, doesn't make up for that.
- Closing the inbox doesn't drop an accepted reading or failure, even one that the runtime had
  queued before the inbox was made. Serving goes on until the last one's stamp, but doesn't wait for
  a value or a loss that's still on a delayed connection.
- A recording names sensors, reactions and actuators by the order in which they were added. To replay
  an old one on a changed design, add the new ones last. It's refused, with no panic, if it names a
  sensor or a deadline that the design lacks, or has a failure of a sensor with no timeout there.
- Whether a handle fits depends only on this design, and not on which component had it in another.
  A timer is the exception, since equal timers are one part: it has to be from the same component.
- A refused reading only makes its sensor's next failure a new one if it counted as a promise.
- A sensor's first reading is a return too, if it comes after the sensor was lost.
- A design is only refused as `:never_lost` once it has no loop. Of several such inputs, the refusal
  names the one that `input` made first, whatever the reactions' order.
- Every microsecond up to and including a timeout after a sensor's latest stamp or promise waits for
  it, even one at which nothing is due, unless that stamp is a failure's. With neither, that counts
  from zero. Instants run in order, so those just after can be held up behind them.
- A panic in a reaction isn't caught, and ends the run.
