# Reviews
The owner has answered all twelve questions below. The bug and questions 2, 10, 11 and 12 have been
mended, and the others are settled as the program stands. README.md warns of 1 and 9.

## 2027-01-07, at 30fdf78
**No bug was found.** These were tried, through callers that aren't committed:
- 5,000 random designs of up to 400 components and 140 sensors, against a model that was written
  afresh. Readings, failures, timeouts, delays, timers and misses were packed into 60 µs, so that
  many tied. Each ran on 1, 2, 3, 4, 7 and 1,000 threads, in pieces, with an `emit` that often
  failed, and was then saved, loaded and replayed, in order or sorted by sensor. All agreed.
- On the real clock, 40,000 readings and failures came just as the server was going to sleep. No
  failure was reported more than 3 ms late. Three threads failed and revived 200,000 sensors, each
  with its own timeout and delay. Every loss was reported, within 0.2 s. The replays agreed.
- Timeouts and delays from 1 µs to the largest Duration, and a patience and a `max_ahead` of zero
  and `forever`. Only the largest Duration as a patience panicked, for being out of range.
- Recordings from the builds before timeouts and before failures load rightly. None loads if it's
  cut short. README.md's first controller runs in a new project.

### For the owner to decide
Each of these was seen, and is what TICKET.md, README.md or NOTES.md says, but could hurt a plant.
The worst come first.

1. **Should a meter that lags and often errs be shut out?** The patience was 5 ms, the timeout
   100 ms, and a timer ran each millisecond. A meter sampled every 10 ms, and sent each sample 2 ms
   after its stamp, but every other read erred. If its thread kept quiet about the errors, all 50
   good readings got in, and it was never lost. If it called `inject_failure` for each, 49 of the 50
   were refused, and it never returned. Getting back in takes two good reads in a row.
2. **Should saying it again push a failed sensor's stamps ahead?** README.md says that a thread can
   call `inject_failure` each time that a read fails. If reads fail at once, and the thread doesn't
   sleep, each call uses up a microsecond. After 116 ms there were 1.1 million `:failed` events, and
   the next call was refused as `:too_far_ahead`. README.md's sample would then end its thread for
   good. A good reading at 117 ms was stamped 1.116 s, so it ran a second late.
3. **Should a failure override its sensor's promise?** A meter with a timeout of 5 s promised its
   period of 2 s, and failed 100 ms later. The call was refused as `:too_far_ahead`, so the plant
   was left to wait for the timeout. Likewise, a reading that was stamped 70 ms ahead put the
   failure off by 70 ms.
4. **Should closing wait for a failure's loss to arrive?** With a delay of 5 ms on the connection, a
   failure at 20 ms and then `close` gave `:failed` and `:lost`, but no command to play safe.
5. **Should a failed sensor hold instants up again before it has returned?** With a patience of
   `forever`, one reading that was refused as `:too_late` stopped every instant until the sensor next
   spoke, 5 s later. With a patience of 2 ms and a timeout of 30 ms, a failure at 20 ms and then a
   promise through 29.999 ms made a reaction that uses no sensor miss its deadlines until 60 ms.
6. **Should a stale reading bring a failed sensor back?** With no timers and a patience of 2 ms, a
   sensor failed at 20 ms, and at 90 ms sent a reading stamped 21 ms. It was accepted as a return.
7. **Do two older rules suit failures too?** A failure that's accepted after `serve` returns is
   never run if the program goes on with a new inbox. One whose reaction panics isn't reported.
8. **Should the runtime keep small states apart?** Four heavy reactions each wrote to a state of 16
   bytes ten million times. That took 185 ms on one thread, 317 ms on two and 345 ms on four. With
   128 bytes of padding in each state, it took 179, 89 and 45 ms. Working on a local copy didn't
   help, since the compiler removed the copy. README.md now says to pad. The same stall made
   test/parallel.stet fail the gate, so that script's states are now padded.

Two other gaps are as README.md says. On one core, `judge_together` let three reactions of about
60 ms each start far past a deadline of 5 ms, with no miss. And another design's sensor handle that
happened to fit was taken as this design's sensor, and failed it.

## 2027-01-07, at 71b38e2
**One bug was found.** This review looked where the one above didn't.

### Bug: a healthy meter that lags by more than its timeout never returns from a loss
**Input.** The only sensor has a timeout of 3 ms, and the inbox a patience of 10 ms. A reaction runs
on a timer of period 1 ms. The meter samples each millisecond from 1 ms to 2 s, and its thread calls
`inject` 4 ms after each stamp, with no promises. It has one outage, and skips the stamps from 101 to
199 ms. Serve through 2.2 s.

**Right answer.** It's lost at 103 ms, and returns a few readings after 200 ms. README.md says that
a refused reading that came within the patience counts as a promise, and that "the next one is then
waited for, if it's stamped within a timeout of that. So a meter that always lags a little gets back
in by itself, provided that its timeout is no shorter than its period." This meter lags by less than
half of the patience, and its timeout is three periods. With no outage, all 2,000 of its readings get
in. The ticket for timeouts (abe3947) says that a meter that lags a little "must still get back in".
Neither says how much "a little" is, but the patience is the only limit that they put on a lag.

**What it did.** The first 100 readings were accepted, and it was lost at 103 ms. All 1,801 later
ones were refused as `:too_late`, and it never returned. That's so in simulated time and on the real
clock, where no reading lagged by more than 4.3 ms. A plant would play safe for good, with a working
meter. These were seen on the real clock too:
- If the meter's first stamp is 10 ms, as when its thread is slow to start, none of its 1,991
  readings gets in. That takes no outage.
- A patience of 100 ms doesn't help. With a lag of 2 ms, or a timeout of 5 ms, it's back by 205 ms.
- With a period of 10 ms, a timeout of 30 ms and a patience of 50 ms, a lag of 29 ms returns at
  230 ms, and one of 31 ms never does. If it also promises its next period each time, a lag of 35 ms
  returns, and one of 45 ms never does. With no timer, a lag of 35 ms returns at once.

### What else was tried
These went rightly, through a new project that added the package, and isn't committed:
- States and values that own memory (Text, List, Map and Frozen), optional values, a runtime copied
  in mid-run, and runtimes as components' states. One thread and four agreed. They also did for a
  reaction that recursed four million deep, and both panicked at eight million.
- NaNs with payloads, infinities, subnormals and -0.0. Six million commands had the same bits on one
  thread and four, and again after the recording of 171 MB was encoded, decoded and replayed.
- Six threads sent 470,000 readings while `serve` was stopped and resumed 4,800 times, by time
  limits, cancels, `through` and a failing `emit`. As many were reported as were accepted, and the
  replay agreed, even beside eight busy processes. So did a replay after SIGTERM and a cleanup.
- 1.5 million readings of 20 KB were served in at most 13 MB of memory. Two controllers fed each
  other's inboxes 50,000 times, and their replays agreed.
- 300,000 reactions as a chain in either order, in one component, in one level with deadlines, and
  each with its own delay or timer. Each started and ran in about a second or less. A loop of 300,000
  components was refused and shown in 0.1 s.
- The demo, on an idle machine, a busy one and one core. Its replays were identical.

### More for the owner to decide
Each of these was seen, and breaks no written rule, but could hurt a plant. The worst come first.

9. **Should closing make healthy meters lost?** Two meters with timeouts of 30 ms sent a reading
   every 10 ms. At 101 ms one sent a reading stamped 100 ms ahead, and the inbox was closed. The other
   could then send no more, and was reported lost at 121 ms, with a command from its loss's reaction.
   So an orderly shutdown can sound the alarm.
10. **Should an inbox refuse a second runtime?** One runtime served an inbox through 100 ms. A fresh
    `copy started` then served the same inbox, as a loop that retries README.md's sample would. With
    no warning, it sent the commands for 0 to 100 ms again, worked out without the earlier reading.
11. **Should README.md say how to finish after a cancel?** It says to close the inbox and serve it to
    the end. In a task that had timed out, that ran one of five accepted readings, and failed again.
    Inside `as_cleanup`, it ran all five.
12. **Should a runtime show that it still owes events?** `emit` failed on a loss at 40 ms, so the
    command to play safe wasn't yet sent. `finished_through` was 40 ms and `next_time` was none, so a
    caller that goes by those would stop without it. A replay through 40 ms had both events.
