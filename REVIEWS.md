# Reviews

## 2027-01-07, at 30fdf78
**No bug was found.** These were tried, through callers that aren't committed:
- 5,000 random designs of up to 400 components and 140 sensors, against a model that was written
  afresh. Readings, failures, timeouts, delays, timers and misses were packed into 60 µs, so that
  many tied. Each ran on 1, 2, 3, 4, 7 and 1,000 threads, in pieces, with an `emit` that often
  failed, and was then saved, loaded and replayed, in order or sorted by sensor. All agreed.
- On the real clock, 40,000 readings and failures came just as the server was going to sleep. No
  failure was reported more than 3 ms late. Three threads failed and revived 200,000 sensors, each
  with its own timeout and delay. Every loss was reported, within 0.2 s. The replays agreed.
- Timeouts and delays from 1 µs to the largest Duration, and a patience and a `max_ahead` of zero
  and `forever`. Only the largest Duration as a patience panicked, for being out of range.
- Recordings from the builds before timeouts and before failures load rightly. None loads if it's
  cut short. README.md's first controller runs in a new project.

### For the owner to decide
Each of these was seen, and is what TICKET.md, README.md or NOTES.md says, but could hurt a plant.
The worst come first.

1. **Should a meter that lags and often errs be shut out?** The patience was 5 ms, the timeout
   100 ms, and a timer ran each millisecond. A meter sampled every 10 ms, and sent each sample 2 ms
   after its stamp, but every other read erred. If its thread kept quiet about the errors, all 50
   good readings got in, and it was never lost. If it called `inject_failure` for each, 49 of the 50
   were refused, and it never returned. Getting back in takes two good reads in a row.
2. **Should saying it again push a failed sensor's stamps ahead?** README.md says that a thread can
   call `inject_failure` each time that a read fails. If reads fail at once, and the thread doesn't
   sleep, each call uses up a microsecond. After 116 ms there were 1.1 million `:failed` events, and
   the next call was refused as `:too_far_ahead`. README.md's sample would then end its thread for
   good. A good reading at 117 ms was stamped 1.116 s, so it ran a second late.
3. **Should a failure override its sensor's promise?** A meter with a timeout of 5 s promised its
   period of 2 s, and failed 100 ms later. The call was refused as `:too_far_ahead`, so the plant
   was left to wait for the timeout. Likewise, a reading that was stamped 70 ms ahead put the
   failure off by 70 ms.
4. **Should closing wait for a failure's loss to arrive?** With a delay of 5 ms on the connection, a
   failure at 20 ms and then `close` gave `:failed` and `:lost`, but no command to play safe.
5. **Should a failed sensor hold instants up again before it has returned?** With a patience of
   `forever`, one reading that was refused as `:too_late` stopped every instant until the sensor next
   spoke, 5 s later. With a patience of 2 ms and a timeout of 30 ms, a failure at 20 ms and then a
   promise through 29.999 ms made a reaction that uses no sensor miss its deadlines until 60 ms.
6. **Should a stale reading bring a failed sensor back?** With no timers and a patience of 2 ms, a
   sensor failed at 20 ms, and at 90 ms sent a reading stamped 21 ms. It was accepted as a return.
7. **Do two older rules suit failures too?** A failure that's accepted after `serve` returns is
   never run if the program goes on with a new inbox. One whose reaction panics isn't reported.
8. **Should the runtime keep small states apart?** Four heavy reactions each wrote to a state of 16
   bytes ten million times. That took 185 ms on one thread, 317 ms on two and 345 ms on four. With
   128 bytes of padding in each state, it took 179, 89 and 45 ms. Working on a local copy didn't
   help, since the compiler removed the copy. README.md now says to pad. The same stall made
   test/parallel.stet fail the gate, so that script's states are now padded.

Two other gaps are as README.md says. On one core, `judge_together` let three reactions of about
60 ms each start far past a deadline of 5 ms, with no miss. And another design's sensor handle that
happened to fit was taken as this design's sensor, and failed it.
