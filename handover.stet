// The inbox's calls for the server, which takes what the sensors have sent and sets its alarm.

part of reactor

// Tells one inbox from another. It wraps the inbox's `news`, since no two Notifys are equal.
data InboxId { news: tasks.Notify }

// What a server needs to know of an inbox. None of it changes, so it's asked for just once.
data InboxFacts { id: InboxId, clock: Timebase, news: tasks.Notify, is_quiet: List<Bool> }

internal fn Inbox.facts(self) -> InboxFacts {
  InboxFacts { id: InboxId { news: @news }, clock: @timebase, news: @news, is_quiet: @is_quiet }
}

// Every message for the instants up to `sealed` is in this delivery or an earlier one. Serving
// stops at `end`.
data Delivery<Value> { messages: List<Message<Value>>, sealed: Duration, end: Duration }

// How far a runtime has got, and how many of an inbox's rounds it has served.
data Progress { rounds: Size, finished_through: Duration, owes_events: Bool }

// Returns a delivery and the number of rounds with it, or none if the runtime has missed a round. A
// round counts from its start, so no other runtime can repeat it, however it ends.
internal fn Inbox.deliver_to(
  edit self,
  runtime: Progress,
  through: Duration,
) -> (Delivery<Value>, Size)? uses Clock {
  claim (result is none) == (runtime.rounds != old @rounds)

  // Once anything has been handed out, a copy of the runtime as it was has too few rounds.
  claim if result is some((delivery, rounds)) {
    is_idle = (old @messages).is_empty()
      and delivery.sealed <= runtime.finished_through
      and not runtime.owes_events
    rounds == @rounds
      and rounds == runtime.rounds + Int(not is_idle)
      and last Inbox<Value>.deliver returned delivered
      and identical(delivery, delivered)
  } else {
    identical(self, old self)
  }

  if runtime.rounds != @rounds { return none }
  delivery = @deliver(through)
  if runtime.owes_events
      or delivery.sealed > runtime.finished_through
      or not delivery.messages.is_empty() {
    @rounds += 1
  }

  (delivery, @rounds)
}

// Sealing and handing over are one step under the lock, so no reading can slip in between them.
fn Inbox.deliver(edit self, through: Duration) -> Delivery<Value> uses Clock {
  claim identical(result.messages, old @messages) and @messages.is_empty()
  claim result.sealed.micros() <= @gate.sealed and result.sealed <= result.end
  claim result.end == min(@closes_at else through, through)

  // No instant is sealed before its time, or while it waits for a sensor within its patience.
  claim last Timebase.now returned now and every at in old @gate.sealed + 1..@gate.sealed + 1 {
    at <= now.micros()
      and (at + @patience < now.micros()
        or every sensor in 0..@gate.promised.size { not @gate.waits_for(sensor, at) })
  }

  // Nor is one held back once its time has come, unless the first that's open is waiting like that.
  claim last Timebase.now returned now and every at in 0..min(now, result.end).micros() + 1 {
    at <= result.sealed.micros()
      or (@gate.sealed < at
        and now.micros() <= @gate.sealed + 1 + @patience
        and any sensor in 0..@gate.promised.size { @gate.waits_for(sensor, @gate.sealed + 1) })
  }

  end = min(@closes_at else through, through)
  @gate.seal(min(@gate.last_runnable(@now().micros(), @patience), end.micros()))
  (@has_news, @alarm) = (false, Alarm.off())
  Delivery { messages: replace(edit @messages, []), sealed: min(@gate.sealed * 1us, end), end }
}

// Sets the alarm for a server that has nothing due before `next`, and nothing but quiet readings
// before `next_active`. Returns how long it may sleep, unless there's news.
internal fn Inbox.set_alarm(edit self, next: Duration, next_active: Duration) -> Duration
    uses Clock {
  require next <= next_active

  // The server sleeps through neither its own work nor any news that came while it was busy.
  claim if old @has_news {
    result == 0s
  } else {
    @alarm.is_in_time(@gate, @patience, next_active.micros(), next_active.micros())
      and @alarm.is_in_time(@gate, @patience, next.micros(), next.micros() + 1000)
      and last Timebase.now returned now
      and result <= max(@alarm.time * 1us - now, 0s)
  }

  if @has_news { return 0s }

  // The server hasn't seen the messages that have come since its last delivery. With no news,
  // there's no failure among them.
  var first = next, first_active = next_active
  for k, message in @messages {
    invariant first <= next and first_active <= next_active
    invariant every seen in @messages[..k] {
      first <= seen.at and (@is_quiet.get(seen.sensor.id) == true or first_active <= seen.at)
    }

    first = min(first, message.at)
    if not @is_quiet[message.sensor.id] { first_active = min(first_active, message.at) }
  }

  now = @now()
  @alarm = Alarm.plan(@gate, now.micros(), @patience, first.micros(), first_active.micros())
  @alarm.time * 1us - now
}
