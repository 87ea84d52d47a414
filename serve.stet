// Running in step with the clock, on readings that other threads send.

part of reactor

// Runs each instant when its time has come, with the readings from `inbox`, until `through` or
// until the inbox is closed. Readings with stamps after `through` stay queued, some of them in the
// inbox, so go on with the same one. It fails if its task is canceled, and `finished_through` then
// says how far it got.
//
// Go on with the runtime that last served the inbox, or a copy that was made of it since. One that
// has missed any of what was served from the inbox panics, before it runs or reports anything.
pub fn Runtime.serve<State: Owned + Copy, Value: Owned + Copy, E>(
  edit self,
  inbox: port Inbox<Value>,
  through: Duration = forever,
  emit: fn(Event<Value>) fails E,
) fails tasks.CancelReason | E uses Clock, tasks {
  facts = inbox.facts()
  loop {
    Delivery { messages, sealed, end } = @take_delivery(inbox, facts.id, through)
    for message in take messages {
      @queue(message) catch _ {
        panic("a runtime was run or given readings apart from its inbox")
      }
    }

    @run_backlog(sealed, facts.clock, emit)
    if sealed == end { return }
    @sleep_until_needed(inbox, facts, end)
  }
}

// Takes the inbox's next delivery, and keeps count of its rounds.
inline fn Runtime.take_delivery(
  edit self,
  inbox: port Inbox<Value>,
  id: InboxId,
  through: Duration,
) -> Delivery<Value> {
  progress = Progress {
    rounds: @rounds.get(id) else 0,
    finished_through: @finished_through(),
    owes_events: @owes_events(),
  }

  (delivery, rounds) = inbox.deliver_to(progress, through)
    else panic("a runtime has missed what was already served from its inbox")
  @rounds[id] = rounds
  delivery
}

inline fn Runtime.queue(edit self, take message: Message<Value>) fails Refusal {
  Message { at, sensor, value } = take message
  match take value {
    some(it) => @inject(sensor, at, it)
    none => @inject_failure(sensor, at)
  }
}

// Runs through `sealed` an instant at a time, so that a cancel is noticed.
inline fn Runtime.run_backlog<State: Owned + Copy, Value: Owned + Copy, E>(
  edit self,
  sealed: Duration,
  clock: Timebase,
  emit: fn(Event<Value>) fails E,
) fails tasks.CancelReason | E uses Clock, tasks {
  loop {
    at = min(@next_time() else sealed, sealed)
    @run_with_deadlines(at, due => clock.now() - due.at > due.deadline, emit)
    if not tasks.yield_now() and tasks.cancel_reason() is some(reason) { fail reason }
    if at == sealed { return }
  }
}

// Sleeps until there's work or news, or serving is to end. It may wake sooner.
inline fn Runtime.sleep_until_needed(
  self,
  inbox: port Inbox<Value>,
  facts: InboxFacts,
  end: Duration,
) {
  next = @next_time() else end
  next_active = @agenda.next_time_without(facts.is_quiet).map(at => at * 1us) else end
  wait = inbox.set_alarm(min(next, end), min(next_active, end))
  if wait > 0s {
    _ = tasks.cancel_on_wake(facts.news, () => tasks.sleep(time_to_sleep(wait)))
  }
}
