// Running in step with the clock, on readings that other threads send.

part of reactor

// Runs each instant when its time has come, with the readings from `inbox`, until `through` or
// until the inbox is closed. Readings with stamps after `through` stay queued, some of them in the
// inbox, so go on with the same one. It fails if its task is canceled, and `finished_through` then
// says how far it got.
//
// Go on with the runtime that last served the inbox, or a copy that was made of it since. One that
// has missed any of what was served from the inbox panics, before it runs or reports anything.
pub fn Runtime.serve<State: Owned + Copy, Value: Owned + Copy, E>(
  edit self,
  inbox: port Inbox<Value>,
  through: Duration = forever,
  emit: fn(Event<Value>) fails E,
) fails tasks.CancelReason | E uses Clock, tasks {
  (clock, news) = inbox.clock_and_news()
  is_quiet = inbox.quiet_sensors()
  loop {
    progress = Progress {
      rounds: @rounds.get(news) else 0,
      finished_through: @finished_through(),
      owes_events: @owes_events(),
    }

    (delivery, rounds) = inbox.deliver_to(progress, through)
      else panic("a runtime has missed what was already served from its inbox")
    @rounds[news] = rounds
    for Message { at, sensor, value } in delivery.messages {
      {
        if value is some(it) { @inject(sensor, at, it) } else { @inject_failure(sensor, at) }
      } catch _ {
        panic("a runtime was run or given readings apart from its inbox")
      }
    }

    // A backlog is run an instant at a time, so that a cancel is noticed.
    loop {
      next = min(@next_time() else delivery.sealed, delivery.sealed)
      @run_with_deadlines(next, due => clock.now() - due.at > due.deadline, emit)
      if not tasks.yield_now() and tasks.cancel_reason() is some(reason) { fail reason }
      if next == delivery.sealed { break }
    }

    if delivery.sealed == delivery.end { return }
    next = min(@next_time() else delivery.end, delivery.end)
    next_active = @agenda.next_time_without(is_quiet).map(at => at * 1us)
    wait = inbox.set_alarm(next, min(next_active else delivery.end, delivery.end))
    if wait > 0s {
      _ = tasks.cancel_on_wake(news, () => tasks.sleep(time_to_sleep(wait)))
    }
  }
}
