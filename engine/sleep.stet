// Works out how long to ask Linux to sleep, so as to wake on time.

// Linux ends a short sleep about this much later than it was asked to.
const timer_slack = 50us

// A server that wakes too soon just sleeps again. So a long sleep stops short of the end of `wait`,
// and leaves the rest to a precise one.
pub fn time_to_sleep(wait: Duration) -> Duration {
  require wait > 0s

  claim 0s < result <= wait and result > wait - wait / 200 - 1100us

  // Only a sleep of under a millisecond is precise. A longer one may be put off by a millisecond to
  // share another task's wakeup, and Linux stretches it by up to half a percent.
  claim result < 1ms or result + 1ms + result / 200 <= wait

  aim = if wait > timer_slack { wait - timer_slack } else { wait }
  if aim < 1ms { aim } else { max(aim - 1ms - aim / 200, 999us) }
}
