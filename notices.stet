// A notice is a sensor's failure, loss or return. Each sensor has a job to report each kind, and
// only this file knows how those jobs are numbered.

part of reactor

// A sensor's notices of one instant are reported in this order.
type NoticeKind = failed | lost | returned

const notices_per_sensor = NoticeKind.all.size

// The sensor and the kind of notice that a job reports. Jobs count from the first notice's.
inline fn subject_of_notice(job: Size) -> (Size, NoticeKind) {
  (job / notices_per_sensor, NoticeKind.all[job % notices_per_sensor])
}

// The signal that wakes each of those jobs.
fn Design.notice_signals(self) -> List<u32> {
  List.filled_by(@timeouts.size * notices_per_sensor, job => {
    (sensor, kind) = subject_of_notice(job)
    timeout = @timeouts[sensor] else return silent_signal
    match kind {
      :failed => timeout.failure_signal
      :lost => timeout.loss_signal
      :returned => timeout.return_signal
    }
  })
}

// The event that one of them reports.
inline fn notice_event<Value>(job: Size, at: Duration) -> Event<Value> {
  (sensor, kind) = subject_of_notice(job)
  notice = Notice { at, sensor: Sensor { id: u32(sensor) } }
  match kind {
    :failed => :failed(notice)
    :lost => :lost(notice)
    :returned => :returned(notice)
  }
}
