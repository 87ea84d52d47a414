// Decides which readings may still come in. Times are in microseconds.

// Instants up to `sealed` may have run, so no reading can be added to them. Each sensor has also
// promised not to send another reading for a time up to its entry in `promised`.
pub type Gate { pub readonly sealed: Int, pub readonly promised: List<Int> }
  claim @sealed >= -1

  // Time never runs backward.
  claim every method {
    @sealed >= old @sealed and @promised.size == old @promised.size
  }

pub type Refusal =
  | too_late       // Its instant may already have run.
  | out_of_order   // Its sensor has already sent, or ruled out, a reading at that time or later.
  | closed         // The inbox takes no more readings.
  | too_far_ahead  // Its stamp is past the inbox's limit, or later than `forever`.

Refusal is Shown {
  fn text(self) -> Text {
    match self {
      :too_late => "the reading's instant has already passed"
      :out_of_order => "the reading's stamp isn't later than its sensor's last one"
      :closed => "the inbox is closed"
      :too_far_ahead => "the reading's stamp is too far ahead of the clock"
    }
  }
}

pub fn Gate.new(sensor_count: Size) -> Gate {
  claim result.sealed == -1 and result.promised.size == sensor_count
  claim every through in result.promised { through == -1 }

  Gate { sealed: -1, promised: List.filled(sensor_count, -1) }
}

pub fn Gate.admit(edit self, sensor: Size, at: Int, latest: Int = Int.max_value()) fails Refusal {
  require sensor < @promised.size

  claim succeeds == (at > old @sealed and at > old @promised[sensor] and at <= latest)
  claim if fails { identical(self, old self) } else { @promised[sensor] == at }
  claim every other, through in old @promised { other == sensor or @promised[other] == through }
  claim @sealed == old @sealed

  if at <= @sealed { fail :too_late }
  if at <= @promised[sensor] { fail :out_of_order }
  if at > latest { fail :too_far_ahead }
  @promised[sensor] = at
}

// The earliest stamp, from `now` on, that a sensor can use.
pub fn Gate.first_open_time(self, sensor: Size, now: Int) -> Int {
  require sensor < @promised.size

  claim result >= now and result > @sealed and result > @promised[sensor]
  claim every at in now..result { at <= @sealed or at <= @promised[sensor] }

  max(now, max(@sealed, @promised[sensor]) + 1)
}

pub fn Gate.promise(edit self, sensor: Size, through: Int) {
  require sensor < @promised.size

  claim @sealed == old @sealed and @promised[sensor] == max(old @promised[sensor], through)
  claim every other, before in old @promised { other == sensor or @promised[other] == before }

  @promised[sensor] = max(@promised[sensor], through)
}

// Whether no sensor can have more to say about a time.
pub fn Gate.has_heard_from_all(self, at: Int) -> Bool {
  claim result == not any through in @promised { through < at }

  @promised.all(through => through >= at)
}

// The gate's rules agree. An instant whose time has come may run as soon as all have been heard
// from, and not sooner while there's patience left.
pub proof fn hearing_from_all_frees_an_instant(gate: Gate, at: Size, now: Size, patience: Size) {
  require at <= now <= at + patience

  claim gate.has_heard_from_all(at) == (at <= gate.last_runnable(now, patience))
}

// The last instant that may run when the clock reads `now`. An instant waits until its time has
// come, and then until every sensor is past it or `patience` has run out.
pub fn Gate.last_runnable(self, now: Int, patience: Int) -> Int {
  require patience >= 0

  // Nothing runs early, or shuts out a sensor that's still within its patience.
  claim result <= now
  claim every through in @promised { result <= through or result + patience < now }

  // A dead sensor holds nothing up for longer than that, and sensors that have answered, not at
  // all.
  claim result >= now - patience - 1
  claim result == now or any through in @promised { through <= result }

  slowest = @promised.min() else now
  min(now, max(slowest, now - patience - 1))
}

pub fn Gate.seal(edit self, through: Int) {
  claim @sealed == max(old @sealed, through) and @promised == old @promised

  @sealed = max(@sealed, through)
}
