// Decides which readings may still come in. Times are in microseconds.

// Instants up to `sealed` may have run, so no reading can be added to them. Each sensor has also
// promised not to send another reading for a time up to its entry in `promised`.
pub type Gate { pub readonly sealed: Int, pub readonly promised: List<Int> }
  // Time never runs backward.
  claim every method {
    @sealed >= old @sealed and @promised.size == old @promised.size
  }

pub type Refusal =
  | too_late      // Its instant may already have run.
  | out_of_order  // Its sensor has already sent, or ruled out, a reading at that time or later.

Refusal is Shown {
  fn text(self) -> Text {
    match self {
      :too_late => "the reading's instant has already passed"
      :out_of_order => "the reading's stamp isn't later than its sensor's last one"
    }
  }
}

pub fn Gate.new(sensor_count: Size) -> Gate {
  Gate { sealed: -1, promised: List.filled(sensor_count, -1) }
}

pub fn Gate.admit(edit self, sensor: Size, at: Int) fails Refusal {
  require sensor < @promised.size

  claim succeeds == (at > old @sealed and at > old @promised[sensor])
  claim if fails { identical(self, old self) } else { @promised[sensor] == at }
  claim @sealed == old @sealed

  if at <= @sealed { fail :too_late }
  if at <= @promised[sensor] { fail :out_of_order }
  @promised[sensor] = at
}

pub fn Gate.seal(edit self, through: Int) {
  claim @sealed == max(old @sealed, through)

  @sealed = max(@sealed, through)
}
