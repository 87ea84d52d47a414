// What a reaction sees while it runs.

part of reactor

// One logical instant, as one component sees it. Using another component's port or timer panics,
// since the schedule doesn't allow for that.
//
// It only reads what earlier levels have finished, and holds back what it writes until its own
// level is over. So the reactions of one level can't affect each other.
pub type Instant<Value: Owned + Copy> {
  at: Int,
  component: u32 = 0,
  slots: [Slot<Value>],
  input_signals: [u32],
  writes: List<Write<Value>>,
}

// A signal's last value, and when it came. Nothing has to be cleared between instants.
data Slot<Value> { at: Int = -1, value: Value? = none }
data Write<Value> { signal: u32, value: Value }

pub inline fn Instant.time(self) -> Duration { @at * 1us }

// Returns the value that an input has at this very instant, if any.
pub inline fn Instant.get(self, input: Input) -> Value? {
  slot = @slot_of(input)
  if slot.at == @at { slot.value } else { none }
}

// Returns the last value that an input has had, at this instant or an earlier one.
pub inline fn Instant.latest(self, input: Input) -> Value? { @slot_of(input).value }

pub inline fn Instant.is_due(self, timer: Timer) -> Bool {
  if timer.component != @component { panic("a reaction used another component's timer") }
  @slots[timer.signal].at == @at
}

// Gives an output its value for this instant. If it's set again, only the last value is seen.
pub inline fn Instant.set(edit self, output: Output, take value: Value) {
  if output.component != @component { panic("a reaction set another component's output") }
  @writes.push(Write { signal: output.signal, value })
}

inline fn Instant.slot_of(self, input: Input) -> read Slot<Value> {
  if input.component != @component { panic("a reaction read another component's input") }
  @slots[@input_signals[input.id]]
}
