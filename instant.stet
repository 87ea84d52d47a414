// What a reaction sees while it runs.

part of reactor

// One logical instant, as one component sees it. Using another component's port or timer panics,
// since the schedule doesn't allow for that. An output is only read at later levels, so the
// reactions of one level can't affect each other.
//
// On the calling thread, this holds the runtime's own signals, and sets them directly. When a level
// is shared out, `signals` is empty. Each thread then reads `shared_slots`, and holds back what it
// sets in `writes`. So the test that an index needs anyway also tells the two cases apart.
pub type Instant<Value: Owned + Copy> {
  at: Int,
  component: u32 = 0,
  input_signals: [u32],
  wakes: read Rows<ready.Group>,
  signals: Signals<Value> = Signals {},
  shared_slots: [Slot<Value>] = [],
  writes: List<Write<Value>> = [],
}

type Signals<Value: Owned + Copy> {
  slots: List<Slot<Value>> = [],
  ready: ReadySet = ReadySet.empty(),
}

// A signal's last value, and when it came. Nothing has to be cleared between instants. Most signals
// wake just one group of jobs, which is kept here. The others have `no_block`, and a row of wakes.
data Slot<Value> { at: Int = -1, value: Value? = none, block: u32, mask: ready.Mask }
data Write<Value> { signal: u32, value: Value }

const no_block = u32.max_value()

pub inline fn Instant.time(self) -> Duration { @at * 1us }

// Returns the value that an input has at this very instant, if any.
pub inline fn Instant.get(self, input: Input) -> Value? {
  signal = @signal_of(input)
  if signal < @signals.slots.size { return @signals.slots[signal].value_at(@at) }
  @shared_slots[signal].value_at(@at)
}

// Returns the last value that an input has had, at this instant or an earlier one.
pub inline fn Instant.latest(self, input: Input) -> Value? { @slot(@signal_of(input)).value }

pub inline fn Instant.is_due(self, timer: Timer) -> Bool {
  if timer.component != @component { panic("a reaction used another component's timer") }
  @slot(timer.signal).at == @at
}

// Gives an output its value for this instant. If it's set again, only the last value is seen.
pub inline fn Instant.set(edit self, output: Output, take value: Value) {
  if output.component != @component { panic("a reaction set another component's output") }
  if output.signal < @signals.slots.size {
    @signals.raise(@wakes, output.signal, @at, value)
  } else {
    @writes.push(Write { signal: output.signal, value })
  }
}

inline fn Slot.value_at<Value: Copy>(self, at: Int) -> Value? {
  if @at == at { @value } else { none }
}

inline fn Instant.signal_of(self, input: Input) -> u32 {
  if input.component != @component { panic("a reaction read another component's input") }
  @input_signals[input.id]
}

inline fn Instant.slot(self, signal: u32) -> read Slot<Value> {
  if signal < @signals.slots.size { return @signals.slots[signal] }
  @shared_slots[signal]
}

// Makes a signal present at an instant, and wakes the jobs that wait for it.
inline fn Signals.raise(
  edit self,
  wakes: Rows<ready.Group>,
  signal: u32,
  at: Int,
  take value: Value?,
) {
  edit slot = @slots[signal]
  slot.at = at
  slot.value = value
  if @ready.has_block(slot.block) {
    @ready.wake(ready.Group { block: slot.block, mask: slot.mask })
  } else {
    for group in wakes.row(signal) { @ready.wake(group) }
  }
}
