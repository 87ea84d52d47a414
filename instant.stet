// What a reaction sees while it runs.

part of reactor

// One logical instant, as one component sees it. Using another component's port or timer panics,
// since the schedule doesn't allow for that, and so does a handle that doesn't fit the design. An
// output is only read at later levels, so the reactions of one level can't affect each other.
//
// On the calling thread, this holds the runtime's own signals, and sets them directly. When a level
// is shared out, `signals` is empty. Each thread then reads `shared_slots`, and holds back what it
// sets in `writes`. So the test that an index needs anyway also tells the two cases apart.
pub type Instant<Value: Owned + Copy> {
  at: Int,
  component: u32 = 0,
  taps: [Tap],
  loss_signals: read List<u32>,
  senders: read List<Sender>,  // As a slice, this makes the plant about 5% slower.
  wakes: read Rows<ready.Group>,
  signals: Signals<Value> = Signals {},
  shared_slots: [Slot<Value>] = [],
  writes: List<Write<Value>> = [],
}

type Signals<Value: Owned + Copy> {
  slots: List<Slot<Value>> = [],
  ready: ReadySet = ReadySet.empty(),
}

// A signal's last value, and when it came. Nothing has to be cleared between instants. Most signals
// wake just one group of jobs, which is kept here. The others have `no_block`, and a row of wakes.
data Slot<Value> { at: Int = -1, value: Value? = none, block: u32, mask: ready.Mask }
data Write<Value> { signal: u32, value: Value }

const no_block = u32.max_value()

pub inline fn Instant.time(self) -> Duration { @at * 1us }

// Returns the value that an input has at this very instant, if any.
pub inline fn Instant.get(self, input: Input) -> Value? {
  claim @sees(input) is some(slot)
    and identical(result, if slot.at == @at { slot.value } else { none })

  signal = @signal_of(input)
  if signal < @signals.slots.size { return @signals.slots[signal].value_at(@at) }
  @shared_slots[signal].value_at(@at)
}

// Returns the last value that an input has had, at this instant or an earlier one.
pub inline fn Instant.latest(self, input: Input) -> Value? {
  claim @sees(input) is some(slot) and identical(result, slot.value)

  @slot(@signal_of(input)).value
}

// Returns the time since an input's latest value arrived, or none if none has.
pub inline fn Instant.age(self, input: Input) -> Duration? {
  claim @sees(input) is some(slot)
    and result == if slot.at < 0 { none } else { some((@at - slot.at) * 1us) }

  arrived = @slot(@signal_of(input)).at
  if arrived < 0 { none } else { (@at - arrived) * 1us }
}

// Whether the loss of an input's sensor has arrived there, and no value has since.
pub inline fn Instant.is_lost(self, input: Input) -> Bool {
  claim @sees(input) is some(slot)
    and @seen(@loss_signals[input.id]) is some(loss)
    and result == (loss.at > slot.at)

  @slot(@signal_of(input)).at < @slot(@loss_signals[input.id]).at
}

pub inline fn Instant.is_due(self, timer: Timer) -> Bool {
  claim timer.component == @component and @senders.get(timer.signal) == by_timer
  claim @seen(timer.signal) is some(slot) and result == (slot.at == @at)

  if timer.component != @component or @senders.get(timer.signal) != by_timer {
    panic("a reaction used another component's timer, or one that isn't this design's")
  }

  @slot(timer.signal).at == @at
}

// Gives an output its value for this instant. If it's set again, only the last value is seen.
pub inline fn Instant.set(edit self, output: Output, take value: Value) {
  claim @senders.get(output.signal) == Int(@component)

  // It's raised at once or held back to be raised later, and nothing else changes.
  claim identical(self, Instant { ..old self, signals: @signals, writes: @writes })
  claim if output.signal < old @signals.slots.size {
    @signals.has_raised(old @signals, @wakes, output.signal, @at, value)
      and identical(@writes, old @writes)
  } else {
    identical(@writes, old @writes + [Write { signal: output.signal, value }])
      and identical(@signals, old @signals)
  }

  if @senders.get(output.signal) != Int(@component) {
    panic("a reaction set another component's output, or one that isn't this design's")
  }

  if output.signal < @signals.slots.size {
    @signals.raise(@wakes, output.signal, @at, value)
  } else {
    @writes.push(Write { signal: output.signal, value })
  }
}

inline fn Slot.value_at<Value: Copy>(self, at: Int) -> Value? {
  if @at == at { @value } else { none }
}

inline fn Instant.signal_of(self, input: Input) -> u32 {
  if @taps.get(input.id) is some(tap) and tap.component == @component { return tap.signal }
  panic("a reaction read another component's input, or one that isn't this design's")
}

inline fn Instant.slot(self, signal: u32) -> read Slot<Value> {
  if signal < @signals.slots.size { return @signals.slots[signal] }
  @shared_slots[signal]
}

// Makes a signal present at an instant, and wakes the jobs that wait for it.
inline fn Signals.raise(
  edit self,
  wakes: Rows<ready.Group>,
  signal: u32,
  at: Int,
  take value: Value?,
) {
  claim @has_raised(old self, wakes, signal, at, value)

  edit slot = @slots[signal]
  slot.at = at
  slot.value = value
  if @ready.has_block(slot.block) {
    @ready.wake(ready.Group { block: slot.block, mask: slot.mask })
  } else {
    groups = wakes.row(signal)
    for done, group in groups {
      invariant @ready.has_woken(old @ready, groups[..done])

      @ready.wake(group)
    }
  }
}

// A reaction sees the same slot for a signal whether or not its level is shared out.
spec fn Instant.seen(self, signal: Int) -> Slot<Value>? {
  @signals.slots.get(signal) else @shared_slots.get(signal)
}

// It only sees its own component's inputs.
spec fn Instant.sees(self, input: Input) -> Slot<Value>? {
  tap = try @taps.get(input.id)
  if tap.component != @component { return none }
  @seen(tap.signal)
}

// One slot has been set, and just the jobs in its row of wakes have been woken.
spec fn Signals.has_raised(
  self,
  before: Signals<Value>,
  wakes: Rows<ready.Group>,
  signal: Int,
  at: Int,
  value: Value?,
) -> Bool {
  0 <= signal < before.slots.size
    and @slots.size == before.slots.size
    and (every other, slot in @slots { other == signal or identical(slot, before.slots[other]) })
    and @slots[signal].at == at
    and identical(@slots[signal].value, value)
    and if before.agree_with(wakes) {
      @agree_with(wakes) and @ready.has_woken(before.ready, wakes.items_in(signal))
    }
}

// A group that's kept in a slot is the whole of that signal's row.
spec fn Signals.agree_with(self, wakes: Rows<ready.Group>) -> Bool {
  every signal, slot in @slots {
    if slot.block < @ready.block_count() {
      wakes.items_in(signal) == [ready.Group { block: slot.block, mask: slot.mask }]
    }
  }
}
