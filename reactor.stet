// Runs control reactions on several threads in timestamp order, so that the same sensor readings
// always produce the same commands.
//
// Declare components and wire them up in a `Design`, and `start` it to get a `Runtime`. Both have
// two type parameters: `State` is what a component remembers, and `Value` is what ports carry. Use
// a variant for either if there are several kinds. A time is a Duration since the start of the run.

pub module

part design, order, teams, jobs, wakes, schedule          // From a design to its schedule
part runtime, instant, dispatch, shares, notices, replay  // Running it
part inbox, handover, serve                               // Running it on the clock
part proofs/dispatch, proofs/order, proofs/teams, proofs/wakes

import bytes { Bytes }
import parallel
import tasks
import ./engine/agenda { Agenda, Arrival, Period }
import ./engine/alarm { Alarm }
import ./engine/gate { Gate }
import ./engine/length { Length }
import ./engine/levels
import ./engine/ready { ReadySet }
import ./engine/rows { Rows }
import ./engine/sleep { time_to_sleep }
import ./engine/watchdog { Timeout, Watch }
import ./engine/waves

// These handles are numbers within one Design. One from another design panics, unless it happens to
// name a part of its own kind in this one. Then it's taken as that part.
pub type Component { id: u32 }
pub type Input { id: u32 }
pub type Output { signal: u32 }
pub type Timer { signal: u32, component: u32 }

// Events name these three. Each kind's ids count from 0, in the order that they were added, so an
// id can index a list of your own.
pub type Sensor { pub readonly id: u32 }
pub type Reaction { pub readonly id: u32 }
pub type Actuator { pub readonly id: u32 }

Component is Equal
Reaction is Equal
Input is Equal
Output is Equal
Timer is Equal
Sensor is Equal
Actuator is Equal

inline fn check_handle(fits: Bool) {
  if not fits { panic("a handle isn't this design's") }
}
