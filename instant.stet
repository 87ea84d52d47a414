// What a reaction sees while it runs.

part of reactor

// One logical instant, as one component sees it.
pub type Instant<Value: Owned + Copy> { at: Int }

pub fn Instant.time(self) -> Duration { @at * 1us }
