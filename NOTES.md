# Notes

## Open questions
- **Which loops are refused?** SPEC.md says "a loop of connections without a delay". That's taken
  literally: any circle of components that's joined by undelayed connections is refused, even if no
  reaction on it would pass a value on. Some runtimes refuse only a circle of reactions.
- **What if a reading turns up after its instant has run?** SPEC.md doesn't say. It's refused, and
  the sensor's thread is told. The plant chooses how long each instant waits for its sensors.

## Rules that must always hold
1. The same stamped readings and recorded deadline misses give the same commands, in the same order,
   on any number of threads.
2. A reaction runs only after everything that feeds it at that instant has finished, and at most
   once in an instant.
3. A loop of connections without a delay is refused, and what's shown really is such a loop. No
   design is refused for a loop that it doesn't have.
4. Time never runs backward. A reading is either handled at its own stamp or refused, and is never
   dropped or moved in silence.
5. A late reaction takes its fallback in place of its body, never both, and the miss is recorded.
