// A reaction can't read a clock or log its start, but a panic shows which of two started first. A
// test runs a parallel loop in order, as a computer with one free core does.

import reactor { Instant, Weight }
import runtime as process
import sim
import tasks
import ./helpers { IntDesign }

locked port Judged = Notes { add, has }

type Notes { reactions: List<Int> = [] }

fn Notes.add(edit self, reaction: Int) { @reactions.push(reaction) }
fn Notes.has(self, reaction: Int) -> Bool { @reactions.has(reaction) }

type Deadline = no_deadline | met | missed
data Kind { weight: Weight, deadline: Deadline }
type Level = List<Kind> where it.size <= 12
type Threads = Int where 1 <= it <= 5

type Role = bystander | watched | rival

fn act(edit _state: Int, edit _now: Instant<Int>, role: Role) {
  match role {
    :bystander => {}
    :watched => panic("the watched one started")
    :rival => panic("its rival started")
  }
}

fn run_level(kinds: [Kind], watched: Int, rival: Int, threads: Threads) {
  var design = IntDesign.new()
  for k, kind in kinds {
    component = design.component("part{k}", 0)
    role: Role = if k == watched { :watched } else if k == rival { :rival } else { :bystander }
    timers = [design.timer(component, none)]
    reaction = design.reaction(component, "act", act(_, _, role), [], timers, kind.weight)
    if kind.deadline != :no_deadline { design.set_deadline(reaction, 5ms, act(_, _, role)) }
  }

  var runtime = design.start(threads)
  runtime.run_with_deadlines(
    0s,
    due => {
      Judged.add(due.reaction.id)
      kinds[due.reaction.id].deadline == :missed
    },
    _ => {},
  )
}

// Whether a rival starts between the judging of one reaction and its start.
fn is_overtaken(kinds: [Kind], watched: Int, rival: Int, threads: Threads) -> Bool {
  with Judged = Notes {} {
    tasks.isolated(() => run_level(kinds, watched, rival, threads)) catch tasks.StopReport(_) {
      message = process.last_stop()?.message else panic("it was stopped")
      if message == "the watched one started" { return false }
      if message == "its rival started" { return Judged.has(watched) }
    }

    panic("one of the two has to start")
  }
}

test "a reaction that's been found on time waits for no other" (kinds: Level, threads: Threads) {
  sim.allow_panics(kinds.size * kinds.size)
  for watched, kind in kinds {
    if kind.deadline != :met { continue }
    for rival in 0..kinds.size {
      expect rival == watched or not is_overtaken(kinds, watched, rival, threads)
    }
  }
}
