// A reaction can't read a clock or log its start, but a panic shows which of two started first. A
// test runs a parallel loop in order, as a computer with one free core does.

import reactor { Instant, Weight }
import runtime as process
import sim
import tasks
import ./helpers/designs { IntDesign }
import ./helpers/serving { Sensors }

locked port Judged = Notes { add, has }

type Notes { reactions: List<Int> = [] }

fn Notes.add(edit self, reaction: Int) { @reactions.push(reaction) }
fn Notes.has(self, reaction: Int) -> Bool { @reactions.has(reaction) }

type Deadline = no_deadline | met | missed
data Kind { weight: Weight, deadline: Deadline }
type Level = List<Kind> where it.size <= 12
type Threads = Int where 1 <= it <= 5

type Role = bystander | watched | rival

fn act(edit _state: Int, edit _now: Instant<Int>, role: Role) {
  match role {
    :bystander => {}
    :watched => panic("the watched one started")
    :rival => panic("its rival started")
  }
}

// One level, in which just two of the reactions panic.
fn level(kinds: [Kind], watched: Int, rival: Int) -> IntDesign {
  var design = IntDesign.new()
  for k, kind in kinds {
    component = design.component("part{k}", 0)
    role: Role = if k == watched { :watched } else if k == rival { :rival } else { :bystander }
    timers = [design.timer(component, none)]
    reaction = design.reaction(component, "act", act(_, _, role), [], timers, kind.weight)
    if kind.deadline != :no_deadline { design.set_deadline(reaction, 5ms, act(_, _, role)) }
  }

  design
}

fn first_to_start<E: Copy>(run: concurrent fn() fails E) -> Role {
  tasks.isolated(run) catch tasks.StopReport(_) {
    message = process.last_stop()?.message else panic("it was stopped")
    if message == "the watched one started" { return :watched }
    if message == "its rival started" { return :rival }
  }

  panic("one of the two has to start")
}

// Whether a rival starts between the judging of one reaction and its start.
fn is_overtaken(kinds: [Kind], watched: Int, rival: Int, threads: Threads) -> Bool {
  with Judged = Notes {} {
    first = first_to_start(() => {
      var runtime = level(kinds, watched, rival).start(threads)
      runtime.run_with_deadlines(
        0s,
        due => {
          Judged.add(due.reaction.id)
          kinds[due.reaction.id].deadline == :missed
        },
        _ => {},
      )
    })

    first == :rival and Judged.has(watched)
  }
}

test "a reaction that's been found on time waits for no other" (kinds: Level, threads: Threads) {
  sim.allow_panics(kinds.size * kinds.size)
  for watched, kind in kinds {
    if kind.deadline != :met { continue }
    for rival in 0..kinds.size {
      expect rival == watched or not is_overtaken(kinds, watched, rival, threads)
    }
  }
}

test "in service, quick deadlines start before the slow reactions that they alternate with" {
  quick = Kind { weight: each(Weight.all), deadline: :met }
  slow = Kind { weight: :heavy, deadline: :no_deadline }
  kinds = List.filled_by(8, k => if k % 2 == 0 { quick } else { slow })
  design = level(kinds, watched: each(0, 2, 4, 6), rival: each(1, 3, 5, 7))
  sim.allow_panics(1)
  first = first_to_start(() => {
    var runtime = design.start(threads: 4)
    with Sensors = runtime.inbox(patience: 0s) {
      runtime.serve(Sensors, 0s, _ => {})
    }
  })

  expect first == :watched
}
