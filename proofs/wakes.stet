// What follows from a schedule's table of wakes.

part of reactor

proof fn outputs_wake_later_levels<State: Owned + Copy, Value: Owned + Copy>(
  design: Design<State, Value>,
  schedule: Schedule<State, Value>,
) {
  require design.is_teamed(schedule.teams), design.has_wakes(schedule)
  require every c: Size { not design.feeds(c, c) }

  claim design.wakes_only_later_levels(schedule)

  unfold design.is_teamed(schedule.teams)
  prove every signal in 0..design.signals.size {
    every id, reaction in design.reactions {
      if design.signals[signal] is :output(outlet) and design.starts(signal, id) {
        design.feeds(outlet.component, reaction.component)
      }
    }
  }
}

// A sensor's signal always wakes its own report, so if it has only one group, that's the one.
proof fn lone_groups_are_quiet<State: Owned + Copy, Value: Owned + Copy>(
  design: Design<State, Value>,
  schedule: Schedule<State, Value>,
) {
  require design.is_teamed(schedule.teams),
    design.has_wakes(schedule),
    design.has_delays(schedule.delays)
  require schedule.is_quiet.size == design.sensors.size,
    every sensor, signal in design.sensors {
      signal < design.signals.size
        and schedule.is_quiet[sensor]
          == (schedule.wakes.items_in(signal).size == 1 and not design.may_be_lost_soon(sensor))
    }

  claim design.is_truly_quiet(schedule)

  prove every sensor, signal in design.sensors {
    ready.has_job(
      schedule.wakes.items_in(signal),
      schedule.first_reading_block + sensor / 64,
      sensor % 64,
    )
  }

  prove every id, actuator in design.actuators {
    actuator.signal >= design.signals.size
      or ready.has_job(
        schedule.wakes.items_in(actuator.signal),
        schedule.first_command_block + id / 64,
        id % 64,
      )
  }

  prove every k, delay in schedule.delays {
    delay.source >= design.signals.size
      or ready.has_job(schedule.wakes.items_in(delay.source), schedule.teams.size + k / 64, k % 64)
  }
}
