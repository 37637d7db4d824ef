// A replay that keeps to a log keeps the conflicts of the log's run in order, and so makes that
// run.

part of replay

// Whether a replay can end here without diverging, if it has used up its log.
spec fn may_end(log: RaceLog, machine: Machine, run: Run) -> Bool {
  run.is_valid() and if log.is_used_up(machine) { machine == run.end() and log.ends_with(machine) }
}

// Whether the replay's next instruction is a step of the run, after which it still follows the run.
spec fn Replay.is_next_in(self, run: Run) -> Bool {
  point = @next_point() else return may_end(@log, @machine, run)
  step = run.steps.first_where(each => each.point == point) else return false
  @machine.allows(step)
    and step.is_interrupted == @log.interrupts_after(point)
    and is_following(@log, @machine.after(step), run)
    and may_end(@log, @machine.after(step), run)
    and if @machine.after(step).cores[point.core].status is :faulted(_) {
      @log.is_used_up(@machine.after(step))
    }
}

proof fn follows_at_start(log: RaceLog, program: Program, run: Run) {
  require log.is_of(program, run)
  claim is_following(log, Machine(program), run) and may_end(log, Machine(program), run)

  leads_through_start(run)
  ends_as_recorded(log, Machine(program), run)
}

proof fn next_is_recorded(replay: Replay, run: Run) {
  require replay.follows(run)
  claim replay.is_next_in(run)

  ends_as_recorded(replay.log, replay.machine, run)
  point = replay.next_point() else return
  prove replay.log.lets_run(replay.machine, point)
  has_step_for(run, point, run.steps.size)
  time = run.steps.find_where(step => step.point == point) else return
  conflicts_have_run(replay.log, replay.machine, run, time)
  takes_the_same_step(run, replay.machine, time)
  step_changes_what_it_reports(replay.machine, run.steps[time])
  step_changes_what_it_reports(run.machines[time], run.steps[time])
  if run.machines[time + 1].cores[point.core].status is :faulted(_) {
    fault_is_final(run, point.core, time + 1)
  }
}

// An earlier step that conflicts has a lower order. If it hadn't run, its core's next instruction
// would have a lower order too, and the log wouldn't let this one run.
proof fn conflicts_have_run(log: RaceLog, machine: Machine, run: Run, time: Int) {
  require is_following(log, machine, run), 0 <= time < run.steps.size
  require log.lets_run(machine, run.steps[time].point)
  claim run.is_ready(machine, time)

  prove every earlier in 0..time {
    if conflict(run.steps[earlier], run.steps[time]) { has_run(machine, run.steps[earlier].point) }
  } by {
    end_has_run(run, earlier)
    track.orders_rise(log.tracks[run.steps[earlier].point.core])
  }
}

proof fn ends_as_recorded(log: RaceLog, machine: Machine, run: Run) {
  require is_following(log, machine, run)
  claim may_end(log, machine, run)

  if log.is_used_up(machine) { ends_the_same(run, machine) }
}

// Whether a word's last store is still known after a step, and is that step's writer if it
// accessed the word.
spec fn keeps_last_store(run: Run, next: Machine, step: Step, address: Int, store: Step?) -> Bool {
  run.has_last_store(next, address, if stores_to(step, address) { step } else { store })
    and every time, recorded in run.steps {
      if recorded.point == step.point
          and recorded.access is some(access)
          and access.address == address {
        store == run.last_store(address, time)
      }
    }
}

proof fn step_tracks_last_store(
  replay: Replay,
  next: Machine,
  step: Step,
  run: Run,
  address: Int,
  store: Step?,
) {
  require replay.follows(run), run.has_last_store(replay.machine, address, store)
  require run.steps.has(step), replay.log.permits(replay.machine, step)
  require next.differs_by(replay.machine, step)
  claim keeps_last_store(run, next, step, address, store)

  time = run.steps.find(step) else return
  conflicts_have_run(replay.log, replay.machine, run, time)
  tracks_last_store(run, replay.machine, next, time, address, store)
  prove every at, other in run.steps { at == time or other.point != step.point } by {
    points_are_in_order(run, at, time)
  }
}
