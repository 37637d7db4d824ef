// Finds the store that an instruction read or overwrote. The log has no addresses, so this runs it
// twice: to learn the instruction's address, and then to watch that word.

part of replay

pub type BadQuestion = not_in_log | no_access

pub BadQuestion is Shown {
  fn text(self) -> Text {
    match self {
      :not_in_log => "{BadPoint.not_in_log}"
      :no_access => "that instruction accessed no memory"
    }
  }
}

// The step that last stored to an instruction's word before it in the recorded run, or none if
// nothing had. The replay needn't have reached the instruction, and doesn't move.
pub fn Replay.writer_for(self, point: Point) -> Step? fails BadQuestion | Diverged {
  claim (fails BadQuestion.not_in_log) == (point.index >= @log.instruction_count(point.core))
  claim every run: Run, time: Int {
    if @is_of(run) and run.has_point_at(point, time) {
      if run.steps[time].access is some(access) {
        succeeds and result == run.last_store(access.address, time)
      } else {
        fails BadQuestion.no_access
      }
    }
  }

  prove every run: Run, time: Int {
    if @is_of(run) and run.has_point_at(point, time) {
      point.index < @log.instruction_count(point.core)
    }
  } by {
    end_has_run(run, time)
  }

  if point.index >= @log.instruction_count(point.core) { fail BadQuestion.not_in_log }
  access = @recorded_step(point).access else fail BadQuestion.no_access
  @last_store_before(point, access.address)
}

fn Replay.recorded_step(self, point: Point) -> Step fails Diverged {
  claim every run: Run, time: Int {
    if @is_of(run) and run.has_point_at(point, time) { succeeds and result == run.steps[time] }
  }

  var scout = @restarted()
  found = scout.run_until(step => step.point == point)

  // Only the final hash shows that this was the recorded run.
  _ = scout.finish()
  step = found else panic("a replay only ends once it has run all of its log")
  prove every run: Run, time: Int {
    if @is_of(run) and run.has_point_at(point, time) { run.steps[time] == step }
  } by {
    point_names_one_step(run, step, time)
  }

  step
}

// A store conflicts with every other core's access to its word, so any speeds keep them in order.
fn Replay.last_store_before(self, point: Point, address: u32) -> Step? fails Diverged {
  claim every run: Run, time: Int {
    if @is_of(run)
        and run.has_point_at(point, time)
        and run.steps[time].access?.address == address {
      succeeds and result == run.last_store(address, time)
    }
  }

  var scout = @restarted(), store: Step? = none
  prove every run: Run {
    if @is_of(run) { run.has_last_store(scout.machine, address, none) }
  } by {
    starts_with_no_store(run, address)
  }

  loop {
    invariant every run: Run {
      if @is_of(run) {
        scout.follows(run) and run.has_last_store(scout.machine, address, store)
      }
    }

    spec before = scout
    step = scout.step() else panic("a replay only ends once it has run all of its log")
    prove every run: Run {
      if @is_of(run) { keeps_last_store(run, scout.machine, step, address, store) }
    } by {
      step_tracks_last_store(before, scout.machine, step, run, address, store)
    }

    if step.point == point { return store }
    if step.access?.address == address and step.access?.stored is not none { store = step }
  }
}
