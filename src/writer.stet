// Finds the store that an instruction read or overwrote. The log has no addresses, so this runs it
// twice: to learn the instruction's address, and then to watch that word.

part of replay

pub type BadQuestion = not_in_log | no_access

pub BadQuestion is Shown {
  fn text(self) -> Text {
    match self {
      :not_in_log => "{BadPoint.not_in_log}"
      :no_access => "that instruction accessed no memory"
    }
  }
}

// The step that last stored to an instruction's word before it in the recorded run, or none if
// nothing had. The replay needn't have reached the instruction, and doesn't move.
pub fn Replay.writer_for(self, point: Point) -> Step? fails BadQuestion | Diverged {
  if point.index >= @log.instruction_count(point.core) { fail BadQuestion.not_in_log }
  access = @recorded_step(point).access else fail BadQuestion.no_access

  // A store conflicts with every other core's access to its word, so any speeds keep them in order.
  var scout = @restarted(), writer: Step? = none
  while scout.step() is some(step) and step.point != point {
    if step.access is some(made) and made.address == access.address and made.stored is not none {
      writer = step
    }
  }

  writer
}

fn Replay.recorded_step(self, point: Point) -> Step fails Diverged {
  var scout = @restarted()
  found = scout.run_until(step => step.point == point)

  // Only the final hash shows that this was the recorded run.
  _ = scout.finish()
  found else panic("a replay only ends once it has run all of its log")
}
