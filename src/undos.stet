// Undoes single steps. Going forward keeps nothing, so a step back first runs the latest steps
// again, and notes what each one changes. The next steps back then use those notes.

part of replay

// A step, and what it changed, as that was before it.
type Undo { step: Step, backup: Backup, lane: Lane, bookmark: Bookmark }

// Replaces a history's undos by those for the latest steps, which it runs again.
fn Replay.make_undos(edit self, edit history: History) fails Diverged {
  spec course = (old self).course()
  claim if course.has(old self) and (old history).is_of(course) {
    succeeds and course.has(self) and @elapsed() == (old self).elapsed() and history.is_of(course)
  }

  spec is_ready = course.has(self) and history.is_of(course)
  end = @elapsed()

  // One step back is often all that's wanted. A long trail is for those that have used one up.
  earliest = if end == history.trail.start_time() { 0 } else { end - leg_length }
  @retreat(edit history, :time(end - 1), earliest)
  from = @elapsed()
  var undos = List<Undo>()
  for time in from..end {
    invariant undos.size == time - from
    invariant if is_ready {
      course.has(self)
        and @elapsed() == time
        and every index, undo in undos { course.has_undo(from + index, undo) }
    }

    proof if is_ready { reaches_earlier(course, time + 1, end) }
    undos.push(@step_with_undo())
  }

  history.undos = Frozen.of(undos)
  history.undos_from = from
}

inline fn Replay.step_with_undo(edit self) -> Undo fails Diverged {
  spec time = (old self).elapsed()
  claim every course: Course {
    if course.has(old self) and course.reaches(time + 1) {
      succeeds and course.has(self) and @elapsed() == time + 1 and course.has_undo(time, result)
    }
  }

  prove every course: Course { course.goes_on_from(self, time + 1) } by {
    goes_on(course, self, time + 1)
  }

  backup = @machine.back_up(@turn.core)
  (lane, bookmark) = (@lanes[@turn.core], @bookmark())
  step = @step() else panic("this step has been run before")
  Undo { step, backup, lane, bookmark }
}

// Returns the step that it has undone.
fn Replay.undo(edit self, undo: Undo) -> Step {
  spec course = (old self).course()
  spec time = (old self).elapsed() - 1
  spec is_ready = course.has(old self) and time >= 0 and course.has_undo(time, undo)
  claim result == undo.step and identical(@history, old @history)
  claim if is_ready {
    course.has(self) and not @has_diverged() and @elapsed() == time
  }

  proof if is_ready {
    replay_at(course, time)
    change_is_made(course, time)
    if course.at(time) is some(before) { step_changes_little(before) }
  }

  @machine.restore(undo.backup)
  @lanes[undo.bookmark.turn.core] = undo.lane
  @restore(undo.bookmark)
  @follow_changes()
  undo.step
}
