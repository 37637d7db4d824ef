// A replay's steps only depend on its course, so its checkpoints and undos stay true.

part of replay

// A step forward is the course's next one, whatever moves came before it.
pub proof fn step_keeps_course(replay: Replay) {
  claim if replay.is_on_course() and next_of(replay) is some((next, step)) {
    next.is_under_way()
      and next.elapsed() == replay.elapsed() + 1
      and replay.course().step_at(replay.elapsed()) == step
  }

  goes_on(replay.course(), replay, 0)
  step_adds_checkpoint(replay)
  if next_of(replay) is some((next, _)) { makes_checkpoint(replay.course(), next) }
}

// The moves back leave a replay under way, so they keep what the forward ones claim about the log
// and its run.
pub proof fn course_keeps_to_log(replay: Replay) {
  require replay.is_under_way()
  claim replay.keeps_to_log()
  claim every run: Run {
    if replay.is_of(run) { replay.follows(run) }
  }

  replay_at(replay.course(), replay.elapsed())
}

// A step ignores the history. It's a bare replay's step, and then the change that belongs there.
proof fn step_is_bare_step(replay: Replay) {
  require replay.has_upkeep_planned()
  claim if next_of(replay) is some((next, step)) {
    next_of(replay.bare()) is some((bare_next, bare_step))
      and identical(next.bare(), bare_next.with_change(replay.course().change_at(next.elapsed())))
      and bare_step == step
  } else if stepped(replay) returns _ {
    next_of(replay.bare()) is none
  }

  step_counts(replay)
  step_counts(replay.bare())
}

proof fn step_keeps_upkeep_planned(replay: Replay) {
  require replay.has_upkeep_planned()
  claim if next_of(replay) is some((next, _)) { next.has_upkeep_planned() }

  step_counts(replay)
}

// All that a step can add to the history is a checkpoint of where it ends.
proof fn step_adds_checkpoint(replay: Replay) {
  claim if next_of(replay) is some((next, _)) { next.has_history_of(replay) }
}

proof fn step_counts(replay: Replay) {
  claim if next_of(replay) is some((next, step)) {
    next.elapsed() == replay.elapsed() + 1
      and replay.next_point() == step.point
      and not next.has_diverged()
      and every id, core in replay.machine.cores {
        next.machine.cores[id].executed == core.executed + Int(id == step.point.core)
      }
  }
}

proof fn replay_at(course: Course, time: Int) {
  require course.reaches(time)
  decreases time
  claim course.at(time) is some(replay)
    and replay.elapsed() == time
    and identical(replay.program, course.program)
    and identical(replay.log, course.log)
    and (course.changes is not none or replay.speeds() == course.speeds)
    and identical(replay.bare(), replay)
    and not replay.has_diverged()
    and replay.keeps_to_log()
    and every run: Run {
      if course.log.is_of(course.program, run) { replay.follows(run) }
    }

  if time > 0 {
    replay_at(course, time - 1)
    if course.at(time - 1) is some(before) { step_counts(before) }
  }
}

proof fn reaches_earlier(course: Course, earlier: Int, time: Int) {
  require 0 <= earlier <= time, course.reaches(time)
  decreases time
  claim course.reaches(earlier)

  if earlier < time { reaches_earlier(course, earlier, time - 1) }
}

proof fn goes_on(course: Course, replay: Replay, end: Int) {
  claim course.goes_on_from(replay, end)

  if not course.has(replay) { return }
  step_is_bare_step(replay)
  step_keeps_upkeep_planned(replay)
  if replay.elapsed() < end and course.reaches(end) {
    reaches_earlier(course, replay.elapsed() + 1, end)
  }

  step_counts(replay)
}

proof fn earlier_step_has_run(course: Course, earlier: Int, time: Int) {
  require 0 <= earlier < time, course.reaches(time)
  decreases time
  claim course.step_at(earlier) is some(step)
    and course.at(time) is some(replay)
    and has_run(replay.machine, step.point)

  if earlier < time - 1 { earlier_step_has_run(course, earlier, time - 1) }
  if course.at(time - 1) is some(before) { step_counts(before) }
}

// A replay only stands before each instruction once.
pub proof fn point_has_one_time(course: Course, a: Int, b: Int) {
  require a >= 0, b >= 0
  require course.at(a)?.next_point() is some(point) and course.at(b)?.next_point() == point
  claim a == b

  if a != b { earlier_step_has_run(course, min(a, b), max(a, b)) }
}

proof fn cores_move_on(course: Course, earlier: Int, time: Int, point: Point) {
  require 0 <= earlier <= time, course.reaches(time)
  require course.at(earlier) is some(replay) and has_run(replay.machine, point)
  decreases time
  claim course.at(time) is some(replay) and has_run(replay.machine, point)

  if earlier < time {
    cores_move_on(course, earlier, time - 1, point)
    if course.at(time - 1) is some(before) { step_counts(before) }
  }
}

// A replay that has yet to run an instruction can go on, if the course runs it.
proof fn steps_toward(course: Course, replay: Replay, end: Int, point: Point) {
  require course.has(replay), not has_run(replay.machine, point), replay.next_point() != point
  require end >= 0, course.at(end) is some(later) and has_run(later.machine, point)
  claim if stepped(replay) returns _ {
    next_of(replay) is some((next, _)) and course.has(next) and not has_run(next.machine, point)
  }

  if end <= replay.elapsed() { cores_move_on(course, end, replay.elapsed(), point) }
  goes_on(course, replay, end)
  step_counts(replay)
}

// A step changes nothing that an undo doesn't hold.
proof fn step_changes_little(replay: Replay) {
  spec core = replay.turn.core

  require replay.keeps_to_log(), replay.changes is none

  claim if next_of(replay) is some((next, _)) {
    replay.state is :running
      and next.machine.differs_within(replay.machine, replay.machine.back_up(core))
      and every other: CoreId {
        other == core or identical(next.lanes[other], replay.lanes[other])
      }
  }

  // The machine's part is the hard one: the backup has to name the word that the step stores to.
  if next_of(replay) is some((_, step)) { backup_covers_step(replay.machine, step) }
}

// So an undo has all that a patch needs.
proof fn undo_covers_step(course: Course, time: Int, undo: Undo) {
  require time >= 0, course.has_undo(time, undo)
  claim course.at(time) is some(before)
    and course.at(time + 1) is some(after)
    and after.machine.is_one_step_from(before.machine, undo.step, undo.backup)

  replay_at(course, time)
  if course.at(time) is some(before) { step_changes_little(before) }
}

proof fn leg_leads_back(course: Course, leg: Leg, replay: Replay) {
  require course.has_its_start(), course.has_checkpoint(replay), course.has_leg(leg)
  require leg.start_time() < replay.elapsed() <= leg.end_time
  claim course.leads_back(leg, replay)

  replay_at(course, leg.start_time())
  change_is_made(course, leg.start_time())
  reaches_earlier(course, leg.start_time() + 1, replay.elapsed())
  if course.at(leg.start_time()) is some(start) { step_counts(start) }
}
