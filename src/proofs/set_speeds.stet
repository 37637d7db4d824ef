// A change of speeds leaves the course as it was until then, so what's kept of the history stays
// true.

part of replay

// A change before the first step is like starting with those speeds.
proof fn change_at_start(course: Course, other: Course) {
  require identical(course.program, other.program), identical(course.log, other.log)
  claim if other.at(0) is some(first) {
    course.at(0) is some(there) and identical(there, first.with_change(course.speeds))
  }
}

// Making a change again, in its own place, does nothing.
proof fn change_is_made(course: Course, time: Int) {
  require course.has_its_start(), time >= 0
  claim if course.at(time) is some(there) {
    identical(there.with_change(course.change_at(time)), there)
  }

  if time == 0 { change_at_start(course, course) }
}

proof fn makes_checkpoint(course: Course, replay: Replay) {
  claim if course.has(replay) { course.has_checkpoint(replay.bare()) }

  if course.has(replay) { change_is_made(course, replay.elapsed()) }
}

pub proof fn past_is_the_same(
  course: Course,
  other: Course,
  time: Int,
  speeds: Speeds,
  earlier: Int,
) {
  require course.branches_from(other, time, speeds), 0 <= earlier < time
  decreases earlier
  claim identical(course.at(earlier), other.at(earlier))

  if earlier > 0 { past_is_the_same(course, other, time, speeds, earlier - 1) }
}

proof fn branches_here(course: Course, other: Course, time: Int, speeds: Speeds) {
  require course.branches_from(other, time, speeds), other.reaches(time)
  claim other.at(time) is some(before)
    and course.at(time) is some(there)
    and identical(there, before.with_change(speeds))

  if time == 0 {
    change_at_start(course, other)
  } else {
    past_is_the_same(course, other, time, speeds, time - 1)
  }
}

proof fn checkpoint_stays_true(
  checkpoint: Replay,
  course: Course,
  other: Course,
  time: Int,
  speeds: Speeds,
) {
  spec earlier = checkpoint.elapsed()

  require course.branches_from(other, time, speeds), other.has_its_start()
  require other.has_checkpoint(checkpoint), earlier <= time

  claim course.has_checkpoint(checkpoint)

  if earlier == time {
    branches_here(course, other, time, speeds)
  } else {
    past_is_the_same(course, other, time, speeds, earlier)
    change_is_made(course, earlier)
  }
}

proof fn leg_stays_true(leg: Leg, course: Course, other: Course, time: Int, speeds: Speeds) {
  require course.branches_from(other, time, speeds), other.has_leg(leg), leg.end_time <= time
  claim course.has_leg(leg)

  past_is_the_same(course, other, time, speeds, leg.start_time())
  prove every earlier in leg.start_time()..=leg.end_time {
    course.at(earlier)?.machine == other.at(earlier)?.machine
  } by {
    if earlier == time {
      // The change itself leaves the machine alone.
      branches_here(course, other, time, speeds)
    } else {
      // Before it, the two courses are the same.
      past_is_the_same(course, other, time, speeds, earlier)
    }
  }
}

proof fn history_stays_true(
  history: History,
  course: Course,
  other: Course,
  time: Int,
  speeds: Speeds,
) {
  require course.branches_from(other, time, speeds), other.has_its_start()
  require history.is_of(other), history.ends_by(time)
  claim history.is_of(course)

  prove every checkpoint in history.checkpoints { course.has_checkpoint(checkpoint.value) } by {
    checkpoint_stays_true(checkpoint.value, course, other, time, speeds)
  }

  // The trail ends by the change, and a change leaves the machine alone.
  prove every leg in history.trail.legs { course.has_leg(leg.value) } by {
    leg_stays_true(leg.value, course, other, time, speeds)
  }

  prove every index, undo in history.undos {
    course.has_undo(history.undos_from + index, undo)
  } by {
    // Each undo that's left is of a step before the change.
    past_is_the_same(course, other, time, speeds, history.undos_from + index)
  }
}
