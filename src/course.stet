// A course is all that decides a replay's steps, and so it says what the replay has to be like at
// each time. The moves are proved to keep a replay on its course. This file is only for proofs, and
// its lemmas are in proofs/.

part of replay

// The speeds are those that the replay starts with.
internal spec data Course {
  program: Program,
  log: Frozen<RaceLog>,
  speeds: Speeds,
  changes: SpeedChanges?,
}

internal spec fn Replay.course(self) -> Course {
  speeds = (if @changes is some(changes) { changes.given_at(0) } else { none }) else @speeds()
  Course { program: @program, log: @log, speeds, changes: @changes }
}

// A bare replay that has only gone forward, after this many steps and any change that follows them.
internal spec fn Course.at(self, time: Int) -> Replay? {
  decreases time

  if time <= 0 { return @first() }
  (next, _) = try next_of(try @at(time - 1))
  next.with_change(@change_at(time))
}

spec fn Course.first(self) -> Replay? {
  opaque

  if started(@program, @log, @speeds) returns _ { started(@program, @log, @speeds) } else { none }
}

spec fn next_of(replay: Replay) -> (Replay, Step)? {
  opaque

  if stepped(replay) returns _ { stepped(replay) } else { none }
}

// The step that it takes next.
internal spec fn Course.step_at(self, time: Int) -> Step? { next_of(try @at(time))?.1 }

fn started(program: Program, log: Frozen<RaceLog>, speeds: Speeds) -> Replay? {
  start(program, log, speeds) catch _ { return none }
}

fn stepped(replay: Replay) -> (Replay, Step)? {
  var next = copy replay
  step = try (next.step() catch _ { return none })
  (next, step)
}

spec fn Course.change_at(self, time: Int) -> Speeds? { (try @changes).given_at(time) }

spec fn Course.has_its_start(self) -> Bool { @changes is none or @change_at(0) == @speeds }

spec fn Course.reaches(self, time: Int) -> Bool { time >= 0 and @at(time) is not none }

// Whether a course has another's changes until some time, and then just one more.
internal spec fn Course.branches_from(self, other: Course, time: Int, speeds: Speeds) -> Bool {
  identical(@program, other.program)
    and identical(@log, other.log)
    and @speeds == (if time == 0 { speeds } else { other.speeds })
    and @change_at(0) == @speeds
    and @change_at(time) == speeds
    and every earlier in 1..time { @change_at(earlier) == other.change_at(earlier) }
    and every later: Int { later <= time or @change_at(later) is none }
}

// These say whether a replay is on its course.

// Whether a replay is just as one would be that had only gone forward, and its history is true.
internal spec fn Replay.is_on_course(self) -> Bool {
  @has_diverged()
    or (@course().has(self) and if @history is some(history) { history.is_of(@course()) })
}

internal spec fn Replay.is_under_way(self) -> Bool { @is_on_course() and not @has_diverged() }

internal spec fn Replay.has_diverged(self) -> Bool { @state is :diverged }

internal spec fn Replay.keeps_course(self, earlier: Replay) -> Bool {
  if earlier.is_on_course() { @is_on_course() and identical(@course(), earlier.course()) }
}

spec fn Course.has(self, replay: Replay) -> Bool {
  @at(replay.elapsed()) is some(there)
    and identical(there, replay.bare())
    and identical(replay.course(), self)
    and replay.has_upkeep_planned()
}

// Whether a step from this replay stays on the course, and can't fail if the course goes further.
spec fn Course.goes_on_from(self, replay: Replay, end: Int) -> Bool {
  if @has(replay) {
    if next_of(replay) is some((next, step)) {
      @has(next) and next.elapsed() == replay.elapsed() + 1 and @step_at(replay.elapsed()) == step
    } else if stepped(replay) returns _ {
      end <= replay.elapsed() or not @reaches(end)
    }
  }
}

// These say whether each thing that a history keeps is true of the course.

// A checkpoint may be from before the change that was made at its own time.
spec fn Course.has_checkpoint(self, checkpoint: Replay) -> Bool {
  @at(checkpoint.elapsed()) is some(there)
    and identical(there, checkpoint.with_change(@change_at(checkpoint.elapsed())))
}

spec fn Course.has_undo(self, time: Int, undo: Undo) -> Bool {
  opaque

  @at(time) is some(before)
    and @step_at(time) == undo.step
    and identical(undo.backup, before.machine.back_up(before.turn.core))
    and identical(undo.lane, before.lanes[before.turn.core])
    and identical(undo.bookmark, before.bookmark())
}

spec fn Course.has_leg(self, leg: Leg) -> Bool {
  opaque

  0 <= leg.start_time() < leg.end_time
    and @at(leg.start_time()) is some(start)
    and leg.is_from(start)
    and @has_patch(leg.patch, start.machine, leg.start_time(), leg.end_time)
}

// Whether a patch leads back to a machine from each of these times, including the last.
spec fn Course.has_patch(self, patch: Patch, start: Machine, from: Int, last: Int) -> Bool {
  every time in from..=last {
    @at(time) is some(there) and patch.leads_back(there.machine, start)
  }
}

// Whether a leg has all that's different between a bare replay and some checkpoint.
spec fn Course.leads_back(self, leg: Leg, replay: Replay) -> Bool {
  @at(leg.start_time()) is some(start)
    and @has_checkpoint(start)
    and leg.is_from(start)
    and leg.patch.leads_back(replay.machine, start.machine)
    and start.state is :running
    and identical(start.bare(), start)
    and identical(start.program, replay.program)
    and identical(start.log, replay.log)
}

spec fn Course.can_unwind(self, replay: Replay, legs: [Frozen<Leg>]) -> Bool {
  @has_its_start() and @has_checkpoint(replay.bare()) and every leg in legs { @has_leg(leg.value) }
}

// These say what a search back has to find.

spec fn Course.has_match(self, found: Match?, from: Int, end: Int) -> Bool {
  if found is some(last) { from <= last.time < end and @step_at(last.time) == last.step }
}

spec fn Course.is_last_match(
  self,
  found: Match?,
  from: Int,
  end: Int,
  matches: fn(Step) -> Bool,
) -> Bool {
  last = found else return @has_no_match(from, end, matches)
  matches(last.step) and @has_no_match(last.time + 1, end, matches)
}

spec fn Course.has_no_match(self, from: Int, end: Int, matches: fn(Step) -> Bool) -> Bool {
  every time in from..end {
    if @step_at(time) is some(step) { not matches(step) }
  }
}
