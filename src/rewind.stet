// The three moves back. Each goes to some earlier place that its history can give it, and runs
// forward from there if it has to. history.stet says how checkpoints, the trail and undos fit.

part of replay

pub type BadRewind = not_in_log | not_run_yet

pub BadRewind is Shown {
  fn text(self) -> Text {
    match self {
      :not_in_log => "{BadPoint.not_in_log}"
      :not_run_yet => "the replay hasn't run that instruction yet"
    }
  }
}

// Undoes the last step and returns it, or returns none at the start.
pub fn Replay.step_back(edit self) -> Step? fails Diverged {
  spec before = old self
  claim if before.has_diverged() { fails and identical(self, before) }
  claim if before.is_under_way() {
    succeeds
      and @is_under_way()
      and if before.elapsed() == 0 {
        result is none and identical(self, before)
      } else {
        @elapsed() == before.elapsed() - 1
          and result is not none
          and result == @course().step_at(@elapsed())
      }
  }

  if @state is :diverged { fail Diverged {} }
  now = @elapsed()
  if now == 0 { return none }

  var history = @take_history()
  if not (0 < now - history.undos_from <= history.undos.size) { @make_undos(edit history) }
  undo = history.undos[now - 1 - history.undos_from]
  prove if before.is_under_way() {
    history.is_of(@course()) and @course().has_undo(now - 1, undo)
  }

  step = @undo(undo)
  @history = history
  step
}

// Goes back to just before an instruction that has run.
pub fn Replay.run_back_to(edit self, point: Point) fails BadRewind | Diverged {
  spec before = old self
  claim if before.has_diverged() { fails Diverged(_) }
  claim if before.is_under_way() {
    @is_under_way()
      and if point.index >= @log.instruction_count(point.core) {
        fails BadRewind.not_in_log
      } else if has_run(before.machine, point) {
        succeeds and @next_point() == point
      } else {
        fails BadRewind.not_run_yet
      }
  }

  claim if fails and before.is_on_course() { identical(self, before) }

  if @state is :diverged { fail Diverged {} }
  if point.index >= @log.instruction_count(point.core) { fail BadRewind.not_in_log }
  if point.index >= @machine.cores[point.core].executed { fail BadRewind.not_run_yet }

  var history = @take_history()
  @return_to(edit history, point)
  @history = history
}

// Stops just before the latest step that has run and passes a test, and returns it. If none does,
// the replay stays where it is. The test isn't asked about the steps in order.
pub fn Replay.search_back(edit self, matches: fn(Step) -> Bool) -> Step? fails Diverged {
  spec before = old self
  claim if before.has_diverged() { fails and identical(self, before) }
  claim if before.is_under_way() {
    succeeds
      and @is_under_way()
      and if result is some(step) {
        has_run(before.machine, step.point) and @course().step_at(@elapsed()) == step
      } else {
        @elapsed() == before.elapsed()
      }
  }

  // What it finds passes the test, and no later step does.
  claim if before.is_under_way() and succeeds {
    if result is some(step) {
      matches(step) and @course().has_no_match(@elapsed() + 1, before.elapsed(), matches)
    } else {
      @course().has_no_match(0, before.elapsed(), matches)
    }
  }

  if @state is :diverged { fail Diverged {} }
  now = @elapsed()
  if now == 0 { return none }

  var history = @take_history()
  found = @last_match(edit history, matches)
  if found is some(Match { time, step }) {
    proof if before.is_under_way() {
      earlier_step_has_run(@course(), time, now)
      earlier_step_has_run(@course(), time, @elapsed())
    }

    @return_to(edit history, step.point)
    proof if before.is_under_way() {
      if @course().at(time) is some(there) { step_counts(there) }
      point_has_one_time(@course(), time, @elapsed())
    }
  } else {
    @jump(history, :time(now))
    @skip(now - @elapsed())
    proof if before.is_under_way() { replay_at(@course(), now) }
  }

  // Either way, it's still on its course, and so putting the history back leaves it under way.
  prove if before.is_under_way() {
    before.course().has(self) and history.is_of(before.course()) and not @has_diverged()
  }

  @history = history
  found?.step
}

// A step that passed a test, and how many came before it.
type Match { time: Int, step: Step }

// Searches the steps that have run, starting with the latest. It goes a leg at a time while it's
// near or on the trail, and then a checkpoint at a time. If it finds a step, it stops after that.
fn Replay.last_match(edit self, edit history: History, matches: fn(Step) -> Bool) -> Match?
    fails Diverged {
  spec course = (old self).course()
  spec last = (old self).elapsed()
  spec is_ready = course.has(old self) and (old history).is_of(course)
  claim if is_ready {
    succeeds
      and course.has(self)
      and history.is_of(course)
      and course.has_match(result, 0, min(last, @elapsed()))
  }

  claim if is_ready and succeeds { course.is_last_match(result, 0, last, matches) }

  (now, origin) = (@elapsed(), @machine.cores)
  var end = now
  while end > 0 {
    invariant 0 <= end <= now
    invariant if is_ready {
      course.has(self) and history.is_of(course) and course.has_no_match(end, now, matches)
    }

    proof if is_ready { reaches_earlier(course, end, now) }
    goal = Goal.time(end - 1)
    if goal.is_near(origin) or not history.trail.starts_after(goal) {
      @retreat(edit history, goal)
    } else {
      @jump(history, goal)
    }

    from = @elapsed()
    if @run_matching(end, matches) is some(found) { return found }
    end = from
  }

  none
}

// Runs until `end` steps have run, and returns the last of the new ones that passes a test.
fn Replay.run_matching(edit self, end: Int, matches: fn(Step) -> Bool) -> Match? fails Diverged {
  spec course = (old self).course()
  spec from = (old self).elapsed()
  spec is_ready = course.has(old self) and course.reaches(end)
  claim if is_ready { succeeds and course.has_match(result, from, end) }
  claim if is_ready { course.has(self) and @elapsed() == max(from, end) }
  claim if is_ready and succeeds { course.is_last_match(result, from, end, matches) }

  var found: Match? = none
  for time in @elapsed()..end {
    invariant if is_ready {
      course.has(self) and @elapsed() == time and course.has_match(found, from, time)
    }

    invariant if is_ready { course.is_last_match(found, from, time, matches) }

    proof goes_on(course, self, end)
    if @step() is some(step) and matches(step) { found = Match { time, step } }
  }

  found
}

// Stops just before an instruction that has run.
fn Replay.return_to(edit self, edit history: History, point: Point) fails Diverged {
  spec course = (old self).course()
  spec is_ready =
    course.has(old self) and (old history).is_of(course) and has_run(old @machine, point)
  claim if is_ready {
    succeeds
      and course.has(self)
      and history.is_of(course)
      and not @has_diverged()
      and @next_point() == point
  }

  goal = Goal.point(point)
  if goal.is_near(@machine.cores) { @retreat(edit history, goal) } else { @jump(history, goal) }

  while @next_point() != point {
    invariant if is_ready { course.has(self) and not has_run(@machine, point) }

    proof if is_ready { steps_toward(course, self, (old self).elapsed(), point) }
    if @step() is none { panic("this step has been run before") }
  }

  proof if is_ready { replay_at(course, @elapsed()) }
}

// Goes to the latest checkpoint that hasn't passed a goal.
fn Replay.jump(edit self, history: History, goal: Goal) {
  spec course = (old self).course()
  claim not goal.is_passed_by(@machine.cores)
  claim if history.is_of(course) { course.has(self) }

  self = @resumed(history.checkpoint_for(goal).value)
}
