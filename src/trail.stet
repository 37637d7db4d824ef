// Makes short moves back quick. The checkpoints are millions of steps apart, so a replay also keeps
// a trail of where it has lately been, along which it can undo many steps at a time, in place.

part of replay

// The most steps that are undone at once. The replay then runs forward to the one that it wants.
const leg_length = 1024

// A leg takes under 10 KB, even if all its steps store.
const max_legs = 4096

// Each leg starts where the one before it ends. The last is followed by a checkpoint, from which
// the trail can be made longer.
type Trail { legs: Frozen<List<Frozen<Leg>>> = Frozen.of([]), end: Frozen<Replay> }

// What some consecutive steps changed, as it was before the first.
type Leg { end_time: Int, patch: Patch, lanes: [Lane; core_count], bookmark: Bookmark }

// Goes back to a goal that it has passed, or to less than a leg before it. If that takes a new
// trail, it needn't cover the steps before `earliest`.
fn Replay.retreat(edit self, edit history: History, goal: Goal, earliest: Int = 0) fails Diverged {
  spec course = (old self).course()
  spec is_ready =
    course.has(old self) and (old history).is_of(course) and earliest <= (old self).elapsed()
  claim if succeeds { not goal.is_passed_by(@machine.cores) }
  claim if is_ready { succeeds and course.has(self) and history.is_of(course) }

  trail_end = Goal.time(history.trail.end.elapsed())
  if not trail_end.is_near(@machine.cores) or history.trail.starts_after(goal) {
    history.trail = @new_trail(history.checkpoint_for(goal).value, earliest)
  }

  if not goal.is_passed_by(history.trail.end.machine.cores) {
    // Moving the trail out lets its end run on, without a copy of the memory.
    trail = replace(edit history.trail, Trail { end: history.checkpoints[0] })
    history.trail = @extended(trail, goal)
  }

  @go_back_along(history.trail, goal)
}

// A trail with no legs, at a checkpoint or else at a later time.
fn Replay.new_trail(self, take checkpoint: Replay, earliest: Int) -> Trail fails Diverged {
  spec is_ready =
    @course().has(self) and @course().has_checkpoint(old checkpoint) and earliest <= @elapsed()
  claim if is_ready { succeeds and result.is_of(@course()) }

  var scout = @resumed(checkpoint)
  proof if is_ready { reaches_earlier(@course(), max(0, earliest), @elapsed()) }
  scout.skip(max(0, earliest - scout.elapsed()))
  proof makes_checkpoint(@course(), scout)
  Trail { end: Frozen.of(scout.bare()) }
}

// Adds legs until a trail has passed a goal, and drops the oldest if there are too many.
fn Replay.extended(self, take trail: Trail, goal: Goal) -> Trail fails Diverged {
  spec is_ready = @course().has(self) and (old trail).is_of(@course())
  claim if is_ready { succeeds and result.is_of(@course()) }

  Trail { legs: earlier_legs, end } = take trail
  var scout = @resumed(end.into_owned()), legs = earlier_legs.into_owned()
  while scout.elapsed() < @elapsed() and not goal.is_passed_by(scout.machine.cores) {
    invariant if is_ready {
      @course().has(scout) and every leg in legs {
        @course().has_leg(leg.value) and leg.end_time <= scout.elapsed()
      }
    }

    if legs.size >= max_legs { legs.remove_range(0, max_legs / 16) }
    end_time = min(scout.elapsed() + leg_length, @elapsed())
    proof if is_ready { reaches_earlier(@course(), end_time, @elapsed()) }
    legs.push(Frozen.of(scout.run_leg(end_time)))
  }

  proof makes_checkpoint(@course(), scout)
  Trail { legs: Frozen.of(legs), end: Frozen.of(scout.bare()) }
}

fn Replay.run_leg(edit self, end_time: Int) -> Leg fails Diverged {
  spec course = (old self).course()
  spec from = (old self).elapsed()
  spec is_ready = course.has(old self) and from < end_time and course.reaches(end_time)
  claim if is_ready {
    succeeds
      and course.has(self)
      and @elapsed() == end_time
      and result.end_time == end_time
      and course.has_leg(result)
  }

  spec start = @machine
  (lanes, bookmark) = (@lanes, @bookmark())
  var patch = Patch(@machine)
  for time in @elapsed()..end_time {
    invariant patch.cores == start.cores
    invariant if is_ready {
      course.has(self) and @elapsed() == time and course.has_patch(patch, start, from, time)
    }

    proof if is_ready { reaches_earlier(course, time + 1, end_time) }
    undo = @step_with_undo()
    proof if is_ready { undo_covers_step(course, time, undo) }
    patch.note(undo.step, undo.backup)
  }

  Leg { end_time, patch, lanes, bookmark }
}

// Starts from the trail's end if it stands beyond that, which takes a copy of the memory.
fn Replay.go_back_along(edit self, trail: Trail, goal: Goal) {
  spec course = (old self).course()
  spec is_ready = course.has(old self) and trail.is_of(course)
  claim not goal.is_passed_by(@machine.cores)
  claim if is_ready { course.has(self) }

  if trail.end.elapsed() < @elapsed() { self = @resumed(trail.end.value) }
  proof makes_checkpoint(course, self)
  prove if is_ready { course.can_unwind(self, trail.legs) }
  @unwind(trail.legs, goal)
  prove if is_ready { course.has_checkpoint(@bare()) }
  proof if is_ready { replay_at(course, @elapsed()) }
  @follow_changes()
}

// Undoes legs until it's no longer past a goal.
fn Replay.unwind(edit self, legs: [Frozen<Leg>], goal: Goal) {
  claim not goal.is_passed_by(@machine.cores) and @has_extras_of(old self)
  claim every course: Course {
    if course.can_unwind(old self, legs) { course.has_checkpoint(@bare()) }
  }

  while goal.is_passed_by(@machine.cores) {
    now = @elapsed()

    // allow(slow-guard): it only adds up four cores, once for each leg.
    @undo_leg(legs[legs.partition_point(leg => leg.end_time < now)].value)
  }
}

// Goes back to the start of a leg, from anywhere along it.
fn Replay.undo_leg(edit self, leg: Leg) {
  require leg.start_time() < @elapsed() <= leg.end_time, "a trail has no gaps"
  claim @has_extras_of(old self)
  claim every course: Course {
    if course.has_its_start() and course.has_checkpoint((old self).bare()) and course.has_leg(leg) {
      course.has_checkpoint(@bare())
    }
  }

  prove every course: Course {
    if course.has_its_start() and course.has_checkpoint(@bare()) and course.has_leg(leg) {
      course.leads_back(leg, @bare())
    }
  } by {
    leg_leads_back(course, leg, @bare())
  }

  @machine.revert(leg.patch)
  @lanes = leg.lanes
  @restore(leg.bookmark)
}

// Drops the legs that go past a time, which mustn't be before the trail's start.
fn Trail.cut(edit self, time: Int) {
  claim @end.elapsed() <= time
  claim every course: Course {
    if course.has_its_start() and (old self).is_of(course) { @is_of(course) }
  }

  if @end.elapsed() <= time { return }
  prove every course: Course {
    if course.has_checkpoint(@end.value) { identical(@end.bare(), @end.value) }
  } by {
    replay_at(course, @end.elapsed())
  }

  @end.edit_value(end => end.unwind(@legs, :time(time)))
  @legs.edit_value(legs => legs.retain(leg => leg.end_time <= @end.elapsed()))
}

fn Trail.starts_after(self, goal: Goal) -> Bool { goal.is_passed_by(@first_cores()) }

fn Trail.first_cores(self) -> [Core; core_count] {
  @legs.first()?.patch.cores else @end.machine.cores
}

fn Trail.start_time(self) -> Int { step_count(@first_cores()) }

fn Leg.start_time(self) -> Int { step_count(@patch.cores) }

// The rest of this file is for proofs.

spec fn Trail.is_of(self, course: Course) -> Bool {
  course.has_checkpoint(@end.value)
    and every leg in @legs { course.has_leg(leg.value) and leg.end_time <= @end.elapsed() }
}

spec fn Leg.is_from(self, start: Replay) -> Bool {
  identical(@lanes, start.lanes) and identical(@bookmark, start.bookmark())
}
