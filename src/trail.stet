// Makes short moves back quick. The checkpoints are millions of steps apart, so a replay also keeps
// a trail of where it has lately been, along which it can undo many steps at a time, in place.

part of replay

// The most steps that are undone at once. The replay then runs forward to the one that it wants.
const leg_length = 1024

// A leg takes under 10 KB, even if all its steps store.
const max_legs = 4096

// A move of up to about this many steps is worth a trail, since it's likely one of a series.
const short_move = 1 << 18

// Each leg starts where the one before it ends. The last is followed by a checkpoint, from which
// the trail can be made longer.
type Trail { legs: Frozen<List<Frozen<Leg>>> = Frozen.of([]), end: Frozen<Replay> }

// The parts of a replay that some consecutive steps changed, as they were before the first.
type Leg {
  end_time: Int,
  patch: Patch,
  scheduler: Scheduler,
  lanes: [Lane; core_count],
  turn: Turn,
  turn_count: Int,
}

// Where a move back is going: to when this many steps had run, or to just before an instruction.
type Goal = time(Int) | point(Point)

fn Goal.is_passed_by(self, cores: [Core; core_count]) -> Bool {
  match self {
    :time(time) => step_count(cores) > time
    :point(point) => cores[point.core].executed > point.index
  }
}

// Goes back to a goal that it has passed, or to less than a leg before it. If that takes a new
// trail, it needn't cover the steps before `earliest`.
fn Replay.retreat(edit self, take history: History, goal: Goal, earliest: Int = 0) -> History
    fails Diverged {
  now = @elapsed()
  is_near = now - history.trail.end.elapsed() <= short_move
  if not is_near or goal.is_passed_by(history.trail.first_cores()) {
    var scout = @resumed(history.checkpoint_for(goal).value)
    scout.skip(max(0, earliest - scout.elapsed()))
    history.trail = Trail { end: Frozen.of(scout.bare()) }
  }

  if not goal.is_passed_by(history.trail.end.machine.cores) {
    history.trail = @extended(take history.trail, goal)
  }

  if history.trail.end.elapsed() < now { self = @resumed(history.trail.end.value) }
  @unwind(history.trail.legs, goal)
  @follow_changes()
  history
}

// Adds legs until a trail has passed a goal, and drops the oldest if there are too many.
fn Replay.extended(self, take trail: Trail, goal: Goal) -> Trail fails Diverged {
  Trail { legs: earlier_legs, end } = take trail
  var scout = @resumed(end.into_owned()), legs = earlier_legs.into_owned()
  while scout.elapsed() < @elapsed() and not goal.is_passed_by(scout.machine.cores) {
    if legs.size >= max_legs { legs.remove_range(0, max_legs / 16) }
    legs.push(Frozen.of(scout.run_leg(min(scout.elapsed() + leg_length, @elapsed()))))
  }

  Trail { legs: Frozen.of(legs), end: Frozen.of(scout.bare()) }
}

fn Replay.run_leg(edit self, end_time: Int) -> Leg fails Diverged {
  (scheduler, lanes, turn, turn_count) = (@scheduler, @lanes, @turn, @turn_count)
  var patch = Patch(@machine)
  for _ in @elapsed()..end_time {
    undo = @step_with_undo()
    patch.note(undo.step, undo.backup)
  }

  Leg { end_time, patch, scheduler, lanes, turn, turn_count }
}

// Undoes legs until it's no longer past a goal.
fn Replay.unwind(edit self, legs: [Frozen<Leg>], goal: Goal) {
  while goal.is_passed_by(@machine.cores) {
    now = @elapsed()
    leg = legs[legs.partition_point(earlier => earlier.end_time < now)]
    if leg.start_time() >= now { panic("a trail has no gaps") }
    @machine.revert(leg.patch)
    @scheduler = leg.scheduler
    @lanes = leg.lanes
    @turn = leg.turn
    @turn_count = leg.turn_count
    @state = :running
  }
}

// Drops the legs that go past a time, which mustn't be before the trail's start.
fn Trail.cut(edit self, time: Int) {
  if @end.elapsed() <= time { return }
  @end.edit_value(end => end.unwind(@legs, :time(time)))
  @legs.edit_value(legs => legs.retain(leg => leg.end_time <= time))
}

fn Trail.first_cores(self) -> [Core; core_count] {
  @legs.first()?.patch.cores else @end.machine.cores
}

fn Trail.start_time(self) -> Int { step_count(@first_cores()) }

fn Leg.start_time(self) -> Int { step_count(@patch.cores) }
