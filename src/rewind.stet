// Moves a replay back. The log and the changes of speeds decide all of its steps, so it can get
// back anywhere by running forward from an earlier checkpoint.

part of replay

// How many parts a run is cut into: by what its log costs, and by that with what its speeds cost.
// Each checkpoint holds a copy of the memory. With fewer, going back would run further.
const log_parts = 32
const speed_parts = 20

// It takes about as long as this many steps to pick a core, and to change the speeds.
const turn_effort = 6
const change_effort = 50

pub type BadRewind = not_in_log | not_run_yet

pub BadRewind is Shown {
  fn text(self) -> Text {
    match self {
      :not_in_log => "{BadPoint.not_in_log}"
      :not_run_yet => "the replay hasn't run that instruction yet"
    }
  }
}

// What a replay keeps in order to go back quickly. It's true wherever the replay stands.
type History {
  // These are in order, from the start of the run to near its end, or as far as the replay has been
  // since its speeds changed. They're `bare`, and each is shared by itself, so that a copy whose
  // speeds change can keep just the earlier ones.
  checkpoints: Frozen<List<Frozen<Replay>>>,

  trail: Trail,

  // These undo consecutive steps, the first of which came after `undos_from` others.
  undos: Frozen<List<Undo>> = Frozen.of([]),
  undos_from: Int = 0,
}

// A step, and the parts of a replay that it changed, as they were before it.
type Undo {
  step: Step,
  backup: Backup,
  scheduler: Scheduler,
  lane: Lane,
  turn: Turn,
  turn_count: Int,
}

// Undoes the last step and returns it, or returns none at the start.
pub fn Replay.step_back(edit self) -> Step? fails Diverged {
  spec before = old self
  claim if before.has_diverged() { fails and identical(self, before) }
  claim if before.is_under_way() {
    succeeds
      and @is_under_way()
      and if before.elapsed() == 0 {
        result is none and identical(self, before)
      } else {
        @elapsed() == before.elapsed() - 1
          and result is not none
          and result == @course().step_at(@elapsed())
      }
  }

  if @state is :diverged { fail Diverged {} }
  now = @elapsed()
  if now == 0 { return none }

  var history = @history.take() else @new_history()
  if not (0 < now - history.undos_from <= history.undos.size) { history = @with_undos(history) }
  undo = history.undos[now - 1 - history.undos_from]
  prove if before.is_under_way() {
    history.is_of(@course()) and @course().has_undo(now - 1, undo)
  }

  @history = history
  @undo(undo)
  undo.step
}

// Goes back to just before an instruction that has run.
pub fn Replay.run_back_to(edit self, point: Point) fails BadRewind | Diverged {
  spec before = old self
  claim if before.has_diverged() { fails Diverged(_) }
  claim if before.is_under_way() {
    @is_under_way()
      and if point.index >= @log.instruction_count(point.core) {
        fails BadRewind.not_in_log
      } else if has_run(before.machine, point) {
        succeeds and @next_point() == point
      } else {
        fails BadRewind.not_run_yet
      }
  }

  claim if fails and before.is_on_course() { identical(self, before) }

  if @state is :diverged { fail Diverged {} }
  if point.index >= @log.instruction_count(point.core) { fail BadRewind.not_in_log }
  if point.index >= @machine.cores[point.core].executed { fail BadRewind.not_run_yet }

  history = @history.take() else @new_history()
  @return_to(point, history)
}

// Stops just before the latest step that has run and passes a test, and returns it. If none does,
// the replay stays where it is. The test isn't asked about the steps in order.
pub fn Replay.search_back(edit self, matches: fn(Step) -> Bool) -> Step? fails Diverged {
  spec before = old self
  claim if before.has_diverged() { fails and identical(self, before) }
  claim if before.is_under_way() {
    succeeds
      and @is_under_way()
      and if result is some(step) {
        has_run(before.machine, step.point) and @course().step_at(@elapsed()) == step
      } else {
        @elapsed() == before.elapsed()
      }
  }

  // What it finds passes the test, and no later step does.
  claim if before.is_under_way() and succeeds {
    if result is some(step) {
      matches(step) and @course().has_no_match(@elapsed() + 1, before.elapsed(), matches)
    } else {
      @course().has_no_match(0, before.elapsed(), matches)
    }
  }

  if @state is :diverged { fail Diverged {} }
  now = @elapsed()
  if now == 0 { return none }

  earlier_history = @history.take() else @new_history()
  (history, found) = @last_match(earlier_history, matches)
  if found is some(Match { time, step }) {
    proof if before.is_under_way() {
      earlier_step_has_run(@course(), time, now)
      earlier_step_has_run(@course(), time, @elapsed())
    }

    @return_to(step.point, history)
    proof if before.is_under_way() {
      if @course().at(time) is some(there) { step_counts(there) }
      point_has_one_time(@course(), time, @elapsed())
    }
  } else {
    @jump(history, :time(now))
    @skip(now - @elapsed())
    proof if before.is_under_way() { replay_at(@course(), now) }
    @history = history
  }

  found?.step
}

// A step that passed a test, and how many came before it.
type Match { time: Int, step: Step }

// Searches the steps that have run, starting with the latest. It goes a leg at a time while it's
// near or on the trail, and then a checkpoint at a time. If it finds a step, it stops after that.
fn Replay.last_match(
  edit self,
  take history: History,
  matches: fn(Step) -> Bool,
) -> (History, Match?) fails Diverged {
  spec course = (old self).course()
  spec last = (old self).elapsed()
  spec is_ready = course.has(old self) and (old history).is_of(course)
  claim if is_ready {
    succeeds
      and course.has(self)
      and result.0.is_of(course)
      and course.has_match(result.1, 0, min(last, @elapsed()))
  }

  claim if is_ready and succeeds { course.is_last_match(result.1, 0, last, matches) }

  now = @elapsed()
  var end = now
  while end > 0 {
    invariant 0 <= end <= now
    invariant if is_ready {
      course.has(self) and history.is_of(course) and course.has_no_match(end, now, matches)
    }

    proof if is_ready { reaches_earlier(course, end, now) }
    if end > min(now - short_move, history.trail.start_time()) {
      history = @retreat(history, :time(end - 1))
    } else {
      @jump(history, :time(end - 1))
    }

    from = @elapsed()
    if @run_matching(end, matches) is some(found) { return (history, found) }
    end = from
  }

  (history, none)
}

// Runs until `end` steps have run, and returns the last of the new ones that passes a test.
fn Replay.run_matching(edit self, end: Int, matches: fn(Step) -> Bool) -> Match? fails Diverged {
  spec course = (old self).course()
  spec from = (old self).elapsed()
  spec is_ready = course.has(old self) and course.reaches(end)
  claim if is_ready { succeeds and course.has_match(result, from, end) }
  claim if is_ready { course.has(self) and @elapsed() == max(from, end) }
  claim if is_ready and succeeds { course.is_last_match(result, from, end, matches) }

  var found: Match? = none
  for time in @elapsed()..end {
    invariant if is_ready {
      course.has(self) and @elapsed() == time and course.has_match(found, from, time)
    }

    invariant if is_ready { course.is_last_match(found, from, time, matches) }

    proof goes_on(course, self, end)
    if @step() is some(step) and matches(step) { found = Match { time, step } }
  }

  found
}

fn Replay.return_to(edit self, point: Point, take history: History) fails Diverged {
  spec course = (old self).course()
  spec is_ready =
    course.has(old self) and (old history).is_of(course) and has_run(old @machine, point)
  claim if is_ready {
    succeeds and @is_under_way() and identical(@course(), course) and @next_point() == point
  }

  if @machine.cores[point.core].executed - point.index <= short_move {
    history = @retreat(history, :point(point))
  } else {
    @jump(history, :point(point))
  }

  while @next_point() != point {
    invariant if is_ready { course.has(self) and not has_run(@machine, point) }

    proof if is_ready { steps_toward(course, self, (old self).elapsed(), point) }
    if @step() is none { panic("this step has been run before") }
  }

  proof if is_ready { replay_at(course, @elapsed()) }
  @history = history
}

// Goes to the latest checkpoint that hasn't passed a goal.
fn Replay.jump(edit self, history: History, goal: Goal) {
  spec course = (old self).course()
  claim not goal.is_passed_by(@machine.cores)
  claim if history.is_of(course) { course.has(self) }

  self = @resumed(history.checkpoint_for(goal).value)
}

// Covers the whole run and not just the part so far, since a replay only makes checkpoints as it
// goes forward once its speeds have changed.
fn Replay.new_history(self) -> History fails Diverged {
  claim if @is_under_way() { succeeds and result.is_of(@course()) }

  proof if @is_under_way() { reaches_earlier(@course(), 0, @elapsed()) }
  period = @whole_log_effort() / 10_000 + 1
  var scout = @restarted(), checkpoints: List<Frozen<Replay>> = [Frozen.of(scout.bare())]
  proof makes_checkpoint(@course(), scout)
  while scout.state is :running {
    invariant if @is_under_way() {
      @course().has(scout)
        and every checkpoint in checkpoints { @course().has_checkpoint(checkpoint.value) }
    }

    proof makes_checkpoint(@course(), scout)
    if scout.needs_checkpoint(checkpoints) { checkpoints.push(Frozen.of(scout.bare())) }

    // If the log diverges further on, the replay will fail when it gets there itself.
    scout.skip(period) catch Diverged(_) { break }
  }

  trail = Trail { end: checkpoints[0] }
  History { checkpoints: Frozen.of(checkpoints), trail }
}

// A change of speeds drops the later checkpoints. Each is made again as the replay passes its
// place, so that the next move back is as quick as any other.
fn Replay.replace_checkpoint(edit self) {
  claim identical(self, Replay { ..old self, history: @history }) and @has_history_of(old self)

  if @history is not some(kept) or not @needs_checkpoint(kept.checkpoints) { return }
  checkpoint = Frozen.of(@bare())
  if edit @history is some(history) {
    history.checkpoints.edit_value(checkpoints => checkpoints.push(checkpoint))
  }
}

// Whether it would take too long to get here from the last of some checkpoints.
fn Replay.needs_checkpoint(self, checkpoints: [Frozen<Replay>]) -> Bool {
  last = checkpoints.last() else panic("the first checkpoint is the start")
  if @elapsed() <= last.elapsed() { return false }

  // A short run on a large memory is quicker to repeat than to copy many times.
  words = @machine.memory.size
  for_log = @log_effort() - last.log_effort()
  if for_log >= max(@whole_log_effort() / log_parts, words) { return true }

  // The speeds may yet be changed, so the rest of the run is taken to be as quick as it could be.
  // Turns alone never make a step cost 8 times as much, so they add no copies to a short run.
  so_far = @speeds_effort(self)
  for_speeds = so_far - @speeds_effort(last.value)
  for_log + for_speeds >= max((@whole_log_effort() + so_far) / speed_parts, 8 * words)
}

// The latest checkpoint that hasn't passed a goal, counting the one at the end of the trail.
fn History.checkpoint_for(self, goal: Goal) -> Frozen<Replay> {
  found = @checkpoints.last_where(checkpoint => not goal.is_passed_by(checkpoint.machine.cores))
  latest = found else panic("the first checkpoint is the start")
  end = @trail.end
  if end.elapsed() > latest.elapsed() and not goal.is_passed_by(end.machine.cores) { return end }
  latest
}

// Drops what a change of speeds at this time makes untrue. A checkpoint at just that time can stay,
// since resuming it makes the change.
fn History.forget_after(edit self, time: Int) {
  claim every course: Course {
    if course.has_its_start() and (old self).is_of(course) { @is_of(course) }
  }

  claim @ends_by(time)

  @checkpoints.edit_value(checkpoints => checkpoints.retain(kept => kept.elapsed() <= time))
  if time < @trail.start_time() {
    @trail = Trail { end: @checkpoints[0] }
  } else {
    @trail.cut(time)
  }

  earlier_count = max(0, time - @undos_from)
  @undos.edit_value(undos => undos.truncate(earlier_count))
}

// A copy that knows nothing of other places in the run.
fn Replay.bare(take self) -> Replay {
  Replay { ..self, changes: none, next_look: 0, pause_at: 0, history: none }
}

// Replaces a history's undos by those for the latest steps, which it runs again.
fn Replay.with_undos(edit self, take history: History) -> History fails Diverged {
  spec course = (old self).course()
  claim if course.has(old self) and (old history).is_of(course) {
    succeeds and course.has(self) and @elapsed() == (old self).elapsed() and result.is_of(course)
  }

  spec is_ready = course.has(self) and history.is_of(course)
  end = @elapsed()

  // One step back is often all that's wanted. A long trail is for those that have used one up.
  earliest = if end == history.trail.start_time() { 0 } else { end - leg_length }
  history = @retreat(history, :time(end - 1), earliest)
  from = @elapsed()
  var undos = List<Undo>()
  for time in from..end {
    invariant undos.size == time - from
    invariant if is_ready {
      course.has(self)
        and @elapsed() == time
        and every index, undo in undos { course.has_undo(from + index, undo) }
    }

    proof if is_ready { reaches_earlier(course, time + 1, end) }
    undos.push(@step_with_undo())
  }

  History { ..history, undos: Frozen.of(undos), undos_from: from }
}

inline fn Replay.step_with_undo(edit self) -> Undo fails Diverged {
  spec time = (old self).elapsed()
  claim every course: Course {
    if course.has(old self) and course.reaches(time + 1) {
      succeeds and course.has(self) and @elapsed() == time + 1 and course.has_undo(time, result)
    }
  }

  prove every course: Course { course.goes_on_from(self, time + 1) } by {
    goes_on(course, self, time + 1)
  }

  backup = @machine.back_up(@turn.core)
  (scheduler, lane, turn, turn_count) = (@scheduler, @lanes[@turn.core], @turn, @turn_count)
  step = @step() else panic("this step has been run before")
  Undo { step, backup, scheduler, lane, turn, turn_count }
}

fn Replay.undo(edit self, undo: Undo) {
  spec course = (old self).course()
  spec time = (old self).elapsed() - 1
  claim if (old self).is_under_way() and time >= 0 and course.has_undo(time, undo) {
    @is_under_way() and @keeps_course(old self) and @elapsed() == time
  }

  proof if @is_under_way() and time >= 0 and course.has_undo(time, undo) {
    replay_at(course, time)
    change_is_made(course, time)
    if course.at(time) is some(before) { step_changes_little(before) }
  }

  @machine.restore(undo.backup)
  @scheduler = undo.scheduler
  @lanes[undo.turn.core] = undo.lane
  @turn = undo.turn
  @turn_count = undo.turn_count
  @state = :running
  @follow_changes()
}

// How many steps have run.
internal fn Replay.elapsed(self) -> Int { step_count(@machine.cores) }

fn step_count(cores: [Core; core_count]) -> Int { cores.sum(core => core.executed) }

// Roughly how long those steps would take at the quickest speeds. Where cores contend, following
// the log takes several times as long as running the instructions, and each of its bits costs about
// as much as one of them.
fn Replay.log_effort(self) -> Int { @elapsed() + @lanes.sum(lane => lane.reader.bits_read()) }

fn Replay.whole_log_effort(self) -> Int {
  @log.tracks.sum(logged => logged.instruction_count + logged.bit_count())
}

// What this replay's speeds had added to that, by a place in its run.
fn Replay.speeds_effort(self, place: Replay) -> Int {
  change_count = @changes?.count_before(place.elapsed()) else 0
  turn_effort * place.turn_count + change_effort * change_count
}

fn Replay.skip(edit self, count: Size) fails Diverged {
  spec end = (old self).elapsed() + count
  claim every course: Course {
    if course.has(old self) {
      (fails or course.has(self)) and if course.reaches(end) { succeeds and @elapsed() == end }
    }
  }

  for done in 0..count {
    invariant every course: Course {
      if course.has(old self) {
        course.has(self) and if course.reaches(end) { @elapsed() == end - count + done }
      }
    }

    prove every course: Course { course.goes_on_from(self, end) } by { goes_on(course, self, end) }
    _ = @step()
  }
}

// The rest of this file is for proofs.

spec fn History.is_of(self, course: Course) -> Bool {
  @undos_from >= 0
    and @trail.is_of(course)
    and every checkpoint in @checkpoints { course.has_checkpoint(checkpoint.value) }
    and every index, undo in @undos { course.has_undo(@undos_from + index, undo) }
}

// Whether the history is an earlier replay's, but for checkpoints of this one.
spec fn Replay.has_history_of(self, earlier: Replay) -> Bool {
  history = @history else return true
  earlier.history is some(before)
    and identical(history, History { ..before, checkpoints: history.checkpoints })
    and every index, checkpoint in history.checkpoints {
      identical(checkpoint.value, before.checkpoints.get(index)?.value else @bare())
    }
}

spec fn History.ends_by(self, time: Int) -> Bool {
  every checkpoint in @checkpoints { checkpoint.elapsed() <= time }
    and @trail.end.elapsed() <= time
    and (@undos.size == 0 or @undos_from + @undos.size <= time)
}

spec fn Undo.is_from(self, before: Replay) -> Bool {
  identical(@backup, before.machine.back_up(before.turn.core))
    and identical(@scheduler, before.scheduler)
    and identical(@lane, before.lanes[before.turn.core])
    and @turn == before.turn
    and @turn_count == before.turn_count
}
