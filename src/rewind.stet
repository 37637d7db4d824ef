// Moves a replay back. The log and the speeds decide all of its steps, so it can get back anywhere
// by running forward from an earlier checkpoint.

part of replay

// Each checkpoint holds a copy of the memory. With fewer, going back would run further.
const max_checkpoints = 32

// How many steps back one run from a checkpoint prepares for.
const undo_count = 1024

pub type BadRewind = not_in_log | not_run_yet

pub BadRewind is Shown {
  fn text(self) -> Text {
    match self {
      :not_in_log => "{BadPoint.not_in_log}"
      :not_run_yet => "the replay hasn't run that instruction yet"
    }
  }
}

// What a replay keeps in order to go back quickly. It's true wherever the replay stands.
type History {
  // These are in order, from the start of the run to near its end. They have no history themselves.
  checkpoints: Frozen<List<Replay>>,

  // These undo consecutive steps, the first of which came after `undos_from` others.
  undos: Frozen<List<Undo>> = Frozen.of([]),
  undos_from: Int = 0,
}

// A step, and the parts of a replay that it changed, as they were before it.
type Undo { step: Step, backup: Backup, scheduler: Scheduler, lane: Lane, turn: Turn }

// Undoes the last step and returns it, or returns none at the start.
pub fn Replay.step_back(edit self) -> Step? fails Diverged {
  if @state is :diverged { fail Diverged {} }
  now = @elapsed()
  if now == 0 { return none }

  var history = @history else @new_history()
  if not (0 < now - history.undos_from <= history.undos.size) { history.prepare_undos_to(now) }
  undo = history.undos[now - 1 - history.undos_from]
  @history = history
  @undo(undo)
  undo.step
}

// Goes back to just before an instruction that has run.
pub fn Replay.run_back_to(edit self, point: Point) fails BadRewind | Diverged {
  if @state is :diverged { fail Diverged {} }
  if point.index >= @log.instruction_count(point.core) { fail BadRewind.not_in_log }
  if point.index >= @machine.cores[point.core].executed { fail BadRewind.not_run_yet }

  @return_to(point, @history else @new_history())
}

// Stops just before the latest step that has run and passes a test, and returns it. If none does,
// the replay stays where it is. The test isn't asked about the steps in order.
pub fn Replay.search_back(edit self, matches: fn(Step) -> Bool) -> Step? fails Diverged {
  if @state is :diverged { fail Diverged {} }
  var end = @elapsed()
  if end == 0 { return none }

  history = @history else @new_history()
  @history = history
  while end > 0 {
    var scout = history.last_where(earlier => earlier.elapsed() < end)
    from = scout.elapsed()
    if scout.last_match(end - from, matches) is some(step) {
      @return_to(step.point, history)
      return step
    }

    end = from
  }

  none
}

// Runs some steps, and returns the last that passes a test.
fn Replay.last_match(edit self, count: Int, matches: fn(Step) -> Bool) -> Step? fails Diverged {
  var found: Step? = none
  for _ in 0..count {
    if @step() is some(step) and matches(step) { found = step }
  }

  found
}

fn Replay.return_to(edit self, point: Point, history: History) fails Diverged {
  var scout =
    history.last_where(earlier => earlier.machine.cores[point.core].executed <= point.index)
  scout.run_to(point) catch BadPoint(_) { panic("the point is in the log, after the checkpoint") }
  self = Replay { ..scout, history }
}

// Covers the whole run and not just the part so far, since a replay doesn't make checkpoints as it
// goes forward.
fn Replay.new_history(self) -> History fails Diverged {
  total = @log.tracks.sum(logged => logged.instruction_count + logged.bit_count())

  // A short run on a large memory is quicker to repeat than to copy many times.
  spacing = max(total / max_checkpoints + 1, @machine.memory.size)
  var scout = @restarted(), checkpoints: List<Replay> = [copy scout]
  while scout.state is :running {
    if scout.effort() >= checkpoints.size * spacing { checkpoints.push(copy scout) }

    // If the log diverges further on, the replay will fail when it gets there itself.
    scout.skip(spacing / 100 + 1) catch Diverged(_) { break }
  }

  History { checkpoints: Frozen.of(checkpoints) }
}

// A copy of the latest checkpoint that's early enough.
fn History.last_where(self, is_early_enough: fn(Replay) -> Bool) -> Replay {
  @checkpoints.last_where(is_early_enough) else panic("the first checkpoint is the start")
}

fn History.prepare_undos_to(edit self, end: Int) fails Diverged {
  from = max(0, end - undo_count)
  var scout = @last_where(earlier => earlier.elapsed() <= from), undos = List<Undo>()
  scout.skip(from - scout.elapsed())
  for _ in from..end { undos.push(scout.step_with_undo()) }
  @undos = Frozen.of(undos)
  @undos_from = from
}

fn Replay.step_with_undo(edit self) -> Undo fails Diverged {
  backup = @machine.back_up(@turn.core)
  (scheduler, lane, turn) = (@scheduler, @lanes[@turn.core], @turn)
  step = @step() else panic("this step has been run before")
  Undo { step, backup, scheduler, lane, turn }
}

fn Replay.undo(edit self, undo: Undo) {
  @machine.restore(undo.backup)
  @scheduler = undo.scheduler
  @lanes[undo.turn.core] = undo.lane
  @turn = undo.turn
  @state = :running
}

// How many steps have run.
fn Replay.elapsed(self) -> Int { @machine.cores.sum(core => core.executed) }

// Roughly how long those steps took. Where cores contend, following the log takes several times as
// long as running the instructions, and each of its bits costs about as much as one of them.
fn Replay.effort(self) -> Int { @elapsed() + @lanes.sum(lane => lane.reader.bits_read()) }

fn Replay.skip(edit self, count: Int) fails Diverged {
  for _ in 0..count { _ = @step() }
}
