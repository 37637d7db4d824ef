// Moves a replay back. The log and the speeds decide all of its steps, so it can get back anywhere
// by running forward from an earlier checkpoint.

part of replay

// Each checkpoint holds a copy of the memory. With fewer, going back would run further.
const max_checkpoints = 48

pub type BadRewind = not_in_log | not_run_yet

pub BadRewind is Shown {
  fn text(self) -> Text {
    match self {
      :not_in_log => "{BadPoint.not_in_log}"
      :not_run_yet => "the replay hasn't run that instruction yet"
    }
  }
}

// What a replay keeps in order to go back quickly. It's true wherever the replay stands.
type History {
  // These are in order, from the start of the run to near its end. They have no history themselves.
  checkpoints: Frozen<List<Replay>>,
}

// Goes back to just before an instruction that has run.
pub fn Replay.run_back_to(edit self, point: Point) fails BadRewind | Diverged {
  if @state is :diverged { fail Diverged {} }
  if point.index >= @log.instruction_count(point.core) { fail BadRewind.not_in_log }
  if point.index >= @machine.cores[point.core].executed { fail BadRewind.not_run_yet }

  history = @history else @new_history()
  var scout =
    history.last_where(earlier => earlier.machine.cores[point.core].executed <= point.index)
  scout.run_to(point) catch BadPoint(_) { panic("the point is in the log, after the checkpoint") }
  self = Replay { ..scout, history }
}

// Covers the whole run and not just the part so far, since a replay doesn't make checkpoints as it
// goes forward.
fn Replay.new_history(self) -> History fails Diverged {
  total = per_core(core => @log.instruction_count(core)).sum()

  // A short run on a large memory is quicker to repeat than to copy many times.
  spacing = max(total.ceil_div(max_checkpoints), @machine.memory.size)
  var scout = @restarted(), checkpoints = List<Replay>()
  while scout.state is :running {
    checkpoints.push(copy scout)

    // If the log diverges further on, the replay will fail when it gets there itself.
    scout.skip(spacing) catch Diverged(_) { break }
  }

  History { checkpoints: Frozen.of(checkpoints) }
}

// A copy of the latest checkpoint that's early enough.
fn History.last_where(self, is_early_enough: fn(Replay) -> Bool) -> Replay {
  @checkpoints.last_where(is_early_enough) else panic("the first checkpoint is the start")
}

fn Replay.skip(edit self, count: Int) fails Diverged {
  for _ in 0..count { _ = @step() }
}
