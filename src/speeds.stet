// Changes a replay's speeds. A change stays at its place in the run, so a replay that has gone back
// makes it again when it gets there.

part of replay

// The speeds that decide the order from where the replay stands.
pub fn Replay.speeds(self) -> Speeds { @scheduler.speeds }

// Goes at new speeds from here on, and picks the next core afresh. If the replay has gone back,
// this drops any changes that lay ahead.
pub fn Replay.set_speeds(edit self, speeds: Speeds) fails Diverged {
  if @state is :diverged { fail Diverged {} }
  now = @elapsed()
  var changes = @changes.take() else SpeedChanges(@speeds())
  changes.set(now, speeds)
  @changes = changes
  if edit @history is some(history) { history.forget_after(now) }
  @follow_changes()
}

fn Replay.pause(edit self) {
  if @elapsed() == @next_look { @follow_changes() } else { @plan_pause() }
}

// Makes the change that belongs here, if there is one, and plans to stop for the next.
fn Replay.follow_changes(edit self) {
  changes = @changes else return
  now = @elapsed()
  @next_look = changes.time_after(now) else Int.max_value()
  if changes.at(now) is some(speeds) { @switch_to(speeds) }
  @plan_pause()
}

fn Replay.plan_pause(edit self) { @pause_at = max(0, @turn.length - (@next_look - @elapsed())) }

fn Replay.switch_to(edit self, speeds: Speeds) {
  @scheduler = Scheduler(speeds)

  // If a log goes on after a fault, the turn stays with that core, so that the next step diverges.
  if @machine.cores[@turn.core].status is :faulted(_) { return }
  if @scheduler.next_turn(ready_cores(@lanes)) is some(turn) { @take_turn(turn) }
}
