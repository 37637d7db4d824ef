// Changes a replay's speeds. A change stays at its place in the run, so a replay that has gone back
// makes it again when it gets there.

part of replay

// The most steps that a replay takes between looks at whether a checkpoint is due.
const look_period = 256

// The speeds that decide the order from where the replay stands.
pub fn Replay.speeds(self) -> Speeds { @scheduler.speeds }

// Goes at new speeds from here on, and picks the next core afresh. If the replay has gone back,
// this drops any changes that lay ahead.
pub fn Replay.set_speeds(edit self, speeds: Speeds) fails Diverged {
  if @state is :diverged { fail Diverged {} }
  now = @elapsed()
  var changes = @changes.take() else SpeedChanges(@speeds())
  changes.set(now, speeds)
  @changes = changes
  if edit @history is some(history) { history.forget_after(now) }
  @follow_changes()
}

fn Replay.pause(edit self) {
  if @elapsed() < @next_look { return @plan_pause() }
  @follow_changes()
  @replace_checkpoint()
}

// Makes the change that belongs here, if there is one, and plans the next look.
fn Replay.follow_changes(edit self) {
  changes = @changes else return
  now = @elapsed()
  @next_look = min((now + 1).round_up(look_period), changes.time_after(now) else Int.max_value())
  if changes.at(now) is some(speeds) { @switch_to(speeds) }
  @plan_pause()
}

fn Replay.plan_pause(edit self) { @pause_at = max(0, @turn.length - (@next_look - @elapsed())) }

fn Replay.switch_to(edit self, speeds: Speeds) {
  @scheduler = Scheduler(speeds)

  // If a log goes on after a fault, the turn stays with that core, so that the next step diverges.
  if @machine.cores[@turn.core].status is :faulted(_) { return }
  if @scheduler.next_turn(ready_cores(@lanes)) is some(turn) { @take_turn(turn) }
}
