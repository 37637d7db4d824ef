// Changes a replay's speeds, and does the upkeep that it then needs between steps, which is two
// jobs. A change stays at its place in the run, so a replay that has gone back has to make it again
// when it gets there. A change also drops the later checkpoints, so those have to be added again.

part of replay

// The most steps that a replay takes without upkeep, since a checkpoint may be due.
const upkeep_period = 256

// The speeds that decide the order from where the replay stands.
pub fn Replay.speeds(self) -> Speeds { @scheduler.speeds }

// Goes at new speeds from here on, and picks the next core afresh. If the replay has gone back,
// this drops any changes that lay ahead.
pub fn Replay.set_speeds(edit self, speeds: Speeds) fails Diverged {
  spec before = old self
  claim fails == before.has_diverged()
  claim if fails { identical(self, before) } else { @speeds() == speeds }
  claim @machine == before.machine and @state == before.state

  // It only changes the course from here on, and the history stays true.
  claim if succeeds {
    @course().branches_from(before.course(), before.elapsed(), speeds)
  }

  claim if before.is_under_way() { @is_under_way() }

  if @state is :diverged { fail Diverged {} }
  now = @elapsed()
  var changes = @changes.take() else SpeedChanges(@speeds())
  changes.set(now, speeds)
  @changes = changes
  if edit @history is some(history) { history.forget_after(now) }
  proof if before.is_under_way() {
    branches_here(@course(), before.course(), now, speeds)
    if @history is some(history) {
      history_stays_true(history, @course(), before.course(), now, speeds)
    }
  }

  @follow_changes()
}

// Runs at the end of each turn, and part way through one if that's when the upkeep is due.
fn Replay.do_upkeep_if_due(edit self) {
  spec before = old self
  claim identical(@changes, before.changes) and @has_history_of(before)
  claim identical(self, Replay {
    ..before,
    scheduler: @scheduler,
    turn: @turn,
    next_upkeep: @next_upkeep,
    upkeep_at: @upkeep_at,
    history: @history,
  })

  claim if before.keeps_to_log() { @keeps_to_log() }
  claim if before.changes is some(changes)
      and before.has_no_change_before_upkeep(changes, before.elapsed()) {
    @has_upkeep_planned()
      and identical(@bare(), before.bare().with_change(changes.given_at(before.elapsed())))
  }

  if @elapsed() < @next_upkeep { return @plan_upkeep() }
  @follow_changes()
  @add_checkpoint_if_due()
}

// Makes the change that belongs here, if there is one, and plans the next upkeep.
fn Replay.follow_changes(edit self) {
  spec before = old self
  claim identical(@bare(), before.bare().with_change(before.course().change_at(before.elapsed())))
  claim identical(@changes, before.changes) and identical(@history, before.history)
  claim if @changes is none { identical(self, before) } else { @has_upkeep_planned() }

  changes = @changes else return
  now = @elapsed()
  @next_upkeep =
    min((now + 1).round_up(upkeep_period), changes.time_after(now) else Int.max_value())
  if changes.at(now) is some(speeds) { @switch_to(speeds) }
  @plan_upkeep()
}

fn Replay.plan_upkeep(edit self) {
  @upkeep_at = max(0, @turn.length - (@next_upkeep - @elapsed()))
}

fn Replay.switch_to(edit self, speeds: Speeds) {
  claim identical(self, (old self).with_change(speeds))

  @scheduler = Scheduler(speeds)

  // If a log goes on after a fault, the turn stays with that core, so that the next step diverges.
  if @machine.cores.any(core => core.status is :faulted(_)) { return }
  if @scheduler.next_turn(ready_cores(@lanes)) is some(turn) { @take_turn(turn) }
}

// The rest of this file is for proofs.

// Whether a replay will do its upkeep in time for its next change of speeds.
spec fn Replay.has_upkeep_planned(self) -> Bool {
  changes = @changes else return @upkeep_at == 0
  @elapsed() < @next_upkeep
    and @upkeep_at >= @turn.length - (@next_upkeep - @elapsed())
    and @has_no_change_before_upkeep(changes, @elapsed() + 1)
}

spec fn Replay.has_no_change_before_upkeep(self, changes: SpeedChanges, from: Int) -> Bool {
  every time in from..@next_upkeep { changes.given_at(time) is none }
}

// What `switch_to` leaves. The new turn doesn't depend on the old one, or on the old speeds.
spec fn Replay.with_change(self, change: Speeds?) -> Replay {
  opaque

  claim identical(result, Replay { ..self, scheduler: result.scheduler, turn: result.turn })
  claim if change is some(speeds) { result.speeds() == speeds } else { identical(result, self) }
  claim if @keeps_to_log() { result.keeps_to_log() }

  speeds = change else return self
  if @machine.cores.any(core => core.status is :faulted(_)) {
    return Replay { ..self, scheduler: Scheduler(speeds) }
  }

  (scheduler, picked) = first_turn(speeds, ready_cores(@lanes))
  turn = picked else return Replay { ..self, scheduler }
  length = min(turn.length, @lanes[turn.core].stretch_left)
  Replay { ..self, scheduler, turn: Turn { core: turn.core, length } }
}

spec fn first_turn(speeds: Speeds, is_ready: [Bool; core_count]) -> (Scheduler, Turn?) {
  opaque

  claim result.0.speeds == speeds
  claim if result.1 is some(turn) {
    is_ready[turn.core] and turn.length >= 1
  } else {
    not is_ready.has(true)
  }

  var scheduler = Scheduler(speeds)
  turn = scheduler.next_turn(is_ready)
  (scheduler, turn)
}
