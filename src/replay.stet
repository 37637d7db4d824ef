// Runs a program again from its log. The cores run at new speeds, except that each stretch waits
// for those with a lower order.

import ./machine { CoreId, Machine, Outcome, Point, Program, Step, core_count, per_core }
import ./race_log { RaceLog }
import ./scheduler { Scheduler, Speeds, Turn }
import ./track { Track }

pub type WrongProgram {}

pub WrongProgram is Shown {
  fn text(self) -> Text {
    "the log was recorded with other code, or other starting memory"
  }
}

pub type Diverged {}

pub Diverged is Shown {
  fn text(self) -> Text {
    "following the log didn't reproduce the run that it was recorded from"
  }
}

pub type BadPoint = not_in_log | already_passed

pub BadPoint is Shown {
  fn text(self) -> Text {
    match self {
      :not_in_log => "the recorded run has no such instruction"
      :already_passed => "the replay has already run that instruction"
    }
  }
}

// How far one core has got through its track.
type Lane {
  reader: track.Reader = track.Reader(),
  order: Size = 0,
  stretch_left: Size = 0,  // This is only left at 0 when the track has no more stretches.
  next_interrupt: Size? = none,
}

type State = running | ended | diverged

// A copy of a replay is a checkpoint, which can be run on from where it was made.
pub type Replay {
  pub readonly machine: Machine,
  log: RaceLog,
  scheduler: Scheduler,
  lanes: [Lane; core_count],
  state: State = :running,

  // What's left of the current turn, which never runs past the end of a stretch.
  turn: Turn = Turn { core: 0, length: 0 },
}

pub fn Replay.new(program: Program, take log: RaceLog, speeds: Speeds = Speeds {}) -> Replay
    fails WrongProgram | Diverged {
  if log.program_fingerprint != program.fingerprint { fail WrongProgram {} }
  lanes = per_core(core => Lane(log.tracks[core]))
  var replay = Replay { machine: Machine(program), log, scheduler: Scheduler(speeds), lanes }
  replay.start_turn()
  replay
}

// The instruction that `step` would run.
pub fn Replay.next_point(self) -> Point? {
  if @state is not :running { return none }
  Point { core: @turn.core, index: @machine.cores[@turn.core].executed }
}

// Runs one instruction, or returns none at the end of the log.
pub inline fn Replay.step(edit self) -> Step? fails Diverged {
  match @state {
    :running => {}
    :ended => return none
    :diverged => fail Diverged {}
  }

  core = @turn.core
  if @machine.cores[core].status is not :running { fail @diverge() }
  var step = @machine.step(core)
  step.is_interrupted = @lanes[core].next_interrupt == @machine.cores[core].executed
  if step.is_interrupted { @interrupt(core) }

  edit lane = @lanes[core]
  lane.stretch_left -= 1
  if lane.stretch_left == 0 { lane.start_stretch(@log.tracks[core]) }
  @turn.length -= 1
  if @turn.length == 0 { @start_turn() }
  step
}

// Stops just before an instruction. Everything that it waits for has run by then, so memory holds
// the value that it's about to load.
pub fn Replay.run_to(edit self, point: Point) fails BadPoint | Diverged {
  claim if succeeds { @next_point() == point }

  if point.index >= @log.instruction_count(point.core) { fail BadPoint.not_in_log }
  if point.index < @machine.cores[point.core].executed { fail BadPoint.already_passed }
  while @next_point() != point {
    _ = @step() else panic("a replay only ends once it has run all of its log")
  }
}

// Stops just after the next step that passes a test, and returns it. If none does, this runs to the
// end of the log.
pub fn Replay.run_until(edit self, matches: fn(Step) -> Bool) -> Step? fails Diverged {
  loop {
    step = try @step()
    if matches(step) { return step }
  }
}

// Runs to the end of the log.
pub fn Replay.finish(edit self) -> Outcome fails Diverged {
  while @step() is not none {}
  @machine.outcome()
}

fn Replay.interrupt(edit self, core: CoreId) {
  if not @machine.cores[core].is_interruptible() { fail @diverge() }
  @machine.interrupt(core)
  edit lane = @lanes[core]
  lane.next_interrupt = lane.reader.next_interrupt(@log.tracks[core])
}

// Picks the core that runs next. If none is left, it checks that this was the recorded run.
fn Replay.start_turn(edit self) {
  if @scheduler.next_turn(ready_cores(@lanes)) is some(turn) {
    @turn = Turn { ..turn, length: min(turn.length, @lanes[turn.core].stretch_left) }
  } else if @log.ends_with(@machine) {
    @state = :ended
  } else {
    fail @diverge()
  }
}

// Makes every later step fail too, since the machine is no longer the one that was recorded.
fn Replay.diverge(edit self) -> Diverged {
  @state = :diverged
  Diverged {}
}

fn ready_cores(lanes: [Lane; core_count]) -> [Bool; core_count] {
  claim every core, lane in lanes {
    result[core] == (lane.stretch_left > 0 and not any other in lanes { lane.waits_for(other) })
  }

  // No log can leave the cores all waiting for each other.
  claim result.has(true) == any lane in lanes { lane.stretch_left > 0 }

  var lowest = Int.max_value()
  for lane in lanes {
    if lane.stretch_left > 0 { lowest = min(lowest, lane.order) }
  }

  per_core(core => (lanes[core].stretch_left > 0) & (lanes[core].order == lowest))
}

spec fn Lane.waits_for(self, other: Lane) -> Bool {
  other.stretch_left > 0 and other.order < @order
}

fn Lane.new(logged: Track) -> Lane {
  var lane = Lane {}
  lane.start_stretch(logged)
  lane.next_interrupt = lane.reader.next_interrupt(logged)
  lane
}

fn Lane.start_stretch(edit self, logged: Track) {
  stretch = @reader.next_stretch(logged) else return
  @order = stretch.order
  @stretch_left = stretch.length
}
