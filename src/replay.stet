// Runs a program again from its log. The cores run at new speeds, except that each stretch waits
// for those with a lower order.

part checkpoints, course, goal, history, rewind, set_speeds, trail, undos, writer
part proofs/replay, proofs/rewind, proofs/set_speeds

import ./machine {
  Backup, Core, CoreId, Machine, Outcome, Patch, Point, Program, Step, backup_covers_step,
  core_count, per_core, step_changes_what_it_reports,
}
import ./race_log { RaceLog }
import ./run {
  Run, conflict, end_has_run, ends_the_same, fault_is_final, has_run, has_step_for,
  leads_through_start, leads_to, point_names_one_step, points_are_in_order, starts_with_no_store,
  stores_to, takes_the_same_step, tracks_last_store,
}
import ./scheduler { Scheduler, Speeds, Turn }
import ./speed_changes { SpeedChanges }
import ./track { Track, orders_in }

pub type WrongProgram {}

pub WrongProgram is Shown {
  fn text(self) -> Text {
    "the log was recorded with other code, or other starting memory"
  }
}

pub type Diverged {}

pub Diverged is Shown {
  fn text(self) -> Text {
    "following the log didn't reproduce the run that it was recorded from"
  }
}

pub type BadPoint = not_in_log | already_passed

pub BadPoint is Shown {
  fn text(self) -> Text {
    match self {
      :not_in_log => "the recorded run has no such instruction"
      :already_passed => "the replay has already run that instruction"
    }
  }
}

// How far one core has got through its track.
type Lane {
  reader: track.Reader = track.Reader(),
  order: Size = 0,
  stretch_left: Size = 0,  // This is only left at 0 when the track has no more stretches.
  next_interrupt: Size? = none,
}

type State = running | ended | diverged

// A copy of a replay can be moved from where it was made, either way. Copies share the program, the
// log, the changes of speeds and the history.
pub type Replay {
  pub readonly machine: Machine,
  program: Program,
  log: Frozen<RaceLog>,
  scheduler: Scheduler,
  lanes: [Lane; core_count],
  state: State = :running,

  // What's left of the current turn, which never runs past the end of a stretch.
  turn: Turn = Turn { core: 0, length: 0 },

  // How many turns have begun, apart from those that a change of speeds began.
  turn_count: Int = 0,

  // This is none until the speeds are first changed.
  changes: SpeedChanges? = none,

  // How many steps will have run at its next upkeep (set_speeds.stet), and how much of the turn
  // will be left then, or 0 if the turn ends first. So a step makes one test, for upkeep or a new
  // turn.
  next_upkeep: Int = 0,
  upkeep_at: Size = 0,

  // This is none until the first move back.
  history: History? = none,
}
  // A replay that goes forward keeps to its log. If that's the log of a run, it never diverges.
  claim every pub method except [step_back, run_back_to, search_back] {
    @still_keeps_to_log(old self) and @still_follows(old self)
  }

  // A move keeps a replay on its course, which is how the moves back keep the claim above too
  // (`course_keeps_to_log`). It doesn't replace that claim, since it would let a replay diverge.
  // `step` defines the course, so it has the lemma `step_keeps_course` instead, and `set_speeds`
  // claims just how it changes the course.
  claim every pub method except [step, set_speeds] { @keeps_course(old self) }

pub fn Replay.new(program: Program, take log: RaceLog, speeds: Speeds = Speeds {}) -> Replay
    fails WrongProgram | Diverged {
  claim (fails WrongProgram(_)) == (log.program_fingerprint != program.fingerprint)
  claim if succeeds {
    result.keeps_to_log() and result.machine.is_start_of(program) and result.log == log
  }

  claim if succeeds { result.is_on_course() and result.elapsed() == 0 }
  claim every run: Run {
    if log.is_of(program, run) { succeeds and result.follows(run) and result.is_of(run) }
  }

  if log.program_fingerprint != program.fingerprint { fail WrongProgram {} }
  start(program, Frozen.of(log), speeds)
}

fn start(program: Program, log: Frozen<RaceLog>, speeds: Speeds) -> Replay fails Diverged {
  claim if succeeds {
    result.keeps_to_log() and result.machine.is_start_of(program) and result.log == log
  }

  claim every run: Run {
    if log.is_of(program, run) { succeeds and result.follows(run) }
  }

  prove every run: Run {
    if log.is_of(program, run) {
      is_following(log.value, Machine(program), run) and may_end(log.value, Machine(program), run)
    }
  } by {
    follows_at_start(log.value, program, run)
  }

  lanes = per_core(core => Lane(log.tracks[core]))
  var replay = Replay {
    machine: Machine(program),
    program,
    log,
    scheduler: Scheduler(speeds),
    lanes,
  }

  replay.start_turn()
  replay
}

// This replay as it was before its first step.
fn Replay.restarted(self) -> Replay fails Diverged {
  claim if @course().reaches(0) { succeeds and @course().has(result) and result.elapsed() == 0 }
  claim if succeeds { result.machine.is_start_of(@program) }
  claim every run: Run {
    if @is_of(run) { succeeds and result.follows(run) }
  }

  proof change_is_made(@course(), 0)
  first_speeds = @changes?.at(0) else @speeds()
  @resumed(start(@program, @log, first_speeds))
}

// This replay as it is at a checkpoint, from where it will make the same changes of speeds.
fn Replay.resumed(self, take checkpoint: Replay) -> Replay {
  claim result.machine == old checkpoint.machine and result.still_follows(old checkpoint)
  claim if @course().has_checkpoint(old checkpoint) { @course().has(result) }

  proof if @course().has_checkpoint(checkpoint) { replay_at(@course(), checkpoint.elapsed()) }
  checkpoint.changes = @changes
  checkpoint.follow_changes()
  checkpoint
}

// This replay without its extras, which are all that it knows of other places in the run. That's
// how a history keeps a checkpoint.
fn Replay.bare(take self) -> Replay {
  Replay { ..self, changes: none, next_upkeep: 0, upkeep_at: 0, history: none }
}

// How many steps have run.
internal fn Replay.elapsed(self) -> Int { step_count(@machine.cores) }

fn step_count(cores: [Core; core_count]) -> Int { cores.sum(core => core.executed) }

// The instruction that `step` would run.
pub fn Replay.next_point(self) -> Point? {
  if @state is not :running { return none }
  Point { core: @turn.core, index: @machine.cores[@turn.core].executed }
}

// Runs one instruction, or returns none at the end of the log.
pub inline fn Replay.step(edit self) -> Step? fails Diverged {
  claim if succeeds { result?.point == (old self).next_point() }
  claim if succeeds and result is none { identical(self, old self) }
  claim identical(@course(), (old self).course())
  claim if old @changes is none { identical(@history, old @history) }

  // Once it has diverged, every step fails.
  claim fails == (@state is :diverged)
  claim if old @state is :diverged { fails }

  // Whatever the log says, a replay only takes steps that it permits.
  claim if (old self).keeps_to_log() and succeeds and result is some(step) {
    @log.permits(old @machine, step)
      and leads_to(old @machine, step, @machine)
      and @machine.differs_by(old @machine, step)
  }

  // Nor does anything run after a fault.
  claim if (old self).keeps_to_log() and succeeds and result is not none {
    every core in old @machine.cores { core.status is not :faulted(_) }
  }

  // It only ends once it has run the whole log, and has the machine that the log ends with.
  claim if (old self).keeps_to_log() and succeeds and result is none { @is_at_logged_end() }

  // If the log describes a run, each step is one of that run's, and the end is that run's too.
  claim every run: Run {
    if (old self).follows(run) {
      succeeds
        and @follows(run)
        and if result is some(step) { run.steps.has(step) } else { @machine == run.end() }
    }
  }

  prove every run: Run {
    if @follows(run) { @is_next_in(run) }
  } by {
    next_is_recorded(self, run)
  }

  match @state {
    :running => {}
    :ended => return none
    :diverged => fail Diverged {}
  }

  core = @turn.core
  if @machine.cores[core].status is not :running { fail @diverge() }
  var step = @machine.step(core)
  step.is_interrupted = @lanes[core].advance(@log.tracks[core], step.point.index)
  if step.is_interrupted {
    if not @machine.cores[core].is_interruptible() { fail @diverge() }
    @machine.interrupt(core)
  }

  prove (old @machine).allows(step) and @machine == (old @machine).after(step)

  // No other core has moved, so the other lanes are still in place.
  proof step_changes_what_it_reports(old @machine, step)
  prove if (old self).keeps_to_log() { @has_lanes_in_place() }
  prove if (old self).keeps_to_log() { @log.permits(old @machine, step) }
  @turn.length -= 1
  if @turn.length <= @upkeep_at {
    if @turn.length == 0 { @start_turn() }
    if @changes is not none { @do_upkeep_if_due() }
  }

  step
}

// Stops just before an instruction. Everything that it waits for has run by then, so memory holds
// the value that it's about to load.
pub fn Replay.run_to(edit self, point: Point) fails BadPoint | Diverged {
  claim if succeeds { @next_point() == point }
  claim if (old self).follows_a_run() {
    fails == (point.index >= @log.instruction_count(point.core) or has_run(old @machine, point))
  }

  claim if fails BadPoint(_) { identical(self, old self) }

  if point.index >= @log.instruction_count(point.core) { fail BadPoint.not_in_log }
  if point.index < @machine.cores[point.core].executed { fail BadPoint.already_passed }
  while @next_point() != point {
    invariant if (old self).keeps_to_log() {
      @keeps_to_log() and @log == old @log and not has_run(@machine, point)
    }

    invariant @still_follows(old self) and @keeps_course(old self)

    proof step_keeps_course(self)
    step = @step()

    // So the panic below can't happen.
    prove if (old self).keeps_to_log() { step is not none }
    if step is none { panic("a replay only ends once it has run all of its log") }
  }
}

// Stops just after the next step that passes a test, and returns it. If none does, this runs to the
// end of the log.
pub fn Replay.run_until(edit self, matches: fn(Step) -> Bool) -> Step? fails Diverged {
  claim if (old self).keeps_to_log() and succeeds and result is none { @is_at_logged_end() }
  claim every run: Run {
    if (old self).follows(run) {
      succeeds and if result is some(step) { run.steps.has(step) } else { @machine == run.end() }
    }
  }

  loop {
    invariant @still_follows(old self) and @keeps_course(old self)

    proof step_keeps_course(self)
    step = try @step()
    if matches(step) { return step }
  }
}

// Runs to the end of the log.
pub fn Replay.finish(edit self) -> Outcome fails Diverged {
  claim if (old self).keeps_to_log() and succeeds { @is_at_logged_end() }
  claim every run: Run {
    if (old self).follows(run) {
      succeeds and @machine == run.end() and result == run.end().outcome()
    }
  }

  loop {
    invariant @still_follows(old self) and @keeps_course(old self)

    proof step_keeps_course(self)
    if @step() is none { break }
  }

  @machine.outcome()
}

// Takes some steps, or as many as are left.
fn Replay.skip(edit self, count: Size) fails Diverged {
  spec end = (old self).elapsed() + count
  claim every course: Course {
    if course.has(old self) {
      (fails or course.has(self)) and if course.reaches(end) { succeeds and @elapsed() == end }
    }
  }

  for done in 0..count {
    invariant every course: Course {
      if course.has(old self) {
        course.has(self) and if course.reaches(end) { @elapsed() == end - count + done }
      }
    }

    prove every course: Course { course.goes_on_from(self, end) } by { goes_on(course, self, end) }
    _ = @step()
  }
}

// Picks the core that runs next. If none is left, it checks that this was the recorded run.
fn Replay.start_turn(edit self) {
  claim @machine == old @machine and @log == old @log
  claim if (old self).has_lanes_in_place()
      and (old self).has_no_earlier_fault()
      and old @state is :running {
    @keeps_to_log()
  }

  claim if (old self).has_lanes_in_place() and fails {
    if @log.is_used_up(@machine) {
      not @log.ends_with(@machine)
    } else {
      @machine.cores[old @turn.core].status is :faulted(_)
    }
  }

  claim if old @state is :running { fails == (@state is :diverged) }

  if @scheduler.next_turn(ready_cores(@lanes)) is some(turn) {
    // A fault ends a run, so no recording's log has anything after one.
    if @machine.cores[@turn.core].status is :faulted(_) { fail @diverge() }
    @take_turn(turn)
    @turn_count += 1
  } else if @log.ends_with(@machine) {
    @state = :ended
  } else {
    fail @diverge()
  }
}

fn Replay.take_turn(edit self, turn: Turn) {
  @turn = Turn { ..turn, length: min(turn.length, @lanes[turn.core].stretch_left) }
}

// Makes every later step fail too, since the machine is no longer the one that was recorded.
fn Replay.diverge(edit self) -> Diverged {
  @state = :diverged
  Diverged {}
}

fn ready_cores(lanes: [Lane; core_count]) -> [Bool; core_count] {
  claim every core, lane in lanes {
    result[core] == (lane.stretch_left > 0 and not any other in lanes { lane.waits_for(other) })
  }

  // No log can leave the cores all waiting for each other.
  claim result.has(true) == any lane in lanes { lane.stretch_left > 0 }

  var lowest = Int.max_value()
  for lane in lanes {
    if lane.stretch_left > 0 { lowest = min(lowest, lane.order) }
  }

  per_core(core => (lanes[core].stretch_left > 0) & (lanes[core].order == lowest))
}

spec fn Lane.waits_for(self, other: Lane) -> Bool {
  other.stretch_left > 0 and other.order < @order
}

fn Lane.new(logged: Track) -> Lane {
  claim result.is_at(logged, 0)

  var lane = Lane {}
  lane.start_stretch(logged)
  lane.next_interrupt = lane.reader.next_interrupt(logged)
  lane
}

// Moves past one instruction, and returns whether an interrupt follows it.
inline fn Lane.advance(edit self, logged: Track, index: Size) -> Bool {
  claim if (old self).is_at(logged, index) {
    @is_at(logged, index + 1) and result == logged.all_interrupts().has(index + 1)
  }

  claim if old @stretch_left > 1 {
    @order == old @order and @stretch_left == old @stretch_left - 1
  }

  is_interrupted = @next_interrupt == index + 1
  if is_interrupted { @next_interrupt = @reader.next_interrupt(logged) }
  @stretch_left -= 1
  if @stretch_left == 0 { @start_stretch(logged) }
  is_interrupted
}

fn Lane.start_stretch(edit self, logged: Track) {
  require @stretch_left == 0
  claim @has_orders(logged, orders_in((old @reader).stretches_left(logged)))
  claim @next_interrupt == old @next_interrupt
  claim @reader.interrupts_left(logged) == (old @reader).interrupts_left(logged)

  stretch = @reader.next_stretch(logged) else return
  @order = stretch.order
  @stretch_left = stretch.length
}

// The rest of this file is for proofs.

// Whether all that `bare` leaves out is the same.
spec fn Replay.has_extras_of(self, other: Replay) -> Bool {
  identical(@changes, other.changes)
    and identical(@history, other.history)
    and @next_upkeep == other.next_upkeep
    and @upkeep_at == other.upkeep_at
}

// Whether the log describes a run, and the replay has so far made the same one.
internal spec fn Replay.follows(self, run: Run) -> Bool {
  @keeps_to_log() and @state is not :diverged and is_following(@log, @machine, run)
}

// Whether the log describes a run of the replay's program. That's so wherever the replay stands.
internal spec fn Replay.is_of(self, run: Run) -> Bool { @log.is_of(@program, run) }

spec fn is_following(log: RaceLog, machine: Machine, run: Run) -> Bool {
  opaque

  claim if result { run.is_valid() }

  run.is_valid()
    and every core in run.machines[0].cores { core.executed == 0 }
    and log.describes(run.steps, run.end())
    and run.leads_through(machine)
}

spec fn Replay.follows_a_run(self) -> Bool {
  any run: Run { @follows(run) }
}

spec fn Replay.still_follows(self, earlier: Replay) -> Bool {
  every run: Run {
    if earlier.follows(run) { @follows(run) }
  }
}

spec fn Replay.still_keeps_to_log(self, earlier: Replay) -> Bool {
  if earlier.keeps_to_log() { @keeps_to_log() and @log == earlier.log }
}

// Whether the lanes and the turn are what the log asks for, given how far each core has run.
spec fn Replay.keeps_to_log(self) -> Bool {
  match @state {
    :running => @has_lanes_in_place() and @is_turn_ready() and @has_no_earlier_fault()
    :ended => @is_at_logged_end()
    :diverged => true
  }
}

spec fn Replay.is_at_logged_end(self) -> Bool {
  @log.is_used_up(@machine) and @log.ends_with(@machine)
}

spec fn Replay.has_lanes_in_place(self) -> Bool {
  every core, lane in @lanes { lane.is_at(@log.tracks[core], @machine.cores[core].executed) }
}

spec fn Replay.is_turn_ready(self) -> Bool {
  lane = @lanes[@turn.core]
  1 <= @turn.length <= lane.stretch_left and not any other in @lanes { lane.waits_for(other) }
}

// Whether no core has faulted, unless it's the one whose turn it is.
spec fn Replay.has_no_earlier_fault(self) -> Bool {
  every id, core in @machine.cores { id == @turn.core or core.status is not :faulted(_) }
}

// Whether what's left in a lane is what its track has after this many instructions.
spec fn Lane.is_at(self, logged: Track, executed: Int) -> Bool {
  opaque

  claim if result {
    0 <= executed <= logged.orders().size
      and (@stretch_left == 0) == (executed == logged.orders().size)
      and (@stretch_left == 0 or @order == logged.orders()[executed])
  }

  0 <= executed <= logged.orders().size
    and @has_orders(logged, logged.orders()[executed..])
    and @has_interrupts(logged, executed)
}

spec fn Lane.has_orders(self, logged: Track, orders: [Int]) -> Bool {
  @stretch_left <= orders.size
    and (@stretch_left == 0) == (orders.size == 0)
    and every index in 0..@stretch_left { orders[index] == @order }
    and orders[@stretch_left..] == orders_in(@reader.stretches_left(logged))
}

spec fn Lane.has_interrupts(self, logged: Track, executed: Int) -> Bool {
  later = @reader.interrupts_left(logged)
  next = @next_interrupt else return every at in logged.all_interrupts() { at <= executed }
  next > executed
    and logged.all_interrupts().has(next)
    and every at in later { at > next and logged.all_interrupts().has(at) }
    and every at in logged.all_interrupts() { at <= executed or at == next or later.has(at) }
}
