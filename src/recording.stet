// Runs a program at random speeds and with random interrupts, while a Recorder watches.

import ./filter { BankCount }
import ./machine { CoreId, Machine, Program, Status, Step, per_core }
import ./race_log { RaceLog }
import ./recorder { Recorder }
import ./run { Run }
import ./scheduler { Scheduler, Speeds }
import ./timer { Period, Timer }

pub data Settings {
  speeds: Speeds = Speeds {},

  // How many instructions a core runs between interrupts, on average, while it has them enabled.
  interrupt_period: Period? = none,

  // The size of each filter, in banks of 64 bits. A smaller one raises more false alarms.
  filter_banks: BankCount = 16,

  // Ends the run after this many instructions in all, in case the program deadlocks.
  instruction_limit: Size? = none,
}

// A run's log, and the machine as the run left it.
pub data Recording { log: RaceLog, machine: Machine }

// A machine, and a recorder that's told of all that it does.
type Session { machine: Machine, recorder: Recorder, run: ProofOnly<Run> }
  claim @run.ends_at(@machine) and @recorder.has_seen(@run.steps)
  claim every core: CoreId { @recorder.noted(core) == @machine.cores[core].executed }

// Runs until every core has halted, one has faulted, or the limit is reached. For proofs, it also
// returns the full trace.
pub fn record(
  program: Program,
  settings: Settings,
  watch: fn(Step),
) -> (Recording, ProofOnly<Run>) {
  // This includes that a real conflict is never missed (`RaceLog.describes`).
  claim result.0.log.is_of(program, result.1) and result.1.ends_at(result.0.machine)
  claim has_reported(result.1.steps)

  var session = Session(program, settings.filter_banks), scheduler = Scheduler(settings.speeds)
  var timer = settings.interrupt_period.map(period => Timer(period, settings.speeds.seed))
  var instructions_left: Int = settings.instruction_limit else Int.max_value()

  while instructions_left > 0 {
    invariant session.run.starts_with(program)
    invariant has_reported(session.run.steps)

    is_running = per_core(core => session.status(core) is :running)
    turn = scheduler.next_turn(is_running) else break
    for _ in 0..min(turn.length, instructions_left) {
      invariant session.run.starts_with(program)
      invariant every core in session.machine.cores { core.status is not :faulted(_) }

      report(session.step(turn.core, edit timer), watch)
      instructions_left -= 1
      if session.status(turn.core) is not :running { break }
    }

    // A replay then reaches the fault with every other core just where it is now.
    if session.status(turn.core) is :faulted(_) {
      session.order_last(turn.core)
      break
    }
  }

  // A fault leaves the loop at once, so no other core has run since it was ordered last.
  prove session.has_put_fault_last()
  whole_run = session.run
  (session.finish(program), whole_run)
}

// A claim can name this function's calls, though not a closure's.
inline fn report(step: Step, watch: fn(Step)) { watch(step) }

fn Session.new(program: Program, filter_banks: BankCount) -> Session {
  claim result.run.starts_with(program) and result.run.steps.is_empty()
  claim result.machine.is_start_of(program)

  machine = Machine(program)
  Session { run: proof_only(Run.starting_at(machine)), machine, recorder: Recorder(filter_banks) }
}

fn Session.status(self, core: CoreId) -> Status { @machine.cores[core].status }

inline fn Session.step(edit self, core: CoreId, edit timer: Timer?) -> Step {
  claim @run == (old @run).then(result, @machine)
  claim @recorder.logged(core) < @recorder.noted(core)
  claim every other: CoreId { other == core or @status(other) == (old self).status(other) }

  var step = @machine.step(core)
  @recorder.note_instruction(core, step.access)
  spec between = @recorder
  if edit timer is some(ticking) and @machine.cores[core].is_interruptible() {
    step.is_interrupted = ticking.tick()
  }

  if step.is_interrupted {
    @machine.interrupt(core)
    @recorder.note_interrupt(core)
  }

  proof machine.step_changes_what_it_reports(old @machine, step)
  proof recorder.sees_step(old @recorder, between, @recorder, @run.steps, step)
  @run = proof_only(@run.then(step, @machine))
  step
}

fn Session.order_last(edit self, core: CoreId) {
  claim @run == old @run
  claim if old @recorder.logged(core) < old @recorder.noted(core) { @recorder.has_put_last(core) }

  @recorder.order_last(core)
  proof recorder.still_seen(old @recorder, @recorder, @run.steps)
}

fn Session.finish(take self, program: Program) -> Recording {
  claim result.machine == old @machine
  claim result.log.program_fingerprint == program.fingerprint
  claim if (old self).has_put_fault_last() {
    result.log.describes((old @run).steps, result.machine)
  }

  Session { machine, recorder, .. } = take self
  Recording { log: RaceLog(recorder.finish(), program.fingerprint, machine.digest()), machine }
}

spec fn Session.has_put_fault_last(self) -> Bool {
  every id, core in @machine.cores {
    if core.status is :faulted(_) { @recorder.has_put_last(id) }
  }
}

spec fn has_reported(steps: [Step]) -> Bool {
  report.calls.size == steps.size and every report(step) returned _ { steps.has(step) }
}
