// Runs a program at random speeds and with random interrupts, while a Recorder watches.

import ./filter { BankCount }
import ./machine { Machine, Program, Step, per_core }
import ./race_log { RaceLog }
import ./recorder { Recorder }
import ./scheduler { Scheduler, Speeds }
import ./timer { Period, Timer }

pub data Settings {
  speeds: Speeds = Speeds {},

  // How many instructions a core runs between interrupts, on average, while it has them enabled.
  interrupt_period: Period? = none,

  // The size of each filter, in banks of 64 bits. A smaller one raises more false alarms.
  filter_banks: BankCount = 16,

  // Ends the run after this many instructions in all, in case the program deadlocks.
  instruction_limit: Size? = none,
}

// A run's log, and the machine as the run left it.
pub data Recording { log: RaceLog, machine: Machine }

// Runs until every core has halted, one has faulted, or the limit is reached.
pub fn record(program: Program, settings: Settings, watch: fn(Step)) -> Recording {
  var machine = Machine(program), recorder = Recorder(settings.filter_banks)
  var scheduler = Scheduler(settings.speeds)
  var timer = settings.interrupt_period.map(period => Timer(period, settings.speeds.seed))
  var instructions_left: Int = settings.instruction_limit else Int.max_value()

  while instructions_left > 0 {
    is_running = per_core(core => machine.cores[core].status is :running)
    turn = scheduler.next_turn(is_running) else break
    for _ in 0..min(turn.length, instructions_left) {
      var step = machine.step(turn.core)
      recorder.note_instruction(turn.core, step.access)
      if edit timer is some(ticking) and machine.cores[turn.core].is_interruptible() {
        step.is_interrupted = ticking.tick()
      }

      if step.is_interrupted {
        machine.interrupt(turn.core)
        recorder.note_interrupt(turn.core)
      }

      watch(step)
      instructions_left -= 1
      if machine.cores[turn.core].status is not :running { break }
    }

    // A replay then reaches the fault with every other core just where it is now.
    if machine.cores[turn.core].status is :faulted(_) {
      recorder.order_last(turn.core)
      break
    }
  }

  log = RaceLog(recorder.finish(), program.fingerprint, machine.digest())
  Recording { log, machine }
}
