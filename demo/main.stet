// Hunts for a run in which bank.asm loses a deposit, and then studies that run from its log.

import racereplay { Point, Program, RaceLog, Replay, Settings, Speeds }

const source: Str = embed "bank.asm"
const memory_size = 12
const balance = 1  // The balance's address.

type Failure { seed: Int, point: Point, saved_log: List<u8> }

fn main() {
  program = Program(racereplay.assemble(source), List.filled(memory_size, u32(0)))
  failure = hunt(program)
  log = RaceLog.from_bytes(failure.saved_log)
  Console.print("The audit passed {failure.seed} times, and then failed.")
  Console.print("That run's log takes {failure.saved_log.size} bytes:")
  for core in 0..racereplay.core_count {
    instructions = log.instruction_count(core)
    stretches = log.stretches(core).size.with_noun("stretch", "stretches")
    interrupts = log.interrupts(core).size.with_noun("interrupt", "interrupts")
    Console.print("  core {core}: {instructions} instructions, {stretches}, {interrupts}")
  }

  for speeds in [Speeds { rates: [100, 1, 1, 1] }, Speeds { rates: [1, 1, 1, 100] }] {
    Console.print("\nReplayed with the cores' rates at {speeds.rates}:")
    study(Replay(program, copy log, speeds), failure.point)
  }
}

fn hunt(program: Program) -> Failure {
  var seed = 0
  loop {
    settings = Settings {
      speeds: Speeds { seed },
      interrupt_period: 1000,
      instruction_limit: 1_000_000,
    }

    recording = racereplay.record(program, settings)
    if recording.machine.outcome() is :faulted(point, _) {
      return Failure { seed, point, saved_log: recording.log.to_bytes() }
    }

    seed += 1
  }
}

// Watches the balance for the whole run. Then goes back, and stops on the brink of the failure.
fn study(take replay: Replay, failing: Point) {
  var watched = copy replay
  while watched.step() is some(step) {
    access = step.access else continue
    if access.address != balance { continue }
    who = "core {step.point.core}, instruction {step.point.index}"
    if access.loaded is some(value) { Console.print("  {who}: loads {value}") }
    if access.stored is some(value) { Console.print("  {who}: stores {value}") }
  }

  replay.run_to(failing)
  core = replay.machine.cores[failing.core]
  Console.print("  core {failing.core} is stopped at pc {core.pc}, with r6 = {core.registers[6]}")
}
