// Hunts for a run in which bank.asm loses a deposit, and then works back from its failure.

import racereplay { CoreId, Program, RaceLog, Replay, Settings, Speeds, Step }

const source: Str = embed "bank.asm"
const memory_size = 12

type Failure { seed: Int, saved_log: List<u8> }

fn main() {
  program = Program(racereplay.assemble(source), List.filled(memory_size, u32(0)))
  failure = hunt(program)
  log = RaceLog.from_bytes(failure.saved_log)
  Console.print("The audit passed {failure.seed} times, and then failed.")
  Console.print("That run's log takes {failure.saved_log.size} bytes:")
  for core in 0..racereplay.core_count {
    instructions = log.instruction_count(core)
    stretches = log.stretches(core).size.with_noun("stretch", "stretches")
    interrupts = log.interrupts(core).size.with_noun("interrupt", "interrupts")
    Console.print("  core {core}: {instructions} instructions, {stretches}, {interrupts}")
  }

  for speeds in [Speeds { rates: [100, 1, 1, 1] }, Speeds { rates: [1, 1, 1, 100] }] {
    Console.print("\nReplayed with the cores' rates at {speeds.rates}:")
    study(Replay(program, copy log, speeds))
  }
}

fn hunt(program: Program) -> Failure {
  var seed = 0
  loop {
    settings = Settings {
      speeds: Speeds { seed },
      interrupt_period: 1000,
      instruction_limit: 1_000_000,
    }

    recording = racereplay.record(program, settings)
    if recording.machine.outcome() is :faulted(_, _) {
      return Failure { seed, saved_log: recording.log.to_bytes() }
    }

    seed += 1
  }
}

// Starts at the failure, and follows the bad value back to the store that lost a deposit.
fn study(take replay: Replay) {
  _ = replay.finish()
  trap = replay.step_back() else panic("the run ends with its failure")
  value = replay.machine.cores[trap.point.core].registers[6]
  Console.print("  {name(trap)} traps at pc {trap.pc}, with r6 = {value}")

  audit = last_load(edit replay, trap.point.core, _ => true)
  address = audit.access?.address else panic("a load has an address")
  Console.print("  {describe(audit)} from word {address}")

  // A deposit loads that word and then stores to it, so both should have the same writer.
  var next = replay.writer_for(audit.point)
  while next is some(store) {
    replay.run_back_to(store.point)
    load = last_load(edit replay, store.point.core, loaded_from => loaded_from == address)
    Console.print("  {describe(store)}, after {describe(load)}")
    next = replay.writer_for(store.point)
    if next is some(lost) and next != replay.writer_for(load.point) {
      Console.print("  But in between, {describe(lost)}. That deposit was lost.")
      return
    }
  }

  Console.print("  No deposit was lost.")
}

// Goes back to a core's latest load from an address that passes a test.
fn last_load(edit replay: Replay, core: CoreId, is_wanted: fn(u32) -> Bool) -> Step {
  found = replay.search_back(step => {
    access = step.access else return false
    step.point.core == core and access.loaded is not none and is_wanted(access.address)
  })

  found else panic("bank.asm loads the balance before it uses it")
}

fn name(step: Step) -> Text { "{step.point.core}:{step.point.index}" }

fn describe(step: Step) -> Text {
  if step.access?.stored is some(value) { return "{name(step)} stored {value}" }
  "{name(step)} loaded {step.access?.loaded else panic("it's a load or a store")}"
}
