// Programs that several test files share.
import racereplay { Program, RaceLog, Recording, Replay, Settings, Speeds, assemble, record }
import random

pub fn program(source: Str, memory_size: Size = 8) -> Program {
  Program(assemble(source), List.filled(memory_size, u32(0)))
}

// Each core adds 1 to word 0 ten times, with no lock, so updates get lost.
pub fn racy_counter() -> Program {
  program("""
      move r2, 10
    again:
      load r1, 0
      add r1, r1, 1
      store r1, 0
      sub r2, r2, 1
      jump_ne r2, r0, again
      halt
    """)
}

const bank_source: Str = embed "../../demo/bank.asm"

pub fn bank() -> Program { program(bank_source, 12) }

// The run in which the demo loses a deposit.
pub const failing_settings = Settings { speeds: Speeds { seed: 467 }, interrupt_period: 1000 }

pub fn failing_bank_run() -> Recording { record(bank(), failing_settings) }

pub fn bank_replay(speeds: Speeds = Speeds {}) -> Replay {
  Replay(bank(), failing_bank_run().log, speeds)
}

// The test that calls this runs once for each of two speeds that are far from the recorded ones.
pub fn each_uneven_speeds() -> Speeds {
  each(Speeds { rates: [100, 1, 1, 1] }, Speeds { seed: 7, rates: [1, 1, 9, 100] })
}

// Core 0 stores to word 0 twice, and then fails to swap it. Core 1 waits for that, adds to the
// word, and faults on an address.
pub fn handover() -> Program {
  code = assemble("""
      core r1
      jump_ne r1, r0, others
      move r2, 5
      store r2, 0
      store r2, 0
      compare_swap r3, r1, 0
      store r2, 1
    done:
      halt
    others:
      move r2, 1
      jump_ne r1, r2, done
    wait:
      load r3, 1
      jump_eq r3, r0, wait
      fetch_add r4, r2, 0
      load r5, 9
    """)

  Program(code, [7, 0, 0])
}

// Speeds at which core 1 doesn't wait for millions of instructions.
pub data MildSpeeds { seed: Int, rates: [Mild; 4], longest_burst: Mild }
pub type Mild = u16 where 1 <= it <= 20

pub fn handover_log(mild: MildSpeeds) -> RaceLog {
  MildSpeeds { seed, rates, longest_burst } = mild
  speeds = Speeds { seed, rates: [rates[0], rates[1], rates[2], rates[3]], longest_burst }
  record(handover(), Settings { speeds }).log
}

// An endless loop of random instructions. Its addresses and branches depend on what it loads, so
// one load that differs soon changes all the rest. Now and then a core halts or traps.
pub fn random_program(seed: Int) -> Program {
  var rng = random.new(seed)
  memory_size = 1 << rng.below(10)
  var source = "core r1\n mul r2, r1, 0x9e3779b9\n enable handler\n top:\n"
  for part in 0..rng.between(2, 24) {
    a = "r{rng.between(2, 5)}"
    b = "r{rng.between(1, 5)}"
    address = "shift_right r9, {b}, 3\n bit_and r9, r9, {memory_size - 1}\n"
    source.add(match rng.below(10) {
      0 | 1 => "{address} load r8, r9\n add {a}, {a}, r8"
      2 | 3 => "{address} store {a}, r9"
      4 => "{address} {["swap", "fetch_add", "compare_swap"][rng.below(3)]} {a}, {b}, r9"
      5 => "jump_lt {a}, {b}, skip{part}\n bit_xor {a}, {a}, r1 + 5"
      6 => "bit_and r8, {a}, 255\n move r7, 77\n jump_ne r8, r7, skip{part}\n {ending(part)}"
      7 => ["disable", "enable handler"][rng.below(2)]
      else => "mul {a}, {a}, 1103515245\n add {a}, {a}, {b} + {rng.below(1000)}"
    })

    source.add("\n skip{part}:\n")
  }

  handler = "handler: fetch_add r10, r2, 0\n add r3, r3, r10\n resume"
  program("{source} jump top\n {handler}", memory_size)
}

fn ending(part: Int) -> Str {
  if part % 2 == 0 { "halt" } else { "trap r2" }
}
