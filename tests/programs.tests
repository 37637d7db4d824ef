// Programs that several test files share.
import racereplay { Program, assemble }
import random

pub fn program(source: Str, memory_size: Size = 8) -> Program {
  Program(assemble(source), List.filled(memory_size, u32(0)))
}

// Each core adds 1 to word 0 ten times, with no lock, so updates get lost.
pub fn racy_counter() -> Program {
  program("""
      move r2, 10
    again:
      load r1, 0
      add r1, r1, 1
      store r1, 0
      sub r2, r2, 1
      jump_ne r2, r0, again
      halt
    """)
}

// An endless loop of random instructions. Its addresses and branches depend on what it loads, so
// one load that differs soon changes all the rest. Now and then a core halts or traps.
pub fn random_program(seed: Int) -> Program {
  var rng = random.new(seed)
  memory_size = 1 << rng.below(10)
  var source = "core r1\n mul r2, r1, 0x9e3779b9\n enable handler\n top:\n"
  for part in 0..rng.between(2, 24) {
    a = "r{rng.between(2, 5)}"
    b = "r{rng.between(1, 5)}"
    address = "shift_right r9, {b}, 3\n bit_and r9, r9, {memory_size - 1}\n"
    source.add(match rng.below(10) {
      0 | 1 => "{address} load r8, r9\n add {a}, {a}, r8"
      2 | 3 => "{address} store {a}, r9"
      4 => "{address} {["swap", "fetch_add", "compare_swap"][rng.below(3)]} {a}, {b}, r9"
      5 => "jump_lt {a}, {b}, skip{part}\n bit_xor {a}, {a}, r1 + 5"
      6 => "bit_and r8, {a}, 255\n move r7, 77\n jump_ne r8, r7, skip{part}\n {ending(part)}"
      7 => ["disable", "enable handler"][rng.below(2)]
      else => "mul {a}, {a}, 1103515245\n add {a}, {a}, {b} + {rng.below(1000)}"
    })

    source.add("\n skip{part}:\n")
  }

  handler = "handler: fetch_add r10, r2, 0\n add r3, r3, r10\n resume"
  program("{source} jump top\n {handler}", memory_size)
}

fn ending(part: Int) -> Str {
  if part % 2 == 0 { "halt" } else { "trap r2" }
}
