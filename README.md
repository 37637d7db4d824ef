# racereplay
A Stet package that runs program bytes on four invented cores at randomly varying speeds, and keeps a small log of how they raced. From that log it replays the run at any other speeds, and stops at any instruction. Every load returns the same value, and every interrupt comes at the same instruction.

    stet add PATH_TO_THIS_FOLDER lab/racereplay

```stet
import lab/racereplay { Point, Program, RaceLog, Replay, Settings, Speeds, assemble, record }

fn main() {
  // Each core adds 1 to word 0, without a lock.
  code = assemble("""
    load r1, 0
    add r1, r1, 1
    store r1, 0
    halt
    """)

  program = Program(code, memory: [0])
  recording = record(program, Settings { speeds: Speeds { seed: 1 }, instruction_limit: 1000 })
  saved = recording.log.to_bytes()

  var replay = Replay(program, RaceLog.from_bytes(saved), Speeds { rates: [1, 50, 1, 9] })
  replay.run_to(Point { core: 2, index: 2 })
  Console.print("core 2 is about to store {replay.machine.cores[2].registers[1]}")
  _ = replay.finish()
  Console.print("recorded {recording.machine.memory[0]}, replayed {replay.machine.memory[0]}")
}
```

That run loses an update, so it prints `core 2 is about to store 1` and `recorded 3, replayed 3`.

The demo hunts for a bug in a lock (demo/bank.asm), which first shows in the 468th run. It then finds the lost deposit from a log of 83 bytes, for 16,093 instructions.

    stet build demo/main.stet -o tmp/demo && tmp/demo

## Calls
| Call | What it does |
|-|-|
| `assemble(text)` | Returns program bytes. |
| `Program(code, memory)` | Checks the bytes. `memory` is the starting words, and sets the memory's size. |
| `record(program, settings)` | Runs until every core halts, one faults or the limit is reached. Returns the `log` and the final `machine`. |
| `record_watching(program, settings, watch)` | Also passes each `Step` to a closure. |
| `log.to_bytes()`, `RaceLog.from_bytes(bytes)` | Save and read a log. Keep the program too, since the log doesn't hold it. |
| `log.stretches(core)`, `interrupts(core)`, `instruction_count(core)` | Show what's in a log. |
| `Replay(program, log, speeds)` | Starts a replay. Copy one to make a checkpoint, which shares the log and the code. |
| `replay.step()`, `next_point()` | Run the next instruction, or name it. |
| `replay.run_to(point)` | Stops just before an instruction. A `Point` is a core, and how many instructions that core ran before it. |
| `replay.run_until(test)` | Stops just after a step that passes a test, as a watchpoint does. |
| `replay.finish()` | Runs to the end, and returns the outcome. |
| `machine.memory`, `cores`, `outcome()` | Show the state of a recording's or a replay's machine. A fault's outcome has its `Point`. |

| Setting | Default | Meaning |
|-|-|-|
| `speeds.seed` | 0 | Decides everything that's random. |
| `speeds.rates` | `[1, 1, 1, 1]` | The cores' relative average speeds. |
| `speeds.longest_burst` | 8 | The most instructions that a core runs before the next is picked. |
| `interrupt_period` | none | The average number of instructions between interrupts, while they're enabled. |
| `filter_banks` | 16 | Each filter's size, from 1 to 64 banks of 64 bits. |
| `instruction_limit` | none | Ends the run. Without one, recording a program that deadlocks never returns. |

## The machine
Each core has sixteen 32-bit registers, which start at 0, and r0 stays 0. All four start at instruction 0 of the same code, with interrupts disabled. They share a memory of 32-bit words. An address counts words, and a jump's target counts instructions. Arithmetic wraps, and comparisons have no sign.

Below, `a` and `b` are registers. `x` is a register, a constant or their sum, as in `r2 + 8`.

| Opcode | Instruction | Effect |
|-|-|-|
| 0 | `halt` | Stops this core. |
| 1 | `trap x` | Faults with the code x. An address outside the memory, or running outside the code, also faults. |
| 2 | `core a` | a = this core's number, from 0 to 3 |
| 3 | `move a, x` | a = x |
| 4 to 11 | `add`, `sub`, `mul`, `bit_and`, `bit_or`, `bit_xor`, `shift_left`, `shift_right a, b, x` | a = b combined with x. A shift is by x mod 32. |
| 12, 13 | `load a, x`, `store a, x` | a = memory[x], or the reverse |
| 14 | `swap a, b, x` | Atomically loads a, and stores b. |
| 15 | `fetch_add a, b, x` | Atomically loads a, and stores that plus b. |
| 16 | `compare_swap a, b, x` | Atomically loads a, and stores b if the word equaled a's old value. |
| 17, 18 | `jump x`, `call a, x` | Jumps to x. A call puts its return address in a. |
| 19 to 22 | `jump_eq`, `jump_ne`, `jump_lt`, `jump_ge a, b, x` | Jumps to x if a compares with b that way. |
| 23, 24 | `enable x`, `disable` | Enables interrupts, with the handler at x, or disables them. An interrupt disables them, and saves only the pc. |
| 25 | `resume` | Returns from the handler, and enables interrupts. |

An instruction is eight bytes: the opcode, a, b, x's register, and x's constant with its lowest byte first. Assembly text also has `labels:`, `names = 8` and `; comments`.

## How it works
Each core has a Bloom filter of its current stretch's reads, and another of its writes. When another core's access might conflict with them, the stretch is closed, and its length and order are logged in a few bits. On replay, a stretch waits for all those of a lower order, and those of the same order race freely. src/recorder.stet has the details, and src/race_log.stet has the format.

bench/main.stet runs 200 million instructions of each workload below, at about 30 to 130 million a second on the machine that it was written on. The trace has 9 bytes for each memory access.

| Workload | Log | Trace |
|-|-:|-:|
| Mostly private work | 0.33 MB | 450 MB |
| Random words of a large table | 1.1 MB | 514 MB |
| Nothing but a fight for one lock | 35 MB | 941 MB |

## What's proved
These hold for every program, every setting and any replay speeds. src/proved.stet states the first two, on the package's own calls.
- **A replay is exact.** A recording's log, saved and read back, is accepted and never diverges. The replay takes each recorded step once and no other, with the same load, store and interrupt, and ends with the recorded machine.
- **It can stop before any recorded instruction.** Memory then holds the value that the instruction loaded when it was recorded, and the replay still goes on to the recorded end. `run_to` only refuses a point that has passed or isn't in the log, and then changes nothing.
- **A real conflict is never missed.** If two cores access the same word in a recording, and one of them writes, the log gives the earlier access the lower order. The log also has each core's number of instructions, and says rightly which of them were interrupted (src/recording.stet).
- **A step reports all that it reads and changes** outside its own core. It would do just the same if every other word and core were different (src/machine.stet).
- **Nothing is lost in packing or saving.** A track gives back the stretches and interrupts that were written, and `from_bytes` undoes `to_bytes` (src/track.stet, src/race_log.stet).

These hold for any log, even a forged one:
- A replay runs an instruction only if the log has it and no core's next one has a lower order, and interrupts just where the log says. Nothing runs after a fault. It ends without an error only if it has run the whole log and the final hash matches. Once it has diverged, every step fails (src/replay.stet).
- No bytes can make `from_bytes` panic or hang.

**Where the proofs stop.** Apart from that last one, they're about calls that return, so they don't show that recording or replaying never panics or hangs. They compare a replay with its recording, and not with the instruction table above. They rely on the claims of Stet's own libraries. A closure for `record_watching` or `run_until` is only covered if it's one that this package passes.

These are only tested:
- That recording and replaying don't panic, and that a replay ends. Random racing programs are also compared with a full trace, step by step, and in the order that `record_watching` reports.
- Each instruction's effect, the assembler, and that recording follows its settings and replay its speeds.
- That stopping doesn't change how a replay interleaves the cores, and that a watchpoint stops at the first match.
- The size of the log, and that a checkpoint doesn't copy the log or the code (test/checkpoints.stet).
- That the checks below notice a change to the log, the code, the starting memory or the final state.
- That logs saved by earlier releases still replay (tests/saved.tests).

**Checked at run time.** A log is checked by its CRC, and against a hash of its program's code and starting memory. The end of a replay is checked against a hash of every recorded load, the final memory and all of each core's final state, and fails with `Diverged` if they differ. That check only comes at the end, so `run_to` and `run_until` can stop in a run that later diverges. It only sees an interrupt by its effects. In a log of version 1 it leaves out each core's status and interrupt state. These catch accidents, and not forgery.
