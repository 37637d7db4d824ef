# racereplay
A Stet package that runs program bytes on four invented cores at randomly varying speeds, and keeps a small log of how they raced. From that log it replays the run at any other speeds, changes them part way through, stops at any instruction, and goes backwards from a failure. Every load returns the same value, and every interrupt comes at the same instruction.

    stet add PATH_TO_THIS_FOLDER lab/racereplay

```stet
import lab/racereplay { Point, Program, RaceLog, Replay, Settings, Speeds, assemble, record }

fn main() {
  // Each core adds 1 to word 0, without a lock.
  code = assemble("""
    load r1, 0
    add r1, r1, 1
    store r1, 0
    halt
    """)

  program = Program(code, memory: [0])
  recording = record(program, Settings { speeds: Speeds { seed: 1 }, instruction_limit: 1000 })
  saved = recording.log.to_bytes()

  var replay = Replay(program, RaceLog.from_bytes(saved), Speeds { rates: [1, 50, 1, 9] })
  replay.run_to(Point { core: 2, index: 2 })
  Console.print("core 2 is about to store {replay.machine.cores[2].registers[1]}")
  _ = replay.finish()
  Console.print("recorded {recording.machine.memory[0]}, replayed {replay.machine.memory[0]}")

  // Work backwards: undo the last halt, find the last store, and ask which store it overwrote.
  _ = replay.step_back()
  store = replay.search_back(step => step.access?.stored is not none) else return
  writer = replay.writer_for(store.point) else return
  Console.print("core {store.point.core} overwrote core {writer.point.core}'s store")
  replay.run_back_to(writer.point)
  Console.print("before that, word 0 held {replay.machine.memory[0]}")

  // From here on, let core 3 run as far ahead as the log allows. It has to wait for that store.
  replay.set_speeds(Speeds { ..replay.speeds(), rates: [1, 1, 1, 65535] })
  next = replay.next_point() else return
  Console.print("at the rates {replay.speeds().rates}, core {next.core} still goes next")
}
```

That run loses an update, so it prints:

    core 2 is about to store 1
    recorded 3, replayed 3
    core 3 overwrote core 0's store
    before that, word 0 held 2
    at the rates [1, 1, 1, 65535], core 0 still goes next

The demo hunts for a bug in a lock (demo/bank.asm), which first shows in the 468th run. That run's log takes 83 bytes, for 16,093 instructions. The demo starts at its failure, and follows the bad value back to the lost deposit, without knowing the balance's address.

    stet build demo/main.stet -o tmp/demo && tmp/demo

## Calls
| Call | What it does |
|-|-|
| `assemble(text)` | Returns program bytes. |
| `Program(code, memory)` | Checks the bytes. `memory` is the starting words, and sets the memory's size. |
| `record(program, settings)` | Runs until every core halts, one faults or the limit is reached. Returns the `log` and the final `machine`. |
| `record_watching(program, settings, watch)` | Also passes each `Step` to a closure. |
| `log.to_bytes()`, `RaceLog.from_bytes(bytes)` | Save and read a log. Keep the program too, since the log doesn't hold it. |
| `log.stretches(core)`, `interrupts(core)`, `instruction_count(core)` | Show what's in a log. |
| `Replay(program, log, speeds)` | Starts a replay. A copy of one shares all but the machine's state, and can go back past where it was made. |
| `replay.set_speeds(speeds)` | Goes at new speeds from here on. It drops the rest of the burst and picks the next core afresh, but runs nothing. It fails if the replay has diverged. |
| `replay.speeds()` | Returns the speeds that it's going at, where it stands. |
| `replay.step()`, `next_point()` | Run the next instruction, or name it. |
| `replay.run_to(point)` | Stops just before an instruction. A `Point` is a core, and how many instructions that core ran before it. |
| `replay.run_until(test)` | Stops just after a step that passes a test, as a watchpoint does. |
| `replay.finish()` | Runs to the end, and returns the outcome. |
| `replay.step_back()` | Undoes the last step and returns it, or returns none at the start. |
| `replay.run_back_to(point)` | Goes back to just before an instruction. It refuses one that's `:not_run_yet` or `:not_in_log` (`BadRewind`). |
| `replay.search_back(test)` | Goes back to just before the latest step that passes a test, and returns it. If none does, it returns none and stays put. The test may be asked about steps in any order, and more than once. |
| `replay.writer_for(point)` | Returns the step that last stored to that instruction's word before it, or none if nothing had. It works for any recorded instruction, and doesn't move the replay. It refuses one that's `:not_in_log` or made `:no_access` (`BadQuestion`). |
| `machine.memory`, `cores`, `outcome()` | Show the state of a recording's or a replay's machine. A fault's outcome has its `Point`. |

| Setting | Default | Meaning |
|-|-|-|
| `speeds.seed` | 0 | Decides everything that's random. |
| `speeds.rates` | `[1, 1, 1, 1]` | The cores' relative average speeds. |
| `speeds.longest_burst` | 8 | The most instructions that a core runs before the next is picked. |
| `interrupt_period` | none | The average number of instructions between interrupts, while they're enabled. |
| `filter_banks` | 16 | Each filter's size, from 1 to 64 banks of 64 bits. |
| `instruction_limit` | none | Ends the run. Without one, recording a program that deadlocks never returns. |

## The machine
Each core has sixteen 32-bit registers, which start at 0, and r0 stays 0. All four start at instruction 0 of the same code, with interrupts disabled. They share a memory of 32-bit words. An address counts words, and a jump's target counts instructions. Arithmetic wraps, and comparisons have no sign.

Below, `a` and `b` are registers. `x` is a register, a constant or their sum, as in `r2 + 8`.

| Opcode | Instruction | Effect |
|-|-|-|
| 0 | `halt` | Stops this core. |
| 1 | `trap x` | Faults with the code x. An address outside the memory, or running outside the code, also faults. |
| 2 | `core a` | a = this core's number, from 0 to 3 |
| 3 | `move a, x` | a = x |
| 4 to 11 | `add`, `sub`, `mul`, `bit_and`, `bit_or`, `bit_xor`, `shift_left`, `shift_right a, b, x` | a = b combined with x. A shift is by x mod 32. |
| 12, 13 | `load a, x`, `store a, x` | a = memory[x], or the reverse |
| 14 | `swap a, b, x` | Atomically loads a, and stores b. |
| 15 | `fetch_add a, b, x` | Atomically loads a, and stores that plus b. |
| 16 | `compare_swap a, b, x` | Atomically loads a, and stores b if the word equaled a's old value. |
| 17, 18 | `jump x`, `call a, x` | Jumps to x. A call puts its return address in a. |
| 19 to 22 | `jump_eq`, `jump_ne`, `jump_lt`, `jump_ge a, b, x` | Jumps to x if a compares with b that way. |
| 23, 24 | `enable x`, `disable` | Enables interrupts, with the handler at x, or disables them. An interrupt disables them, and saves only the pc. |
| 25 | `resume` | Returns from the handler, and enables interrupts. |

An instruction is eight bytes: the opcode, a, b, x's register, and x's constant with its lowest byte first. Assembly text also has `labels:`, `names = 8` and `; comments`. A line ends with a line feed, a carriage return, or a carriage return and then a line feed.

## How it works
Each core has a Bloom filter of its current stretch's reads, and another of its writes. When another core's access might conflict with them, the stretch is closed, and its length and order are logged in a few bits. On replay, a stretch waits for all those of a lower order, and those of the same order race freely. **So a wait doesn't show a dependence:** a core may wait for cores that it shares nothing with. src/recorder.stet has the details, and src/race_log.stet has the format.

bench/main.stet runs 200 million instructions of each workload below, at about 30 to 130 million a second on the machine that it was written on. The trace has 9 bytes for each memory access.

| Workload | Log | Trace |
|-|-:|-:|
| Mostly private work | 0.33 MB | 450 MB |
| Random words of a large table | 1.1 MB | 514 MB |
| Nothing but a fight for one lock | 35 MB | 941 MB |

The first move back runs the whole log once more, and keeps about 35 checkpoints, each with a copy of the memory. Slow speeds call for more, such as 50 at a longest burst of 1. A long move runs forward from the nearest one (src/rewind.stet). A short move also leaves a trail of what the latest steps overwrote, in under 40 MB, and later ones undo steps along that (src/trail.stet). `writer_for` runs the log up to twice, and keeps nothing. For 200 million instructions on a million words at the default speeds, the checkpoints take about 145 MB, and slow/going_back.stet and test/short_moves.stet measure these times:

| Call | Time, in replays |
|-|-:|
| The first move back | about 1.1 |
| `run_back_to`, after that | up to about 0.06 |
| A thousand calls of `step_back` in a row | up to about 0.05 |
| A thousand rounds of `run_until`, `step_back` and `step`, or a thousand calls of `search_back`, with hits 2,000 steps apart | under 0.1 |
| `search_back` through the whole run | 2 to 2.6, as the first move |
| `writer_for` | up to 2.6 |

A series of short moves takes two to four times as long as running the steps that it covers, beside an occasional run from a checkpoint. **These times take every instruction to cost the same.** Where the instructions themselves cost more in one part of a run, as when they follow pointers through a large memory, going back there takes longer. A run that ends that way took 0.08 of a replay on one computer, and 0.21 on another.

Each replay needs under 300 MB to go back, and may need more if its memory has more than a million words. Copies that are made after a replay's first move back share its checkpoints, but an earlier copy makes its own. **To keep many copies cheaply,** call `step` and then `step_back` once before you make them, and don't change their speeds. Each then costs its own memory, or twice that once it has stepped back, and its own trail if it searches or goes on moving back.

A change of speeds stays at its place in the run (src/set_speeds.stet). Going back doesn't undo it: a replay that goes back past it has the earlier speeds, and makes the change again when it gets there, so it takes the same steps. A new change drops any that lay ahead, and the checkpoints too. Those are made again on the way forward, but a copy that's changed then has its own. The limits on time hold whatever the speeds and however often they change, where a replay's time is this replay's, with its changes (slow/any_speeds.stet). Each change takes 32 bytes, which copies share, and about 0.2 µs whenever it's made or made again. That memory is on top of the 300 MB.

## What's proved
The proofs have four limits:
- They're about calls that return. Except for `from_bytes`, they don't show that a call never panics or hangs.
- They don't cover a closure of your own. `run_until` and `search_back` are proved with one that watches an address, and recording is proved with no watcher. With your closure, those two and `record_watching` are only tested.
- They compare a replay with its recording, and not with the instruction table above.
- They rely on the claims of Stet's own libraries.

These hold for every program, every setting and any replay speeds. The first four are in src/proved.stet.
- **A replay is exact.** A recording's log, saved and read back, is accepted and never diverges. The replay takes each recorded step once and no other, with the same load, store and interrupt, and ends with the recorded machine.
- **It can stop before any recorded instruction.** Memory then holds the value that the instruction loaded when it was recorded, and the replay still goes on to the recorded end. `run_to` only refuses a point that has passed or isn't in the log, and then changes nothing.
- **Changing the speeds keeps it exact.** After any mix of moves and changes, a recording's replay accepts another change, its next step is a recorded one with the same load, store and interrupt, and it ends with the recorded machine.
- **The writer is the recorded one,** whatever moves and changes came before. `writer_for` returns the last step of the recording that stored to the word before that instruction, and refuses one that made no access. No mix of moves makes a recording's replay diverge, or changes its end.
- **A real conflict is never missed.** If two cores access the same word in a recording, and one of them writes, the log gives the earlier access the lower order. The log also has each core's number of instructions, and says rightly which of them were interrupted (src/recording.stet).
- **A step reports all that it reads and changes** outside its own core. It would do just the same if the other cores, and every word that it didn't load, were different (src/machine.stet).
- **Nothing is lost in packing or saving.** A track gives back the stretches and interrupts that were written, and `from_bytes` undoes `to_bytes` (src/track.stet, src/race_log.stet).

These hold for any log, even a forged one:
- **A replay keeps to its log.** Each step that it returns is in the log, comes after all those of a lower order, and is interrupted just if the log says so. No step follows a fault. The replay ends without an error only if it has run the whole log and the final hash matches. Once it has diverged, every step fails (src/replay.stet).
- **Going back is exact.** After any mix of moves and changes of speeds, a replay that hasn't diverged has the machine and the next step of one that only went forward to there, with the changes that still stand (src/proved.stet, src/rewind.stet). `step_back` undoes the last step and returns it, `run_back_to` stops before its point, and `search_back` stops before the latest step that passes its test. They fail only if the replay has already diverged, or if the point for `run_back_to` hasn't run or isn't in the log, and then change nothing (src/rewind.stet).
- **A change of speeds leaves the machine and the past alone.** `set_speeds` runs nothing, and `speeds` then returns what it was given. At every earlier place, the replay still has the machine, the speeds and the next step that it had. It fails only if the replay has diverged, and then changes nothing (src/set_speeds.stet, src/proved.stet).
- **No bytes can make `from_bytes` panic or hang** (src/race_log.stet).

These are only tested:
- That recording, replaying, changing speeds and going back don't panic, and that they end. Random racing programs are also compared with a full trace, step by step, and in the order that `record_watching` reports.
- Each instruction's effect, the assembler and its line endings, that a recording follows its settings and doesn't stop early, and that a replay follows its speeds.
- That the order after a change depends only on the new speeds and on how far each core has run. It's compared with a plain model that's told nothing else but the log (tests/set_speeds.tests).
- That a watchpoint stops at the first match, that a search back only asks about steps that have run, and that `writer_for` fails on any log that diverges.
- The size of the log, and that a copy of a replay doesn't copy the log, the code or all the changes of speeds (test/copies.stet).
- The memory and the time that going back takes (the scripts in test/, and those in slow/, which are run by hand).
- That the checks below notice a change to the log, the code, the starting memory or the final state.
- That logs saved by earlier releases still replay (tests/saved.tests).

**Checked at run time.** A log is checked by its CRC, and against a hash of its program's code and starting memory. The end of a replay is checked against a hash of every recorded load, the final memory and all of each core's final state, and fails with `Diverged` if they differ. That hash only shows an interrupt by its effects, and in a log of version 1 it leaves out each core's status and interrupt state. It's only checked at the end, so any move, forward or back, can stop in a run that later diverges. `writer_for` always checks it before it answers. These checks catch accidents, and not forgery.
