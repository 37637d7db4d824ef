# racereplay
A race between cores may cause a failure once in a thousand runs, and then not come again while you look for it. This Stet package lets you catch such a run once, and study it as often as you like.

It runs a program on four invented cores at randomly varying speeds, and keeps a small log of how they raced. From that log it replays the run at any other speeds, stops at any instruction, and goes backwards from the failure. Every load returns the value that it did when it was recorded, and every interrupt comes at the same instruction.

## An example
Add the package to your project with this command:

    stet add PATH_TO_THIS_FOLDER lab/racereplay

Then save this as src/main.stet, and run it with `stet run src/main.stet`.

```stet
import lab/racereplay { Point, Program, RaceLog, Replay, Settings, Speeds, assemble, record }

fn main() {
  // Each core adds 1 to word 0, without a lock.
  code = assemble("""
    load r1, 0
    add r1, r1, 1
    store r1, 0
    halt
    """)

  program = Program(code, memory: [0])
  recording = record(program, Settings { speeds: Speeds { seed: 1 }, instruction_limit: 1000 })
  saved = recording.log.to_bytes()

  var replay = Replay(program, RaceLog.from_bytes(saved), Speeds { rates: [1, 50, 1, 9] })
  replay.run_to(Point { core: 2, index: 2 })
  Console.print("core 2 is about to store {replay.machine.cores[2].registers[1]}")
  _ = replay.finish()
  Console.print("recorded {recording.machine.memory[0]}, replayed {replay.machine.memory[0]}")

  // Work backwards: undo the last halt, find the last store, and ask which store it overwrote.
  _ = replay.step_back()
  store = replay.search_back(step => step.access?.stored is not none) else return
  writer = replay.writer_for(store.point) else return
  Console.print("core {store.point.core} overwrote core {writer.point.core}'s store")
  replay.run_back_to(writer.point)
  Console.print("before that, word 0 held {replay.machine.memory[0]}")

  // From here on, let core 3 run as far ahead as the log allows. It has to wait for that store.
  replay.set_speeds(Speeds { ..replay.speeds(), rates: [1, 1, 1, 65535] })
  next = replay.next_point() else return
  Console.print("at the rates {replay.speeds().rates}, core {next.core} still goes next")
}
```

That run loses an update, so it prints:

```text
core 2 is about to store 1
recorded 3, replayed 3
core 3 overwrote core 0's store
before that, word 0 held 2
at the rates [1, 1, 1, 65535], core 0 still goes next
```

The demo is a longer example. It hunts for a bug in a lock (demo/bank.asm), which first shows in the 468th run. That run's log takes 83 bytes, for 16,093 instructions. The demo starts at the failure, and follows the bad value back to a lost deposit, without knowing the balance's address. Run it from this folder:

    stet build demo/main.stet -o tmp/demo && tmp/demo

## Recording a run
`assemble(text)` turns assembly text into bytes (see [The machine](#the-machine)). `Program(code, memory)` checks those bytes, and takes the words that memory starts with, which also set its size.

`record(program, settings)` runs until every core halts, one faults or the limit is reached. It returns the `log` and the final `machine`. A machine shows its `memory`, its `cores` and its `outcome()`, which says whether it halted, is unfinished or faulted, and at which instruction. To hunt for a rare failure, record with one seed after another until the outcome is a fault. `record_watching(program, settings, watch)` also passes each `Step` to a closure.

| Setting | Default | Meaning |
|-|-|-|
| `speeds.seed` | 0 | It decides everything that's random. |
| `speeds.rates` | `[1, 1, 1, 1]` | These are the cores' relative average speeds. |
| `speeds.longest_burst` | 8 | A core runs at most this many instructions before the next is picked. |
| `interrupt_period` | none | A core runs this many instructions between interrupts, on average, while they're enabled. |
| `filter_banks` | 16 | Each filter has this many banks of 64 bits, from 1 to 64. Smaller filters make a longer log. |
| `instruction_limit` | none | The run ends after this many instructions in all. Without a limit, recording a program that deadlocks never returns. |

Save a log with `log.to_bytes()`, and read it back with `RaceLog.from_bytes(bytes)`. **Keep the program too,** since the log doesn't hold it. New logs are saved in version 2 of the format. One of version 1 is still read and replayed, and stays version 1 if it's saved again. `log.stretches(core)`, `log.interrupts(core)` and `log.instruction_count(core)` show what's in a log.

## Replaying it
`Replay(program, log, speeds)` starts a replay, and `replay.machine` shows its state wherever it stands. The speeds needn't be the recorded ones.

A `Point` names an instruction by its core, and by how many that core ran before it. When a replay stops there, that core and whatever the instruction is about to read are as they were when recorded. Other cores may be ahead or behind, in work that doesn't conflict with it.

| Call | What it does |
|-|-|
| `replay.step()` | It runs the next instruction and returns its `Step`, or returns none at the end. |
| `replay.next_point()` | It names the instruction that would run next. |
| `replay.run_to(point)` | It stops just before an instruction. It refuses one that's `:already_passed` or `:not_in_log` (`BadPoint`), and then stays where it was. |
| `replay.run_until(test)` | It stops just after a step that passes a test, as a watchpoint does. |
| `replay.finish()` | It runs to the end, and returns the outcome. |
| `replay.set_speeds(speeds)` | It goes at new speeds from here on. It drops the rest of the burst and picks the next core afresh, but runs nothing. |
| `replay.speeds()` | It returns the speeds that it's going at, where it stands. |

A replay refuses a log of another program with `WrongProgram`. It fails with `Diverged` if following the log doesn't give the recorded run, which shouldn't happen unless the log was tampered with.

## Working back from a failure
Call `finish` to reach the failure, and `step_back` to stand just before it. Use `search_back` to find the load that fetched the bad value, and ask `writer_for` which store put it there. Go to that store with `run_back_to`, and repeat until you reach the cause.

| Call | What it does |
|-|-|
| `replay.step_back()` | It undoes the last step and returns it, or returns none at the start. |
| `replay.run_back_to(point)` | It goes back to just before an instruction. It refuses one that's `:not_run_yet` or `:not_in_log` (`BadRewind`), and then stays where it was. |
| `replay.search_back(test)` | It goes back to just before the latest step that passes a test, and returns it. If none does, it returns none and stays put. It only asks the test about steps that have run, but in any order and maybe more than once. |
| `replay.writer_for(point)` | It returns the step that last stored to that instruction's word before it, or none if nothing had. It works for any recorded instruction, and doesn't move the replay. It refuses one that's `:not_in_log` or made `:no_access` (`BadQuestion`). |

These work at the end too, even after a fault. Undoing a step also undoes its interrupt, halt or fault, and going forward again takes the same steps as before.

A change of speeds stays at its place in the run, so going back doesn't undo it. A replay that goes back past it has the earlier speeds, and makes the change again when it gets there. A new change drops any that lay ahead.

## Waits, copies, memory and time
### A wait doesn't show a dependence
You can make one core far faster than the others, to see how far ahead it gets. It still waits wherever the log says, and the log orders more than it has to. So a core may wait for cores that it shares nothing with. Use `writer_for` to learn which store an instruction really read.

### Copies
`copy replay` keeps a place to come back to. The copy takes its original's speeds and changes, and after that, moving or changing one leaves the other alone. It has its own machine, shares the program and the log, and can go back past where it was made.

**To keep many copies cheaply,** call `step` and then `step_back` once before you make them, and don't change their speeds. The first move back makes the checkpoints that going back relies on. Later copies share those, but an earlier copy makes its own, and so does a changed copy for the part that it goes on to run. A copy that shares them costs its machine's memory, or twice that once it has stepped back, and up to 40 MB more if it searches or goes on moving back.

### Memory
A replay that only goes forward needs little more than its machine and the log. For 200 million instructions on a million words, going back needs under 300 MB more, of which the checkpoints take about 145 MB at the default speeds. It may need more if the memory has more words. Each change of speeds takes 32 bytes on top of that, which copies share.

### Time
The first move back runs the whole log once more, and later ones are much quicker. These times were measured on 200 million instructions and a million words. NOTES.md has the limits that are promised.

| Call | Time, in replays |
|-|-:|
| The first move back | about 1.1 |
| `run_back_to`, after that | up to about 0.06 |
| A thousand calls of `step_back` in a row | up to about 0.05 |
| A thousand rounds of `run_until`, `step_back` and `step`, or a thousand calls of `search_back`, with hits 2,000 steps apart | under 0.1 |
| `search_back` through the whole run | 2 to 2.6, as the first move |
| `writer_for` | up to 2.6 |

A series of short moves takes two to four times as long as running the steps that it covers, beside an occasional run from a checkpoint. A change of speeds takes about 0.2 µs whenever it's made or made again.

These times take every instruction to cost the same. Where the instructions themselves cost more in one part of a run, as when they follow pointers through a large memory, going back there takes longer. A run that ends that way took 0.08 of a replay on one computer, and 0.21 on another.

## The machine
Each core has sixteen 32-bit registers, which start at 0, and r0 stays 0. All four start at instruction 0 of the same code, with interrupts disabled. They share a memory of 32-bit words. The code is kept apart from that, so it can't change itself. An address counts words, and a jump's target counts instructions. Arithmetic wraps, and comparisons have no sign.

Cores don't reorder their loads and stores. Each instruction is atomic, and every core sees a store at once.

Below, `a` and `b` are registers. `x` is a register, a constant or their sum, as in `r2 + 8`.

| Opcode | Instruction | Effect |
|-|-|-|
| 0 | `halt` | Stops this core. |
| 1 | `trap x` | Faults with the code x. An address outside the memory, or running outside the code, also faults. |
| 2 | `core a` | a = this core's number, from 0 to 3 |
| 3 | `move a, x` | a = x |
| 4 to 11 | `add`, `sub`, `mul`, `bit_and`, `bit_or`, `bit_xor`, `shift_left`, `shift_right a, b, x` | a = b combined with x. A shift is by x mod 32. |
| 12, 13 | `load a, x`, `store a, x` | a = memory[x], or the reverse |
| 14 | `swap a, b, x` | Atomically loads a, and stores b. |
| 15 | `fetch_add a, b, x` | Atomically loads a, and stores that plus b. |
| 16 | `compare_swap a, b, x` | Atomically loads a, and stores b if the word equaled a's old value. |
| 17, 18 | `jump x`, `call a, x` | Jumps to x. A call puts its return address in a. |
| 19 to 22 | `jump_eq`, `jump_ne`, `jump_lt`, `jump_ge a, b, x` | Jumps to x if a compares with b that way. |
| 23, 24 | `enable x`, `disable` | Enables interrupts, with the handler at x, or disables them. An interrupt disables them, and saves only the pc. |
| 25 | `resume` | Returns from the handler, and enables interrupts. |

An instruction is eight bytes: the opcode, a, b, x's register, and x's constant with its lowest byte first. Assembly text also has `labels:`, `names = 8` and `; comments`. A line ends with a line feed, a carriage return, or a carriage return and then a line feed.

## What's proved
Stet's prover checks the claims below for every input. The proofs have four limits:
- They're about calls that return. Except for `from_bytes`, they don't show that a call never panics or hangs.
- They don't cover a closure of your own. `run_until` and `search_back` are proved with one that watches an address, and recording is proved with no watcher. With your closure, those two and `record_watching` are only tested.
- They compare a replay with its recording, and not with the instruction table above.
- They rely on the claims of Stet's own libraries.

These hold for every program, every setting and any replay speeds. The first four are in src/proved.stet.
- **A replay is exact.** A recording's log, saved and read back, is accepted and never diverges. The replay takes each recorded step once and no other, with the same load, store and interrupt, and ends with the recorded machine.
- **It can stop before any recorded instruction.** Memory then holds the value that the instruction loaded when it was recorded, and the replay still goes on to the recorded end. `run_to` only refuses a point that has passed or isn't in the log, and then changes nothing.
- **Changing the speeds keeps it exact.** After any mix of moves and changes, a recording's replay accepts another change, its next step is a recorded one with the same load, store and interrupt, and it ends with the recorded machine.
- **The writer is the recorded one,** whatever moves and changes came before. `writer_for` returns the last step of the recording that stored to the word before that instruction, and refuses one that made no access. No mix of moves makes a recording's replay diverge, or changes its end.
- **A real conflict is never missed.** If two cores access the same word in a recording, and one of them writes, the log gives the earlier access the lower order. The log also has each core's number of instructions, and says rightly which of them were interrupted (src/recording.stet).
- **A step reports all that it reads and changes** outside its own core. It would do just the same if the other cores, and every word that it didn't load, were different (src/machine.stet).
- **Nothing is lost in packing or saving.** A track gives back the stretches and interrupts that were written, and `from_bytes` undoes `to_bytes` (src/track.stet, src/race_log.stet).

These hold for any log, even a forged one:
- **A replay keeps to its log.** Each step that it returns is in the log, comes after all those of a lower order, and is interrupted just if the log says so. No step follows a fault. The replay ends without an error only if it has run the whole log and the final hash matches. Once it has diverged, every step fails (src/replay.stet).
- **Going back is exact.** After any mix of moves and changes of speeds, a replay that hasn't diverged has the machine and the next step of one that only went forward to there, with the changes that still stand (src/proved.stet, src/rewind.stet). `step_back` undoes the last step and returns it, `run_back_to` stops before its point, and `search_back` stops before the latest step that passes its test. They fail only if the replay has already diverged, or if the point for `run_back_to` hasn't run or isn't in the log, and then change nothing (src/rewind.stet).
- **A change of speeds leaves the machine and the past alone.** `set_speeds` runs nothing, and `speeds` then returns what it was given. At every earlier place, the replay still has the machine, the speeds and the next step that it had. It fails only if the replay has diverged, and then changes nothing (src/set_speeds.stet, src/proved.stet).
- **No bytes can make `from_bytes` panic or hang** (src/race_log.stet).

## What's only tested
- Recording, replaying, changing speeds and going back don't panic, and they end. Random racing programs are also compared with a full trace, step by step, and in the order that `record_watching` reports.
- Each instruction has the effect in the table, and the assembler reads its text rightly, with any line endings.
- A recording follows its settings and doesn't stop early, and a replay follows its speeds.
- The order after a change depends only on the new speeds and on how far each core has run. It's compared with a plain model that's told nothing else but the log (tests/set_speeds.tests).
- A watchpoint stops at the first match, a search back only asks about steps that have run, and `writer_for` fails on any log that diverges.
- The log is small, and a copy of a replay doesn't copy the log, the code or all the changes of speeds (test/copies.stet).
- Going back keeps to its limits on time and memory (the scripts in test/ and slow/).
- The checks below notice a change to the log, the code, the starting memory or the final state.
- Logs that earlier releases saved still replay (tests/saved.tests).

## What's checked at run time
A log is checked by its CRC, and against a hash of its program's code and starting memory. The end of a replay is checked against a hash of every recorded load, the final memory and all of each core's final state, and fails with `Diverged` if they differ. In a log of version 1, that hash leaves out each core's status and interrupt state.

These checks catch accidents, and not forgery. If a log is changed and its CRC is mended, any move can stop in a wrong run that only diverges later, since the hash is only checked at the end. `writer_for` always checks it before it answers. The hash only shows an interrupt by its effects, so a replay may never notice one that was moved.

## How it works
Each core has a Bloom filter of its current stretch's reads, and another of its writes. When another core's access might conflict with them, the stretch is closed, and its length and order are logged in a few bits. On replay, a stretch waits for all those of a lower order, and those of the same order race freely. src/recorder.stet has the details, and src/race_log.stet has the format.

bench/main.stet runs 200 million instructions of each workload below, at about 30 to 130 million a second on the machine that it was written on. The trace has 9 bytes for each memory access.

| Workload | Log | Trace |
|-|-:|-:|
| Mostly private work | 0.33 MB | 450 MB |
| Random words of a large table | 1.1 MB | 514 MB |
| Nothing but a fight for one lock | 35 MB | 941 MB |

To go back, a replay keeps about 35 checkpoints, each with a copy of the memory. Slow speeds call for more, such as 50 at a longest burst of 1. A long move runs forward from the nearest one, and a short move undoes steps along a trail of what they overwrote. src/history.stet says how those fit together. `writer_for` runs the log up to twice, and keeps nothing.
