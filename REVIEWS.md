# Reviews

## 2027-01-09, at 4a76124
One bug, of speed. No wrong answer, lost data or panic was found.

### Bug: after a change of speeds, going back can take well over a tenth of a replay
**Input.** Record this with the default settings on 2^20 words of 0. It runs 200 million instructions.

      move r2, 24999999
    again:
      add r1, r1, 1
      jump_lt r1, r2, again
      halt

1. Replay it at `Speeds { longest_burst: 65535 }` for 194 million steps, call `set_speeds(Speeds { longest_burst: 1 })`, and finish. Time all of that as one replay.
2. Make the first move back by `step_back()`, which returns 0:49999999, and finish again.
3. Time `run_back_to(Point { core: 0, index: 49_999_999 })`.

**The right answer** is under 0.1 of a replay. NOTES.md says that going back to any instruction takes under a tenth of one, and "That holds after a change of speeds too". README.md says about 0.05, and that "the times above still hold".

**What it did.** It went to the right place, but took 0.16 to 0.17 of a replay (about 135 ms of 820 ms), as the best of five tries in each of three runs. Without the change it takes 0.03. It's as slow if the replay had gone back before the change.

It's worse with many changes. Replay at the default speeds for 194 million steps, and call `set_speeds(Speeds { seed })` with a new seed before each of the last 6 million. Going back to the last instruction (2:49999999) then takes 0.37 of that replay (1.1 s of 3.0 s). With 7 million such changes, bench's three workloads took 0.32 to 0.44.

An unchanged replay can reach the limit too. One that counts, and then follows pointers through a shuffled million words for its last 3%, took 0.095 to 0.11. That's too close to call a bug by itself.

### For the owner to decide
- **Should a step back be quick when it follows steps forward?** To stop just before each hit of a watchpoint, a caller would repeat `run_until`, `step_back` and `step`. A thousand such rounds took 35 s, or 22 replays (bench's `mostly_private`, 200 million instructions, watching word 0 from 0:25800000). The ticket only limited a thousand steps back "in a row", but NOTES.md and README.md leave those words out.
- **Should a search back be quick when its match is near?** A thousand calls of `search_back` for word 0 in that run took 70 s, or 45 replays, though that word is accessed about every 2,000 steps. Each call is within its limit.
- **Should the 300 MB limit cover changes of speeds?** Both of these gaps are written down. Five changed copies of a replay that had gone back took 669 MB once they'd finished. Ten million changes took 328 MB, on a replay that only went forward.

Two gaps that the owner has settled are as NOTES.md says. Recording a deadlock with no limit was still going when it was stopped. Of 23,214 logs with one bit changed and the CRC mended that started a replay, 2,005 replayed without an error, 834 of them with other interrupts. All 2,005 ended with the recorded machine.

### What else was tried
- 20,000 random programs of all 26 opcodes, with CR LF, tabs, odd comments and constants at their limits. They had 0 to 300 words, limits from 0, and the extremes of the seed, rates, burst, period and filter size.
- For 4,000 of them, every step and the end were compared with a separate assembler and emulator, written from README.md's table (3.4 million steps).
- Each replay made 25 random moves, changes of speeds and questions. After each it was compared with a new replay that only went forward, and each writer with the full trace.
- Each log was also cut short or had a bit flipped, and all of those were refused. The forged logs above were put through random moves and changes, without a panic or a hang.
- The demo prints what README.md says.

## 2027-01-09, at e1e49d2
A second review, of what the first didn't try. One more bug, of speed. No wrong answer, lost data or panic was found. The code hasn't changed, so the first review's bug still stands.

### Bug: going back can take a fifth of a replay whose speeds never change
The first review found a case like this too close to call. This one is twice the limit, and it never calls `set_speeds`.

**Input.** Record this with `instruction_limit: 200_000_000`, on 2^20 words where word i holds `(i * 1664525 + 1013904223) % (1 << 20)`. It counts, and for its last 3% it follows pointers and branches on each one.

      move r2, 24200000
    count:
      add r1, r1, 1
      jump_lt r1, r2, count
      move r3, 0x80000
    walk:
      load r4, r4
      jump_lt r4, r3, walk
      add r5, r5, 1
      jump walk

1. Replay it at `Speeds { longest_burst: 65535 }`, and time `finish()` as one replay.
2. Make the first move back by `step_back()`, which returns 0:50000771, and finish again.
3. Time `run_back_to(Point { core: 0, index: 50_000_771 })`.

**The right answer** is under 0.1 of a replay. NOTES.md says so of any instruction, for 200 million instructions on a million words. README.md says "up to about 0.05".

**What it did.** It went to the right place, but took 0.20 to 0.22 of a replay (about 210 ms of 990 ms), as the best of five tries in each of three runs. At a longest burst of 100, going back to the last instruction took 0.18 to 0.19. At the default of 8 it took at most 0.07, which is within the limit.

It needn't use memory. With 100,000 lines of random arithmetic looping in place of the walk, the slowest move back at a burst of 65535 took 0.11 to 0.12.

### For the owner to decide
- **Should a core have to wait for cores that it shares nothing with?** The ticket's aim is "to see which work had to wait and which only happened to", and the log can't always show that. Record the program below with the default settings on [0]. Cores 2 and 3 never touch memory, and 1:3 is the recording's 22nd step. At the rates [1, 65535, 1, 1], core 1 can't run even its first instruction until both have run all their 2,000,005 and halted. That follows README.md's rule that a stretch waits for all those of a lower order, but a user could take it for a real dependence.

        core r1
        move r2, 2
        jump_ge r1, r2, count
        fetch_add r3, r2, 0
        halt
      count:
        move r2, 1000000
      again:
        add r3, r3, 1
        jump_lt r3, r2, again
        halt

- **Should copies made before the first move back share their checkpoints?** README.md says that they don't, but NOTES.md gives its 300 MB limit without that exception. Five copies were kept while going forward, at 0:1000 to 0:5000 of bench's `mostly_private` (200 million instructions). One `step_back` on each took 1.7 s apiece, and 680 MB in all.
- **Should the checkpoints' memory have a cap?** The limit only covers a million words. On bench's `scattered`, one `step_back` took 553 MB more with 2^22 words, and 873 MB with 2^24.
- **Should a long walk back be quick?** A million calls of `step_back` in a row from the end of `mostly_private` took 46 s, or 29 replays. That's within the limit for each thousand.
- **Should the assembler refuse lines that end in a lone CR?** A comment then swallows the rest without an error. `"move r1, 1 ; one\rmove r2, 2\rhalt\r"` assembles to just its first instruction.

### What else was tried
- Four earlier releases (2342266, a514291, 080130f and 19786ab) each recorded 5,000 random racing programs with interrupts. Today's code replays all those logs, of both versions, in the same order and to the same memory and outcome as they do, and saves them unchanged. Its own logs match the last three's byte for byte. Going forward is as fast as before the last two tickets, within the machine's noise.
- One core ran 4.4 billion instructions in one stretch. Saving, replaying, the three moves back, `writer_for` and a change of speeds were all right past 2^32.
- Sixteen copies of one replay changed speeds and stepped both ways on several threads at once, and took the same steps as they did one at a time.
- An importer whose closures count, print and collect builds, proves and releases. `stet release` passes on the package too.
- Every character below U+11000 in 14 places in a line, and 5 million random strings of tokens, never made the assembler panic.
- On 20 million instructions, each core's share matched its rate, and its interrupts were within about 2% of the periods 1, 2, 10 and 1000. Bench's workloads gave logs of at most 7.1% of their traces, with 1, 16 and 64 banks and longest bursts of 1 and 8.
- On five programs of 200 million instructions, the first move back took at most 1.4 replays, and a search or a question at most 2.5.
