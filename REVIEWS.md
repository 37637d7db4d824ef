# Reviews

## 2027-01-09, at 4a76124
One bug, of speed. No wrong answer, lost data or panic was found.

### Bug: after a change of speeds, going back can take well over a tenth of a replay
**Input.** Record this with the default settings on 2^20 words of 0. It runs 200 million instructions.

      move r2, 24999999
    again:
      add r1, r1, 1
      jump_lt r1, r2, again
      halt

1. Replay it at `Speeds { longest_burst: 65535 }` for 194 million steps, call `set_speeds(Speeds { longest_burst: 1 })`, and finish. Time all of that as one replay.
2. Make the first move back by `step_back()`, which returns 0:49999999, and finish again.
3. Time `run_back_to(Point { core: 0, index: 49_999_999 })`.

**The right answer** is under 0.1 of a replay. NOTES.md says that going back to any instruction takes under a tenth of one, and "That holds after a change of speeds too". README.md says about 0.05, and that "the times above still hold".

**What it did.** It went to the right place, but took 0.16 to 0.17 of a replay (about 135 ms of 820 ms), as the best of five tries in each of three runs. Without the change it takes 0.03. It's as slow if the replay had gone back before the change.

It's worse with many changes. Replay at the default speeds for 194 million steps, and call `set_speeds(Speeds { seed })` with a new seed before each of the last 6 million. Going back to the last instruction (2:49999999) then takes 0.37 of that replay (1.1 s of 3.0 s). With 7 million such changes, bench's three workloads took 0.32 to 0.44.

An unchanged replay can reach the limit too. One that counts, and then follows pointers through a shuffled million words for its last 3%, took 0.095 to 0.11. That's too close to call a bug by itself.

### For the owner to decide
- **Should a step back be quick when it follows steps forward?** To stop just before each hit of a watchpoint, a caller would repeat `run_until`, `step_back` and `step`. A thousand such rounds took 35 s, or 22 replays (bench's `mostly_private`, 200 million instructions, watching word 0 from 0:25800000). The ticket only limited a thousand steps back "in a row", but NOTES.md and README.md leave those words out.
- **Should a search back be quick when its match is near?** A thousand calls of `search_back` for word 0 in that run took 70 s, or 45 replays, though that word is accessed about every 2,000 steps. Each call is within its limit.
- **Should the 300 MB limit cover changes of speeds?** Both of these gaps are written down. Five changed copies of a replay that had gone back took 669 MB once they'd finished. Ten million changes took 328 MB, on a replay that only went forward.

Two gaps that the owner has settled are as NOTES.md says. Recording a deadlock with no limit was still going when it was stopped. Of 23,214 logs with one bit changed and the CRC mended that started a replay, 2,005 replayed without an error, 834 of them with other interrupts. All 2,005 ended with the recorded machine.

### What else was tried
- 20,000 random programs of all 26 opcodes, with CR LF, tabs, odd comments and constants at their limits. They had 0 to 300 words, limits from 0, and the extremes of the seed, rates, burst, period and filter size.
- For 4,000 of them, every step and the end were compared with a separate assembler and emulator, written from README.md's table (3.4 million steps).
- Each replay made 25 random moves, changes of speeds and questions. After each it was compared with a new replay that only went forward, and each writer with the full trace.
- Each log was also cut short or had a bit flipped, and all of those were refused. The forged logs above were put through random moves and changes, without a panic or a hang.
- The demo prints what README.md says.
