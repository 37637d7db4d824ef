# Notes

## Open questions
- **Does a `Program` have to be usable as a `const`?** It no longer is. To go back, a replay needs the starting memory, and one that only goes forward mustn't grow. So it shares that memory with its program, and Stet allows nothing shared in a constant. The assembled bytes can still be one. The alternative is a second copy of the memory for each `Replay(…)`.

## Rules that must always hold
1. On replay, every load returns the value that it returned during recording, whatever the speeds.
2. A real conflict is never missed. A false alarm from a filter only makes the log longer.
3. Every interrupt recurs at the same instruction of the same core.
4. A replay can stop at any instruction, and stopping doesn't change what happens next.
5. The log takes far less space than a full trace.
6. A log that's damaged by accident, or is for another program, is refused and never passed off as the recorded run.
7. Going back gives exactly the machine that this replay had there. No mix of moves changes a step, their order or the end.
8. The writer that a replay names is the one in the recorded run, whatever its speeds and wherever it stands.

## Other rules
- Cores don't reorder their loads and stores. Each instruction is atomic, and every core sees a store at once.
- Code can't change itself, since it's kept apart from the shared memory.
- An instruction is named by its core, and by how many that core ran before it. When a replay stops there, that core and whatever the instruction is about to read are as they were when recorded. Other cores may be ahead or behind in work that doesn't conflict with it.
- Logs are guarded against accidents, and not forgery. If one is changed and its CRC is mended, a replay can stop in a wrong run and only diverge later, or never notice an interrupt that was moved.
- The instruction limit is optional. Without one, a program that deadlocks is recorded forever.
- The first fault on any core ends the whole run. It counts as an instruction, leaves the pc on itself, and is always the last instruction of a replay. A log that goes on after one diverges.
- An interrupt comes just after an instruction, and that instruction's step reports it. None is held pending while interrupts are disabled.
- A `compare_swap` that doesn't match counts as a read. A store counts as a write even if it leaves the value as it was.
- `run_to` refuses a point that has passed or isn't in the log, and `run_back_to` one that hasn't run yet or isn't in the log. A refusal leaves the replay where it was.
- The moves back work at the end too, even after a fault. Undoing a step undoes its interrupt, halt or fault.
- A search back only asks its test about steps that have run, but maybe more than once and in any order.
- A replay that has diverged fails every later step and every move back, whatever point it's given. One that hasn't yet can go back, even if its log diverges further on.
- An instruction's writer is the last step before it that stored to its word, on any core or in a handler. An atomic instruction is never its own writer.
- Asking for a writer checks the whole log, so it fails on any log that diverges, even after that instruction. The replay that was asked is left as it was.
- For 200 million instructions on a million words, the first move back takes at most two replays' time. After it, going back to any instruction takes under a tenth of one, and a thousand steps back under one. A search or a question takes at most three. All this needs under 300 MB more, and a replay that only goes forward pays for none of it.
- Logs are saved in version 2 of the format. One of version 1 is still read and replayed, and stays version 1 if it's saved again.
