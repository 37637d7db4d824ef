# Notes

## Open questions
None.

## Rules that must always hold
1. On replay, every load returns the value that it returned during recording, and the end is the recorded one, whatever the speeds and whenever they're changed.
2. A real conflict is never missed. A false alarm from a filter only makes the log longer.
3. Every interrupt recurs at the same instruction of the same core, whatever the speeds.
4. A replay can stop at any instruction, and stopping doesn't change what happens next.
5. The log takes far less space than a full trace.
6. A log that's damaged by accident, or is for another program, is refused and never passed off as the recorded run.
7. Going back gives exactly the machine that this replay had there. No mix of moves changes a step, their order or the end.
8. The writer that a replay names is the one in the recorded run, whatever its speeds and wherever it stands.
9. Changing the speeds runs no instruction, and changes nothing in the machine.
10. A program assembles to the same bytes whichever of the three line endings it uses, and an error's line number counts each ending once.

## Other rules
- Cores don't reorder their loads and stores. Each instruction is atomic, and every core sees a store at once.
- Code can't change itself, since it's kept apart from the shared memory.
- A core may wait for cores that it shares nothing with, since a stretch waits for all those of a lower order.
- An instruction is named by its core, and by how many that core ran before it. When a replay stops there, that core and whatever the instruction is about to read are as they were when recorded. Other cores may be ahead or behind in work that doesn't conflict with it.
- Logs are guarded against accidents, and not forgery. If one is changed and its CRC is mended, a replay can stop in a wrong run and only diverge later, or never notice an interrupt that was moved.
- A `Program` needn't be usable as a `const`, so long as its assembled bytes are.
- The instruction limit is optional. Without one, a program that deadlocks is recorded forever.
- The first fault on any core ends the whole run. It counts as an instruction, leaves the pc on itself, and is always the last instruction of a replay. A log that goes on after one diverges.
- An interrupt comes just after an instruction, and that instruction's step reports it. None is held pending while interrupts are disabled.
- A `compare_swap` that doesn't match counts as a read. A store counts as a write even if it leaves the value as it was.
- `run_to` refuses a point that has passed or isn't in the log, and `run_back_to` one that hasn't run yet or isn't in the log. A refusal leaves the replay where it was.
- The moves back work at the end too, even after a fault. Undoing a step undoes its interrupt, halt or fault.
- A search back only asks its test about steps that have run, but maybe more than once and in any order.
- New speeds apply at once, even if they're the same as before: the rest of the burst is dropped, and the next core is picked afresh. The order that follows depends only on them and on how far each core has run, and a core still waits wherever the log says.
- Of two changes of speeds with no step between them, the second stands. One at the end is accepted, and nothing more runs.
- A change of speeds stays at its place in the run, and going back doesn't undo it. A replay that goes back past it has the earlier speeds, and makes the change again when it gets there. A new change drops any that lay ahead.
- A copy takes its original's speeds and changes. After that, changing one leaves the other alone.
- A replay that has diverged fails every later step, change of speeds and move back, whatever point it's given. One that hasn't yet can go back or change its speeds, even if its log diverges further on. No change lets it run on after a fault.
- An instruction's writer is the last step before it that stored to its word, on any core or in a handler. An atomic instruction is never its own writer.
- Asking for a writer checks the whole log, so it fails on any log that diverges, even after that instruction. The replay that was asked is left as it was.
- For 200 million instructions on a million words, the first move back takes at most two replays' time. After it, going back to any instruction takes under a tenth of one, and a thousand steps back in a row under one. A search or a question takes at most three. So does a series of a thousand short moves, anywhere in the run and whatever word is watched: stopping just before each hit of a watchpoint, or searching back again and again. A move is short if it covers up to about 100,000 steps. That holds whatever speeds were given and however often, where a replay's time means this replay's, with its changes.
- Those limits take every instruction to cost the same. Where the instructions themselves cost more in one part of a run, going back there takes longer, and can take over a tenth of a replay.
- All that needs under 300 MB more for each replay, and one that only goes forward pays for none of it. Copies that are made after a replay's first move back share that memory, and each earlier copy needs its own. Changes of speeds are extra: each takes 32 bytes, millions of them call for a few more checkpoints, and a changed copy needs that memory again for the part that it goes on to run. Going back may need more where the memory has more than a million words.
- A replay whose speeds are never changed is as fast as if they couldn't be, and keeps no list of changes.
- Logs are saved in version 2 of the format. One of version 1 is still read and replayed, and stays version 1 if it's saved again.
