# Notes

## Open questions
- **Should the cores reorder their loads and stores?** The spec names no memory model. They don't: each instruction is atomic and a store is seen by every core at once. A bug that needs a store buffer can't happen here.
- **May a program change its own code?** It can't. Code is kept apart from the shared memory, so fetching an instruction never conflicts with a store.
- **What does "any instruction" mean, when cores interleave differently on each replay?** An instruction is named by its core, and by how many that core ran before it. That core, and whatever the instruction is about to read, are as they were when recorded. Other cores may be ahead or behind in work that doesn't conflict with it.
- **Can a log come from someone who'd tamper with it?** It's assumed not, so rule 6 rests on a CRC-32. If a log is changed and its CRC is mended, a replay can stop in a wrong run and only diverge later. If the change moves an interrupt and leaves the same loads and final state, it never diverges. A signature would close both gaps, and needs a key and a new format. Until then, a caller can close the first by finishing a copy of the replay before studying it.
- **Should `record` have an instruction limit by default?** It has none, since any number would cut some real run short. So a program that deadlocks is recorded forever, and if it spins on `swap`, its log grows by about 15 MB a second. The alternative is to make the caller always give a limit, or `none`.

## Rules that must always hold
1. On replay, every load returns the value that it returned during recording, whatever the speeds.
2. A real conflict is never missed. A false alarm from a filter only makes the log longer.
3. Every interrupt recurs at the same instruction of the same core.
4. A replay can stop at any instruction, and stopping doesn't change what happens next.
5. The log takes far less space than a full trace.
6. A log that's damaged, or is for another program, is refused and never passed off as the recorded run.

## Other rules
- The first fault on any core ends the whole run. It counts as an instruction, leaves the pc on itself, and is always the last instruction of a replay. A log that goes on after one diverges.
- An interrupt comes just after an instruction, and that instruction's step reports it. None is held pending while interrupts are disabled.
- A `compare_swap` that doesn't match counts as a read. A store counts as a write even if it leaves the value as it was.
- A replay only goes forward. `run_to` refuses a point that has passed or isn't in the log, and then leaves the replay where it was.
- A replay that has diverged fails every later step.
- Logs are saved in version 2 of the format. One of version 1 is still read and replayed, and stays version 1 if it's saved again.
