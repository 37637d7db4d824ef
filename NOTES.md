# Notes

## Open questions
None.

## Rules that must always hold
1. On replay, every load returns its recorded value, every interrupt recurs at the same instruction of the same core, and the end is the recorded one. That's so whatever the speeds, and whenever they're changed.
2. A real conflict is never missed. A false alarm from a filter only makes the log longer.
3. A replay can stop at any instruction, and going back gives exactly the machine that it had there. No mix of stops and moves changes a step, their order or the end.
4. The writer that a replay names is the one in the recorded run, whatever its speeds and wherever it stands.
5. Changing the speeds runs no instruction, and changes nothing in the machine.
6. The log takes far less space than a full trace.
7. A log that's damaged by accident, or is for another program, is refused and never passed off as the recorded run.
8. A program assembles to the same bytes whichever of the three line endings it uses, and an error's line number counts each ending once.

## Other rules
- The first fault on any core ends the whole run. It counts as an instruction, leaves the pc on itself, and is always the last instruction of a replay, whatever changes of speeds follow. A log that goes on after one diverges.
- An interrupt comes just after an instruction, and that instruction's step reports it. None is held pending while interrupts are disabled.
- A `compare_swap` that doesn't match counts as a read. A store counts as a write even if it leaves the value as it was.
- An instruction's writer may be on any core or in a handler, but an atomic instruction is never its own writer.
- New speeds apply at once, even if they're the same as before. Of two changes with no step between them, the second stands. One at the end is accepted, and nothing more runs.
- A replay that has diverged fails every later step, change of speeds and move back, whatever point it's given. One that hasn't yet can go back or change its speeds, even if its log diverges further on. But `writer_for` fails on such a log, even for an earlier instruction, and leaves the replay as it was.
- A `Program` needn't be usable as a `const`, so long as its assembled bytes are.

### Limits on time
These are for 200 million instructions on a million words, whatever speeds were given and however often. A replay's time is this replay's, with its changes.

| What | Limit, in replays |
|-|-|
| The first move back | at most 2 |
| Going back to any instruction, after that | under 0.1 |
| A thousand steps back in a row, after that | under 1 |
| One `search_back` or `writer_for` | at most 3 |
| A series of a thousand short moves | at most 3 |

- A move is short if it covers up to about 100,000 steps. A series may stop just before each hit of a watchpoint, or search back again and again, anywhere in the run and whatever word is watched.
- The limits take every instruction to cost the same. Where they cost more in one part of a run, going back there can take over a tenth of a replay.
- A replay whose speeds are never changed spends no time on changes.

### Limits on memory
These are for the same run. Going back may need more where the memory has more than a million words.

| What | Extra memory |
|-|-|
| A replay that only goes forward | none for going back, and none for changes unless it makes one |
| A replay that goes back | under 300 MB |
| A copy that's made after the first move back | shares that 300 MB |
| A copy that's made before it | its own 300 MB, once it goes back |
| A copy whose speeds are changed | that memory again, for the part that it goes on to run |
| Each change of speeds | 32 bytes on top, and millions of them call for a few more checkpoints |
