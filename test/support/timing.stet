// Times moves against a whole replay, since that's what the limits in NOTES.md are measured in.

pub fn time<E>(work: fn() fails E) -> Duration fails E {
  start = Clock.monotonic()
  work()
  Clock.monotonic() - start
}

// Prints how many replays something took, and returns whether that's under the limit.
pub fn report(what: Str, taken: Duration, replay_time: Duration, limit: F64) -> Bool {
  replays = taken.float_seconds() / replay_time.float_seconds()
  Console.print("  {what}: {replays.to_fixed(3)}, of {limit} allowed")
  replays < limit
}
