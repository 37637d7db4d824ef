// Times moves against a whole replay, since that's what the limits in NOTES.md are measured in.

import racereplay { Point, Replay }

pub fn time<E>(work: fn() fails E) -> Duration fails E {
  start = Clock.monotonic()
  work()
  Clock.monotonic() - start
}

// The longest that a copy of a replay takes to go back to one of some points. Each time is the best
// of up to three, since one that's slow by chance would otherwise stand.
pub fn slowest_return(replay: Replay, points: [Point]) -> Duration {
  var slowest = 0s
  for point in points {
    var best = time_return(copy replay, point)
    for _ in 0..2 {
      if best > slowest { best = min(best, time_return(copy replay, point)) }
    }

    slowest = max(slowest, best)
  }

  slowest
}

fn time_return(take replay: Replay, point: Point) -> Duration {
  taken = time(() => replay.run_back_to(point))
  if replay.next_point() != point { panic("it stopped somewhere else") }
  taken
}

// Prints how many replays something took, and returns whether that's under the limit.
pub fn report(what: Str, taken: Duration, replay_time: Duration, limit: F64) -> Bool {
  replays = taken.float_seconds() / replay_time.float_seconds()
  Console.print("  {what}: {replays.to_fixed(3)}, of {limit} allowed")
  replays < limit
}
