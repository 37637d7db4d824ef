// Times moves against a whole replay, since that's what the limits in NOTES.md are measured in.

import racereplay { Point, Replay }

pub fn time<E>(work: fn() fails E) -> Duration fails E {
  start = Clock.monotonic()
  work()
  Clock.monotonic() - start
}

// How long a move takes on a copy of a replay. It's the best of three tries, since one that's slow
// by chance would otherwise stand. It stops early once a try is quick enough.
pub fn best_time<E>(
  replay: Replay,
  move: fn(edit Replay) fails E,
  enough: Duration = 0s,
) -> Duration fails E {
  var times = List<Duration>()
  while times.size < 3 and times.all(taken => taken > enough) {
    var moved = copy replay
    times.push(time(() => move(edit moved)))
  }

  times.min() else panic("it tried at least once")
}

// The longest that a copy of a replay takes to go back to one of some points, or the slowest so
// far if that's longer.
pub fn slowest_return(replay: Replay, points: [Point], so_far: Duration = 0s) -> Duration {
  var slowest = so_far
  for point in points {
    slowest = max(slowest, best_time(replay, moved => go_back_to(edit moved, point), slowest))
  }

  slowest
}

fn go_back_to(edit replay: Replay, point: Point) {
  replay.run_back_to(point)
  if replay.next_point() != point { panic("it stopped somewhere else") }
}

// Prints how many replays something took, and returns whether that's under the limit.
pub fn report(what: Str, taken: Duration, replay_time: Duration, limit: F64) -> Bool {
  replays = taken.float_seconds() / replay_time.float_seconds()
  Console.print("  {what}: {replays.to_fixed(3)}, of {limit} allowed")
  replays < limit
}
