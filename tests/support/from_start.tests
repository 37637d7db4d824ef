// The plain way to check a move in a run that's too long to film, which is to go forward from the
// start.
import racereplay { Point, Replay, Speeds, Step }

// Returns the replay after `end` steps, and the last of those that was wanted.
pub fn forward_to(
  start: Replay,
  changes: Map<Int, Speeds>,
  end: Int,
  wanted: Point,
) -> (Replay, Step?) {
  var replay = copy start, found: Step? = none
  for time in 0..=end {
    if changes.get(time) is some(speeds) { replay.set_speeds(speeds) }
    if time < end and replay.step() is some(step) and is_like(step, wanted) { found = step }
  }

  (replay, found)
}

// Whether a step is on a point's core, and its index is a multiple of the point's.
pub fn is_like(step: Step, wanted: Point) -> Bool {
  step.point.core == wanted.core and step.point.index % wanted.index == 0
}
