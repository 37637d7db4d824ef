// Goes back in 200 million instructions whose last 3% are slow, because of changes of speeds. Each
// time is the best of several, so that this needn't have a quiet machine.

import racereplay { Point, Replay, Speeds }
import ./support/checks { check }
import ./support/long_runs { long_run }
import ./support/timing { report, slowest_return, time }

// The last core halts just at the limit of 200 million.
const counting = """
    move r2, 24999999
  again:
    add r1, r1, 1
    jump_lt r1, r2, again
    halt
  """

fn main() -> u8 {
  (program, recording) = long_run(counting)

  var changed_once = Replay(program, recording.log, Speeds { longest_burst: 65535 })
  once_time = time(() => {
    for _ in 0..194_000_000 { _ = changed_once.step() }
    changed_once.set_speeds(Speeds { longest_burst: 1 })
    _ = changed_once.finish()
  })

  Console.print("After one change to shorter bursts, in replays' time:")
  is_quick_once = is_quick(changed_once, once_time, Point { core: 0, index: 49_999_999 })

  var changed_often = Replay(program, recording.log)
  often_time = time(() => {
    for _ in 0..194_000_000 { _ = changed_often.step() }
    for seed in 0..6_000_000 {
      changed_often.set_speeds(Speeds { seed })
      _ = changed_often.step()
    }
  })

  Console.print("After six million changes:")
  is_quick_often = is_quick(changed_often, often_time, Point { core: 2, index: 49_999_999 })
  if is_quick_once and is_quick_often { 0 } else { 1 }
}

fn is_quick(take replay: Replay, replay_time: Duration, last: Point) -> Bool {
  check(replay.step_back()?.point == last, "  the last step is right")
  _ = replay.finish()
  to_last = slowest_return(replay, [last])

  // These are too far back for the trail that the step back left.
  earlier = List.filled_by(10, part => Point { ..last, index: last.index - (part + 1) * 100_000 })
  slowest = slowest_return(replay, earlier)

  [
    report("going back to it", to_last, replay_time, 0.1),
    report("the slowest return to the slow part", slowest, replay_time, 0.1),
  ].all(is_in_time => is_in_time)
}
