// Makes series of short moves in 200 million instructions on a million words. They take so much
// less time than they're allowed that this needn't have a quiet machine.

import racereplay { Point, Replay, Speeds, Step }
import ../bench/main as bench { Workload }
import ./support/checks { check }
import ./support/hits { last_hit, later_hits, next_hit, stop_before_hit }
import ./support/long_runs { long_run }
import ./support/memory { peak, resident_bytes, skip_unmeasured }
import ./support/timing { report, time }

const move_count = 1000
const middle = Point { core: 0, index: 25_800_000 }

fn main() -> u8 {
  (program, recording) = long_run(Workload.mostly_private.source)
  var replay = Replay(program, recording.log)
  replay_time = time(() => { _ = replay.finish() })
  before = resident_bytes() else return skip_unmeasured()

  replay.run_back_to(middle)
  rounds = time(() => {
    hits = List.filled_by(move_count, _ => stop_before_hit(edit replay, 0))
    check(hits[0].point == Point { core: 1, index: 25_807_450 }, "the first hit is right")
    check(hits.last()?.point == Point { core: 3, index: 26_309_700 }, "so is the last")
  })

  _ = replay.finish()
  _ = replay.step_back()
  var found = List<Step>()
  searches = time(() => {
    found = List.filled_by(move_count, _ => last_hit(edit replay, 0))
  })

  check(found[0].point == Point { core: 0, index: 49_999_500 }, "the first match is right")
  check(found.last()?.point == Point { core: 2, index: 49_478_800 }, "so is the last")
  check(found.reversed() == later_hits(edit replay, 0), "they're the run's last accesses")

  replay.run_back_to(middle)
  changed_rounds = time(() => go_there_and_back(edit replay))
  _ = replay.finish()
  check(replay.machine == recording.machine, "it goes on to the recorded end")

  more_bytes = peak() - before
  check(more_bytes < 300_000_000, "all that takes {more_bytes} bytes")

  Console.print("In replays' time:")
  verdicts = [
    report("stopping before each hit", rounds, replay_time, 3.0),
    report("searching back", searches, replay_time, 3.0),
    report("both, with a new seed for each hit", changed_rounds, replay_time, 6.0),
  ]

  if verdicts.has(false) { 1 } else { 0 }
}

// Stops before each hit at a new seed, and then finds them all again.
fn go_there_and_back(edit replay: Replay) {
  hits = List.filled_by(move_count, seed => {
    replay.set_speeds(Speeds { seed })
    hit = next_hit(edit replay, 0)
    if replay.step_back() != hit { panic("that's another step") }
    state = state_of(replay)
    _ = replay.step()
    (hit, state)
  })

  for (hit, state) in reverse hits {
    if last_hit(edit replay, 0) != hit { panic("that's another step") }
    if state_of(replay) != state { panic("that's another machine") }
  }
}

// A thousand whole memories would be too large to keep. The program only uses these words.
fn state_of(replay: Replay) -> (List<racereplay.Core>, List<u32>) {
  (copy replay.machine.cores[..], copy replay.machine.memory[..160])
}
