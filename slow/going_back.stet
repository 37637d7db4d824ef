// Times each move back on 200 million instructions and a million words, and fails if one is slower
// than NOTES.md allows. Run it on a quiet machine:
//
//   stet build slow/going_back.stet -o tmp/going_back && tmp/going_back

import racereplay { Point, RaceLog, Replay, Speeds }
import ../bench/main as bench { Workload }
import ../test/support/hits { is_hit }
import ../test/support/long_runs { long_run, word_count }
import ../test/support/timing { report, time }

// Nearly all of this is as quick as a replay gets. Its last few percent are as slow, since almost
// every instruction is a stretch of its own.
const slow_ending = """
    move r1, 47500000
  quick:
    add r2, r2, 2
    jump_lt r2, r1, quick
  slow:
    swap r3, r2, 0
    swap r3, r2, 0
    swap r3, r2, 0
    swap r3, r2, 0
    jump slow
  """

fn main() -> u8 {
  var verdicts = Workload.all.map(workload => is_quick(workload.name, workload.source, 8))
  verdicts.push(is_quick("slow_ending", slow_ending, 1000))
  if verdicts.has(false) { 1 } else { 0 }
}

fn is_quick(name: Str, source: Str, longest_burst: Int) -> Bool {
  (program, recording) = long_run(source, Speeds { longest_burst: 1 })
  log = recording.log
  start = Replay(program, log, Speeds { seed: 1, longest_burst: u16(longest_burst) })
  var end = copy start
  replay_time = time(() => { _ = end.finish() })
  Console.print("{name} replays in {replay_time.ms()} ms. In replays' time:")

  var replay = copy end
  first_move = time(() => { _ = replay.step_back() })

  // Half of these were prepared by the first, and the rest have to be.
  for _ in 0..500 { _ = replay.step_back() }
  thousand_steps = time(() => {
    for _ in 0..1000 { _ = replay.step_back() }
  })

  slowest = slowest_return(edit replay, log)

  // This is at the start, so it drops all the other checkpoints.
  replay.set_speeds(Speeds { ..replay.speeds(), seed: 2 })
  _ = replay.finish()
  slowest_after_change = slowest_return(edit replay, log)

  var changed = copy end
  changed.set_speeds(Speeds {})
  changed_search = time(() => { _ = changed.search_back(step => is_hit(step, word_count)) })

  first_search = time(() => { _ = end.search_back(step => is_hit(step, word_count)) })
  last = end.search_back(step => step.access is not none) else panic("each workload uses memory")
  question = time(() => { _ = start.writer_for(last.point) })

  [
    report("the first move back", first_move, replay_time, 2.0),
    report("a thousand steps back in a row", thousand_steps, replay_time, 1.0),
    report("the slowest of 400 returns", slowest, replay_time, 0.1),
    report("the same, after a change of speeds", slowest_after_change, replay_time, 0.1),
    report("a search of it all, as the first move", first_search, replay_time, 3.0),
    report("the same, after a change of speeds", changed_search, replay_time, 3.0),
    report("a question about the last access", question, replay_time, 3.0),
  ].all(is_in_time => is_in_time)
}

// Goes back from the end to the start, in 400 moves.
fn slowest_return(edit replay: Replay, log: RaceLog) -> Duration {
  var slowest = 0s
  for part in reverse 0..400 {
    point = Point { core: 0, index: log.instruction_count(0) * part / 400 }
    slowest = max(slowest, time(() => replay.run_back_to(point)))
  }

  slowest
}
