// Times each move back on 200 million instructions and a million words, and fails if one is slower
// than NOTES.md allows. Run it on a quiet machine:
//
//   stet build slow/going_back.stet -o tmp/going_back && tmp/going_back

import racereplay { Point, RaceLog, Replay, Speeds }
import ../bench/main as bench { Workload }
import ../test/support/hits { is_hit }
import ../test/support/long_runs { long_run, word_count }
import ../test/support/timing { best_time, report, slowest_return }

// Nearly all of this is as quick as a replay gets. Its last few percent are as slow, since almost
// every instruction is a stretch of its own.
const slow_ending = """
    move r1, 47500000
  quick:
    add r2, r2, 2
    jump_lt r2, r1, quick
  slow:
    swap r3, r2, 0
    swap r3, r2, 0
    swap r3, r2, 0
    swap r3, r2, 0
    jump slow
  """

fn main() -> u8 {
  var verdicts = Workload.all.map(workload => is_quick(workload.name, workload.source, 8))
  verdicts.push(is_quick("slow_ending", slow_ending, 1000))
  if verdicts.has(false) { 1 } else { 0 }
}

fn is_quick(name: Str, source: Str, longest_burst: Int) -> Bool {
  (program, recording) = long_run(source, Speeds { longest_burst: 1 })
  log = recording.log
  start = Replay(program, log, Speeds { seed: 1, longest_burst: u16(longest_burst) })
  replay_time = best_time(start, replay => { _ = replay.finish() })
  Console.print("{name} replays in {replay_time.ms()} ms. In replays' time:")

  var end = copy start
  _ = end.finish()
  first_move = best_time(end, replay => { _ = replay.step_back() })
  first_search = best_time(end, replay => search_it_all(edit replay))

  var changed = copy end
  changed.set_speeds(Speeds {})
  changed_search = best_time(changed, replay => search_it_all(edit replay))

  // Half of the thousand are prepared by these, and the rest have to be.
  var walker = copy end
  step_back(edit walker, 501)
  thousand_steps = best_time(walker, replay => step_back(edit replay, 1000))
  step_back(edit walker, 1000)
  slowest = walk_to_start(edit walker, log)

  // This is at the start, so it drops all the other checkpoints.
  walker.set_speeds(Speeds { ..walker.speeds(), seed: 2 })
  _ = walker.finish()
  slowest_after_change = walk_to_start(edit walker, log)

  last = end.search_back(step => step.access is not none) else panic("each workload uses memory")
  question = best_time(start, replay => { _ = replay.writer_for(last.point) })

  [
    report("the first move back", first_move, replay_time, 2.0),
    report("a thousand steps back in a row", thousand_steps, replay_time, 1.0),
    report("the slowest of 400 returns", slowest, replay_time, 0.1),
    report("the same, after a change of speeds", slowest_after_change, replay_time, 0.1),
    report("a search of it all, as the first move", first_search, replay_time, 3.0),
    report("the same, after a change of speeds", changed_search, replay_time, 3.0),
    report("a question about the last access", question, replay_time, 3.0),
  ].all(is_in_time => is_in_time)
}

// No step can access a word that's outside the memory.
fn search_it_all(edit replay: Replay) { _ = replay.search_back(step => is_hit(step, word_count)) }

fn step_back(edit replay: Replay, count: Size) {
  for _ in 0..count { _ = replay.step_back() }
}

// Goes back from the end in 400 moves, and returns the time of the slowest. Each starts where the
// last one stopped, so unlike a return from the end, it's near enough to use the trail.
fn walk_to_start(edit replay: Replay, log: RaceLog) -> Duration {
  var slowest = 0s
  for part in reverse 0..400 {
    point = Point { core: 0, index: log.instruction_count(0) * part / 400 }
    slowest = slowest_return(replay, [point], so_far: slowest)
    replay.run_back_to(point)
  }

  slowest
}
