// Going back takes under a tenth of a replay, whatever speeds it was given and however often. This
// draws the changes, in 200 million instructions on a million words. Run it on a quiet machine:
//
//   stet build slow/any_speeds.stet -o tmp/any_speeds && tmp/any_speeds

import racereplay { BurstLength, Point, Program, RaceLog, Replay, Speeds }
import random
import ../bench/main as bench { Workload }
import ../test/support/long_runs { long_run, step_count }
import ../test/support/timing { report, slowest_return, time }

const bursts: [BurstLength; 5] = [1, 2, 8, 65535, 65535]

// Some steps at one longest burst, with a new seed after each gap.
type Phase { length: Int, longest_burst: BurstLength, gap: Int }

// What a replay has done before it's given its changes.
type Past = nothing | stepped_back | slow_run_and_return

fn main() -> u8 {
  (program, recording) = long_run(Workload.mostly_private.source)
  log = recording.log
  var rng = random.new(0), verdicts = List<Bool>()
  for _ in 0..6 {
    phases = draw_phases(edit rng)
    var fresh = Replay(program, log)
    replay_time = time(() => { _ = run_through(edit fresh, phases) })
    shown = phases.map(phase => "{phase.length} at {phase.longest_burst}, new every {phase.gap}")
    Console.print("{shown.join("; ")}. The slowest return, in replays' time, after")
    for past in Past.all {
      var replay = replay_after(program, log, past)
      points = run_through(edit replay, phases)
      _ = replay.step_back()
      _ = replay.finish()
      verdicts.push(report(past.name, slowest_return(replay, points), replay_time, 0.1))
      _ = Stdout.flush()
    }
  }

  if verdicts.has(false) { 1 } else { 0 }
}

// One phase is nearly all of the run, so that a short one can be far slower than the average.
fn draw_phases(edit rng: random.Rng) -> List<Phase> {
  var phases = List.filled_by(rng.between(1, 3), _ => Phase {
    length: rng.between(1_000_000, 8_000_000),
    longest_burst: bursts[rng.below(bursts.size)],
    gap: [1, 10, 1000, step_count][rng.below(4)],
  })

  length = step_count - phases.sum(phase => phase.length)
  longest_burst = bursts[rng.below(bursts.size)]
  phases.insert(rng.below(phases.size + 1), Phase { length, longest_burst, gap: step_count })
  phases
}

// A replay that stands at the start.
fn replay_after(program: Program, log: RaceLog, past: Past) -> Replay {
  var replay = Replay(program, copy log, Speeds { longest_burst: 1 })
  if past is :nothing { return replay }
  first = replay.step() else panic("the run is longer")
  if past is :slow_run_and_return { _ = replay.finish() }
  replay.run_back_to(first.point)
  replay
}

// Returns ten points from each phase.
fn run_through(edit replay: Replay, phases: [Phase]) -> List<Point> {
  var points = List<Point>()
  for phase in phases {
    var done = 0, next_change = 0, next_point = 0
    while done < phase.length {
      if done == next_change {
        replay.set_speeds(Speeds { seed: done, longest_burst: phase.longest_burst })
        next_change += phase.gap
      }

      if done == next_point {
        points.push(replay.next_point() else panic("the run is longer"))
        next_point += phase.length / 10
      }

      end = min(min(next_change, next_point), phase.length)
      for _ in done..end { _ = replay.step() }
      done = end
    }
  }

  points
}
