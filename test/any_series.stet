// Any thousand short moves take under three replays: of any kind, from anywhere in the run, and
// whatever word they follow. This draws the places, in 200 million instructions on a million words.

import racereplay { Point, Replay, Speeds }
import random
import ./support/hits { last_hit, next_hit, stop_before_hit }
import ./support/long_runs { long_run }
import ./support/timing { report, time }

const move_count = 1000
const limit = 3

// Each core counts, and stores to a word of its own that's named by the count's lowest set bit. So
// core 0 stores to word 4 about every 64 steps, to word 8 half as often, and so on.
const ruler = """
    core r1
  again:
    add r2, r2, 1
    sub r3, r0, r2
    bit_and r3, r3, r2
    shift_left r3, r3, 2
    add r3, r3, r1
    bit_and r3, r3, 0xfffff
    store r2, r3
    jump again
  """

// What's done a thousand times over.
type Round =
  | stop_before_hit
  | return_to_hit
  | change_and_stop
  | search
  | search_and_step_back
  | search_and_change
  | look_either_way
  | return_a_little

fn main() -> u8 {
  (program, recording) = long_run(ruler)
  var end = Replay(program, recording.log), rng = random.new(0), verdicts = List<Bool>()
  replay_time = time(() => { _ = end.finish() })
  _ = end.step_back()

  Console.print("In replays' time:")
  for round in Round.all {
    for address in [4, 256, 2048] {
      var replay = copy end
      index = rng.between(10_000_000, 40_000_000)
      replay.run_back_to(Point { core: 0, index })
      taken = time_series(edit replay, round, address, replay_time * limit)
      what = "{round.name}, for word {address} from 0:{index}"
      verdicts.push(report(what, taken, replay_time, F64(limit)))
    }
  }

  if verdicts.has(false) { 1 } else { 0 }
}

// Gives up once it has taken too long.
fn time_series(edit replay: Replay, round: Round, address: Int, allowed: Duration) -> Duration {
  var taken = 0s
  for seed in 0..move_count {
    taken += time(() => play(edit replay, round, address, seed))
    if taken > allowed { break }
  }

  taken
}

fn play(edit replay: Replay, round: Round, address: Int, seed: Int) {
  match round {
    :stop_before_hit | :change_and_stop => {
      if round is :change_and_stop { replay.set_speeds(Speeds { seed }) }
      _ = stop_before_hit(edit replay, address)
    }
    :return_to_hit => {
      hit = next_hit(edit replay, address)
      replay.run_back_to(hit.point)
      if replay.step() != hit { panic("that's another step") }
    }
    :search => _ = last_hit(edit replay, address)
    :search_and_step_back => {
      _ = last_hit(edit replay, address)
      _ = replay.step_back()
    }
    :search_and_change => {
      _ = last_hit(edit replay, address)
      replay.set_speeds(Speeds { seed })
      hit = next_hit(edit replay, address)
      if last_hit(edit replay, address) != hit { panic("that's another step") }
    }
    :look_either_way => {
      hit = last_hit(edit replay, address)
      if next_hit(edit replay, address) != hit { panic("that's another step") }
      _ = next_hit(edit replay, address)
      _ = replay.step_back()
    }
    :return_a_little => {
      replay.run_back_to(Point { core: 0, index: replay.machine.cores[0].executed - address })
    }
  }
}
