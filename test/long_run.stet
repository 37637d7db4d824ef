// Works backwards through 200 million instructions on a million words, and measures the memory that
// it takes. slow/going_back.stet measures the time.

import racereplay { Point, Program, Replay, Settings, Speeds, assemble, record }
import ../bench/main as bench { Workload }
import ./support/checks { check }
import ./support/long_runs { step_count, word_count }
import ./support/memory { peak, resident, resident_bytes, skip_unmeasured }

const memory_bytes = 4 * word_count

fn main() -> u8 {
  program = Program(assemble(Workload.scattered.source), List.filled_by(word_count, i => u32(i)))
  recording = record(program, Settings { instruction_limit: step_count })
  at_first = resident_bytes() else return skip_unmeasured()

  // Each of these has one memory, and shares the program's starting one.
  var replays = List.filled_by(10, seed => Replay(program, recording.log, Speeds { seed }))
  new_bytes = (resident() - at_first) / replays.size
  check(new_bytes < memory_bytes * 3 / 2, "a new replay takes {new_bytes} bytes")

  before = resident()
  var replay = copy replays[0]
  middle = Point { core: 1, index: 3_000_000 }
  replay.run_to(middle)
  stopped = replay.machine
  _ = replay.finish()
  forward_bytes = resident() - before
  check(forward_bytes < memory_bytes * 3, "going forward takes {forward_bytes} bytes")

  for _ in 0..1000 { _ = replay.step_back() }
  replay.run_back_to(middle)
  check(replay.machine == stopped, "it goes back to the machine that it had")

  load = replay.search_back(step => step.access?.loaded is not none) else panic("it has loads")

  // A word that nothing has stored to still holds its own address.
  expected = replay.writer_for(load.point)?.access?.stored else load.access?.address
  check(load.access?.loaded == expected, "a load has the value that its writer stored")

  // Copies share its history, so they cost no more than the new replays that they replace. Those
  // whose speeds change still share the part that's behind them.
  for seed, edit other in replays {
    other = copy replay
    if seed % 2 == 1 { other.set_speeds(Speeds { seed }) }
    _ = other.step_back()
  }

  with_copies = peak() - before
  check(with_copies < 300_000_000, "going back, with its copies, takes {with_copies} bytes")

  // So do copies that are kept on the way forward, wherever each steps back.
  before_kept = resident()
  var kept = List.filled_by(5, part => {
    replay.run_to(Point { core: 1, index: (part + 1) * 8_000_000 })
    copy replay
  })

  for edit other in kept { _ = other.step_back() }
  kept_bytes = (resident() - before_kept) / kept.size
  check(kept_bytes < memory_bytes * 3, "a copy that steps back by itself takes {kept_bytes} bytes")
  replay.run_back_to(middle)

  // This replaces nearly all of its checkpoints, while the copies keep the old ones.
  before_change = resident()
  var changed = copy replay
  changed.set_speeds(Speeds { seed: 1, rates: [1, 1, 9, 1] })
  _ = changed.finish()
  check(changed.machine == recording.machine, "new speeds lead to the recorded end")

  _ = replay.finish()
  check(replay.machine == recording.machine, "it goes on to the recorded end")

  // A value is freed after its last use, so the copies have to be used after they're measured.
  changed_bytes = peak() - before_change
  check(
    changed_bytes < 200_000_000,
    "beside {replays.size + kept.size} others, a changed copy takes {changed_bytes} bytes",
  )
  0
}
