// Keeps many copies of a replay that has a long log and a long program, but only one word of
// memory. Neither the log nor the code ever changes, so a copy shouldn't pay for them. Nor should
// it pay for all the changes of speeds that came before it.

import racereplay { Point, Program, Replay, Settings, Speeds, assemble, record }
import ./support/memory { resident, resident_bytes, skip_unmeasured }

const copy_count = 100

fn main() -> u8 {
  program = Program(assemble("swap r1, r1, 0\n".repeat(200_000) + "jump 0"), [0])
  settings = Settings { speeds: Speeds { longest_burst: 1 }, instruction_limit: 3_000_000 }
  log = record(program, settings).log
  log_bytes = log.to_bytes().size
  var replay = Replay(program, log), copies = List<Replay>()
  before = resident_bytes() else return skip_unmeasured()

  for index in 0..copy_count {
    replay.run_to(Point { core: 0, index: 1000 * index })
    copies.push(copy replay)
  }

  each_bytes = (resident() - before) / copies.size
  Console.print("the log takes {log_bytes} bytes, and each copy {each_bytes}")

  before_changes = resident()
  for seed in 0..500_000 { change_and_step(edit replay, seed) }
  changes_bytes = resident() - before_changes
  for seed in 1..=copy_count {
    change_and_step(edit replay, seed)
    copies.push(copy replay)
  }

  // A value is freed after its last use, so the copies have to be used after they're measured.
  more_bytes = resident() - before_changes - changes_bytes
  changed_bytes = more_bytes / copies.count(kept => kept.speeds() != Speeds {})
  Console.print("the changes take {changes_bytes} bytes, and each copy {changed_bytes}")
  if each_bytes < log_bytes / 10 and changed_bytes < changes_bytes / 100 { 0 } else { 1 }
}

fn change_and_step(edit replay: Replay, seed: Int) {
  replay.set_speeds(Speeds { seed })
  _ = replay.step()
}
