// Keeps many checkpoints of a replay that has a long log and a long program, but only one word of
// memory. Neither the log nor the code ever changes, so a checkpoint shouldn't pay for them.

import racereplay { Point, Program, Replay, Settings, Speeds, assemble, record }
import ./support/memory { resident_bytes, skip_unmeasured }

const checkpoint_count = 100

fn main() -> u8 {
  program = Program(assemble("swap r1, r1, 0\n".repeat(200_000) + "jump 0"), [0])
  settings = Settings { speeds: Speeds { longest_burst: 1 }, instruction_limit: 3_000_000 }
  log = record(program, settings).log
  log_bytes = log.to_bytes().size
  var replay = Replay(program, log), checkpoints = List<Replay>()
  before = resident_bytes() else return skip_unmeasured()

  for index in 0..checkpoint_count {
    replay.run_to(Point { core: 0, index: 1000 * index })
    checkpoints.push(copy replay)
  }

  after = resident_bytes() else panic("it could be read before")
  each_bytes = (after - before) / checkpoints.size
  Console.print("the log takes {log_bytes} bytes, and each checkpoint {each_bytes}")
  if each_bytes < log_bytes / 10 { 0 } else { 1 }
}
