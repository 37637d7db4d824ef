// Users keep their logs. If a change to the hashes, the packing or an instruction stops one of
// these from replaying, it needs a new version of the format.
import codec
import racereplay { Point, Program, RaceLog, Replay, Settings, Speeds, assemble, record }
import ./support/traces { earlier_steps, remaining_steps }

fn saved_program() -> Program {
  code = assemble("""
      core r1
      enable handler
    again:
      load r2, 0
      add r2, r2, r1
      store r2, 0
      jump_eq r1, r0, done
      move r3, 20
      jump_lt r2, r3, again
      trap r2
    done:
      halt
    handler:
      fetch_add r4, r1, 1
      resume
    """)

  Program(code, [3, 5])
}

const version_1_log = """
  5241434501fbcb71306fcc4dbd6db991fab732c82102226c00051220eb2233021628071710c208cc532a0438418f1c06
  09b10420810c031a24409436f51f
  """

const version_2_log = """
  5241434502fbcb71306fcc4dbd1e1768952998ab7b02226c00051220eb2233021628071710c208cc532a0438418f1c06
  09b10420810c031a244057b527b6
  """

fn bytes_of(hex: Str) -> List<u8> {
  codec.from_hex(hex.replace("\n", "")) else panic("the sample is hex")
}

test "a log that an earlier release saved still replays, and is saved again unchanged" {
  saved = bytes_of(each(version_1_log, version_2_log))
  log = RaceLog.from_bytes(saved)
  var replay = Replay(saved_program(), log, Speeds { rates: [1, 30, 2, 9] })
  expect replay.finish() == :faulted(Point { core: 3, index: 38 }, :trap(21))
  expect replay.machine.memory == [21, 26]
  expect log.to_bytes() == saved
}

test "a log that an earlier release saved steps back to its start, and replays the same again" {
  log = RaceLog.from_bytes(bytes_of(each(version_1_log, version_2_log)))
  var replay = Replay(saved_program(), log, Speeds { rates: [1, 30, 2, 9] })
  start = replay.machine
  steps = remaining_steps(edit replay)
  end = replay.machine
  expect earlier_steps(edit replay) == steps and replay.machine == start
  expect remaining_steps(edit replay) == steps and replay.machine == end
}

test "a new log is saved in version 2" {
  settings = Settings { speeds: Speeds { seed: 1 }, interrupt_period: 10 }
  expect codec.hex(record(saved_program(), settings).log.to_bytes())
    == version_2_log.replace("\n", "")
}
