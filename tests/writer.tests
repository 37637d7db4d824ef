import racereplay {
  Access, BadQuestion, Diverged, Period, Point, Program, Replay, Settings, Speeds, Step, record,
}
import ./support/programs {
  MildSpeeds, bank_replay, each_uneven_speeds, handover, handover_log, program, racy_counter,
  random_program,
}
import ./support/traces { full_trace, with_wrong_hash }

// The writer's instruction and the value that it stored, as in "2:4214 stored 2850".
fn answer(replay: Replay, core: Int, index: Int) -> Text {
  writer = replay.writer_for(Point { core, index }) else return "nothing"
  "{writer.point.core}:{writer.point.index} stored {writer.access?.stored else panic("no store")}"
}

test "the demo's writers are the same at the start, at the end and after a change of speeds" {
  var replay = bank_replay(each_uneven_speeds())
  if each(false, true) {
    replay.run_to(Point { core: 2, index: 4000 })
    replay.set_speeds(Speeds { rates: [1, 1, 65535, 1] })
  }

  if each(false, true) { _ = replay.finish() }
  before = copy replay

  expect answer(replay, 2, 4219) == "2:4214 stored 2850"
  expect answer(replay, 2, 4214) == "3:4620 stored 2950"
  expect answer(replay, 2, 4212) == "1:3816 stored 1800"
  expect answer(replay, 3, 4618) == "1:3816 stored 1800"
  expect answer(replay, 0, 3414) == "nothing"
  expect answer(replay, 2, 4220) fails BadQuestion.no_access
  expect answer(replay, 2, 4223) fails BadQuestion.not_in_log
  expect replay.machine == before.machine and replay.next_point() == before.next_point()
}

test "a store that changes nothing counts, and a compare_swap that doesn't match doesn't" (
  before: MildSpeeds,
  after: Speeds,
) {
  log = handover_log(before)
  replay = Replay(handover(), log, after)
  last = log.instruction_count(1) - 1
  expect answer(replay, 0, 3) == "nothing"
  expect answer(replay, 0, 4) == "0:3 stored 5"
  expect answer(replay, 0, 5) == "0:4 stored 5"
  expect answer(replay, 1, last - 1) == "0:4 stored 5"
  expect answer(replay, 1, last) fails BadQuestion.no_access
}

test "a compare_swap into r0 matches a word of 0, and only the first one stores" (speeds: Speeds) {
  code = program("move r2, 7\ncompare_swap r0, r2, 0\nhalt", 1)
  recording = record(code)
  expect recording.machine.memory == [7]
  expect recording.machine.cores.all(core => core.registers[0] == 0)

  replay = Replay(code, recording.log, speeds)
  expect answer(replay, 2, 1) == "nothing"
  for core in [0, 1, 3] { expect answer(replay, core, 1) == "2:1 stored 7" }
}

// The plain way to find a writer: look back through the full trace of the recording.
fn expect_recorded_writers(code: Program, settings: Settings, speeds: Speeds) {
  (recording, recorded) = full_trace(code, settings)
  var replay = Replay(code, recording.log, speeds)
  for time, step in recorded {
    if step.access is some(access) {
      expect replay.writer_for(step.point)
        == recorded[..time].last_where(earlier => is_store_to(earlier, access))
    } else {
      expect replay.writer_for(step.point) fails BadQuestion.no_access
    }

    _ = replay.step()
  }
}

fn is_store_to(step: Step, access: Access) -> Bool {
  step.access?.address == access.address and step.access?.stored is not none
}

test "any instruction's writer is the one in the full trace" (
  seed: Int,
  before: Speeds,
  after: Speeds,
  interrupt_period: Period?,
) {
  settings = Settings { speeds: before, interrupt_period, instruction_limit: 100 }
  expect_recorded_writers(random_program(seed), settings, after)
}

test "writers are right in closely interleaved runs, with handlers that store" {
  seed = each(0..12)
  settings = Settings {
    speeds: Speeds { seed, longest_burst: 2 },
    interrupt_period: 8,
    instruction_limit: 200,
  }

  expect_recorded_writers(random_program(seed), settings, Speeds { rates: [1, 500, 1, 30] })
}

test "a question fails if the log diverges, even later, and the replay is left as it was" {
  var replay = Replay(racy_counter(), with_wrong_hash(record(racy_counter()).log))
  point = Point { core: 0, index: each(0, 1, 48) }
  expect replay.writer_for(point) fails Diverged {}
  expect replay.step() succeeds
  expect replay.finish() fails Diverged {}
  expect replay.writer_for(point) fails Diverged {}
}

expect "{BadQuestion.not_in_log}" == "the recorded run has no such instruction"
expect "{BadQuestion.no_access}" == "that instruction accessed no memory"
