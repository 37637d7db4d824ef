import racereplay {
  BankCount, Diverged, Outcome, Period, Point, Program, RaceLog, Replay, Settings, Speeds, Step,
  WrongProgram, assemble, core_count, record,
}
import crc
import ./support/programs { program, racy_counter, random_program }
import ./support/traces { by_core, full_trace, remaining_steps }

fn expect_exact_replay(code: Program, settings: Settings, speeds: Speeds) {
  (recording, recorded) = full_trace(code, settings)
  var replay = Replay(code, RaceLog.from_bytes(recording.log.to_bytes()), speeds)
  replayed = remaining_steps(edit replay)
  expect by_core(replayed) == by_core(recorded)
  if recording.machine.outcome() is :faulted(point, _) { expect replayed.last()?.point == point }
  expect replay.machine == recording.machine
  expect replay.finish() == recording.machine.outcome()
}

test "any program replays exactly, at any speeds" (
  seed: Int,
  before: Speeds,
  after: Speeds,
  filter_banks: BankCount,
  interrupt_period: Period?,
) {
  settings = Settings { speeds: before, filter_banks, interrupt_period, instruction_limit: 500 }
  expect_exact_replay(random_program(seed), settings, after)
}

// Generated speeds are often so uneven that one core does all the work. These keep all four racing.
test "closely interleaved runs replay exactly" {
  for seed in 0..150 {
    settings = Settings {
      speeds: Speeds { seed, longest_burst: u16([1, 3, 20][seed % 3]) },
      filter_banks: [1, 2, 7, 16, 64][seed % 5],
      interrupt_period: if seed % 2 == 0 { u32(1 + seed / 4) } else { none },
      instruction_limit: 1000,
    }

    var speeds = Speeds { seed: -seed, longest_burst: 2 }
    speeds.rates[seed % core_count] = 500
    expect_exact_replay(random_program(seed), settings, speeds)
  }
}

test "interrupts recur at the same instructions" {
  // Nothing is shared. The handler mixes the loop's count into r2, so r2 depends on just when it
  // ran.
  code = program("""
      enable handler
    again:
      add r1, r1, 1
      jump again
    handler:
      mul r2, r2, 31
      add r2, r2, r1
      resume
    """)

  settings = Settings { interrupt_period: each(1, 20), instruction_limit: 2000 }
  (recording, recorded) = full_trace(code, settings)
  for core, steps in by_core(recorded) {
    interrupted = steps.filter(step => step.is_interrupted).map(step => step.point.index + 1)
    expect interrupted.size >= 10 and recording.log.interrupts(core) == interrupted
    expect interrupted.all(next => next == steps.size or steps[next].pc == 3)
    expect recording.machine.cores[core].registers[1] > 10
  }

  expect_exact_replay(code, settings, Speeds { seed: 99, rates: [9, 1, 30, 2] })
}

test "a run of no instructions replays" {
  expect_exact_replay(racy_counter(), Settings { instruction_limit: 0 }, Speeds {})
}

test "a run that halts just at its limit has halted, and its replay ends the same way" {
  (instruction_limit, outcome): (Size, Outcome) = each((4, :halted), (3, :unfinished))
  code = program("halt", 0)
  recording = record(code, Settings { instruction_limit })
  var replay = Replay(code, recording.log)
  expect recording.machine.outcome() == outcome and replay.finish() == outcome
}

test "a program with no code or no memory replays its fault" {
  expect_exact_replay(program(each("", "load r1, 0"), 0), Settings {}, Speeds {})
}

test "the new speeds do decide the order of stretches that don't conflict" {
  code = program("load r1, 0\n halt")
  fastest = each(0..core_count)
  var speeds = Speeds {}
  speeds.rates[fastest] = 60_000
  var replay = Replay(code, record(code).log, speeds)
  expect remaining_steps(edit replay)[..2].all(step => step.point.core == fastest)
}

test "a replay interleaves unrelated work just as a recording at its speeds would" (
  speeds: Speeds,
) {
  code = program("again: add r1, r1, 1\n jump again")

  // No core gets to the end of this log in 100 steps.
  log = record(code, Settings { instruction_limit: 1000 }).log
  var replay = Replay(code, log, speeds)
  (_, recorded) = full_trace(code, Settings { speeds, instruction_limit: 100 })
  expect remaining_steps(edit replay)[..100] == recorded
}

test "a log is refused for other code or other memory" {
  log = record(program("move r1, 1\n halt")).log
  expect Replay(program("move r1, 2\n halt"), log) fails WrongProgram {}
  expect Replay(program("move r1, 1\n halt", 9), log) fails WrongProgram {}
}

// The program never reads its memory, so only the fingerprint can tell these apart.
test "a log is refused if any one word of memory differs" (words: List<u32>, bit: u8) {
  code = assemble("halt")
  memory = words + [0]
  log = record(Program(code, memory)).log
  expect Replay(Program(code, memory), log) succeeds
  for address in 0..memory.size {
    var changed = copy memory
    changed[address] ^= u32(1) << (bit % 32)
    expect Replay(Program(code, changed), log) fails WrongProgram {}
  }
}

test "a log is refused if words have moved, or the last of many differs" {
  (recorded, other): (List<u32>, List<u32>) = each(
    ([1, 2], [2, 1]),
    ([0, 7], [7, 0]),
    ([7, 7], [8, 8]),
    ([], [0]),
    (List.filled(100_000, u32(0)) + [1], List.filled(100_000, u32(0)) + [2]),
  )

  log = record(Program(assemble("halt"), recorded)).log
  expect Replay(Program(assemble("halt"), other), log) fails WrongProgram {}
}

test "a log is refused if any byte of code differs, even one that never runs" {
  code = assemble("halt\n add r2, r4, r6 + 8\n halt")
  log = record(Program(code, [0])).log
  for offset in 0..code.size {
    var changed = copy code
    changed[offset] ^= 1
    expect Replay(Program(changed, [0]), log) fails WrongProgram {}
  }
}

type Fate = unreadable | wrong_program | diverged | replayed(List<List<Step>>)

fn fate_of(code: Program, saved: [u8]) -> Fate {
  log = RaceLog.from_bytes(saved) catch _ { return :unreadable }
  var replay = Replay(code, log) catch WrongProgram(_) { return :wrong_program }
  :replayed(by_core(remaining_steps(edit replay) catch Diverged(_) { return :diverged }))
}

// This holds for these programs, whose handler leaves a mark. In others, an interrupt can be moved
// unnoticed (README.md).
test "damage that gets past the checksum is refused, or else makes no difference" {
  code = random_program(each(1..=4))
  (recording, recorded) =
    full_trace(code, Settings { interrupt_period: 10, instruction_limit: 200 })
  saved = recording.log.to_bytes()
  var diverged_count = 0
  for offset in 0..saved.size - 4 {
    for bit in 0..8 {
      var damaged = copy saved[..saved.size - 4]
      damaged[offset] ^= u8(1) << bit
      damaged.put_le32(crc.crc32(0, damaged))
      match fate_of(code, damaged) {
        :unreadable => {}
        :wrong_program => expect offset is 5..13
        :diverged => diverged_count += 1
        :replayed(steps) => expect steps == by_core(recorded)
      }
    }
  }

  // The digest has 64 of the bits, so the rest of these were in the tracks.
  expect diverged_count > 64
}

test "a replay can stop before every instruction, and go on as if it hadn't" {
  code = each(racy_counter(), random_program(3), random_program(4))
  settings = Settings { interrupt_period: 10, instruction_limit: 200 }
  (recording, recorded) = full_trace(code, settings)
  start = Replay(code, recording.log, Speeds { seed: 5, rates: [1, 8, 2, 40] })
  var unstopped = copy start
  all_steps = remaining_steps(edit unstopped)

  for step in recorded {
    var replay = copy start
    replay.run_to(step.point)
    expect replay.machine.cores[step.point.core].pc == step.pc
    if step.access is some(access) and access.loaded is some(value) {
      expect replay.machine.memory[access.address] == value
    }

    rest = remaining_steps(edit replay)
    expect rest.first() == step and rest == all_steps.last_items(rest.size)
  }
}

test "just before a fault, the other cores and the memory are as they were recorded" {
  code = program("""
      core r1
      move r2, 1
    busy:
      fetch_add r3, r2, r1
      jump_ne r1, r0, busy
      trap 1
    """)

  recording = record(code, Settings { speeds: Speeds { seed: each(0..5), rates: [1, 9, 9, 9] } })
  var replay = Replay(code, recording.log, Speeds { rates: [1000, 1, 1, 1] })
  replay.run_to(Point { core: 0, index: 4 })
  expect replay.machine.cores[1..] == recording.machine.cores[1..]
  expect replay.machine.memory == recording.machine.memory
  expect replay.machine.outcome() == :unfinished
}

test "a point that can't be reached is refused, and the replay stays where it is" {
  var replay = Replay(racy_counter(), record(racy_counter()).log)
  point = Point { core: 1, index: 20 }
  replay.run_to(point)
  expect replay.run_to(point) succeeds
  expect replay.run_to(Point { core: 1, index: 19 }) fails :already_passed
  expect replay.run_to(Point { core: 1, index: 52 }) fails :not_in_log
  expect replay.next_point() == point
}

test "a watchpoint stops after each store in turn" {
  (recording, recorded) = full_trace(racy_counter(), Settings {})
  var replay = Replay(racy_counter(), recording.log, Speeds { seed: 1 })
  for store in recorded.filter(is_store) { expect replay.run_until(is_store) == store }
  expect replay.run_until(is_store) is none and replay.next_point() is none
}

test "a watchpoint stops at each interrupt" {
  code = program("enable handler\n spin: jump spin\n handler: resume")
  (recording, recorded) = full_trace(code, Settings { interrupt_period: 5, instruction_limit: 200 })
  var replay = Replay(code, recording.log, Speeds { seed: 1 }), found = List<Step>()
  while replay.run_until(step => step.is_interrupted) is some(step) { found.push(step) }
  expect found.size >= 20
    and by_core(found) == by_core(recorded.filter(step => step.is_interrupted))
}

fn is_store(step: Step) -> Bool { step.access?.stored is not none }
