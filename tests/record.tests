import racereplay {
  Point, Program, Settings, Speeds, Step, Stretch, assemble, core_count, record, record_watching,
}
import ./support/programs { program, racy_counter }

fn count_with(seed: Int) -> u32 {
  record(racy_counter(), Settings { speeds: Speeds { seed } }).machine.memory[0]
}

test "the speeds decide how a race comes out" {
  expect count_with(1) == count_with(1)
  expect Set.of(List.filled_by(20, seed => count_with(seed))).size >= 5
}

test "every instruction is watched and logged" (speeds: Speeds) {
  var steps = List<Step>()
  recording = record_watching(racy_counter(), Settings { speeds }, step => steps.push(step))
  expect recording.machine.outcome() == :halted and steps.size == 4 * 52
  for core in 0..core_count {
    expect recording.log.instruction_count(core) == 52
    expect recording.log.stretches(core).sum(stretch => stretch.length) == 52
  }
}

test "cores that only share what they read need one stretch each" {
  log = record(program("core r1\n load r2, 7\n store r2, r1\n load r2, r1\n halt")).log
  expect log.stretches(each(0..core_count)) == [Stretch { length: 5, order: 1 }]
}

test "larger filters raise fewer false alarms, and don't change the run" {
  // Each core writes 500 words of its own, so only a false alarm can close a stretch.
  code = program("core r1\n again: store r1, r1\n add r1, r1, 4\n jump again", 8000)
  settings = Settings { instruction_limit: 6000 }
  var previous_count = Int.max_value()
  for filter_banks in [1, 2, 4, 8, 16, 32, 64] {
    recording = record(code, Settings { ..settings, filter_banks })
    count = List.filled_by(core_count, core => recording.log.stretches(core).size).sum()
    expect count < previous_count
    expect recording.machine == record(code, settings).machine
    expect (recording.log == record(code, settings).log) == (filter_banks == 16)
    previous_count = count
  }
}

test "the first fault ends the run" {
  source = "core r1\n move r2, 3\n spin: jump_ne r1, r2, spin\n trap 9"
  var last: Point? = none
  recording = record_watching(program(source), Settings {}, step => { last = step.point })
  point = Point { core: 3, index: 3 }
  expect recording.machine.outcome() == :faulted(point, :trap(9)) and last == point
}

test "the rates decide each core's share of a recording" {
  settings = Settings { speeds: Speeds { rates: [1, 2, 3, 4] }, instruction_limit: 100_000 }
  machine = record(program("spin: jump spin"), settings).machine
  expect machine.cores.map(core => (core.executed + 5000) / 10_000) == [1, 2, 3, 4]
}

test "the longest burst decides how often a recording changes cores" {
  // The next core is another one three times in four.
  (longest_burst, mean_run): (u16, Int) = each((2, 2), (8, 6), (29, 20))
  settings = Settings { speeds: Speeds { longest_burst }, instruction_limit: 100_000 }
  var changes = 0, last_core = 0
  _ = record_watching(program("spin: jump spin"), settings, step => {
    changes += Int(step.point.core != last_core)
    last_core = step.point.core
  })

  expect (100_000 + changes / 2) / changes == mean_run
}

fn interrupts_with(settings: Settings) -> List<Size> {
  // Only core 0 enables them, and its handler is the loop itself.
  code = program("core r1\n jump_ne r1, r0, done\n again: enable again\n jump again\n done: halt")
  record(code, Settings { ..settings, instruction_limit: 50_000 }).log.interrupts(0)
}

test "interrupts follow the period and the seed, and there are none by default" {
  interrupt_period: u32 = each(9, 49)
  interrupts = interrupts_with(Settings { interrupt_period })
  expect (50_000 + interrupts.size / 2) / interrupts.size - interrupt_period is 0..=2

  reseeded = interrupts_with(Settings { interrupt_period, speeds: Speeds { seed: 1 } })
  expect reseeded[..10] != interrupts[..10]
  expect interrupts_with(Settings {}).is_empty()
}

test "a limit ends a program that never would" {
  limit: Size = each(0, 1, 1000)
  machine = record(program("spin: jump spin"), Settings { instruction_limit: limit }).machine
  expect machine.outcome() == :unfinished
  expect machine.cores.sum(core => core.executed) == limit
}

const constant_code = assemble("move r1, 7\n store r1, 0\n halt")

test "assembled bytes can be a constant" {
  expect record(Program(constant_code, [0])).machine.memory == [7]
}
