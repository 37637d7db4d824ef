import racereplay { Point, Settings, Speeds, Step, Stretch, core_count, record, record_watching }
import ./programs { program, racy_counter }

fn count_with(seed: Int) -> u32 {
  record(racy_counter(), Settings { speeds: Speeds { seed } }).machine.memory[0]
}

test "the speeds decide how a race comes out" {
  expect count_with(1) == count_with(1)
  expect Set.of(List.filled_by(20, seed => count_with(seed))).size >= 5
}

test "every instruction is watched and logged" (speeds: Speeds) {
  var steps = List<Step>()
  recording = record_watching(racy_counter(), Settings { speeds }, step => steps.push(step))
  expect recording.machine.outcome() == :halted and steps.size == 4 * 52
  for core in 0..core_count {
    expect recording.log.instruction_count(core) == 52
    expect recording.log.stretches(core).sum(stretch => stretch.length) == 52
  }
}

test "cores that only share what they read need one stretch each" {
  log = record(program("core r1\n load r2, 7\n store r2, r1\n load r2, r1\n halt")).log
  expect log.stretches(each(0..core_count)) == [Stretch { length: 5, order: 1 }]
}

test "the first fault ends the run" {
  source = "core r1\n move r2, 3\n spin: jump_ne r1, r2, spin\n trap 9"
  var last: Point? = none
  recording = record_watching(program(source), Settings {}, step => { last = step.point })
  point = Point { core: 3, index: 3 }
  expect recording.machine.outcome() == :faulted(point, :trap(9)) and last == point
}

test "a limit ends a program that never would" {
  limit: Size = each(0, 1, 1000)
  machine = record(program("spin: jump spin"), Settings { instruction_limit: limit }).machine
  expect machine.outcome() == :unfinished
  expect machine.cores.sum(core => core.executed) == limit
}
