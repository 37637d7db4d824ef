import racereplay {
  Access, BadRewind, Diverged, Period, Point, Replay, Settings, Speeds, Step, record,
}
import random
import ../bench/main as bench { Workload }
import ./support/film { Move, Wanted, expect_same_run }
import ./support/from_start { forward_to, is_like }
import ./support/programs {
  MildSpeeds, bank, bank_replay, each_uneven_speeds, failing_bank_run, handover, handover_log,
  program, racy_counter, random_program,
}
import ./support/traces { earlier_steps, next_steps, remaining_steps, with_wrong_hash }

test "a replay goes back from its fault to the load before it, and on to the same end" {
  var replay = bank_replay(each_uneven_speeds())
  trap = Point { core: 2, index: 4222 }
  _ = replay.finish()
  expect replay.step_back() == Step { point: trap, pc: 22, access: none }
  core = replay.machine.cores[2]
  expect replay.machine.outcome() == :unfinished
  expect core.status == :running and core.registers[6] == 2850

  expect replay.search_back(step => step.point.core == 2 and step.access?.loaded is not none)
      is some(load)
    and load.point == Point { core: 2, index: 4219 }
    and load.access == Access { address: 1, loaded: 2850 }

  expect replay.finish() == :faulted(trap, :trap(2850))
  expect replay.machine == failing_bank_run().machine
}

test "a search that finds nothing has asked about just the steps that have run" {
  var replay = bank_replay(each_uneven_speeds()), asked = Set<(Int, Int)>()
  steps = next_steps(edit replay, each(0, 100, 1000))
  (stopped, next) = (replay.machine, replay.next_point())
  found = replay.search_back(step => {
    _ = asked.add((step.point.core, step.point.index))
    false
  })

  expect found is none and replay.machine == stopped and replay.next_point() == next
  expect asked.size == steps.size
  expect steps.all(step => asked.has((step.point.core, step.point.index)))
}

test "going back undoes an interrupt, which then comes again" {
  var replay = bank_replay(each_uneven_speeds())
  point = Point { core: 2, index: 4021 }
  _ = replay.finish()
  replay.run_back_to(point)
  core = replay.machine.cores[2]
  expect core.pc == 7 and core.interrupts_enabled
  expect replay.machine.memory[6] == 1003 and replay.machine.memory[10] == 1
  expect replay.run_back_to(point) fails BadRewind.not_run_yet

  expect replay.step() is some(step)
    and step.point == point
    and step.access?.stored == 1004
    and step.is_interrupted
}

test "going back undoes a resume that no interrupt came before" {
  code = program("move r1, 1\nresume", 0)
  var replay = Replay(code, record(code, Settings { instruction_limit: 100 }).log)
  replay.run_to(Point { core: 0, index: 1 })
  _ = replay.step()
  expect replay.machine.cores[0].pc == 0 and replay.machine.cores[0].interrupts_enabled
  _ = replay.step_back()
  expect replay.machine.cores[0].pc == 1 and not replay.machine.cores[0].interrupts_enabled
}

test "going back undoes an atomic instruction" (before: MildSpeeds, after: Speeds) {
  log = handover_log(before)
  fetch_add = Point { core: 1, index: log.instruction_count(1) - 2 }
  var replay = Replay(handover(), log, after)
  expect replay.finish() == :faulted(Point { core: 1, index: fetch_add.index + 1 }, :bad_address(9))
  expect replay.machine.memory[0] == 6
  replay.run_back_to(fetch_add)
  expect replay.machine.memory[0] == 5 and replay.machine.cores[1].registers[4] == 0
}

test "a copy steps back past where it was made, and the original doesn't move" {
  var replay = bank_replay(each_uneven_speeds())
  start = replay.machine
  expect replay.step_back() is none and replay.machine == start
  steps = next_steps(edit replay, 100)
  (stopped, next) = (replay.machine, replay.next_point())

  var other = copy replay
  expect earlier_steps(edit other) == steps and other.machine == start
  expect replay.machine == stopped and replay.next_point() == next
  expect other.finish() == replay.finish()
  expect other.machine == failing_bank_run().machine and replay.machine == other.machine
}

test "copies that share a history still move apart" {
  var replay = bank_replay(each_uneven_speeds())
  steps = remaining_steps(edit replay)
  expect replay.step_back() == steps.last()
  var other = copy replay
  other.run_back_to(steps[5000].point)
  expect other.step_back() == steps[4999]
  expect replay.step_back() == steps[steps.size - 2]
  expect remaining_steps(edit other) == steps[4999..]
}

test "a run of no instructions has nothing to undo" {
  var replay = Replay(racy_counter(), record(racy_counter(), Settings { instruction_limit: 0 }).log)
  if each(false, true) { replay.set_speeds(Speeds { seed: 1 }) }
  expect replay.step_back() is none and replay.finish() == :unfinished
}

test "a point that hasn't run is refused, and the replay stays where it is" {
  var replay = Replay(racy_counter(), record(racy_counter()).log)
  replay.run_to(Point { core: 1, index: 20 })
  before = copy replay
  expect replay.run_back_to(Point { core: 1, index: each(20, 51) }) fails BadRewind.not_run_yet
  expect replay.run_back_to(Point { core: 1, index: 52 }) fails BadRewind.not_in_log
  expect replay.machine == before.machine and replay.next_point() == before.next_point()
}

test "a replay goes back until it diverges, and not after" {
  var replay = Replay(racy_counter(), with_wrong_hash(record(racy_counter()).log))
  point = Point { core: 1, index: 3 }
  if each(false, true) {
    replay.run_to(Point { core: 1, index: 20 })
    replay.run_back_to(point)
    expect replay.next_point() == point and replay.step_back() is not none
  }

  expect replay.finish() fails Diverged {}
  expect replay.step_back() fails Diverged {}
  expect replay.search_back(_ => true) fails Diverged {}
  expect replay.run_back_to(point) fails Diverged {}
  expect replay.run_back_to(Point { core: 1, index: 52 }) fails Diverged {}
  expect replay.step() fails Diverged {}
}

test "a replay searches back in a log that only diverges at its end" {
  var replay = Replay(bank(), with_wrong_hash(failing_bank_run().log))
  store = Point { core: 2, index: 4214 }
  replay.run_to(Point { core: 2, index: 4219 })
  found = replay.search_back(step => step.access?.address == 1 and step.access?.stored is not none)
  expect found?.point == store and found?.access?.stored == 2850
  expect replay.machine.memory[1] == 2950
  expect replay.search_back(_ => false) is none and replay.next_point() == store
  expect replay.finish() fails Diverged {}
}

test "no mix of moves changes a machine, a step, their order or the end" (
  seed: Int,
  speeds: Speeds,
  interrupt_period: Period?,
  moves: List<Move>,
) {
  settings = Settings { speeds: Speeds { seed }, interrupt_period, instruction_limit: 256 }
  expect_same_run(random_program(seed), settings, speeds, moves)
}

// Generated moves seldom come back to the place of a change. These do, and cross it both ways.
test "changes of speeds are kept in place, wherever they fall among the checkpoints and undos" {
  seed = each(0..6)
  var rng = random.new(seed), moves = List<Move>()
  for _ in 0..25 {
    place = u16(rng.below(2500))
    moves.extend([:run_to(place), :run_back_to(place)])
    for _ in 0..12 {
      var speeds = Speeds { seed: rng.below(3), longest_burst: u16([1, 8, 900][rng.below(3)]) }
      speeds.rates[rng.below(4)] = 20
      moves.push(match rng.below(12) {
        0..4 => :step
        4..8 => :step_back
        8 => :search_back(:store)
        9 => :finish
        else => :set_speeds(speeds)
      })
    }
  }

  settings = Settings { interrupt_period: 10, instruction_limit: 2500 }
  expect_same_run(if seed < 3 { bank() } else { random_program(seed) }, settings, Speeds {}, moves)
}

test "a change of speeds can be made at every place on the way back, and gone through again" {
  var moves: List<Move> = [:finish]
  for seed in 0..=100 {
    moves.extend([:set_speeds(Speeds { seed }), :step, :step_back, :step_back])
  }

  settings = Settings { interrupt_period: 10, instruction_limit: 100 }
  expect_same_run(each(racy_counter(), random_program(4)), settings, Speeds {}, moves)
}

test "a replay goes back to every instruction, from the end or from the next one" {
  code = each(racy_counter(), random_program(3), random_program(4))
  settings = Settings { interrupt_period: 10, instruction_limit: 256 }
  var moves = List<Move>()
  for number in 0..256 {
    back = Move.run_back_to(u16(number))
    moves.extend([:finish, back, :step, back])
  }

  expect_same_run(code, settings, Speeds { seed: 5, rates: [1, 8, 2, 40] }, moves)
}

test "searching again and again finds each match in turn" {
  settings = Settings { interrupt_period: 10, instruction_limit: 256 }
  search = Move.search_back(each(Wanted.anything, :store, :interrupt, :by_core(1)))
  moves = [:finish] + List.filled(257, search)
  expect_same_run(each(racy_counter(), bank()), settings, Speeds { seed: 5 }, moves)
}

test "stepping back undoes each kind of ending, even with no code or no memory" {
  code = program(each("", "halt", "trap 1", "load r1, 0", "store r1, 0", "jump 9"), each(0, 1))
  expect_same_run(code, Settings {}, Speeds {}, [:finish] + List.filled(9, Move.step_back))
}

// This is long enough to need several lots of undos, which start between checkpoints.
test "a long run steps back through every machine that it had" {
  settings = Settings { interrupt_period: 10, instruction_limit: 2500 }
  moves = [:finish] + List.filled(2501, Move.step_back)
  expect_same_run(each(bank(), random_program(4)), settings, Speeds { seed: 5 }, moves)
}

fn steps_run(replay: Replay) -> Int { replay.machine.cores.sum(core => core.executed) }

test "moves of every length are exact, along the trail, off either end of it and far away" {
  set_time_limit(120s)
  var rng = random.new(each(0..3)), changes = Map<Int, Speeds>()
  code = program(Workload.mostly_private.source, 160)
  start = Replay(code, record(code, Settings { instruction_limit: 1_200_000 }).log)
  var replay = copy start
  replay.run_to(Point { core: 0, index: 280_000 })
  for seed in 0..40 {
    (core, length, before) = (rng.below(4), 1 + rng.below(1 << rng.below(20)), steps_run(replay))
    wanted = Point { core, index: length }
    match rng.below(6) {
      0 | 1 => for _ in 0..2 * length { _ = replay.step() }
      2 => for _ in 0..min(length, 3000) { _ = replay.step_back() }
      3 => if Size.of(replay.machine.cores[core].executed - length) is some(index) {
        replay.run_back_to(Point { core, index })
        expect replay.next_point() == Point { core, index }
      }
      4 => {
        found = forward_to(start, changes, before, wanted).1
        expect replay.search_back(step => is_like(step, wanted)) == found
        expect found is none or replay.next_point() == found?.point
      }
      else => {
        replay.set_speeds(Speeds { seed })
        changes.retain((at, _) => at < before)
        changes[before] = Speeds { seed }
      }
    }

    expected = forward_to(start, changes, steps_run(replay), wanted).0
    expect replay.machine == expected.machine and replay.next_point() == expected.next_point()
  }

  // This searches past the trail, and has to come back.
  stopped = copy replay
  expect replay.search_back(_ => false) is none
  expect replay.machine == stopped.machine and replay.next_point() == stopped.next_point()
}

expect "{BadRewind.not_in_log}" == "the recorded run has no such instruction"
expect "{BadRewind.not_run_yet}" == "the replay hasn't run that instruction yet"
