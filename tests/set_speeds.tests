import racereplay {
  Diverged, Period, Point, RaceLog, Replay, Settings, Speeds, Step, core_count, record,
}
import ../src/scheduler { Scheduler }
import ./support/programs {
  bank, bank_replay, failing_bank_run, failing_settings, program, random_program,
}
import ./support/traces {
  by_core, earlier_steps, full_trace, next_steps, remaining_steps, with_wrong_hash,
}

const trap = Point { core: 2, index: 4222 }

// Each core runs 2,002 instructions, and none waits for another. Core 0 is far the fastest.
fn independent_replay(seed: Int) -> Replay {
  code = program("move r2, 1000\n again: add r1, r1, 1\n jump_lt r1, r2, again\n halt", 1)
  Replay(code, record(code).log, Speeds { seed, rates: [65535, 1, 1, 1], longest_burst: 65535 })
}

test "a change before the first step is like starting with those speeds" {
  speeds = Speeds { seed: 5, rates: [1, 1, 1, 100], longest_burst: 3 }
  var replay = bank_replay(), started = bank_replay(speeds)
  replay.set_speeds(speeds)
  expect replay.speeds() == speeds and started.speeds() == speeds
  expect remaining_steps(edit replay) == remaining_steps(edit started)
}

test "a change drops the rest of the burst, and leaves the machine alone" {
  var replay = independent_replay(1), left_alone = copy replay
  expect next_steps(edit left_alone, 2002).all(step => step.point.core == 0)
  _ = next_steps(edit replay, 10)
  before = replay.machine
  replay.set_speeds(Speeds { seed: 0, rates: [1, 1, 1, 65535], longest_burst: 1 })
  expect replay.machine == before
  expect next_steps(edit replay, 1000).count(step => step.point.core == 3) >= 990
}

test "the order after a change doesn't depend on earlier speeds" {
  var first = independent_replay(1), second = independent_replay(2)
  expect next_steps(edit first, 10) == next_steps(edit second, 10)
  first.set_speeds(Speeds {})
  second.set_speeds(Speeds { rates: [9, 1, 1, 1] })
  second.set_speeds(Speeds {})
  steps = remaining_steps(edit first)
  expect steps.size == 7998 and remaining_steps(edit second) == steps
}

test "a core that's let run ahead still waits where the log says" {
  var replay = bank_replay()
  _ = next_steps(edit replay, 100)
  replay.set_speeds(Speeds { rates: [1, 1, 65535, 1] })
  replay.run_to(Point { core: 2, index: 4214 })
  expect replay.machine.cores[3].executed > 4620 and replay.machine.memory[1] == 2950
  expect replay.finish() == :faulted(trap, :trap(2850))
}

test "a replay whose speeds change before every step is exact, and steps back through them all" {
  (recording, recorded) = full_trace(bank(), failing_settings)
  var replay = Replay(bank(), recording.log)
  steps = List.filled_by(16_093, seed => {
    var speeds = Speeds { seed }
    speeds.rates[seed % 4] = u16(1 + seed % 50)
    replay.set_speeds(speeds)
    replay.step() else panic("the run is longer")
  })

  expect replay.step() is none
  expect by_core(steps) == by_core(recorded) and replay.machine == recording.machine
  expect earlier_steps(edit replay) == steps
  expect remaining_steps(edit replay) == steps
}

test "a copy takes its original's speeds, and then each has its own" {
  faster = Speeds { rates: [1, 100, 1, 1] }
  var replay = bank_replay(), never_copied = bank_replay()
  expect next_steps(edit replay, 100) == next_steps(edit never_copied, 100)
  var other = copy replay
  other.set_speeds(faster)
  expect replay.speeds() == Speeds {}
  expect remaining_steps(edit replay) == remaining_steps(edit never_copied)

  var third = copy other
  expect third.speeds() == faster
  expect remaining_steps(edit third) == remaining_steps(edit other)
}

test "a change at the end is accepted, and nothing more runs" {
  var replay = bank_replay()
  outcome = replay.finish()
  replay.set_speeds(Speeds { seed: 9 })
  expect replay.speeds() == Speeds { seed: 9 }
  expect replay.next_point() is none and replay.step() is none
  expect replay.finish() == outcome and replay.machine == failing_bank_run().machine
}

test "a replay that has diverged refuses a change, and stays diverged" {
  var replay = Replay(bank(), with_wrong_hash(failing_bank_run().log))
  replay.set_speeds(Speeds { seed: 8 })
  expect replay.finish() fails Diverged {}
  expect replay.set_speeds(Speeds { seed: 9 }) fails Diverged {}
  expect replay.speeds() == Speeds { seed: 8 }
  expect replay.step() fails Diverged {}
}

test "going back past a change gives the earlier speeds, and the change then comes again" {
  faster = Speeds { rates: [1, 100, 1, 1] }
  var replay = bank_replay()
  earlier = next_steps(edit replay, 100)
  stopped = replay.machine
  replay.set_speeds(faster)
  later = remaining_steps(edit replay)

  replay.run_back_to(later[0].point)
  expect replay.machine == stopped and replay.speeds() == faster
  expect replay.step_back() == earlier.last() and replay.speeds() == Speeds {}
  replay.run_back_to(earlier[0].point)
  expect remaining_steps(edit replay) == earlier + later and replay.speeds() == faster
}

test "a change after going back drops the changes that lay ahead, but not a copy's" {
  slower = Speeds { rates: [9, 9, 1, 9] }
  var replay = bank_replay(), direct = bank_replay()
  earlier = next_steps(edit replay, 5000)
  replay.set_speeds(Speeds { rates: [1, 100, 1, 1] })
  later = remaining_steps(edit replay)
  replay.run_back_to(earlier[100].point)
  var other = copy replay
  replay.set_speeds(slower)

  _ = next_steps(edit direct, 100)
  direct.set_speeds(slower)
  steps = remaining_steps(edit direct)
  expect remaining_steps(edit replay) == steps and replay.speeds() == slower
  expect earlier_steps(edit replay) == earlier[..100] + steps
  expect remaining_steps(edit other) == earlier[100..] + later
}

// The plain way to find the order after a change. It's only told the new speeds, and how far each
// core has run.
fn order_from(log: RaceLog, speeds: Speeds, executed: [Size]) -> List<Point> {
  var scheduler = Scheduler(speeds), next = copy executed, points = List<Point>()
  loop {
    left = List.filled_by(core_count, core => rest_of_stretch(log, core, next[core]))
    lowest = left.filter_map(rest => rest?.0).min() else return points
    var is_ready = [false; core_count]
    for core, rest in left { is_ready[core] = rest?.0 == lowest }
    turn = scheduler.next_turn(is_ready) else panic("a core is ready")
    for _ in 0..min(turn.length, left[turn.core]?.1 else panic("it's ready")) {
      points.push(Point { core: turn.core, index: next[turn.core] })
      next[turn.core] += 1
    }
  }
}

// The order of the stretch that has an instruction, and how much of it is left.
fn rest_of_stretch(log: RaceLog, core: Int, index: Int) -> (Int, Int)? {
  var end = 0
  for stretch in log.stretches(core) {
    end += stretch.length
    if end > index { return (stretch.order, end - index) }
  }

  none
}

test "any changes give the order that the speeds and the log call for, and the recorded run" (
  seed: Int,
  interrupt_period: Period?,
  changes: List<(Speeds?, u8)>,
) {
  code = random_program(seed)
  settings = Settings { speeds: Speeds { seed }, interrupt_period, instruction_limit: 400 }
  (recording, recorded) = full_trace(code, settings)
  var replay = Replay(code, recording.log), steps = List<Step>()
  for (given, length) in changes {
    speeds = given else replay.speeds()
    before = replay.machine
    replay.set_speeds(speeds)
    expect replay.machine == before and replay.speeds() == speeds

    order = order_from(recording.log, speeds, before.cores.map(core => core.executed))
    expect replay.next_point() == order.first()
    taken = next_steps(edit replay, min(length % 64, order.size))
    expect taken.map(step => step.point) == order.first_items(taken.size)
    steps.extend(taken)
  }

  steps.extend(remaining_steps(edit replay))
  expect by_core(steps) == by_core(recorded) and replay.machine == recording.machine
}
