// These tests need a replay's private parts. They forge logs that no recording would give, and then
// look inside the history. Those that only need what a user sees are in tests/.
import ./assembler { assemble }
import ./recording
import ./track { Stretch }

fn last_writer_wins() -> Program { Program(assemble("core r1\n store r1, 0\n halt"), [9]) }

// The digest of a run in which the cores go one after another.
fn digest_in_core_order() -> u64 {
  var serial = Machine(last_writer_wins())
  for i in 0..12 { _ = serial.step(i / 3) }
  serial.digest()
}

fn forged_replay(orders: [Size; core_count], length: Size = 3, interrupt: Size? = none) -> Replay {
  tracks = per_core(core => {
    var writer = track.Writer()
    writer.add_stretch(Stretch { length, order: orders[core] })
    if interrupt is some(executed) { writer.add_interrupt(executed) }
    writer.finish()
  })

  program = last_writer_wins()
  Replay(program, RaceLog(tracks, program.fingerprint, digest_in_core_order()))
}

test "a log that's written by hand replays" {
  var replay = forged_replay([1, 2, 30, 1 << 56])
  expect replay.finish() == :halted and replay.machine.memory == [3]
}

test "a log with the wrong order, lengths or interrupts diverges, and stays that way" {
  var replay = each(
    forged_replay([1, 2, 4, 3]),
    forged_replay([1, 2, 3, 4], length: 2),
    forged_replay([1, 2, 3, 4], length: 4),
    forged_replay([1, 2, 3, 4], interrupt: 1),
  )

  expect replay.finish() fails Diverged {}
  expect replay.step() fails Diverged {}
}

expect "{WrongProgram {}}" == "the log was recorded with other code, or other starting memory"
expect "{BadPoint.not_in_log}" == "the recorded run has no such instruction"

test "a log diverges if it only differs in an interrupt that leaves the pc where it was" {
  program = Program(assemble("enable 1"), [])
  var recorded = Machine(program), writer = track.Writer()
  _ = recorded.step(0)
  writer.add_stretch(Stretch { length: 1, order: 1 })
  is_interrupted = each(false, true)
  if is_interrupted { writer.add_interrupt(1) }
  empty = track.Writer().finish()
  log = RaceLog([writer.finish(), empty, empty, empty], program.fingerprint, recorded.digest())

  var replay = Replay(program, log)
  if is_interrupted {
    expect replay.finish() fails Diverged {}
  } else {
    expect replay.finish() == :unfinished
  }
}

// Core 0 traps, and the others halt. Nothing is shared, so any order leaves the same machine.
test "a log diverges if it goes on after a fault, and nothing more is run" {
  program = Program(assemble("core r1\n jump_ne r1, r0, 3\n trap 7\n halt"), [])
  var recorded = Machine(program)
  for i in reverse 0..12 { _ = recorded.step(i / 3) }
  fault_order: Size = each(1, 3, 5, 7)
  tracks = per_core(core => {
    var writer = track.Writer()
    writer.add_stretch(Stretch { length: 3, order: if core == 0 { fault_order } else { 2 * core } })
    writer.finish()
  })

  var replay = Replay(program, RaceLog(tracks, program.fingerprint, recorded.digest()))
  if fault_order == 7 {
    expect replay.finish() == :faulted(Point { core: 0, index: 2 }, :trap(7))
  } else {
    expect replay.finish() fails Diverged {}
    expect replay.machine.cores.count(core => core.executed > 0) == (fault_order + 1) / 2
  }
}

// Core 0 traps part way through a burst, and core 1 is ready to run.
test "a change of speeds doesn't let another core run after a fault" {
  program = Program(assemble("trap 7"), [])
  var writer = track.Writer()
  writer.add_stretch(Stretch { length: 2, order: 1 })
  (busy, empty) = (writer.finish(), track.Writer().finish())
  log = RaceLog([busy, busy, empty, empty], program.fingerprint, 0)
  var replay = Replay(program, log, Speeds { rates: [65535, 1, 1, 1], longest_burst: 65535 })
  expect replay.step()?.point == Point { core: 0, index: 0 }
  faulted = replay.machine

  replay.set_speeds(Speeds { rates: [1, 65535, 1, 1] })
  if each(false, true) {
    expect replay.step_back() is not none and replay.step() is not none
  }

  expect replay.step() fails Diverged {}
  expect replay.machine == faulted
}

// A replay that has gone back to its start. Its cores only count, so the log has hardly any bits.
fn replay_with_history(instruction_limit: Size, speeds: Speeds) -> Replay {
  program = Program(assemble("again: add r1, r1, 1\n jump again"), [])
  log = recording.record(program, recording.Settings { instruction_limit }, _ => {}).0.log
  var replay = Replay(program, log, speeds)
  expect replay.step() is not none and replay.step_back() is not none
  replay
}

// The times of its checkpoints, and then of where it stands.
fn Replay.checkpoint_times(self) -> List<Int> {
  history = @history else panic("it has gone back")
  history.checkpoints.map(checkpoint => checkpoint.elapsed()) + [@elapsed()]
}

test "the checkpoints that a change of speeds drops are made again on the way forward" {
  var replay = replay_with_history(32_000, Speeds { longest_burst: 65535 })
  expect replay.history?.checkpoints.size == log_parts
  replay.set_speeds(Speeds { longest_burst: 65535 })
  expect replay.history?.checkpoints.size == 1

  // More changes, however close together, mustn't put them off. They're now made at multiples of
  // 256 steps, so the log's 32 parts have 1,024 each. Slow speeds add more, until the run has cost
  // so much that a twentieth of it covers such a part.
  (gap, count) = each(
    // The only change is at the end, so it adds none.
    (32_000, log_parts),

    // These and their short bursts nearly treble a step's effort. So the first 6,144 steps are in
    // eight parts of 768, and not in six of 1,024.
    (100, log_parts + 2),

    // These make it about 50 times as much. So the parts start at 256 steps, and only reach 1,024
    // about half way through, by when there have been 19 more of them.
    (1, log_parts + 19),
  )

  while replay.step() is not none {
    if replay.elapsed() % gap == 0 { replay.set_speeds(Speeds { seed: replay.elapsed() }) }
  }

  times = replay.checkpoint_times()
  expect replay.history?.checkpoints.size == count
  for index in 1..times.size { expect times[index] - times[index - 1] <= 1024 }
}

test "checkpoints are closer where the speeds are slow, but few enough to fit in memory" {
  var replay = replay_with_history(1_000_000, Speeds { longest_burst: 65535 })

  // A part is at most a 32nd of the run. At the slow end it's a twentieth of the run's effort, in
  // steps that cost 7 times as much. Each limit allows for rounding up to a multiple of 256.
  (slow_from, longest_gap) = each((0, 31_500), (970_000, 8_500))
  for _ in 0..slow_from { _ = replay.step() }
  replay.set_speeds(Speeds { longest_burst: 1 })
  _ = replay.finish()

  // README.md gives 50 checkpoints for the shortest bursts. The last time is the replay's own.
  times = replay.checkpoint_times()
  expect times.size <= 50 + 1
  for index in 1..times.size {
    expect times[index] - max(times[index - 1], slow_from) <= longest_gap
  }
}

test "a trail that keeps growing drops its oldest legs, and still leads back" {
  program = Program(assemble("again: fetch_add r1, r1, 0\n jump again"), [1])
  speeds = Speeds { longest_burst: 1 }
  log = recording.record(
    program,
    recording.Settings { speeds, instruction_limit: 6000 },
    _ => {},
  ).0.log

  // Each step back adds a leg of one step.
  var replay = Replay(program, log), steps = List<Step>()
  while replay.step() is some(step) {
    expect replay.step_back() == step and replay.step() == step
    steps.push(step)
  }

  trail = replay.history?.trail else panic("it has gone back")
  expect max_legs / 2 < trail.legs.size <= max_legs
  for step in reverse steps { expect replay.search_back(_ => true) == step }
  expect replay.machine == Machine(program)
}

test "a short move is near, however its steps are shared among the cores" {
  counts = each([short_move, 0, 0, 0], [1, 0, short_move - 1, 0], [short_move / 4; core_count])
  cores = per_core(core => Core { executed: counts[core] })
  expect Goal.time(0).is_near(cores) and Goal.point(Point { core: 0, index: 0 }).is_near(cores)
}

test "a goal is near at up to 2^18 steps" {
  (executed, is_near): (Size, Bool) = each((262_144, true), (262_145, false))
  cores = [Core { executed }, Core {}, Core {}, Core {}]
  expect Goal.time(0).is_near(cores) == is_near
  expect Goal.point(Point { core: 0, index: 0 }).is_near(cores) == is_near
}
