// This file is only here for its proofs of the package's promises, which each span several calls.

import ./machine { Point, Program, Step }
import ./race_log { RaceLog }
import ./recording { Settings, record }
import ./replay {
  Replay, course_keeps_to_log, past_is_the_same, point_has_one_time, step_keeps_course,
}
import ./run { Run, end_has_run, has_run, points_are_in_order }
import ./scheduler { Speeds }

// Any recording, once it's saved and read back, replays at any speeds with just the recorded steps.
// A step has its core and index, its load and its store, and whether an interrupt followed it.
pub fn replay_is_exact(program: Program, settings: Settings, speeds: Speeds) -> ProofOnly<Bool> {
  claim succeeds and result

  (recording, run) = record(program, settings, _ => {})
  var replay = Replay(program, RaceLog.from_bytes(recording.log.to_bytes()), speeds)
  var replayed = List<Step>()
  prove every a in 0..run.steps.size, b in 0..run.steps.size {
    a == b or run.steps[a].point != run.steps[b].point
  } by {
    points_are_in_order(run, a, b)
  }

  while replay.step() is some(step) {
    invariant replay.follows(run)
    invariant every recorded in run.steps {
      replayed.count_of(recorded) == Int(has_run(replay.machine, recorded.point))
    }

    replayed.push(step)
  }

  prove every time, step in run.steps { has_run(replay.machine, step.point) } by {
    end_has_run(run, time)
  }

  spec has_every_step = every step in run.steps { replayed.count_of(step) == 1 }
  spec has_no_other = every step in replayed { run.steps.has(step) }
  proof_only(has_every_step and has_no_other and replay.machine == recording.machine)
}

// A replay can stop before any recorded instruction. Memory then holds what that's about to load,
// and the replay still goes on to the recorded end.
pub fn replay_stops_anywhere(
  program: Program,
  settings: Settings,
  speeds: Speeds,
  point: Point,
) -> ProofOnly<Bool> {
  claim succeeds and result

  (recording, run) = record(program, settings, _ => {})
  if point.index >= recording.machine.cores[point.core].executed { return proof_only(true) }

  var replay = Replay(program, copy recording.log, speeds)
  replay.run_to(point)
  spec stopped = replay.machine
  next = replay.step()
  spec is_recorded =
    next is some(step) and step.point == point and run.steps.has(step) and stopped.holds_load(step)
  _ = replay.finish()
  proof_only(is_recorded and replay.machine == recording.machine)
}

// A watchpoint stops at a recorded step, and the replay still goes on to the recorded end.
pub fn replay_stops_at_a_watchpoint(
  program: Program,
  settings: Settings,
  speeds: Speeds,
  address: u32,
) -> ProofOnly<Bool> {
  claim succeeds and result

  (recording, run) = record(program, settings, _ => {})
  var replay = Replay(program, copy recording.log, speeds)
  found = replay.run_until(step => step.access?.address == address)
  _ = replay.finish()
  spec is_recorded = if found is some(step) { run.steps.has(step) }
  proof_only(is_recorded and replay.machine == recording.machine)
}

// Anything that moves a replay. A number is an address to watch.
pub type Move =
  | step
  | run_to(Point)
  | run_until(u32)
  | finish
  | step_back
  | run_back_to(Point)
  | search_back(u32)

pub type Action = move(Move) | set_speeds(Speeds)

// Two replays that start alike, and make any moves, are alike whenever they've come as far or stand
// before the same instruction. One of them may have only gone forward, and the log may be forged.
// They may start from any place, after any changes of speeds.
pub fn moves_change_nothing(
  program: Program,
  log: RaceLog,
  speeds: Speeds,
  actions: [Action],
  moves: [Move],
  other_moves: [Move],
) -> ProofOnly<Bool> {
  claim if succeeds { result }

  var replay = Replay(program, copy log, speeds)
  act(edit replay, actions)
  var other = copy replay
  make_moves(edit replay, moves)
  make_moves(edit other, other_moves)
  spec is_at_same_point =
    replay.next_point() is not none and replay.next_point() == other.next_point()
  spec has_come_as_far = replay.elapsed() == other.elapsed()
  spec are_level =
    not replay.has_diverged() and not other.has_diverged() and (is_at_same_point or has_come_as_far)
  proof if are_level and is_at_same_point {
    point_has_one_time(replay.course(), replay.elapsed(), other.elapsed())
  }

  spec had_same_machine = replay.machine == other.machine

  proof step_keeps_course(replay)
  proof step_keeps_course(other)
  next = replay.step()
  other_next = other.step()
  proof_only(if are_level { had_same_machine and next == other_next })
}

// A change of speeds leaves the past alone. Wherever a replay goes after it, at any earlier place
// it has the machine, the speeds and the next step of a copy that wasn't changed.
pub fn change_keeps_the_past(
  program: Program,
  log: RaceLog,
  speeds: Speeds,
  actions: [Action],
  new_speeds: Speeds,
  moves: [Move],
  other_moves: [Move],
) -> ProofOnly<Bool> {
  claim if succeeds { result }

  var replay = Replay(program, copy log, speeds)
  act(edit replay, actions)
  var other = copy replay
  changed_at = replay.elapsed()
  replay.set_speeds(new_speeds)
  make_moves(edit replay, moves)
  make_moves(edit other, other_moves)
  spec are_level = not replay.has_diverged()
    and not other.has_diverged()
    and replay.elapsed() == other.elapsed()
    and replay.elapsed() < changed_at
  proof if are_level {
    past_is_the_same(replay.course(), other.course(), changed_at, new_speeds, replay.elapsed())
  }

  spec were_alike = replay.machine == other.machine and replay.speeds() == other.speeds()

  proof step_keeps_course(replay)
  proof step_keeps_course(other)
  next = replay.step()
  other_next = other.step()
  proof_only(if are_level { were_alike and next == other_next })
}

// After any moves and changes of speeds, stepping back returns the step that was just taken, and
// undoes it.
pub fn step_back_undoes_step(
  program: Program,
  log: RaceLog,
  speeds: Speeds,
  actions: [Action],
) -> ProofOnly<Bool> {
  claim if succeeds { result }

  var replay = Replay(program, copy log, speeds)
  act(edit replay, actions)
  spec before = replay
  proof step_keeps_course(replay)
  step = replay.step() else return proof_only(true)
  undone = replay.step_back() catch _ { return proof_only(false) }
  proof_only(undone == step and replay.machine == before.machine)
}

// After any moves and changes of speeds, a recording's replay accepts another change, and its next
// step is a recorded one, with the same load, store and interrupt.
pub fn any_speeds_give_recorded_steps(
  program: Program,
  settings: Settings,
  speeds: Speeds,
  actions: [Action],
  new_speeds: Speeds?,
) -> ProofOnly<Bool> {
  claim succeeds and result

  (recording, run) = record(program, settings, _ => {})
  var replay = Replay(program, copy recording.log, speeds)
  act(edit replay, actions)
  spec before = replay.machine
  if new_speeds is some(given) { replay.set_speeds(given) }
  spec is_untouched = replay.machine == before
  next = replay.step()
  spec is_recorded = if next is some(step) {
    run.steps.has(step)
  } else {
    replay.machine == recording.machine
  }

  proof_only(is_untouched and is_recorded)
}

// After any moves and changes of speeds, a recording's replay names the last step to store to an
// instruction's word before it in the recorded run. It also still goes on to the recorded end.
pub fn writer_and_end_are_recorded(
  program: Program,
  settings: Settings,
  speeds: Speeds,
  actions: [Action],
  point: Point,
) -> ProofOnly<Bool> {
  claim succeeds and result

  (recording, run) = record(program, settings, _ => {})
  var replay = Replay(program, copy recording.log, speeds)
  act(edit replay, actions)
  writer = replay.writer_for(point) catch _ { none }
  spec is_recorded = every time: Int {
    if run.has_point_at(point, time) and run.steps[time].access is some(access) {
      writer == run.last_store(access.address, time)
    }
  }

  _ = replay.finish()
  proof_only(is_recorded and replay.machine == recording.machine)
}

// Goes on after an action that's refused.
fn act(edit replay: Replay, actions: [Action]) {
  claim is_as_sound_as(replay, old replay)

  for action in actions {
    match action {
      :move(move) => make_moves(edit replay, [move])
      :set_speeds(speeds) => replay.set_speeds(speeds) catch _ {}
    }
  }
}

spec fn is_as_sound_as(replay: Replay, earlier: Replay) -> Bool {
  if earlier.is_on_course() {
    replay.is_on_course() and every run: Run {
      if earlier.is_of(run) and earlier.follows(run) { replay.is_of(run) and replay.follows(run) }
    }
  }
}

// Goes on after a move that's refused.
fn make_moves(edit replay: Replay, moves: [Move]) {
  claim replay.keeps_course(old replay)
  claim every run: Run {
    if (old replay).is_on_course() and (old replay).is_of(run) and (old replay).follows(run) {
      replay.follows(run)
    }
  }

  for move in moves {
    invariant replay.keeps_course(old replay)

    proof step_keeps_course(replay)
    make_move(edit replay, move) catch _ {}
    proof if replay.is_under_way() { course_keeps_to_log(replay) }
  }
}

fn make_move(edit replay: Replay, move: Move) {
  match move {
    :step => _ = replay.step()
    :run_to(point) => replay.run_to(point)
    :run_until(address) => _ = replay.run_until(step => step.access?.address == address)
    :finish => _ = replay.finish()
    :step_back => _ = replay.step_back()
    :run_back_to(point) => replay.run_back_to(point)
    :search_back(address) => _ = replay.search_back(step => step.access?.address == address)
  }
}
