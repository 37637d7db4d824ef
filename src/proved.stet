// This file is only here for its proofs of the package's promises, which each span several calls.

import ./filter { Probe }
import ./machine { Access, CoreId, Point, Program, Step }
import ./race_log { RaceLog }
import ./recorder { Recorder }
import ./recording { Settings, record }
import ./replay { Replay }
import ./run { end_has_run, has_run, points_are_in_order }
import ./scheduler { Speeds }

// Any recording, once it's saved and read back, replays at any speeds with just the recorded steps.
// A step has its core and index, its load and its store, and whether an interrupt followed it.
pub fn replay_is_exact(program: Program, settings: Settings, speeds: Speeds) -> ProofOnly<Bool> {
  claim succeeds and result

  (recording, run) = record(program, settings, _ => {})
  var replay = Replay(program, RaceLog.from_bytes(recording.log.to_bytes()), speeds)
  var replayed = List<Step>()
  prove every a in 0..run.steps.size, b in 0..run.steps.size {
    a == b or run.steps[a].point != run.steps[b].point
  } by {
    points_are_in_order(run, a, b)
  }

  while replay.step() is some(step) {
    invariant replay.follows(run)
    invariant every done in replayed { run.steps.has(done) }
    invariant every recorded in run.steps {
      replayed.count_of(recorded) == Int(has_run(replay.machine, recorded.point))
    }

    replayed.push(step)
  }

  prove every time, step in run.steps { has_run(replay.machine, step.point) } by {
    end_has_run(run, time)
  }

  spec has_every_step = every step in run.steps { replayed.count_of(step) == 1 }
  spec has_no_other = every step in replayed { run.steps.has(step) }
  proof_only(has_every_step and has_no_other and replay.machine == recording.machine)
}

// A replay can stop before any recorded instruction. Memory then holds what that's about to load,
// and the replay still goes on to the recorded end.
pub fn replay_stops_anywhere(
  program: Program,
  settings: Settings,
  speeds: Speeds,
  point: Point,
) -> ProofOnly<Bool> {
  claim succeeds and result

  (recording, run) = record(program, settings, _ => {})
  if point.index >= recording.machine.cores[point.core].executed { return proof_only(true) }

  var replay = Replay(program, copy recording.log, speeds)
  replay.run_to(point)
  spec stopped = replay.machine
  next = replay.step()
  spec is_recorded =
    next is some(step) and step.point == point and run.steps.has(step) and stopped.holds_load(step)
  _ = replay.finish()
  proof_only(is_recorded and replay.machine == recording.machine)
}

// A watchpoint stops at a recorded step, and the replay still goes on to the recorded end.
pub fn replay_stops_at_a_watchpoint(
  program: Program,
  settings: Settings,
  speeds: Speeds,
  address: u32,
) -> ProofOnly<Bool> {
  claim succeeds and result

  (recording, run) = record(program, settings, _ => {})
  var replay = Replay(program, copy recording.log, speeds)
  found = replay.run_until(step => step.access?.address == address)
  _ = replay.finish()
  spec is_recorded = if found is some(step) { run.steps.has(step) }
  proof_only(is_recorded and replay.machine == recording.machine)
}

// Anything that a recorder can be told.
pub type Event = instruction(CoreId, Access?) | interrupt(CoreId) | order_last(CoreId)

pub data Touch { core: CoreId, access: Access }

// A real conflict goes by exact addresses, and has nothing to do with filters.
spec fn conflict(a: Touch, b: Touch) -> Bool {
  a.core != b.core
    and a.access.address == b.access.address
    and (a.access.stored is not none or b.access.stored is not none)
}

// Two conflicting accesses are logged in the order that they happened. That holds for filters of
// any size, whatever the recorder sees before, between and after them.
pub fn record_conflict(
  edit recorder: Recorder,
  first: Touch,
  between: [Event],
  second: Touch,
  after: [Event],
) -> ProofOnly<Bool> {
  proved require conflict(first, second)
  claim result

  earlier = recorder.next_point(first.core)
  recorder.note_instruction(first.core, first.access)
  spec probe = Probe(first.access.address, recorder.bank_count)
  prove recorder.remembers(earlier, probe, first.access.stored is not none)
  note_all(edit recorder, between)

  later = recorder.next_point(second.core)
  recorder.note_instruction(second.core, second.access)
  prove recorder.is_logged(earlier) and recorder.is_noted(later)
  prove recorder.order_of(earlier) < recorder.order_of(later)
  note_all(edit recorder, after)
  recorder.close_all()

  spec are_logged = recorder.is_logged(earlier) and recorder.is_logged(later)
  proof_only(are_logged and recorder.order_of(earlier) < recorder.order_of(later))
}

fn note_all(edit recorder: Recorder, events: [Event]) {
  claim recorder.extends(old recorder)

  for event in events {
    match event {
      :instruction(core, access) => recorder.note_instruction(core, access)
      :interrupt(core) => recorder.note_interrupt(core)
      :order_last(core) => recorder.order_last(core)
    }
  }
}
