// What a replay keeps in order to go back quickly. The log and the changes of speeds decide all of
// its steps, so none of this is needed for the right answer. It has three layers, and each is made
// by running forward from the one before:
//
// 1. Checkpoints are whole replays, a few dozen to a run (checkpoints.stet). The first move back
//    makes them. A long move copies the nearest one, and runs forward from there.
// 2. The trail covers up to a few million steps, in legs of about a thousand (trail.stet). A leg
//    only holds what its steps overwrote. A short move undoes whole legs in place, and then runs
//    forward less than one.
// 3. Undos cover one leg, a step at a time (undos.stet). A step back applies one, and runs nothing.

part of replay

// This is true wherever the replay stands, so a move never has to drop any of it.
type History {
  // These are in order, from the start of the run to near its end, or as far as the replay has been
  // since its speeds changed. They're `bare`, and each is shared by itself, so that a copy whose
  // speeds change can keep just the earlier ones.
  checkpoints: Frozen<List<Frozen<Replay>>>,

  trail: Trail,

  // These undo consecutive steps, the first of which came after `undos_from` others.
  undos: Frozen<List<Undo>> = Frozen.of([]),
  undos_from: Int = 0,
}

// Each move back takes the history out, and puts it back at its end. That's for two reasons. A move
// may replace the whole replay by a checkpoint, which has no history. And it edits the replay and
// the history at once, which it can't do while one is inside the other.
fn Replay.take_history(edit self) -> History fails Diverged {
  claim identical(self, Replay { ..old self, history: none })
  claim if (old self).is_under_way() { succeeds and result.is_of(@course()) }

  @history.take() else @new_history()
}

// The latest checkpoint that hasn't passed a goal, counting the one at the end of the trail.
fn History.checkpoint_for(self, goal: Goal) -> Frozen<Replay> {
  found = @checkpoints.last_where(checkpoint => not goal.is_passed_by(checkpoint.machine.cores))
  latest = found else panic("the first checkpoint is the start")
  end = @trail.end
  if end.elapsed() > latest.elapsed() and not goal.is_passed_by(end.machine.cores) { return end }
  latest
}

// Drops what a change of speeds at this time makes untrue. A checkpoint at just that time can stay,
// since resuming it makes the change.
fn History.forget_after(edit self, time: Int) {
  claim every course: Course {
    if course.has_its_start() and (old self).is_of(course) { @is_of(course) }
  }

  claim @ends_by(time)

  @checkpoints.edit_value(checkpoints => checkpoints.retain(kept => kept.elapsed() <= time))
  if time < @trail.start_time() {
    @trail = Trail { end: @checkpoints[0] }
  } else {
    @trail.cut(time)
  }

  earlier_count = max(0, time - @undos_from)
  @undos.edit_value(undos => undos.truncate(earlier_count))
}

// Where a running replay stands in its turns. Each leg and each undo has one, beside the cores and
// the lanes that it changed. An undo only keeps its own core's lane, since keeping all four here
// makes stepping back a fifth slower.
type Bookmark { scheduler: Scheduler, turn: Turn, turn_count: Int }

fn Replay.bookmark(self) -> Bookmark {
  Bookmark { scheduler: @scheduler, turn: @turn, turn_count: @turn_count }
}

fn Replay.restore(edit self, bookmark: Bookmark) {
  @scheduler = bookmark.scheduler
  @turn = bookmark.turn
  @turn_count = bookmark.turn_count
  @state = :running
}

// The rest of this file is for proofs.

spec fn History.is_of(self, course: Course) -> Bool {
  @undos_from >= 0
    and @trail.is_of(course)
    and every checkpoint in @checkpoints { course.has_checkpoint(checkpoint.value) }
    and every index, undo in @undos { course.has_undo(@undos_from + index, undo) }
}

// Whether the history is an earlier replay's, but for checkpoints of this one.
spec fn Replay.has_history_of(self, earlier: Replay) -> Bool {
  history = @history else return true
  earlier.history is some(before)
    and identical(history, History { ..before, checkpoints: history.checkpoints })
    and every index, checkpoint in history.checkpoints {
      identical(checkpoint.value, before.checkpoints.get(index)?.value else @bare())
    }
}

spec fn History.ends_by(self, time: Int) -> Bool {
  every checkpoint in @checkpoints { checkpoint.elapsed() <= time }
    and @trail.end.elapsed() <= time
    and (@undos.size == 0 or @undos_from + @undos.size <= time)
}
