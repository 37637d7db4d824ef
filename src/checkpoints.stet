// Makes a history's checkpoints. A long move back runs forward from the nearest one, so they're
// spaced by the effort of running between them, and not by the count of steps.

part of replay

// How many parts a run is cut into: by what its log costs, and by that with what its speeds cost.
// Each checkpoint holds a copy of the memory. With fewer, going back would run further.
const log_parts = 32
const speed_parts = 20

// It takes about as long as this many steps to pick a core, and to change the speeds.
const turn_effort = 6
const change_effort = 50

// Covers the whole run and not just the part so far, since a replay only makes checkpoints as it
// goes forward once its speeds have changed.
fn Replay.new_history(self) -> History fails Diverged {
  claim if @is_under_way() { succeeds and result.is_of(@course()) }

  proof if @is_under_way() { reaches_earlier(@course(), 0, @elapsed()) }
  period = @whole_log_effort() / 10_000 + 1
  var scout = @restarted(), checkpoints: List<Frozen<Replay>> = [Frozen.of(scout.bare())]
  proof makes_checkpoint(@course(), scout)
  while scout.state is :running {
    invariant if @is_under_way() {
      @course().has(scout)
        and every checkpoint in checkpoints { @course().has_checkpoint(checkpoint.value) }
    }

    proof makes_checkpoint(@course(), scout)
    if scout.needs_checkpoint(checkpoints) { checkpoints.push(Frozen.of(scout.bare())) }

    // If the log diverges further on, the replay will fail when it gets there itself.
    scout.skip(period) catch Diverged(_) { break }
  }

  trail = Trail { end: checkpoints[0] }
  History { checkpoints: Frozen.of(checkpoints), trail }
}

// A change of speeds drops the later checkpoints. Each is made again as the replay passes its
// place, so that the next move back is as quick as any other.
fn Replay.add_checkpoint_if_due(edit self) {
  claim identical(self, Replay { ..old self, history: @history }) and @has_history_of(old self)

  if @history is not some(kept) or not @needs_checkpoint(kept.checkpoints) { return }
  checkpoint = Frozen.of(@bare())
  if edit @history is some(history) {
    history.checkpoints.edit_value(checkpoints => checkpoints.push(checkpoint))
  }
}

// Whether it would take too long to get here from the last of some checkpoints.
fn Replay.needs_checkpoint(self, checkpoints: [Frozen<Replay>]) -> Bool {
  last = checkpoints.last() else panic("the first checkpoint is the start")
  if @elapsed() <= last.elapsed() { return false }

  // A short run on a large memory is quicker to repeat than to copy many times.
  words = @machine.memory.size
  for_log = @log_effort() - last.log_effort()
  if for_log >= max(@whole_log_effort() / log_parts, words) { return true }

  // The speeds may yet be changed, so the rest of the run is taken to be as quick as it could be.
  // Turns alone never make a step cost 8 times as much, so they add no copies to a short run.
  so_far = @speeds_effort(self)
  for_speeds = so_far - @speeds_effort(last.value)
  for_log + for_speeds >= max((@whole_log_effort() + so_far) / speed_parts, 8 * words)
}

// Roughly how long the steps so far would take at the quickest speeds. Where cores contend,
// following the log takes several times as long as running the instructions, and each of its bits
// costs about as much as one of them.
fn Replay.log_effort(self) -> Int { @elapsed() + @lanes.sum(lane => lane.reader.bits_read()) }

fn Replay.whole_log_effort(self) -> Int {
  @log.tracks.sum(logged => logged.instruction_count + logged.bit_count())
}

// What this replay's speeds had added to that, by a place in its run.
fn Replay.speeds_effort(self, place: Replay) -> Int {
  change_count = @changes?.count_before(place.elapsed()) else 0
  turn_effort * place.turn_count + change_effort * change_count
}
