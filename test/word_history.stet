// Follows one word's history back through 6 million instructions, on a copy of a replay that has
// often stepped back. That's longer than a trail, so the copy goes along one and off its start.

import racereplay { Point, Program, Replay, Settings, Step, assemble, record }
import ../bench/main as bench { Workload }
import ./support/checks { check }
import ./support/hits { is_hit, later_hits }

fn main() {
  program = Program(assemble(Workload.mostly_private.source), List.filled(160, u32(0)))
  recording = record(program, Settings { instruction_limit: 6_000_000 })
  var replay = Replay(program, recording.log), forward = copy replay
  for _ in 0..60 {
    for _ in 0..100_000 { _ = replay.step() }
    _ = replay.step_back()
    _ = replay.step()
  }

  var other = copy replay, found = List<Step>()
  while other.search_back(step => is_hit(step, 0)) is some(hit) { found.push(hit) }

  earliest = Point { core: 3, index: 2050 }
  check(found.size == 2925, "it finds {found.size} steps")
  check(found[0].point == Point { core: 3, index: 1_502_650 }, "the first match is right")
  check(found.last()?.point == earliest, "so is the last")
  check(found.reversed() == later_hits(edit forward, 0), "a watchpoint finds the same ones")
  check(other.next_point() == earliest, "the copy stands before the earliest")
  check(replay.next_point() is none, "the original is still at the end")
  check(replay.machine == recording.machine, "it has the recorded machine")
}
