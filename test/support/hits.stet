// Moves a replay between the hits of a watchpoint, which are the steps that access one word.

import racereplay { Replay, Step }

// Stops just after the next hit.
pub fn next_hit(edit replay: Replay, address: Int) -> Step {
  replay.run_until(step => is_hit(step, address)) else panic("the run has more")
}

// Stops just before the latest hit.
pub fn last_hit(edit replay: Replay, address: Int) -> Step {
  replay.search_back(step => is_hit(step, address)) else panic("the run has more")
}

// Runs to the next hit, steps back to look, and steps on.
pub fn stop_before_hit(edit replay: Replay, address: Int) -> Step {
  hit = next_hit(edit replay, address)
  if replay.step_back() != hit or replay.step() != hit { panic("that's another step") }
  hit
}

// Runs to the end, and returns the hits on the way.
pub fn later_hits(edit replay: Replay, address: Int) -> List<Step> {
  var hits = List<Step>()
  while replay.run_until(step => is_hit(step, address)) is some(hit) { hits.push(hit) }
  hits
}

pub fn is_hit(step: Step, address: Int) -> Bool { step.access?.address == address }
