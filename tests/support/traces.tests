// Helpers that several test files share.
import crc
import racereplay {
  Program, RaceLog, Recording, Replay, Settings, Step, core_count, record_watching,
}

// The plain way to record a run, which the log is compared with: keep every step.
pub fn full_trace(code: Program, settings: Settings) -> (Recording, List<Step>) {
  var steps = List<Step>()
  recording = record_watching(code, settings, step => steps.push(step))
  (recording, steps)
}

pub fn by_core(steps: [Step]) -> List<List<Step>> {
  List.filled_by(core_count, core => steps.filter(step => step.point.core == core))
}

pub fn next_steps(edit replay: Replay, count: Size) -> List<Step> {
  List.filled_by(count, _ => replay.step() else panic("the run is longer"))
}

pub fn remaining_steps(edit replay: Replay) -> List<Step> {
  var steps = List<Step>()
  while replay.step() is some(step) { steps.push(step) }
  steps
}

// Steps back to the start, and returns those steps in the order that they'd been run.
pub fn earlier_steps(edit replay: Replay) -> List<Step> {
  var steps = List<Step>()
  while replay.step_back() is some(step) { steps.push(step) }
  steps.reversed()
}

// A log that only diverges at its very end: its final hash is changed, and its CRC is mended.
pub fn with_wrong_hash(log: RaceLog) -> RaceLog {
  var bytes = log.to_bytes()
  bytes.truncate(bytes.size - 4)
  bytes[13] ^= 1
  bytes.put_le32(crc.crc32(0, bytes))
  RaceLog.from_bytes(bytes)
}
