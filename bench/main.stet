// Times recording and replay, and compares each log with a trace. Each replay is checked against
// the recorded machine.

import racereplay { Program, RaceLog, Replay, Settings, Speeds }

const instruction_count = 200_000_000

// A trace needs a core, an address and a value for each access.
const trace_bytes_per_access = 9

// Each core updates its own 32 words, and a shared counter after every 256 updates.
const mostly_private = """
    core r1
    shift_left r1, r1, 5
  again:
    bit_and r3, r2, 31
    add r3, r3, r1 + 32
    load r4, r3
    add r4, r4, r2
    store r4, r3
    add r2, r2, 1
    bit_and r5, r2, 255
    jump_ne r5, r0, again
    fetch_add r5, r4, 0
    jump again
  """

// The cores update random words of a large table. They seldom meet, but their filters fill up.
const scattered = """
    core r1
  again:
    mul r1, r1, 1664525
    add r1, r1, 1013904223
    shift_right r3, r1, 12
    load r4, r3
    add r4, r4, r1
    store r4, r3
    jump again
  """

// The cores do nothing but fight for a spin lock.
const one_lock = """
    move r1, 1
  again:
    swap r2, r1, 0
    jump_ne r2, r0, again
    load r3, 1
    add r3, r3, 1
    store r3, 1
    store r0, 0
    jump again
  """

pub table Workload | source: Str {
  mostly_private   | mostly_private
  scattered        | scattered
  one_lock         | one_lock
}

type Measurement { log_bytes: Size, trace_bytes: Int, record_time: Duration, replay_time: Duration }

fn measure(workload: Workload, instruction_limit: Size) -> Measurement {
  program = Program(racereplay.assemble(workload.source), List.filled(1 << 20, u32(0)))
  var trace_bytes = 0
  start = Clock.monotonic()
  recording = racereplay.record_watching(program, Settings { instruction_limit }, step => {
    if step.access is not none { trace_bytes += trace_bytes_per_access }
  })

  saved = recording.log.to_bytes()
  recorded = Clock.monotonic()
  var replay = Replay(program, RaceLog.from_bytes(saved), Speeds { seed: 1, rates: [1, 2, 3, 4] })
  _ = replay.finish()
  replay_time = Clock.monotonic() - recorded
  if replay.machine != recording.machine { panic("the replay ended with a different machine") }
  Measurement { log_bytes: saved.size, trace_bytes, record_time: recorded - start, replay_time }
}

fn main() {
  Console.print("{instruction_count.with_commas()} instructions each")
  for workload in Workload.all {
    measured = measure(workload, instruction_count)
    Console.print("""
      {workload.name}
        recorded in {measured.record_time.ms()} ms, and replayed in {measured.replay_time.ms()} ms
        log: {measured.log_bytes.with_commas()} bytes
        trace: {measured.trace_bytes.with_commas()} bytes
      """)
  }
}
