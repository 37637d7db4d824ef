// The limits in NOTES.md are for 200 million instructions on a million words.

import racereplay { Program, Recording, Settings, Speeds, assemble, record }

pub const step_count = 200_000_000
pub const word_count = 1 << 20

// Records that many instructions of a program, on that many words of 0.
pub fn long_run(source: Str, speeds: Speeds = Speeds {}) -> (Program, Recording) {
  program = Program(assemble(source), List.filled(word_count, u32(0)))
  recording = record(program, Settings { speeds, instruction_limit: step_count })
  (program, recording)
}
