// Records a run of four emulated cores as a small log, and replays it exactly at any speeds.
// README.md has an example, and the instruction set.

pub module

import ./src/assembler
import ./src/filter
import ./src/gamma
import ./src/instruction
import ./src/machine
import ./src/race_log
import ./src/recording
import ./src/replay
import ./src/scheduler
import ./src/timer
import ./src/track

pub const core_count = machine.core_count

// Programs
pub type Program = machine.Program
pub type BadCode = instruction.BadCode
pub type BadAssembly = assembler.BadAssembly
pub type Mistake = assembler.Mistake

// What a run does
pub type Machine = machine.Machine
pub type Core = machine.Core
pub type CoreId = machine.CoreId
pub type Status = machine.Status
pub type Point = machine.Point
pub type Step = machine.Step
pub type Access = machine.Access
pub type Outcome = machine.Outcome
pub type Fault = machine.Fault

// Recording
pub type Settings = recording.Settings
pub type Speeds = scheduler.Speeds
pub type Rate = scheduler.Rate
pub type BurstLength = scheduler.BurstLength
pub type Period = timer.Period
pub type BankCount = filter.BankCount
pub type Recording = recording.Recording

// Logs
pub type RaceLog = race_log.RaceLog
pub type BadLog = race_log.BadLog
pub type Stretch = track.Stretch
pub type Positive = gamma.Positive

// Replaying
pub type Replay = replay.Replay
pub type WrongProgram = replay.WrongProgram
pub type BadPoint = replay.BadPoint
pub type BadRewind = replay.BadRewind
pub type BadQuestion = replay.BadQuestion
pub type Diverged = replay.Diverged

// Turns assembly text into the bytes that a Program is made from.
pub fn assemble(source: Str) -> List<u8> fails BadAssembly { assembler.assemble(source) }

// Runs a program until every core has halted, one has faulted, or the settings' limit is reached.
pub fn record(program: Program, settings: Settings = Settings {}) -> Recording {
  recording.record(program, settings, _ => {}).0
}

// Records the same run as `record`, and passes `watch` each instruction once it has run.
pub fn record_watching(program: Program, settings: Settings, watch: fn(Step)) -> Recording {
  recording.record(program, settings, watch).0
}
