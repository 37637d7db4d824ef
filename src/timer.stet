// The source of interrupts during a recording. It ticks after each instruction that leaves a core
// open to one, and when it fires, that's the core which is interrupted.

import random

pub type Period = u32 where it >= 1

pub type Timer { period: Period, rng: random.Rng, quiet_ticks: Size = 0 }

pub fn Timer.new(period: Period, seed: Int) -> Timer {
  // The scheduler draws from stream 0 of the same seed.
  var timer = Timer { period, rng: random.stream(seed, 1) }
  timer.restart()
  timer
}

// Returns whether the timer fires.
pub fn Timer.tick(edit self) -> Bool {
  if @quiet_ticks > 0 {
    @quiet_ticks -= 1
    return false
  }

  @restart()
  true
}

fn Timer.restart(edit self) { @quiet_ticks = @rng.below(2 * Int(@period) + 1) }
